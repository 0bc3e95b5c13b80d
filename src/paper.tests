// A puzzle as it's printed, for the model. It numbers its own grid, with none of the server's code.
import json { Json }

// In the order that a record lists them.
pub const clue_types: List<Text> = ["definition", "pun", "anagram"]

pub data Word { label: Text, squares: List<Int>, clue_type: Text, hints: List<Text> }

pub fn Word.clue(self) -> Text { "Clue {@label}" }

// `answers` has the rows end to end.
pub data Paper { width: Int, answers: List<u8>, words: List<Word> = [] }

pub fn Paper.new(rows: [Text]) -> Paper {
  var paper = Paper { width: rows[0].size, answers: rows.join("").into_bytes() }, number = 0
  for square in 0..paper.answers.size {
    runs = [("across", paper.run_through(square, 0, 1)), ("down", paper.run_through(square, 1, 0))]
    starting = runs.filter(((_, run)) => run.size >= 2 and run[0] == square)
    if not starting.is_empty() { number += 1 }
    for (direction, squares) in starting { paper.add_word("{number}-{direction}", squares) }

    // A setter may not leave a letter by itself.
    if runs.all(((_, run)) => run.size < 2) { paper.answers[square] = '#' }
  }

  paper
}

// The words take turns at the types, and at having 1 to 5 hints.
fn Paper.add_word(edit self, label: Str, squares: List<Int>) {
  hints = List.filled_by((@words.size + 1) % 5 + 1, level => "Hint {level + 1} for {label}")
  @words.push(Word { label, squares, clue_type: clue_types[@words.size % 3], hints })
}

// Returns the unbroken line of letters that a square is in.
fn Paper.run_through(self, square: Int, down: Int, right: Int) -> List<Int> {
  (row, column) = (square / @width, square % @width)
  if not @is_letter(row, column) { return [] }
  var first = 0, last = 0
  while @is_letter(row + (first - 1) * down, column + (first - 1) * right) { first -= 1 }
  while @is_letter(row + (last + 1) * down, column + (last + 1) * right) { last += 1 }
  List.filled_by(last - first + 1, at => square + (first + at) * (down * @width + right))
}

fn Paper.is_letter(self, row: Int, column: Int) -> Bool {
  0 <= column < @width and @answers.get(row * @width + column) is some(answer) and answer != '#'
}

pub fn Paper.is_crossing(self, square: Int) -> Bool {
  @words.count(word => word.squares.has(square)) == 2
}

pub fn Paper.in_rows(self, letters: [u8]) -> List<Text> {
  letters.chunks(@width).map(row => row.utf8_lossy())
}

data Clue { entry: Text, clue_type: Text, clue: Text, hints: List<Text> }
Clue is Json { clue_type as "type" }
data Sent is Json { title: Text, grid: List<Text>, clues: List<Clue> }

pub fn Paper.submission(self) -> Text {
  clues = @words.map(word => {
    Clue { entry: word.label, clue_type: word.clue_type, clue: word.clue(), hints: word.hints }
  })

  json.encode(Sent { title: "Paper", grid: @in_rows(@answers), clues })
}

pub type Side = Int where 1 <= it <= 6
pub data Shape { width: Side, height: Side, blocks: List<u8> }

// No answer has a Z, which is the model's wrong letter.
pub fn Shape.rows(self) -> List<Text> {
  var letters = List.filled_by(@width * @height, square => u8('A' + square * 7 % 25))
  for block in @blocks.first_items(letters.size / 3) { letters[block % letters.size] = '#' }
  letters.chunks(@width).map(row => row.utf8_lossy())
}

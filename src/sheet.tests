// One solver's copy of a printed puzzle, and what she should be told about it. It's written from
// the rules in NOTES.md and README.md.
import format
import json { Json }
import ./paper { Paper, Word }

// `hinted` has a word's label once for each hint. `passed_at` has the turn on which each standing
// pass was made. `before_write` is her whole grid before her last write, until she undoes it.
pub data Sheet {
  paper: Paper,
  letters: List<u8>,
  before_write: List<u8>? = none,
  shown: List<Int> = [],
  hinted: List<Text> = [],
  blamed: List<Text> = [],
  passed_at: Map<Text, Int> = Map(),
  ever_passed: List<Text> = [],
  has_started: Bool = false,
}

pub fn Sheet.new(paper: Paper) -> Sheet {
  Sheet { paper, letters: paper.answers.map(answer => if answer == '#' { answer } else { '.' }) }
}

pub fn Sheet.hints(self, word: Word) -> Int { @hinted.count(label => label == word.label) }

pub fn Sheet.is_passed(self, word: Word) -> Bool { @passed_at.has(word.label) }

pub fn Sheet.oldest_passes_first(self, words: [Word]) -> List<Word> {
  words.filter(word => @is_passed(word)).sorted_by(word => @passed_at[word.label])
}

pub fn Sheet.drop_pass(edit self, word: Word) { _ = @passed_at.swap_remove(word.label) }

pub fn Sheet.add_hint(edit self, word: Word) {
  @hinted.push(word.label)
  @drop_pass(word)
}

pub fn Sheet.set_letters(edit self, letters: [u8]) {
  for square, letter in letters {
    if @letters[square] == letter { continue }
    @letters[square] = letter
    for word in @paper.words.filter(each => each.squares.has(square)) { @drop_pass(word) }
  }
}

pub fn Sheet.gaps(self, word: Word) -> Int { word.squares.count(square => @letters[square] == '.') }

pub fn Sheet.is_full(self, word: Word) -> Bool { @gaps(word) == 0 }

pub fn Sheet.is_wrong(self, square: Int) -> Bool { @letters[square] == 'Z' }

pub fn Sheet.wrong_letters(self, word: Word) -> Int {
  word.squares.count(square => @is_wrong(square))
}

pub fn Sheet.has_shown(self, word: Word) -> Bool { word.squares.any(square => @shown.has(square)) }

pub fn Sheet.was_helped(self, word: Word) -> Bool {
  @has_shown(word) or @hinted.has(word.label) or @blamed.has(word.label)
}

pub fn Sheet.solved_unaided(self, word: Word) -> Bool {
  word.squares.all(square => @letters[square] == @paper.answers[square]) and not @was_helped(word)
}

pub fn Sheet.blocks(self, word: Word) -> Int {
  @paper.words.count(other => {
    other != word
      and word.squares.any(square => other.squares.has(square) and @is_wrong(square))
      and not (@is_full(other) and not @is_full(word))
  })
}

pub data WordView {
  entry: Text,
  row: Int,
  column: Int,
  length: Int,
  clue: Text,
  clue_type: Text,
  letters: Text,
  finished: Bool,
  passed: Bool,
  revealed: List<Int>,
  hints: List<Text>,
  hints_left: Int,
}

pub WordView is Json { clue_type as "type" }

pub fn Sheet.word_view(self, word: Word) -> WordView {
  positions = List.filled_by(word.squares.size, at => at + 1)
  WordView {
    entry: word.label,
    row: word.squares[0] / @paper.width + 1,
    column: word.squares[0] % @paper.width + 1,
    length: word.squares.size,
    clue: word.clue(),
    clue_type: word.clue_type,
    letters: word.squares.map(square => @letters[square]).utf8_lossy(),
    finished: @is_full(word),
    passed: @is_passed(word),
    revealed: positions.filter(position => @shown.has(word.squares[position - 1])),
    hints: word.hints[..@hints(word)],
    hints_left: word.hints.size - @hints(word),
  }
}

pub data Suggestion is Json { word: format.Flat<WordView>, filled_crossings: Int, opens: Int }

pub fn Sheet.suggestion(self, word: Word) -> Suggestion {
  crossings = word.squares.filter(square => @paper.is_crossing(square))
  Suggestion {
    word: format.Flat(@word_view(word)),
    filled_crossings: crossings.count(square => @letters[square] != '.'),
    opens: crossings.count(square => @letters[square] == '.'),
  }
}

data View is Json {
  title: Text,
  solved: Bool,
  solved_unaided: List<Text>?,
  grid: List<Text>,
  entries: List<WordView>,
}

pub fn Sheet.view(self) -> Text {
  solved = @letters == @paper.answers
  unaided = @paper.words.filter(word => @solved_unaided(word)).map(word => copy word.label)
  json.encode(View {
    title: "Paper",
    solved,
    solved_unaided: if solved { unaided } else { none },
    grid: @paper.in_rows(@letters),
    entries: @paper.words.map(word => @word_view(word)),
  })
}

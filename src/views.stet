// What a solver is sent.
import json { Json }
import ./attempt { Attempt, Mark }
import ./grid { block, Label }
import ./puzzle { ClueType, Entry, Puzzle }

// `row` and `column` are those of the first square, and `revealed` lists positions in the entry.
// They all count from 1.
pub data EntryView {
  entry: Label,
  row: Int,
  column: Int,
  length: Int,
  clue: Text,
  clue_type: ClueType,
  letters: Text,
  finished: Bool,
  revealed: List<Int>,
  hints: List<Text>,
  hints_left: Int,
}

pub EntryView is Json { clue_type as "type" }

pub fn of_entry(puzzle: Puzzle, attempt: Attempt, entry: Entry) -> EntryView {
  var revealed = List<Int>()
  for at, square in entry.squares {
    if attempt.is_revealed(square) { revealed.push(at + 1) }
  }

  EntryView {
    entry: entry.label,
    row: entry.squares[0] / puzzle.width + 1,
    column: entry.squares[0] % puzzle.width + 1,
    length: entry.squares.size,
    clue: entry.clue,
    clue_type: entry.clue_type,
    letters: entry.squares.map(square => symbol(attempt.marks[square])).utf8_lossy(),
    finished: attempt.has_finished(entry),
    revealed,
    hints: attempt.hints_taken(entry),
    hints_left: entry.hints.levels() - attempt.hint_level(entry.label),
  }
}

// `solved_unaided` is left out until the whole puzzle is solved, since it says which entries are
// right.
pub data PuzzleView is Json {
  title: Text,
  solved: Bool,
  solved_unaided: List<Label>?,
  grid: List<Text>,
  entries: List<EntryView>,
}

pub fn of_puzzle(puzzle: Puzzle, attempt: Attempt) -> PuzzleView {
  solved = attempt.has_solved_all(puzzle)
  PuzzleView {
    title: puzzle.title,
    solved,
    solved_unaided: if solved { unaided_entries(puzzle, attempt) } else { none },
    grid: drawn_grid(puzzle, attempt),
    entries: puzzle.entries.map(entry => of_entry(puzzle, attempt, entry)),
  }
}

fn unaided_entries(puzzle: Puzzle, attempt: Attempt) -> List<Label> {
  puzzle.entries.filter(entry => attempt.solved_unaided(puzzle, entry)).map(entry => entry.label)
}

fn drawn_grid(puzzle: Puzzle, attempt: Attempt) -> List<Text> {
  var symbols = List.filled(puzzle.width * puzzle.height, block)
  for entry in puzzle.entries {
    for square in entry.squares { symbols[square] = symbol(attempt.marks[square]) }
  }

  symbols.chunks(puzzle.width).map(row => row.utf8_lossy())
}

fn symbol(mark: Mark) -> u8 {
  match mark {
    :empty => '.'
    :entered(letter) | :revealed(letter) => letter
  }
}

// What a solver is sent.
import format
import json { Json }
import ./attempt { Attempt, Mark }
import ./grid { block, Label }
import ./puzzle { ClueType, Entry, Puzzle }
import ./record { Record }

// `row` and `column` are those of the first square, and `revealed` lists positions in the entry.
// They all count from 1.
pub data EntryView {
  entry: Label,
  row: Int,
  column: Int,
  length: Int,
  clue: Text,
  clue_type: ClueType,
  letters: Text,
  finished: Bool,
  passed: Bool,
  revealed: List<Int>,
  hints: List<Text>,
  hints_left: Int,
}

pub EntryView is Json {
  clue_type as "type"
  is_saved = true
}

// `solved_unaided` is left out until the whole puzzle is solved, since it says which entries are
// right.
pub data PuzzleView is Json {
  title: Text,
  solved: Bool,
  solved_unaided: List<Label>?,
  grid: List<Text>,
  entries: List<EntryView>,
}

pub data Suggestion { entry: format.Flat<EntryView>, filled_crossings: Int, opens: Int }
pub data Advice { suggestion: Suggestion? }

pub Advice is Json {
  writes_null = true
  is_saved = true
}

pub spec fn Advice.leaves_her_a_square(self) -> Bool {
  if @suggestion is some(sent) { sent.entry.value.letters.has('.') } else { true }
}

pub spec fn Advice.label(self) -> Label? { @suggestion?.entry.value.entry }

// It doesn't say which entries are blocked, since that would point to the wrong squares.
pub data Explanation { wrong_entry: EntryView?, blocks: Int }

pub Explanation is Json {
  writes_null = true
  is_saved = true
}

pub data TypeRecord { clue_type: ClueType, tried: Int, solved_unaided: Int }
pub TypeRecord is Json { clue_type as "type" }

pub data RecordView is Json { types: List<TypeRecord> }

pub data Listing { id: Text, title: Text, width: Int, height: Int }
pub data Listings { puzzles: List<Listing>, next: Text? }
pub Listings is Json { writes_null = true }

pub fn of_record(record: Record) -> RecordView {
  types = ClueType.all.map(clue_type => {
    tally = record.tally(clue_type)
    TypeRecord { clue_type, tried: tally.tried, solved_unaided: tally.solved_unaided }
  })

  RecordView { types: types.filter(line => line.tried > 0) }
}

pub fn of_entry(puzzle: Puzzle, attempt: Attempt, entry: Entry) -> EntryView {
  claim 1 <= result.column <= puzzle.width
  claim (result.row - 1) * puzzle.width + result.column - 1 == entry.squares[0]

  // She sees her own marks, and just the hints that she has taken.
  claim result.letters.size == entry.squares.size
  claim every at, square in entry.squares { shows(result.letters[at], attempt.marks[square]) }
  claim result.hints == entry.hints.up_to(attempt.hint_level(entry.label))
  claim result.passed == attempt.passes.has(entry.label)

  var revealed = List<Int>()
  for at, square in entry.squares {
    if attempt.is_revealed(square) { revealed.push(at + 1) }
  }

  EntryView {
    entry: entry.label,
    row: entry.squares[0] / puzzle.width + 1,
    column: entry.squares[0] % puzzle.width + 1,
    length: entry.squares.size,
    clue: entry.clue,
    clue_type: entry.clue_type,
    letters: entry.squares.map(square => symbol(attempt.marks[square])).utf8_lossy(),
    finished: attempt.has_finished(entry),
    passed: attempt.is_passed(entry.label),
    revealed,
    hints: attempt.hints_taken(entry),
    hints_left: entry.hints.levels() - attempt.hint_level(entry.label),
  }
}

pub fn of_puzzle(puzzle: Puzzle, attempt: Attempt) -> PuzzleView {
  claim is_drawing_of(result.grid, puzzle, attempt)
  claim result.solved == attempt.has_solved_all_spec(puzzle)
  claim (result.solved_unaided is not none) == result.solved
  claim if result.solved_unaided is some(labels) { labels == unaided_entries_spec(puzzle, attempt) }

  solved = attempt.has_solved_all(puzzle)
  PuzzleView {
    title: puzzle.title,
    solved,
    solved_unaided: if solved { unaided_entries(puzzle, attempt) } else { none },
    grid: drawn_grid(puzzle, attempt),
    entries: puzzle.entries.map(entry => of_entry(puzzle, attempt, entry)),
  }
}

pub spec fn unaided_entries_spec(puzzle: Puzzle, attempt: Attempt) -> [Label] {
  puzzle.entries
    .filter(entry => attempt.solved_unaided_spec(puzzle, entry))
    .map(entry => entry.label)
}

fn unaided_entries(puzzle: Puzzle, attempt: Attempt) -> List<Label> {
  claim result == unaided_entries_spec(puzzle, attempt)

  puzzle.entries.filter(entry => attempt.solved_unaided(puzzle, entry)).map(entry => entry.label)
}

// The rows have the puzzle's shape, with her mark in each square of an entry and blocks elsewhere.
spec fn is_drawing_of(rows: [Text], puzzle: Puzzle, attempt: Attempt) -> Bool {
  rows.size == puzzle.height and every at, row in rows {
    row.size == puzzle.width and every column in 0..puzzle.width {
      is_drawn_as(row[column], at * puzzle.width + column, puzzle.entries, attempt)
    }
  }
}

spec fn is_drawn_as(drawn: u8, square: Int, entries: [Entry], attempt: Attempt) -> Bool {
  if any entry in entries {
    any own in entry.squares { own == square }
  } {
    attempt.marks.get(square) is some(mark) and shows(drawn, mark)
  } else {
    drawn == '#'
  }
}

spec fn shows(drawn: u8, mark: Mark) -> Bool {
  match mark {
    :empty => drawn == '.'
    :entered(letter) | :revealed(letter) => drawn == letter
  }
}

fn drawn_grid(puzzle: Puzzle, attempt: Attempt) -> List<Text> {
  claim is_drawing_of(result, puzzle, attempt)

  (symbols, width) = (drawn_squares(puzzle, attempt), puzzle.width)
  List.filled_by(puzzle.height, row => ascii_text(symbols[row * width..row * width + width]))
}

fn ascii_text(symbols: [u8]) -> Text {
  claim if every byte in symbols { byte < 128 } { result == symbols }

  symbols.utf8_lossy()
}

fn drawn_squares(puzzle: Puzzle, attempt: Attempt) -> List<u8> {
  claim every square, drawn in result {
    drawn < 128 and is_drawn_as(drawn, square, puzzle.entries, attempt)
  }

  var symbols = List.filled(puzzle.width * puzzle.height, block)
  for done, entry in puzzle.entries {
    // The entries so far are drawn, and any other square is still a block.
    invariant every square, drawn in symbols {
      is_drawn_as(drawn, square, puzzle.entries[..done], attempt)
    }

    for at, square in entry.squares {
      invariant every other, drawn in symbols {
        if any own in entry.squares[..at] { own == other } {
          attempt.marks.get(other) is some(mark) and shows(drawn, mark)
        } else {
          is_drawn_as(drawn, other, puzzle.entries[..done], attempt)
        }
      }

      symbols[square] = symbol(attempt.marks[square])
    }
  }

  symbols
}

fn symbol(mark: Mark) -> u8 {
  match mark {
    :empty => '.'
    :entered(letter) | :revealed(letter) => letter
  }
}

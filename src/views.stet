// What a solver is sent.
import json { Json }
import ./grid { block, Label }
import ./puzzle { ClueType, Entry, Puzzle }

// `row` and `column` are those of the first square, and count from 1.
pub data EntryView {
  entry: Label,
  row: Int,
  column: Int,
  length: Int,
  clue: Text,
  clue_type: ClueType,
}

pub EntryView is Json { clue_type as "type" }

pub fn of_entry(puzzle: Puzzle, entry: Entry) -> EntryView {
  EntryView {
    entry: entry.label,
    row: entry.squares[0] / puzzle.width + 1,
    column: entry.squares[0] % puzzle.width + 1,
    length: entry.squares.size,
    clue: entry.clue,
    clue_type: entry.clue_type,
  }
}

pub data PuzzleView is Json { title: Text, grid: List<Text>, entries: List<EntryView> }

pub fn of_puzzle(puzzle: Puzzle) -> PuzzleView {
  PuzzleView {
    title: puzzle.title,
    grid: drawn_grid(puzzle),
    entries: puzzle.entries.map(entry => of_entry(puzzle, entry)),
  }
}

fn drawn_grid(puzzle: Puzzle) -> List<Text> {
  var symbols = List.filled(puzzle.width * puzzle.height, block)
  for entry in puzzle.entries {
    for square in entry.squares { symbols[square] = '.' }
  }

  symbols.chunks(puzzle.width).map(row => row.utf8_lossy())
}

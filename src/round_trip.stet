// Proves that an undo straight after a write gives her back her grid, and that an entry that's kept
// for a retry is shown as it first was. Nothing calls this code.
import ./attempt { Attempt }
import ./moves
import ./puzzle { Entry, Puzzle }
import ./saving
import ./views

pub fn undo_restores_grid(puzzle: Puzzle, original: Attempt, entry: Entry, letters: Str) -> Bool
    fails nothing {
  claim result

  var attempt = copy original
  _ = moves.fill_in(puzzle, edit attempt, entry, letters) catch _ { return true }
  if attempt.marks == original.marks { return true }
  _ = moves.undo(puzzle, edit attempt) catch _ { return false }
  attempt.marks == original.marks
}

// `later` may differ from `earlier` in any way, so long as she still has the entry's hints.
pub fn retry_restores_entry(puzzle: Puzzle, earlier: Attempt, later: Attempt, entry: Entry) -> Bool
    fails nothing {
  require later.hint_level(entry.label) >= earlier.hint_level(entry.label)
  claim result

  first = views.of_entry(puzzle, earlier, entry)
  var kept = copy first
  saving.blank_texts(edit kept)
  saving.restore_texts(edit kept, entry, later)
  kept == first
}

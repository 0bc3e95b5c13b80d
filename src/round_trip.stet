// Proves that an undo straight after a write gives her back her grid. Nothing calls this code.
import ./attempt { Attempt }
import ./moves
import ./puzzle { Entry, Puzzle }

pub fn undo_restores_grid(puzzle: Puzzle, original: Attempt, entry: Entry, letters: Str) -> Bool
    fails nothing {
  claim result

  var attempt = copy original
  _ = moves.fill_in(puzzle, edit attempt, entry, letters) catch _ { return true }
  if attempt.marks == original.marks { return true }
  _ = moves.undo(puzzle, edit attempt) catch _ { return false }
  attempt.marks == original.marks
}

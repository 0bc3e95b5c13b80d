// How a solver has done with each type of clue. It's worked out from her attempts whenever it's
// needed, so a later hint or reveal can't leave it stale.
import ./attempt { Attempt }
import ./puzzle { ClueType, Puzzle }
import ./solution { Solution }

pub data Tally { tried: Size = 0, solved_unaided: Size = 0 } where solved_unaided <= tried

pub type Record { tallies: Map<ClueType, Tally> = Map() }

pub fn Record.new() -> Record { Record {} }

pub fn Record.tally(self, clue_type: ClueType) -> Tally { @tallies.get(clue_type) else Tally {} }

// She has tried an entry once she has finished it or had help with it.
pub fn Record.add(edit self, puzzle: Puzzle, attempt: Attempt) {
  for entry in puzzle.entries {
    if attempt.has_finished(entry) or attempt.had_help(entry) {
      @count(entry.clue_type, attempt.solved_unaided(puzzle, entry))
    }
  }
}

// Counts the entries that she has finished, taking her letters on trust. This is for the puzzle in
// hand, where a suggestion mustn't let on which of them are right.
pub fn Record.add_unchecked(edit self, puzzle: Puzzle, attempt: Attempt) {
  claim never uses Solution.confirms

  for entry in puzzle.entries {
    if attempt.has_finished(entry) { @count(entry.clue_type, not attempt.had_help(entry)) }
  }
}

fn Record.count(edit self, clue_type: ClueType, is_unaided: Bool) {
  Tally { tried, solved_unaided } = @tally(clue_type)
  credit = if is_unaided { 1 } else { 0 }
  @tallies[clue_type] = Tally { tried: tried + 1, solved_unaided: solved_unaided + credit }
}

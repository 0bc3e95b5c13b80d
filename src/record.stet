// How a solver has done with each type of clue. It's worked out from her attempts whenever it's
// needed, so a later hint or reveal can't leave it stale. Her letters are taken on trust, or she
// could test a guess with it.
import ./attempt { Attempt }
import ./puzzle { ClueType, Entry, Puzzle }
import ./solution { Solution }

pub data Tally { tried: Size = 0, solved_unaided: Size = 0 } where solved_unaided <= tried

pub type Record { tallies: Map<ClueType, Tally> = Map() }

pub fn Record.new() -> Record { Record {} }

pub fn Record.tally(self, clue_type: ClueType) -> Tally { @tallies.get(clue_type) else Tally {} }

// She has tried an entry once she has finished it or had help with it.
pub fn Record.add(edit self, puzzle: Puzzle, attempt: Attempt) {
  claim every clue_type: ClueType { @adds_up(old self, clue_type, puzzle.entries, attempt) }

  for done, entry in puzzle.entries {
    invariant every clue_type: ClueType {
      @adds_up(old self, clue_type, puzzle.entries[..done], attempt)
    }

    if attempt.has_finished(entry) or attempt.had_help(entry) {
      @count(entry.clue_type, not attempt.had_help(entry))
    }
  }
}

spec fn Record.adds_up(
  self,
  earlier: Record,
  clue_type: ClueType,
  entries: [Entry],
  attempt: Attempt,
) -> Bool {
  (was, now) = (earlier.tally(clue_type), @tally(clue_type))
  now.tried
      == was.tried
        + entries.count(entry => entry.clue_type == clue_type and attempt.has_tried(entry))
    and now.solved_unaided
      == was.solved_unaided + entries.count(
        entry => entry.clue_type == clue_type and attempt.is_finished_without_help(entry)
      )
}

// This is for the puzzle in hand, where an entry that she's still working on doesn't count yet.
pub fn Record.add_finished(edit self, puzzle: Puzzle, attempt: Attempt) {
  claim never uses Solution.confirms

  for entry in puzzle.entries {
    if attempt.has_finished(entry) { @count(entry.clue_type, not attempt.had_help(entry)) }
  }
}

fn Record.count(edit self, clue_type: ClueType, is_unaided: Bool) {
  Tally { tried, solved_unaided } = @tally(clue_type)
  credit = if is_unaided { 1 } else { 0 }
  @tallies[clue_type] = Tally { tried: tried + 1, solved_unaided: solved_unaided + credit }
}

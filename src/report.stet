// What a setter learns about a puzzle. It's only counts, with no solver's name or letters.
import json { Json }
import ./attempt { Attempt }
import ./grid { Label }
import ./puzzle { ClueType, Puzzle }

pub data ClueReport {
  entry: Label,
  clue: Text,
  clue_type: ClueType,
  solved_unaided: Size = 0,
  needed_help: Size = 0,  // A solver counts once here, however many of the kinds below she had.
  took_hint: List<Size>,  // For each level.
  had_reveal: Size = 0,
  told_wrong: Size = 0,
  passed: Size = 0,  // This isn't help. A solver counts once, even if her pass has ended.
}

pub ClueReport is Json { clue_type as "type" }

// `clues` is in the order of the puzzle's entries.
pub data Report is Json { solvers: Size = 0, clues: List<ClueReport> }

pub fn Report.new(puzzle: Puzzle) -> Report {
  clues = puzzle.entries.map(entry => ClueReport {
    entry: entry.label,
    clue: entry.clue,
    clue_type: entry.clue_type,
    took_hint: List.filled(entry.hints.levels(), 0),
  })

  Report { clues }
}

pub fn Report.add(edit self, puzzle: Puzzle, attempt: Attempt) {
  claim @solvers == old @solvers + 1
  claim @credits(old self, puzzle.entries.size, puzzle, attempt)

  @solvers += 1
  for at, entry in puzzle.entries {
    // The clues before this one have been counted.
    invariant @credits(old self, at, puzzle, attempt)

    edit clue = @clues[at]
    if attempt.solved_unaided(puzzle, entry) { clue.solved_unaided += 1 }
    if attempt.had_help(entry) { clue.needed_help += 1 }
    for level in 0..attempt.hint_level(entry.label) { clue.took_hint[level] += 1 }
    if attempt.has_reveal(entry) { clue.had_reveal += 1 }
    if attempt.was_told_wrong(entry) { clue.told_wrong += 1 }
    if attempt.was_ever_passed(entry.label) { clue.passed += 1 }
  }
}

// Each of the first `count` clues gains an unaided solver if she solved it unaided, and no other
// does.
spec fn Report.credits(
  self,
  earlier: Report,
  count: Int,
  puzzle: Puzzle,
  attempt: Attempt,
) -> Bool {
  @clues.size == earlier.clues.size and every at, clue in @clues {
    is_hers = at < count
      and puzzle.entries.get(at) is some(entry)
      and attempt.solved_unaided_spec(puzzle, entry)
    clue.solved_unaided == earlier.clues[at].solved_unaided + if is_hers { 1 } else { 0 }
  }
}

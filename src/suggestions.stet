// Picks the clue that a solver should try next.
import ./attempt { Attempt }
import ./puzzle { Entry }
import ./record { Record, Tally }
import ./solution { Solution }

// What speaks for trying an entry now.
pub data Prospect {
  length: Size,
  filled_crossings: Size,
  opens: Size,   // The other entries that would gain a letter.
  tally: Tally,  // Her record with this type of clue.
} where length > 0

pub fn prospect_of(entry: Entry, attempt: Attempt, record: Record) -> Prospect {
  filled_crossings = entry.crossings.count(crossing => attempt.is_filled(crossing.square))
  Prospect {
    length: entry.squares.size,
    filled_crossings,
    opens: entry.crossings.size - filled_crossings,
    tally: record.tally(entry.clue_type),
  }
}

// Letters in place help most. Her success rate starts at a half, so that one lucky or hard clue
// doesn't settle it. Each further entry that's opened adds less, or long blank entries would win.
pub fn Prospect.score(self) -> Int {
  for_letters = 500 * @filled_crossings / @length
  for_record = 300 * (@tally.solved_unaided + 1) / (@tally.tried + 2)
  for_openings = 200 * @opens / (@opens + 2)
  for_letters + for_record + for_openings
}

// Returns the unfinished entry with the best score, or the first of those that tie.
pub fn best(entries: [Entry], attempt: Attempt, record: Record) -> Entry? {
  claim (result is none) == entries.all(entry => attempt.has_finished(entry))
  claim if result is some(chosen) { entries.has(chosen) and not attempt.has_finished(chosen) }
  claim if result is some(chosen) {
    every entry in entries {
      attempt.has_finished(entry)
        or prospect_of(entry, attempt, record).score()
          <= prospect_of(chosen, attempt, record).score()
    }
  }

  // She's never sent to an entry that leaves her nothing to write.
  claim if result is some(chosen) {
    any square in chosen.squares { attempt.marks.get(square) is some(:empty) }
  }

  // The choice can't give an answer away.
  claim never uses Solution.confirms

  entries
    .filter(entry => not attempt.has_finished(entry))
    .min_by(entry => -prospect_of(entry, attempt, record).score())
}

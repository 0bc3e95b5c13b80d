// Picks the clue that a solver should try next.
import ./attempt { Attempt }
import ./puzzle { Entry }
import ./record { Record, Tally }
import ./solution { Solution }

// What speaks for trying an entry now.
pub data Prospect {
  length: Size,
  filled_crossings: Size,
  opens: Size,   // The other entries that would gain a letter.
  tally: Tally,  // Her record with this type of clue.
} where length > 0

pub fn prospect_of(entry: Entry, attempt: Attempt, record: Record) -> Prospect {
  filled_crossings = entry.crossings.count(crossing => attempt.is_filled(crossing.square))
  Prospect {
    length: entry.squares.size,
    filled_crossings,
    opens: entry.crossings.size - filled_crossings,
    tally: record.tally(entry.clue_type),
  }
}

// Letters in place help most. Her success rate starts at a half, so that one lucky or hard clue
// doesn't settle it. Each further entry that's opened adds less, or long blank entries would win.
pub fn Prospect.score(self) -> Int {
  // Her record and the openings are worth less than 300 and 200, so together they never outweigh
  // the letters of a whole entry.
  claim if @filled_crossings <= @length { 0 <= result < 1000 }
  claim if @filled_crossings == @length { result >= 500 }
  claim if @filled_crossings == 0 { result < 500 }
  claim if @filled_crossings == 0 and @opens == 0 { result < 300 }

  for_letters = 500 * @filled_crossings / @length
  for_record = 300 * (@tally.solved_unaided + 1) / (@tally.tried + 2)
  for_openings = 200 * @opens / (@opens + 2)
  for_letters + for_record + for_openings
}

// Another letter, another opening or a better record never counts against an entry.
pub proof fn more_never_scores_less(lesser: Prospect, greater: Prospect) {
  require lesser.length == greater.length and lesser.tally.tried == greater.tally.tried
  require lesser.filled_crossings <= greater.filled_crossings and lesser.opens <= greater.opens
  require lesser.tally.solved_unaided <= greater.tally.solved_unaided
  claim lesser.score() <= greater.score()

  (length, tried) = (lesser.length, lesser.tally.tried + 2)
  (fewer, more) = (lesser.tally.solved_unaided + 1, greater.tally.solved_unaided + 1)

  // Each of the score's three parts is a fraction that's rounded down.
  rounding_keeps_order(
    500 * lesser.filled_crossings,
    length,
    500 * greater.filled_crossings,
    length,
  )
  rounding_keeps_order(300 * fewer, tried, 300 * more, tried)
  rounding_keeps_order(200 * lesser.opens, lesser.opens + 2, 200 * greater.opens, greater.opens + 2)
}

proof fn rounding_keeps_order(a: Int, b: Int, c: Int, d: Int) {
  require a >= 0 and b > 0 and c >= 0 and d > 0 and a * d <= c * b
  claim a / b <= c / d

  prove a / b * b * d <= c * b
}

// Returns the unfinished entry with the best score, or the first of those that tie.
pub fn best(entries: [Entry], attempt: Attempt, record: Record) -> Entry? {
  claim (result is none) == entries.all(entry => attempt.has_finished(entry))
  claim if result is some(chosen) { entries.has(chosen) }
  claim if result is some(chosen) {
    every entry in entries {
      attempt.has_finished(entry)
        or prospect_of(entry, attempt, record).score()
          <= prospect_of(chosen, attempt, record).score()
    }
  }

  // She's never sent to an entry that leaves her nothing to write.
  claim if result is some(chosen) {
    any square in chosen.squares { attempt.marks.get(square) is some(:empty) }
  }

  // The choice can't give an answer away.
  claim never uses Solution.confirms

  entries
    .filter(entry => not attempt.has_finished(entry))
    .min_by(entry => -prospect_of(entry, attempt, record).score())
}

// Returns the best entry that isn't passed, or else the one that she passed on longest ago.
pub fn next(entries: [Entry], attempt: Attempt, record: Record) -> Entry? {
  claim (result is none) == every entry in entries { not attempt.has_gap(entry) }
  claim if result is some(chosen) { entries.has(chosen) and attempt.has_gap(chosen) }
  claim if result is some(chosen) {
    every rival in entries {
      if attempt.has_gap(rival) { may_suggest_before(chosen, rival, attempt, record) }
    }
  }

  not_passed = entries.filter(entry => not attempt.is_passed(entry.label))
  best(not_passed, attempt, record)
    else entries
      .filter(entry => not attempt.has_finished(entry))
      .min_by(entry => attempt.older_passes(entry.label))
}

spec fn may_suggest_before(entry: Entry, rival: Entry, attempt: Attempt, record: Record) -> Bool {
  match (attempt.passes.find(entry.label), attempt.passes.find(rival.label)) {
    (none, none) => scores_as_well(entry, rival, attempt, record)
    (none, some(_)) => true
    (some(_), none) => false
    (some(at), some(rival_at)) => at <= rival_at
  }
}

spec fn scores_as_well(entry: Entry, rival: Entry, attempt: Attempt, record: Record) -> Bool {
  prospect_of(entry, attempt, record).score() >= prospect_of(rival, attempt, record).score()
}

// A hint is best spent on a clue that she has tried and couldn't get. But if she passed on it after
// a hint, she has walked away from that ladder, so it comes last.
pub fn to_nudge(entries: [Entry], attempt: Attempt, record: Record) -> Entry? {
  claim (result is none) == every entry in entries { not can_nudge(entry, attempt) }
  claim if result is some(chosen) { entries.has(chosen) and can_nudge(chosen, attempt) }
  claim if result is some(chosen) {
    every rival in entries {
      if can_nudge(rival, attempt) { may_nudge_before(chosen, rival, attempt, record) }
    }
  }

  entries
    .filter(entry => attempt.has_hint_left(entry) and not attempt.has_finished(entry))
    .min_by(entry => {
      (hints, score) =
        (attempt.hint_level(entry.label), prospect_of(entry, attempt, record).score())
      match (attempt.is_passed(entry.label), hints) {
        (true, 0) => (1, -score, 0)
        (false, _) => (2, -score, 0)
        (true, _) => (3, hints, attempt.older_passes(entry.label))
      }
    })
}

spec fn can_nudge(entry: Entry, attempt: Attempt) -> Bool {
  attempt.has_gap(entry) and attempt.hint_level(entry.label) < entry.hints.levels()
}

spec fn may_nudge_before(entry: Entry, rival: Entry, attempt: Attempt, record: Record) -> Bool {
  (hints, rival_hints) = (attempt.hint_level(entry.label), attempt.hint_level(rival.label))
  match (attempt.passes.find(entry.label), attempt.passes.find(rival.label)) {
    (none, none) => scores_as_well(entry, rival, attempt, record)
    (none, some(_)) => rival_hints > 0
    (some(_), none) => hints == 0
    (some(_), some(_)) if hints != rival_hints => hints < rival_hints
    (some(_), some(_)) if hints == 0 => scores_as_well(entry, rival, attempt, record)
    (some(at), some(rival_at)) => at <= rival_at
  }
}

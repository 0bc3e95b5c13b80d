// What each of a solver's requests does to her attempt, and what she's told. saving.stet loads
// and saves around these.
import error
import format
import ./attempt { Attempt, Letter }
import ./blockers
import ./grid { Label }
import ./puzzle { Entry, Puzzle }
import ./record { Record }
import ./suggestions
import ./views { Advice, EntryView, Explanation, PuzzleView, Suggestion }

// Anything but a letter erases its square.
pub fn fill_in(puzzle: Puzzle, edit attempt: Attempt, entry: Entry, letters: Str) -> PuzzleView {
  claim if succeeds { attempt.keeps_untouched_passes(old attempt, puzzle.entries) }
  claim if fails { attempt.passes == old attempt.passes }

  // It becomes her last write only if it's accepted and changes a square.
  claim if succeeds and attempt.marks != old attempt.marks {
    attempt.remembers(old attempt.marks)
  } else {
    attempt.overwritten == old attempt.overwritten
  }

  length = entry.squares.size
  error.check(letters.size == length, "the entry has {length} squares", code: "wrong_length")
  earlier = copy attempt
  attempt.write_all(entry.squares, letters.upper_ascii().bytes)
  attempt.remember_write_since(earlier)
  attempt.end_passes_changed_since(earlier, puzzle.entries)
  views.of_puzzle(puzzle, attempt)
}

pub fn undo(puzzle: Puzzle, edit attempt: Attempt) -> PuzzleView {
  claim fails == (old attempt).overwritten.is_empty()
  claim if fails { identical(attempt, old attempt) }
  claim attempt.overwritten.is_empty()
  claim attempt.has_undone(old attempt)
  claim if succeeds { identical(result, views.of_puzzle(puzzle, attempt)) }

  // It isn't help, and takes none back.
  claim attempt.has_same_history_as(old attempt)
  claim attempt.keeps_untouched_passes(old attempt, puzzle.entries)

  if attempt.overwritten.is_empty() {
    fail error.conflict("there's no write to undo", code: "nothing_to_undo")
  }

  earlier = copy attempt
  attempt.undo_write()
  attempt.end_passes_changed_since(earlier, puzzle.entries)
  views.of_puzzle(puzzle, attempt)
}

// She names the level, so that a request that's sent twice can't cost her a second hint.
pub fn take_hint(puzzle: Puzzle, edit attempt: Attempt, entry: Entry, level: Int) -> EntryView {
  spec taken = (old attempt).hint_level(entry.label)
  claim succeeds == (1 <= level <= entry.hints.levels() and level <= taken + 1)
  claim if succeeds { attempt.hint_level(entry.label) == max(taken, level) }
  claim if succeeds { result.hints.size == max(taken, level) }
  claim attempt.overwritten == old attempt.overwritten

  // Only a hint that she hadn't had ends a pass.
  claim if succeeds and level > taken {
    attempt.passes == (old attempt).passes.filter(label => label != entry.label)
  } else {
    attempt.passes == old attempt.passes
  }

  if not (1 <= level <= entry.hints.levels()) { fail error.not_found() }
  next = attempt.hint_level(entry.label) + 1
  if level > next {
    fail error.conflict("hint {next} comes first", code: "hint_out_of_order")
  }

  if level == next { attempt.take_next_hint(entry) }
  views.of_entry(puzzle, attempt, entry)
}

pub fn reveal_square(
  puzzle: Puzzle,
  edit attempt: Attempt,
  entry: Entry,
  position: Int,
) -> PuzzleView {
  // She gets the square that she named, and no other.
  claim succeeds == (1 <= position <= entry.squares.size)
  claim if succeeds { attempt.is_revealed(entry.squares[position - 1]) }
  claim if succeeds {
    attempt.with_passes_of(old attempt).differs_only_at(old attempt, entry.squares[position - 1])
  }

  claim if succeeds { attempt.keeps_untouched_passes(old attempt, puzzle.entries) }
  claim if fails { attempt.passes == old attempt.passes }
  claim attempt.overwritten == old attempt.overwritten

  if not (1 <= position <= entry.squares.size) { fail error.not_found() }
  square = entry.squares[position - 1]
  earlier = copy attempt
  if not attempt.is_revealed(square) { attempt.reveal_square(puzzle, square) }
  attempt.end_passes_changed_since(earlier, puzzle.entries)
  views.of_puzzle(puzzle, attempt)
}

pub fn ask_why(puzzle: Puzzle, edit attempt: Attempt) -> Explanation {
  // She's shown the worst entry, and that counts as help with it.
  claim result.wrong_entry?.entry == blockers.worst(puzzle, old attempt)?.label
  claim if blockers.worst(puzzle, old attempt) is some(worst) { attempt.was_told_wrong(worst) }
  claim if blockers.worst(puzzle, old attempt) is some(worst) {
    result.blocks == blockers.blocked_by_spec(puzzle, attempt, worst)
  } else {
    result.blocks == 0 and identical(attempt, old attempt)
  }

  claim attempt.passes == old attempt.passes
  claim attempt.overwritten == old attempt.overwritten

  found = blockers.worst(puzzle, attempt) else return Explanation { wrong_entry: none, blocks: 0 }
  attempt.tell_wrong(found)
  Explanation {
    wrong_entry: views.of_entry(puzzle, attempt, found),
    blocks: blockers.blocked_by(puzzle, attempt, found),
  }
}

// `record` is from her other puzzles.
pub fn suggest(puzzle: Puzzle, attempt: Attempt, take record: Record) -> Advice {
  claim result.leaves_her_a_square()
  claim any suggestions.next(_, _, _) returned next { result.label() == next?.label }
  claim (result.suggestion is none) == puzzle.entries.all(entry => attempt.has_finished(entry))

  // She's never sent back to a clue that she has passed on while there's another to try.
  claim if result.suggestion is some(sent) and attempt.passes.has(sent.entry.value.entry) {
    every entry in puzzle.entries {
      attempt.passes.has(entry.label) or not attempt.has_gap(entry)
    }
  }

  record.add_finished(puzzle, attempt)
  advice(puzzle, attempt, record, suggestions.next(puzzle.entries, attempt, record))
}

pub fn pass_on(puzzle: Puzzle, edit attempt: Attempt, entry: Entry, take record: Record) -> Advice {
  claim succeeds == (old attempt).has_gap(entry)
  claim attempt.differs_only_in_passes(old attempt)
  claim if succeeds {
    attempt.passes == (old attempt).passes.filter(label => label != entry.label) + [entry.label]
      and identical(result, suggest(puzzle, attempt, old record))
  } else {
    identical(attempt, old attempt)
  }

  if attempt.has_finished(entry) {
    fail error.conflict("a finished entry can't be passed on", code: "finished")
  }

  attempt.pass_on(entry.label)
  suggest(puzzle, attempt, record)
}

pub fn take_pass_back(
  puzzle: Puzzle,
  edit attempt: Attempt,
  entry: Entry,
  take record: Record,
) -> Advice {
  claim attempt.differs_only_in_passes(old attempt)
  claim attempt.passes == (old attempt).passes.filter(label => label != entry.label)
  claim identical(result, suggest(puzzle, attempt, old record))

  attempt.end_pass(entry.label)
  suggest(puzzle, attempt, record)
}

// Suggests a clue that has a hint left, and gives her the gentlest one.
pub fn nudge(puzzle: Puzzle, edit attempt: Attempt, take record: Record) -> Advice {
  claim result.leaves_her_a_square()
  claim any suggestions.to_nudge(_, _, _) returned best { result.label() == best?.label }
  claim (result.suggestion is none) == every entry in puzzle.entries {
    (old attempt).hint_level(entry.label) >= entry.hints.levels()
      or not (old attempt).has_gap(entry)
  }

  // She gets one more hint for the entry that's named, and none for any other.
  claim every label: Label {
    attempt.hint_level(label)
      == (old attempt).hint_level(label) + if result.label() == label { 1 } else { 0 }
  }

  claim if result.suggestion is some(sent) {
    sent.entry.value.hints.size == attempt.hint_level(sent.entry.value.entry)
  }

  claim attempt.passes == (old attempt).passes.filter(label => result.label() != label)
  claim attempt.overwritten == old attempt.overwritten

  record.add_finished(puzzle, attempt)
  chosen = suggestions.to_nudge(puzzle.entries, attempt, record)
  if chosen is some(entry) { attempt.take_next_hint(entry) }
  advice(puzzle, attempt, record, chosen)
}

fn advice(puzzle: Puzzle, attempt: Attempt, record: Record, chosen: Entry?) -> Advice {
  proved require if chosen is some(suggested) { not attempt.has_finished(suggested) }
  claim result.leaves_her_a_square()
  claim result.label() == chosen?.label

  entry = chosen else return Advice { suggestion: none }
  suggestions.Prospect { filled_crossings, opens, .. } =
    suggestions.prospect_of(entry, attempt, record)
  view = views.of_entry(puzzle, attempt, entry)
  Advice { suggestion: Suggestion { entry: format.Flat(view), filled_crossings, opens } }
}

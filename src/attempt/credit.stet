// Which entries she has had help with, and which count as unaided. Being told that an entry is
// wrong is help, as a hint or a revealed square is.
part of attempt

pub fn Attempt.tell_wrong(edit self, entry: Entry) { @told_wrong.add(entry.label) }

pub fn Attempt.was_told_wrong(self, entry: Entry) -> Bool { @told_wrong.has(entry.label) }

pub fn Attempt.keeps_told_wrong_of(self, earlier: Attempt) -> Bool {
  @told_wrong.has_all(earlier.told_wrong)
}

pub fn Attempt.had_help(self, entry: Entry) -> Bool {
  @hint_level(entry.label) > 0 or @has_reveal(entry) or @was_told_wrong(entry)
}

// She has filled the entry, or had help with it.
pub spec fn Attempt.has_tried(self, entry: Entry) -> Bool {
  every square in entry.squares { @marks.get(square) is some(:entered(_)) }
    or any square in entry.squares { @marks.get(square) is some(:revealed(_)) }
    or @hint_level(entry.label) > 0
    or @was_told_wrong(entry)
}

// She entered every letter herself, right or wrong, and had no help. Her record credits this, since
// it doesn't look at the answers.
pub spec fn Attempt.is_finished_without_help(self, entry: Entry) -> Bool {
  @hint_level(entry.label) == 0
    and not @was_told_wrong(entry)
    and every square in entry.squares { @marks.get(square) is some(:entered(_)) }
}

// She entered every letter herself, and it's the right one. So a revealed square rules out any
// entry that passes through it. A solved puzzle's list and the setter's report credit this.
pub spec fn Attempt.solved_unaided_spec(self, puzzle: Puzzle, entry: Entry) -> Bool {
  @hint_level(entry.label) == 0 and not @was_told_wrong(entry) and every square in entry.squares {
    @marks.get(square) is some(:entered(letter)) and puzzle.solution.has(square, letter)
  }
}

pub fn Attempt.solved_unaided(self, puzzle: Puzzle, entry: Entry) -> Bool {
  claim result == @solved_unaided_spec(puzzle, entry)

  @has_solved(puzzle, entry) and not @had_help(entry)
}

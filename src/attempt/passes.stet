// The clues that she has passed on, and what ends a pass.
part of attempt

pub fn Attempt.is_passed(self, label: Label) -> Bool { @passes.has(label) }

pub fn Attempt.was_ever_passed(self, label: Label) -> Bool { @ever_passed.has(label) }

pub fn Attempt.keeps_ever_passed_of(self, earlier: Attempt) -> Bool {
  @ever_passed.has_all(earlier.ever_passed)
}

// Counts the passes that she made before this one.
pub fn Attempt.older_passes(self, label: Label) -> Size {
  @passes.find(label) else panic("the entry isn't passed")
}

// Makes this her most recent pass, even if the entry is passed already.
pub fn Attempt.pass_on(edit self, label: Label) {
  @end_pass(label)
  @passes.push(label)
  @ever_passed.add(label)
}

pub fn Attempt.end_pass(edit self, label: Label) { @passes.retain(other => other != label) }

// Her letters and her help are as they were.
pub spec fn Attempt.differs_only_in_passes(self, earlier: Attempt) -> Bool {
  identical(self, Attempt { ..earlier, passes: @passes, ever_passed: @ever_passed })
}

pub spec fn Attempt.with_passes_of(self, other: Attempt) -> Attempt {
  Attempt { ..self, passes: other.passes }
}

spec fn letter_in(marks: [Mark], square: Square) -> u8 {
  if marks.get(square) is some(:entered(letter) | :revealed(letter)) { letter } else { '.' }
}

// This specifies the opposite of `has_same_letters`.
spec fn is_rewritten(entry: Entry, earlier: [Mark], later: [Mark]) -> Bool {
  any square in entry.squares { letter_in(later, square) != letter_in(earlier, square) }
}

// She has her earlier passes, in their order, but for those on entries whose letters have changed.
pub spec fn Attempt.keeps_untouched_passes(self, earlier: Attempt, entries: [Entry]) -> Bool {
  @passes == earlier.passes.filter(label => {
    not any entry in entries {
      entry.label == label and is_rewritten(entry, earlier.marks, @marks)
    }
  })
}

// Revealing a letter that she had already entered doesn't change it.
fn Attempt.has_same_letters(self, earlier: Attempt, entry: Entry) -> Bool {
  claim result == not is_rewritten(entry, earlier.marks, @marks)

  entry.squares.all(square => @marks[square].letter() == earlier.marks[square].letter())
}

// A move that can change a letter has to call this, or `State.rules` refuses to save it.
pub fn Attempt.end_passes_changed_since(edit self, earlier: Attempt, entries: [Entry]) {
  claim if old @passes == earlier.passes { @keeps_untouched_passes(earlier, entries) }

  @passes = @passes.filter(label => {
    entries.all(entry => entry.label != label or @has_same_letters(earlier, entry))
  })
}

// Returns whether a pass in `earlier` has outlasted a change to its entry's letters or hints.
pub fn Attempt.has_stale_pass(self, earlier: Attempt, entries: [Entry]) -> Bool {
  entries.any(entry => {
    earlier.is_passed(entry.label)
      and @is_passed(entry.label)
      and (not @has_same_letters(earlier, entry)
        or @hint_level(entry.label) != earlier.hint_level(entry.label))
  })
}

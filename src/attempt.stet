// One solver's work on one puzzle.
import error
import server/store
import ./grid { Label, Square }
import ./puzzle { Entry, Puzzle }

pub type Letter = u8 where it is 'A'..='Z'
pub type Mark = empty | entered(Letter) | revealed(Letter)

fn Mark.letter(self) -> Letter? {
  match self {
    :empty => none
    :entered(letter) | :revealed(letter) => letter
  }
}

pub type Attempt {
  pub readonly marks: List<Mark>,
  hint_levels: Map<Label, Size> = Map(),
  told_wrong: Set<Label> = Set(),
  pub readonly passes: List<Label> = [],  // Those that haven't ended, from the oldest.
  ever_passed: Set<Label> = Set(),

  // The squares that her last write changed, and what they held. It's empty once that's undone.
  pub readonly overwritten: Map<Square, Mark> = Map(),
}

pub Attempt is store.Row
pub Attempt is Equal

pub fn Attempt.new(puzzle: Puzzle) -> Attempt {
  claim every mark in result.marks { mark is :empty }

  Attempt { marks: List.filled(puzzle.width * puzzle.height, Mark.empty) }
}

pub fn Attempt.is_filled(self, square: Square) -> Bool { @marks[square] is not :empty }

// A finished entry may still be wrong. Telling the two apart would check her answer unasked.
pub fn Attempt.has_finished(self, entry: Entry) -> Bool {
  claim result == not @has_gap(entry)

  entry.squares.all(square => @is_filled(square))
}

pub spec fn Attempt.is_gap(self, square: Square) -> Bool { @marks.get(square) is some(:empty) }

// She entered a letter here, and it isn't the answer's.
pub spec fn Attempt.is_slip(self, puzzle: Puzzle, square: Square) -> Bool {
  @marks.get(square) is some(:entered(letter)) and not puzzle.solution.has(square, letter)
}

pub spec fn Attempt.has_slip(self, puzzle: Puzzle, entry: Entry) -> Bool {
  any square in entry.squares { @is_slip(puzzle, square) }
}

pub spec fn Attempt.has_gap(self, entry: Entry) -> Bool {
  any square in entry.squares { @is_gap(square) }
}

pub fn Attempt.is_wrong_at(self, puzzle: Puzzle, square: Square) -> Bool {
  claim result == @is_slip(puzzle, square)

  @marks[square] is :entered(letter) and not puzzle.solution.confirms(square, letter)
}

pub fn Attempt.has_mistake(self, puzzle: Puzzle, entry: Entry) -> Bool {
  claim result == @has_slip(puzzle, entry)

  entry.squares.any(square => @is_wrong_at(puzzle, square))
}

pub fn Attempt.has_solved(self, puzzle: Puzzle, entry: Entry) -> Bool {
  @has_finished(entry) and not @has_mistake(puzzle, entry)
}

pub spec fn Attempt.is_all_right(self, puzzle: Puzzle) -> Bool {
  every entry in puzzle.entries { not @has_gap(entry) and not @has_slip(puzzle, entry) }
}

pub fn Attempt.has_solved_all(self, puzzle: Puzzle) -> Bool {
  claim result == @is_all_right(puzzle)

  puzzle.entries.all(entry => @has_solved(puzzle, entry))
}

// Writes a letter in a square, or erases it for none. A revealed square stays as it is: erasing
// passes over it, so that she can clear an entry, and another letter fails with 409.
pub fn Attempt.write(edit self, square: Square, letter: Letter?) {
  require square < @marks.size
  claim @differs_only_at(old self, square)
  claim if (old @marks)[square] is :revealed(_) {
    @marks[square] == (old @marks)[square]
  } else if letter is some(given) {
    succeeds and @marks[square] == :entered(given)
  } else {
    succeeds and @marks[square] is :empty
  }

  match (@marks[square], letter) {
    (:revealed(shown), some(given)) if given != shown => {
      fail error.conflict("a revealed letter can't be changed", code: "revealed")
    }
    (:revealed(_), _) => {}
    (_, some(given)) => @marks[square] = :entered(given)
    (_, none) => @marks[square] = :empty
  }
}

// Writes a capital in each square, or erases it for any other byte.
pub fn Attempt.write_all(edit self, squares: [Square], capitals: [u8]) {
  require squares.size == capitals.size
  claim identical(self, Attempt { ..old self, marks: @marks })
  claim @keeps_reveals_of(old self)

  // It's refused only for contradicting a revealed letter.
  claim fails == any at, square in squares { (old self).contradicts(square, capitals[at]) }

  // Her other squares are left alone, and each of these has what she wrote unless it's revealed.
  claim every other: Size {
    squares.has(other) or @marks.get(other) == (old @marks).get(other)
  }

  claim if succeeds { @has_written(squares, capitals, squares.size) }

  for at, square in squares {
    invariant @keeps_reveals_of(old self) and (old self).keeps_reveals_of(self)

    // The squares before this one have been written.
    invariant @has_written(squares, capitals, at)

    @write(square, Letter.of(capitals[at]))
  }
}

spec fn Attempt.contradicts(self, square: Square, sent: u8) -> Bool {
  @marks.get(square) is some(:revealed(shown)) and sent is 'A'..='Z' and sent != shown
}

// This is about the first `count` squares. If one were listed twice, its last letter would win.
spec fn Attempt.has_written(self, squares: [Square], capitals: [u8], count: Int) -> Bool {
  require count <= squares.size and count <= capitals.size

  every at in 0..count {
    if every later in at + 1..count { squares[later] != squares[at] } {
      @marks.get(squares[at]) is some(mark) and match mark {
        :empty => capitals[at] is not 'A'..='Z'
        :entered(letter) => letter == capitals[at]
        :revealed(_) => true
      }
    }
  }
}

// What she can undo is just the squares that differ from `earlier`, with what they held there.
pub spec fn Attempt.remembers(self, earlier: [Mark]) -> Bool {
  every square: Square {
    @overwritten.get(square)
      == if @marks.get(square) != earlier.get(square) { earlier.get(square) } else { none }
  }
}

// A write that changed nothing doesn't count, so she can still undo the one before it.
pub fn Attempt.remember_write_since(edit self, earlier: Attempt) {
  require @marks.size == earlier.marks.size
  claim if @marks != earlier.marks { @remembers(earlier.marks) } else { identical(self, old self) }

  var changed = Map<Square, Mark>()
  for square, mark in earlier.marks {
    // It has the squares before this one that differ.
    invariant every other: Square {
      is_found = other < square and @marks[other] != earlier.marks[other]
      changed.get(other) == if is_found { earlier.marks.get(other) } else { none }
    }

    if @marks[square] != mark { changed[square] = mark }
  }

  if not changed.is_empty() { @overwritten = changed }
}

// Each square of her last write in `earlier` has gone back unless it's revealed, and no other has
// changed.
pub spec fn Attempt.has_undone(self, earlier: Attempt) -> Bool {
  @marks.size == earlier.marks.size and every square, mark in earlier.marks {
    @marks[square]
      == if mark is :revealed(_) { mark } else { earlier.overwritten.get(square) else mark }
  }
}

// A square that has been revealed since the write stays revealed, or it could count as unaided.
pub fn Attempt.undo_write(edit self) {
  claim @has_undone(old self)

  for square in 0..@marks.size {
    if @overwritten.get(square) is some(held) and not @is_revealed(square) { @marks[square] = held }
  }

  @overwritten = Map()
}

// Her hints, what she was told and what she has ever passed on are as they were.
pub spec fn Attempt.has_same_history_as(self, earlier: Attempt) -> Bool {
  identical(self, Attempt { ..earlier, marks: @marks, passes: @passes, overwritten: @overwritten })
}

pub fn Attempt.reveal_square(edit self, puzzle: Puzzle, square: Square) {
  require square < @marks.size
  claim @marks[square] is :revealed(letter) and puzzle.solution.has(square, letter)
  claim @differs_only_at(old self, square)

  letter = Letter.of(puzzle.solution.letter_at(square)) else panic("a block is in no entry")
  @marks[square] = :revealed(letter)
}

pub spec fn Attempt.differs_only_at(self, earlier: Attempt, square: Square) -> Bool {
  identical(self, Attempt { ..earlier, marks: @marks })
    and @marks.size == earlier.marks.size
    and every other in 0..@marks.size { other == square or @marks[other] == earlier.marks[other] }
}

pub fn Attempt.is_revealed(self, square: Square) -> Bool { @marks[square] is :revealed(_) }

pub fn Attempt.keeps_reveals_of(self, earlier: Attempt) -> Bool {
  every square, mark in earlier.marks { mark is not :revealed(_) or @marks.get(square) == mark }
}

// Returns how many of the entry's hints she has taken.
pub fn Attempt.hint_level(self, label: Label) -> Size { @hint_levels.get(label) else 0 }

pub fn Attempt.has_hint_left(self, entry: Entry) -> Bool {
  @hint_level(entry.label) < entry.hints.levels()
}

pub fn Attempt.hints_taken(self, entry: Entry) -> List<Text> {
  claim result.size == @hint_level(entry.label)
  claim result == entry.hints.up_to(@hint_level(entry.label))

  entry.hints.up_to(@hint_level(entry.label))
}

pub fn Attempt.take_next_hint(edit self, entry: Entry) {
  require @has_hint_left(entry)
  claim every label: Label {
    @hint_level(label) == (old self).hint_level(label) + if label == entry.label { 1 } else { 0 }
  }

  claim @is_within_one_hint_of(old self)

  @hint_levels[entry.label] = @hint_level(entry.label) + 1
  @end_pass(entry.label)
}

// Returns whether one request may take her hints from those in `earlier` to these.
pub fn Attempt.is_within_one_hint_of(self, earlier: Attempt) -> Bool {
  earlier.hint_levels.all((label, level) => @hint_level(label) >= level)
    and @hint_levels.values().sum() <= earlier.hint_levels.values().sum() + 1
}

pub fn Attempt.tell_wrong(edit self, entry: Entry) { @told_wrong.add(entry.label) }

pub fn Attempt.was_told_wrong(self, entry: Entry) -> Bool { @told_wrong.has(entry.label) }

pub fn Attempt.keeps_told_wrong_of(self, earlier: Attempt) -> Bool {
  @told_wrong.has_all(earlier.told_wrong)
}

pub fn Attempt.has_reveal(self, entry: Entry) -> Bool {
  entry.squares.any(square => @is_revealed(square))
}

pub fn Attempt.had_help(self, entry: Entry) -> Bool {
  @hint_level(entry.label) > 0 or @has_reveal(entry) or @was_told_wrong(entry)
}

// She has filled the entry, or had help with it.
pub spec fn Attempt.has_tried(self, entry: Entry) -> Bool {
  every square in entry.squares { @marks.get(square) is some(:entered(_)) }
    or any square in entry.squares { @marks.get(square) is some(:revealed(_)) }
    or @hint_level(entry.label) > 0
    or @was_told_wrong(entry)
}

// She entered every letter herself, right or wrong, and had no help.
pub spec fn Attempt.is_own_guess(self, entry: Entry) -> Bool {
  @hint_level(entry.label) == 0
    and not @was_told_wrong(entry)
    and every square in entry.squares { @marks.get(square) is some(:entered(_)) }
}

// She entered every letter herself, and it's the right one. So a revealed square rules out any
// entry that passes through it.
pub spec fn Attempt.is_own_work(self, puzzle: Puzzle, entry: Entry) -> Bool {
  @hint_level(entry.label) == 0 and not @was_told_wrong(entry) and every square in entry.squares {
    @marks.get(square) is some(:entered(letter)) and puzzle.solution.has(square, letter)
  }
}

pub fn Attempt.solved_unaided(self, puzzle: Puzzle, entry: Entry) -> Bool {
  claim result == @is_own_work(puzzle, entry)

  @has_solved(puzzle, entry) and not @had_help(entry)
}

pub fn Attempt.is_passed(self, label: Label) -> Bool { @passes.has(label) }

pub fn Attempt.was_ever_passed(self, label: Label) -> Bool { @ever_passed.has(label) }

pub fn Attempt.keeps_ever_passed_of(self, earlier: Attempt) -> Bool {
  @ever_passed.has_all(earlier.ever_passed)
}

// Counts the passes that she made before this one.
pub fn Attempt.older_passes(self, label: Label) -> Size {
  @passes.find(label) else panic("the entry isn't passed")
}

// Makes this her most recent pass, even if the entry is passed already.
pub fn Attempt.pass_on(edit self, label: Label) {
  @end_pass(label)
  @passes.push(label)
  @ever_passed.add(label)
}

pub fn Attempt.end_pass(edit self, label: Label) { @passes.retain(other => other != label) }

// Her letters and her help are as they were.
pub spec fn Attempt.differs_only_in_passes(self, earlier: Attempt) -> Bool {
  identical(self, Attempt { ..earlier, passes: @passes, ever_passed: @ever_passed })
}

pub spec fn Attempt.with_passes_of(self, other: Attempt) -> Attempt {
  Attempt { ..self, passes: other.passes }
}

spec fn letter_in(marks: [Mark], square: Square) -> u8 {
  if marks.get(square) is some(:entered(letter) | :revealed(letter)) { letter } else { '.' }
}

spec fn is_rewritten(entry: Entry, earlier: [Mark], later: [Mark]) -> Bool {
  any square in entry.squares { letter_in(later, square) != letter_in(earlier, square) }
}

// She has her earlier passes, in their order, but for those on entries whose letters have changed.
pub spec fn Attempt.keeps_untouched_passes(self, earlier: Attempt, entries: [Entry]) -> Bool {
  @passes == earlier.passes.filter(label => {
    not any entry in entries {
      entry.label == label and is_rewritten(entry, earlier.marks, @marks)
    }
  })
}

// Revealing a letter that she had already entered doesn't change it.
fn Attempt.has_same_letters(self, earlier: Attempt, entry: Entry) -> Bool {
  claim result == not is_rewritten(entry, earlier.marks, @marks)

  entry.squares.all(square => @marks[square].letter() == earlier.marks[square].letter())
}

// A move that can change a letter has to call this, or `State.rules` refuses to save it.
pub fn Attempt.end_passes_changed_since(edit self, earlier: Attempt, entries: [Entry]) {
  claim if old @passes == earlier.passes { @keeps_untouched_passes(earlier, entries) }

  @passes = @passes.filter(label => {
    entries.all(entry => entry.label != label or @has_same_letters(earlier, entry))
  })
}

// Returns whether a pass in `earlier` has outlasted a change to its entry's letters or hints.
pub fn Attempt.has_stale_pass(self, earlier: Attempt, entries: [Entry]) -> Bool {
  entries.any(entry => {
    earlier.is_passed(entry.label)
      and @is_passed(entry.label)
      and (not @has_same_letters(earlier, entry)
        or @hint_level(entry.label) != earlier.hint_level(entry.label))
  })
}

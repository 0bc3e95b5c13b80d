// One solver's work on one puzzle.
import server/store
import ./grid { Label, Square }
import ./puzzle { Entry, Puzzle }

pub type Letter = u8 where it is 'A'..='Z'
pub type Mark = empty | entered(Letter)

pub type Attempt { pub readonly marks: List<Mark>, hint_levels: Map<Label, Size> = Map() }
pub Attempt is store.Row
pub Attempt is Equal

pub fn Attempt.new(puzzle: Puzzle) -> Attempt {
  claim every mark in result.marks { mark is :empty }

  Attempt { marks: List.filled(puzzle.width * puzzle.height, Mark.empty) }
}

pub fn Attempt.is_filled(self, square: Square) -> Bool { @marks[square] is not :empty }

// A finished entry may still be wrong. Telling the two apart would check her answer unasked.
pub fn Attempt.has_finished(self, entry: Entry) -> Bool {
  entry.squares.all(square => @is_filled(square))
}

pub fn Attempt.is_wrong_at(self, puzzle: Puzzle, square: Square) -> Bool {
  @marks[square] is :entered(letter) and not puzzle.solution.confirms(square, letter)
}

pub fn Attempt.has_mistake(self, puzzle: Puzzle, entry: Entry) -> Bool {
  entry.squares.any(square => @is_wrong_at(puzzle, square))
}

pub fn Attempt.has_solved(self, puzzle: Puzzle, entry: Entry) -> Bool {
  @has_finished(entry) and not @has_mistake(puzzle, entry)
}

pub fn Attempt.has_solved_all(self, puzzle: Puzzle) -> Bool {
  puzzle.entries.all(entry => @has_solved(puzzle, entry))
}

// Writes a letter in a square, or erases it for none.
pub fn Attempt.write(edit self, square: Square, letter: Letter?) {
  @marks[square] = if letter is some(given) { :entered(given) } else { :empty }
}

// Returns how many of the entry's hints she has taken.
pub fn Attempt.hint_level(self, label: Label) -> Size { @hint_levels.get(label) else 0 }

pub fn Attempt.has_hint_left(self, entry: Entry) -> Bool {
  @hint_level(entry.label) < entry.hints.levels()
}

pub fn Attempt.hints_taken(self, entry: Entry) -> List<Text> {
  claim result == entry.hints.up_to(@hint_level(entry.label))

  entry.hints.up_to(@hint_level(entry.label))
}

pub fn Attempt.take_next_hint(edit self, entry: Entry) {
  require @has_hint_left(entry)
  claim every label: Label {
    @hint_level(label) == (old self).hint_level(label) + if label == entry.label { 1 } else { 0 }
  }

  @hint_levels[entry.label] = @hint_level(entry.label) + 1
}

// Returns whether one request may take her hints from those in `earlier` to these.
pub fn Attempt.is_within_one_hint_of(self, earlier: Attempt) -> Bool {
  earlier.hint_levels.all((label, level) => @hint_level(label) >= level)
    and @hint_levels.values().sum() <= earlier.hint_levels.values().sum() + 1
}

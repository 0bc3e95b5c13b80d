// One solver's work on one puzzle.
import server/store
import ./grid { Square }
import ./puzzle { Entry, Puzzle }

pub type Letter = u8 where it is 'A'..='Z'
pub type Mark = empty | entered(Letter)

pub type Attempt { pub readonly marks: List<Mark> }
pub Attempt is store.Row
pub Attempt is Equal

pub fn Attempt.new(puzzle: Puzzle) -> Attempt {
  claim every mark in result.marks { mark is :empty }

  Attempt { marks: List.filled(puzzle.width * puzzle.height, Mark.empty) }
}

pub fn Attempt.is_filled(self, square: Square) -> Bool { @marks[square] is not :empty }

// A finished entry may still be wrong. Telling the two apart would check her answer unasked.
pub fn Attempt.has_finished(self, entry: Entry) -> Bool {
  entry.squares.all(square => @is_filled(square))
}

pub fn Attempt.is_wrong_at(self, puzzle: Puzzle, square: Square) -> Bool {
  @marks[square] is :entered(letter) and not puzzle.solution.confirms(square, letter)
}

pub fn Attempt.has_mistake(self, puzzle: Puzzle, entry: Entry) -> Bool {
  entry.squares.any(square => @is_wrong_at(puzzle, square))
}

pub fn Attempt.has_solved(self, puzzle: Puzzle, entry: Entry) -> Bool {
  @has_finished(entry) and not @has_mistake(puzzle, entry)
}

pub fn Attempt.has_solved_all(self, puzzle: Puzzle) -> Bool {
  puzzle.entries.all(entry => @has_solved(puzzle, entry))
}

// Writes a letter in a square, or erases it for none.
pub fn Attempt.write(edit self, square: Square, letter: Letter?) {
  @marks[square] = if letter is some(given) { :entered(given) } else { :empty }
}

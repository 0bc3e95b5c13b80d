// Whether her letters are right. main.stet limits who may ask.
part of attempt

// She entered a letter here, and it isn't the answer's.
pub spec fn Attempt.is_slip(self, puzzle: Puzzle, square: Square) -> Bool {
  @marks.get(square) is some(:entered(letter)) and not puzzle.solution.has(square, letter)
}

pub fn Attempt.is_wrong_at(self, puzzle: Puzzle, square: Square) -> Bool {
  claim result == @is_slip(puzzle, square)

  @marks[square] is :entered(letter) and not puzzle.solution.confirms(square, letter)
}

pub spec fn Attempt.has_slip(self, puzzle: Puzzle, entry: Entry) -> Bool {
  any square in entry.squares { @is_slip(puzzle, square) }
}

pub fn Attempt.has_mistake(self, puzzle: Puzzle, entry: Entry) -> Bool {
  claim result == @has_slip(puzzle, entry)

  entry.squares.any(square => @is_wrong_at(puzzle, square))
}

pub fn Attempt.has_solved(self, puzzle: Puzzle, entry: Entry) -> Bool {
  @has_finished(entry) and not @has_mistake(puzzle, entry)
}

pub spec fn Attempt.is_all_right(self, puzzle: Puzzle) -> Bool {
  every entry in puzzle.entries { not @has_gap(entry) and not @has_slip(puzzle, entry) }
}

pub fn Attempt.has_solved_all(self, puzzle: Puzzle) -> Bool {
  claim result == @is_all_right(puzzle)

  puzzle.entries.all(entry => @has_solved(puzzle, entry))
}

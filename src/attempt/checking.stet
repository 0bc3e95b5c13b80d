// Whether her letters are right. main.stet limits who may ask.
part of attempt

// She entered a letter here, and it isn't the answer's.
pub spec fn Attempt.is_wrong_at_spec(self, puzzle: Puzzle, square: Square) -> Bool {
  @marks.get(square) is some(:entered(letter)) and not puzzle.solution.has(square, letter)
}

pub fn Attempt.is_wrong_at(self, puzzle: Puzzle, square: Square) -> Bool {
  claim result == @is_wrong_at_spec(puzzle, square)

  @marks[square] is :entered(letter) and not puzzle.solution.confirms(square, letter)
}

pub spec fn Attempt.has_wrong_letter_spec(self, puzzle: Puzzle, entry: Entry) -> Bool {
  any square in entry.squares { @is_wrong_at_spec(puzzle, square) }
}

pub fn Attempt.has_wrong_letter(self, puzzle: Puzzle, entry: Entry) -> Bool {
  claim result == @has_wrong_letter_spec(puzzle, entry)

  entry.squares.any(square => @is_wrong_at(puzzle, square))
}

pub fn Attempt.has_solved(self, puzzle: Puzzle, entry: Entry) -> Bool {
  @has_finished(entry) and not @has_wrong_letter(puzzle, entry)
}

pub spec fn Attempt.has_solved_all_spec(self, puzzle: Puzzle) -> Bool {
  every entry in puzzle.entries {
    not @has_gap(entry) and not @has_wrong_letter_spec(puzzle, entry)
  }
}

pub fn Attempt.has_solved_all(self, puzzle: Puzzle) -> Bool {
  claim result == @has_solved_all_spec(puzzle)

  puzzle.entries.all(entry => @has_solved(puzzle, entry))
}

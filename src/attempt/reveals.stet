// The squares that she has asked to see.
part of attempt

pub fn Attempt.reveal_square(edit self, puzzle: Puzzle, square: Square) {
  require square < @marks.size
  claim @marks[square] is :revealed(letter) and puzzle.solution.has(square, letter)
  claim @differs_only_at(old self, square)

  letter = Letter.of(puzzle.solution.letter_at(square)) else panic("a block is in no entry")
  @marks[square] = :revealed(letter)
}

pub fn Attempt.is_revealed(self, square: Square) -> Bool { @marks[square] is :revealed(_) }

pub fn Attempt.has_reveal(self, entry: Entry) -> Bool {
  entry.squares.any(square => @is_revealed(square))
}

pub fn Attempt.keeps_reveals_of(self, earlier: Attempt) -> Bool {
  every square, mark in earlier.marks { mark is not :revealed(_) or @marks.get(square) == mark }
}

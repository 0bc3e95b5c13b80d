// Remembering her last write, and taking it back.
part of attempt

// What she can undo is just the squares that differ from `earlier`, with what they held there.
pub spec fn Attempt.remembers(self, earlier: [Mark]) -> Bool {
  every square: Square {
    @overwritten.get(square)
      == if @marks.get(square) != earlier.get(square) { earlier.get(square) } else { none }
  }
}

// A write that changed nothing doesn't count, so she can still undo the one before it.
pub fn Attempt.remember_write_since(edit self, earlier: Attempt) {
  require @marks.size == earlier.marks.size
  claim if @marks != earlier.marks { @remembers(earlier.marks) } else { identical(self, old self) }

  var changed = Map<Square, Mark>()
  for square, mark in earlier.marks {
    // It has the squares before this one that differ.
    invariant every other: Square {
      is_found = other < square and @marks[other] != earlier.marks[other]
      changed.get(other) == if is_found { earlier.marks.get(other) } else { none }
    }

    if @marks[square] != mark { changed[square] = mark }
  }

  if not changed.is_empty() { @overwritten = changed }
}

// Each square of her last write in `earlier` has gone back unless it's revealed, and no other has
// changed.
pub spec fn Attempt.has_undone(self, earlier: Attempt) -> Bool {
  @marks.size == earlier.marks.size and every square, mark in earlier.marks {
    @marks[square]
      == if mark is :revealed(_) { mark } else { earlier.overwritten.get(square) else mark }
  }
}

// A square that has been revealed since the write stays revealed, or it could count as unaided.
pub fn Attempt.undo_write(edit self) {
  claim @has_undone(old self)

  for square in 0..@marks.size {
    if @overwritten.get(square) is some(held) and not @is_revealed(square) { @marks[square] = held }
  }

  @overwritten = Map()
}

// Her hints, what she was told and what she has ever passed on are as they were.
pub spec fn Attempt.has_same_history_as(self, earlier: Attempt) -> Bool {
  identical(self, Attempt { ..earlier, marks: @marks, passes: @passes, overwritten: @overwritten })
}

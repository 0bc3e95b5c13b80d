// Her letters. Nothing here looks at the answers.
part of attempt

pub fn Attempt.is_filled(self, square: Square) -> Bool { @marks[square] is not :empty }

// These two specify the opposites of `is_filled` and `has_finished`.
pub spec fn Attempt.is_gap(self, square: Square) -> Bool { @marks.get(square) is some(:empty) }

pub spec fn Attempt.has_gap(self, entry: Entry) -> Bool {
  any square in entry.squares { @is_gap(square) }
}

// A finished entry may still be wrong. Telling the two apart would check her answer unasked.
pub fn Attempt.has_finished(self, entry: Entry) -> Bool {
  claim result == not @has_gap(entry)

  entry.squares.all(square => @is_filled(square))
}

// Writes a letter in a square, or erases it for none. A revealed square stays as it is: erasing
// passes over it, so that she can clear an entry, and another letter fails with 409.
pub fn Attempt.write(edit self, square: Square, letter: Letter?) {
  require square < @marks.size
  claim @differs_only_at(old self, square)
  claim if (old @marks)[square] is :revealed(_) {
    @marks[square] == (old @marks)[square]
  } else if letter is some(given) {
    succeeds and @marks[square] == :entered(given)
  } else {
    succeeds and @marks[square] is :empty
  }

  match (@marks[square], letter) {
    (:revealed(shown), some(given)) if given != shown => {
      fail error.conflict("a revealed letter can't be changed", code: "revealed")
    }
    (:revealed(_), _) => {}
    (_, some(given)) => @marks[square] = :entered(given)
    (_, none) => @marks[square] = :empty
  }
}

// Writes a capital in each square, or erases it for any other byte.
pub fn Attempt.write_all(edit self, squares: [Square], capitals: [u8]) {
  require squares.size == capitals.size
  claim identical(self, Attempt { ..old self, marks: @marks })
  claim @keeps_reveals_of(old self)

  // It's refused only for contradicting a revealed letter.
  claim fails == any at, square in squares { (old self).contradicts(square, capitals[at]) }

  // Her other squares are left alone, and each of these has what she wrote unless it's revealed.
  claim every other: Size {
    squares.has(other) or @marks.get(other) == (old @marks).get(other)
  }

  claim if succeeds { @has_written(squares, capitals, squares.size) }

  for at, square in squares {
    invariant @keeps_reveals_of(old self) and (old self).keeps_reveals_of(self)

    // The squares before this one have been written.
    invariant @has_written(squares, capitals, at)

    @write(square, Letter.of(capitals[at]))
  }
}

spec fn Attempt.contradicts(self, square: Square, sent: u8) -> Bool {
  @marks.get(square) is some(:revealed(shown)) and sent is 'A'..='Z' and sent != shown
}

// This is about the first `count` squares. If one were listed twice, its last letter would win.
spec fn Attempt.has_written(self, squares: [Square], capitals: [u8], count: Int) -> Bool {
  require count <= squares.size and count <= capitals.size

  every at in 0..count {
    if every later in at + 1..count { squares[later] != squares[at] } {
      @marks.get(squares[at]) is some(mark) and match mark {
        :empty => capitals[at] is not 'A'..='Z'
        :entered(letter) => letter == capitals[at]
        :revealed(_) => true
      }
    }
  }
}

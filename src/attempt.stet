// One solver's work on one puzzle. Each subject has a part of its own in attempt/.
//
// A function whose name ends in `_spec` says, for the proofs, what the one without that ending has
// to return. Neither may call the other, or one mistake would change both.
part attempt/letters
part attempt/checking
part attempt/undo
part attempt/reveals
part attempt/hints
part attempt/credit
part attempt/passes

import error
import server/store
import ./grid { Label, Square }
import ./puzzle { Entry, Puzzle }

pub type Letter = u8 where it is 'A'..='Z'
pub type Mark = empty | entered(Letter) | revealed(Letter)

fn Mark.letter(self) -> Letter? {
  match self {
    :empty => none
    :entered(letter) | :revealed(letter) => letter
  }
}

pub type Attempt {
  pub readonly marks: List<Mark>,
  hint_levels: Map<Label, Size> = Map(),
  told_wrong: Set<Label> = Set(),
  pub readonly passes: List<Label> = [],  // Those that haven't ended, from the oldest.
  ever_passed: Set<Label> = Set(),

  // The squares that her last write changed, and what they held. It's empty once that's undone.
  pub readonly overwritten: Map<Square, Mark> = Map(),
}

pub Attempt is store.Row
pub Attempt is Equal

pub fn Attempt.new(puzzle: Puzzle) -> Attempt {
  claim every mark in result.marks { mark is :empty }

  Attempt { marks: List.filled(puzzle.width * puzzle.height, Mark.empty) }
}

pub spec fn Attempt.differs_only_at(self, earlier: Attempt, square: Square) -> Bool {
  identical(self, Attempt { ..earlier, marks: @marks })
    and @marks.size == earlier.marks.size
    and every other in 0..@marks.size { other == square or @marks[other] == earlier.marks[other] }
}

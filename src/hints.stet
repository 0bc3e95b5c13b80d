// An entry's hints. They're private to this small module, so nothing can print or send them whole.
import server/store

pub type Hint = Text where not it.is_blank() and it.size <= 400, "can't be blank or over 400 bytes"

// From the gentlest to the strongest.
pub type Ladder = List<Hint> where 1 <= it.size <= 5, "must be 1 to 5 hints"

pub type Hints { ladder: Ladder }
pub Hints is store.Row
pub Hints is Equal

pub fn Hints.new(ladder: Ladder) -> Hints { Hints { ladder } }

pub fn Hints.levels(self) -> Size { @ladder.size }

// Returns the hints from level 1 to this one.
pub fn Hints.up_to(self, level: Size) -> List<Text> {
  require level <= @levels()
  claim result.size == level
  claim every at in 0..level { result[at] == @ladder[at] }

  List.filled_by(level, at => @ladder[at])
}

// A published puzzle, which never changes.
import ./solution { Solution }

pub type Title = Text where not it.is_blank() and it.size <= 200, "must be 1 to 200 bytes"

pub data Puzzle { setter: Text, title: Title, width: Size, height: Size, solution: Solution }

// A published puzzle, which never changes.
import error
import json { Json }
import ./grid { Label, Square }
import ./hints { Hints }
import ./solution { Solution }

pub type Title = Text where not it.is_blank() and it.size <= 200, "can't be blank or over 200 bytes"

pub type Clue = Text where not it.is_blank() and it.size <= 400, "can't be blank or over 400 bytes"

pub type ClueType =
  | definition
  | fill_in_the_blank
  | trivia
  | pun
  | anagram
  | charade
  | container
  | deletion
  | hidden
  | homophone
  | reversal
  | double_definition
  | cryptic_definition
  | other

pub ClueType is Json

// A square that an entry shares, and the other entry's position in `Puzzle.entries`.
pub data Crossing { square: Square, other: Size }

pub data Entry {
  label: Label,
  squares: List<Square>,
  crossings: List<Crossing>,
  clue: Clue,
  clue_type: ClueType,
  hints: Hints,
}

pub data Puzzle {
  setter: Text,
  title: Title,
  width: Size,
  height: Size,
  entries: List<Entry>,
  solution: Solution,
}

// Fails with 404 if there's no such entry.
pub fn Puzzle.entry(self, label: Label) -> Entry {
  claim succeeds == @entries.any(entry => entry.label == label)
  claim if succeeds { result.label == label and @entries.has(result) }

  @entries.first_where(entry => entry.label == label) else fail error.not_found()
}

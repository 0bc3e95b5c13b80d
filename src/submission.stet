// What a setter sends, and how it's checked and becomes a puzzle.
import error
import json { Json }
import ./grid { Grid, Label, Rows, Slot, Square }
import ./hints { Hints, Ladder }
import ./puzzle { Clue, ClueType, Crossing, Entry, Puzzle, Title }
import ./solution { Solution }
import ./spelling { spells_out }

pub data SentClue { entry: Label, clue_type: ClueType, clue: Clue, hints: Ladder }
pub SentClue is Json { clue_type as "type" }

pub data Submission is Json { title: Title, grid: Rows, clues: List<SentClue> }

// Fails with a 400 that says what the setter has to mend.
pub fn Submission.to_puzzle(self, setter: Str) -> Puzzle {
  filled = Grid { rows: @grid }
  slots = filled.slots()
  slots_at = slots_by_square(slots)
  error.check(not slots.is_empty(), "the grid has no entries", code: "bad_grid")
  error.check(slots_at.size == filled.letter_count(), "a letter is in no entry", code: "bad_grid")
  for sent in @clues {
    Label { number, direction } = sent.entry
    is_known = slots.any(slot => slot.label == sent.entry)
    error.check(is_known, "the grid has no {number}-{direction}", code: "bad_clues")
  }

  var entries = List<Entry>()
  for position, slot in slots {
    sent = @only_clue_for(slot.label)
    sent.refuse_if_it_gives(slot.answer)
    entries.push(Entry {
      label: slot.label,
      squares: slot.squares,
      crossings: slot.squares.filter_map(square => {
        Crossing { square, other: try slots_at[square].first_where(other => other != position) }
      }),
      clue: sent.clue,
      clue_type: sent.clue_type,
      hints: Hints(sent.hints),
    })
  }

  Puzzle {
    setter,
    title: @title,
    width: filled.width(),
    height: filled.height(),
    entries,
    solution: Solution(filled),
  }
}

// Returns the positions of the one or two slots that pass through each square.
fn slots_by_square(slots: [Slot]) -> Map<Square, List<Size>> {
  var found = Map<Square, List<Size>>()
  for position, slot in slots {
    for square in slot.squares { found.get_or_insert(square, []).push(position) }
  }

  found
}

// Fails with 400 if the entry has no clue, or several.
fn Submission.only_clue_for(self, label: Label) -> SentClue {
  Label { number, direction } = label
  [sent] = @clues.filter(clue => clue.entry == label)
    else fail error.bad_request("{number}-{direction} needs exactly one clue", code: "bad_clues")

  sent
}

fn SentClue.refuse_if_it_gives(self, answer: Str) {
  Label { number, direction } = @entry
  if spells_out(@clue, answer) or @hints.any(hint => spells_out(hint, answer)) {
    fail error.bad_request(
      "the clue or a hint for {number}-{direction} spells out its answer",
      code: "gives_answer",
    )
  }
}

// What a setter sends, and how it's checked and becomes a puzzle.
import error
import json { Json }
import ./grid { Grid, Label, Rows, Slot, Square }
import ./hints { Hints, Ladder }
import ./lettering { Signs }
import ./puzzle { Clue, ClueType, Crossing, Entry, Puzzle, Title }
import ./solution { Solution }

pub data SentClue { entry: Label, clue_type: ClueType, clue: Clue, hints: Ladder }
pub SentClue is Json { clue_type as "type" }

pub data Submission is Json { title: Title, grid: Rows, clues: List<SentClue> }

// Fails with a 400 that says what the setter has to mend.
pub fn Submission.to_puzzle(self, setter: Str) -> Puzzle {
  filled = Grid { rows: @grid }
  slots = filled.slots()
  slots_at = slots_by_square(slots)
  error.check(not slots.is_empty(), "the grid has no entries", code: "bad_grid")
  error.check(slots_at.size == filled.letter_count(), "a letter is in no entry", code: "bad_grid")
  for sent in @clues {
    Label { number, direction } = sent.entry
    is_known = slots.any(slot => slot.label == sent.entry)
    error.check(is_known, "the grid has no {number}-{direction}", code: "bad_clues")
  }

  var entries = List<Entry>()
  for position, slot in slots {
    sent = @clue_for(slot)
    entries.push(Entry {
      label: slot.label,
      squares: slot.squares,
      crossings: slot.squares.filter_map(square => {
        Crossing { square, other: try slots_at[square].first_where(other => other != position) }
      }),
      clue: sent.clue,
      clue_type: sent.clue_type,
      hints: Hints(sent.hints),
    })
  }

  Puzzle {
    setter,
    title: @title,
    width: filled.width(),
    height: filled.height(),
    entries,
    solution: Solution(filled),
  }
}

// Returns the positions of the one or two slots that pass through each square.
fn slots_by_square(slots: [Slot]) -> Map<Square, List<Size>> {
  var found = Map<Square, List<Size>>()
  for position, slot in slots {
    for square in slot.squares { found.get_or_insert(square, []).push(position) }
  }

  found
}

fn Submission.clue_for(self, slot: Slot) -> SentClue {
  Label { number, direction } = slot.label
  [sent] = @clues.filter(clue => clue.entry == slot.label)
    else fail error.bad_request("{number}-{direction} needs exactly one clue", code: "bad_clues")

  if spells_out(sent.clue, slot.answer) or sent.hints.any(hint => spells_out(hint, slot.answer)) {
    fail error.bad_request(
      "the clue or a hint for {number}-{direction} spells out its answer",
      code: "gives_answer",
    )
  }

  sent
}

fn spells_out(text: Str, answer: Str) -> Bool {
  Signs.all.any(signs => has_in_words(lettering.capitals(text, signs), answer))
}

// Returns whether a run of whole words makes up the answer, as "ice cream" or "C-A-T" can. Part of
// a word doesn't count, since that's how a hidden-word clue works.
fn has_in_words(capitals: Str, answer: Str) -> Bool {
  runs = capitals.bytes.chunks_by(byte => byte.is_letter())  // Words, and what's between them.
  for first in 0..runs.size {
    if not runs[first][0].is_letter() or is_ending(runs, first) { continue }
    var rest = answer.bytes
    for run in runs[first..] {
      if not run[0].is_letter() { continue }
      rest = rest.strip_prefix(run) else break
      if rest.is_empty() { return true }
    }
  }

  false
}

// Returns whether this run of letters only ends a contraction or a number, as in "isn't" or "4th".
fn is_ending(runs: [[u8]], at: Size) -> Bool {
  gap = runs.get(at - 1) else return false
  letters = runs[at].utf8_lossy()
  if gap[gap.size - 1].is_digit() { return letters is "S" | "ST" | "ND" | "RD" | "TH" }

  // An apostrophe joins them to a word or a number. After anything else, it opens a quotation.
  before = gap.strip_suffix("'") else return false
  is_joined = if before.last() is some(byte) { byte.is_digit() } else { at > 1 }
  is_joined and letters is "S" | "T" | "D" | "M" | "LL" | "RE" | "VE"
}

// What a setter sends, and how it's checked and becomes a puzzle.
import error
import json { Json }
import unicode
import ./grid { Grid, Label, Rows, Slot, Square }
import ./hints { Hints, Ladder }
import ./lettering { Signs }
import ./puzzle { Clue, ClueType, Crossing, Entry, Puzzle, Title }
import ./solution { Solution }

pub data SentClue { entry: Label, clue_type: ClueType, clue: Clue, hints: Ladder }
pub SentClue is Json { clue_type as "type" }

pub data Submission is Json { title: Title, grid: Rows, clues: List<SentClue> }

// Fails with a 400 that says what the setter has to mend.
pub fn Submission.to_puzzle(self, setter: Str) -> Puzzle {
  filled = Grid { rows: @grid }
  slots = filled.slots()
  slots_at = slots_by_square(slots)
  error.check(not slots.is_empty(), "the grid has no entries", code: "bad_grid")
  error.check(slots_at.size == filled.letter_count(), "a letter is in no entry", code: "bad_grid")
  for sent in @clues {
    Label { number, direction } = sent.entry
    is_known = slots.any(slot => slot.label == sent.entry)
    error.check(is_known, "the grid has no {number}-{direction}", code: "bad_clues")
  }

  var entries = List<Entry>()
  for position, slot in slots {
    sent = @clue_for(slot)
    entries.push(Entry {
      label: slot.label,
      squares: slot.squares,
      crossings: slot.squares.filter_map(square => {
        Crossing { square, other: try slots_at[square].first_where(other => other != position) }
      }),
      clue: sent.clue,
      clue_type: sent.clue_type,
      hints: Hints(sent.hints),
    })
  }

  Puzzle {
    setter,
    title: @title,
    width: filled.width(),
    height: filled.height(),
    entries,
    solution: Solution(filled),
  }
}

// Returns the positions of the one or two slots that pass through each square.
fn slots_by_square(slots: [Slot]) -> Map<Square, List<Size>> {
  var found = Map<Square, List<Size>>()
  for position, slot in slots {
    for square in slot.squares { found.get_or_insert(square, []).push(position) }
  }

  found
}

fn Submission.clue_for(self, slot: Slot) -> SentClue {
  Label { number, direction } = slot.label
  [sent] = @clues.filter(clue => clue.entry == slot.label)
    else fail error.bad_request("{number}-{direction} needs exactly one clue", code: "bad_clues")

  if spells_out(sent.clue, slot.answer) or sent.hints.any(hint => spells_out(hint, slot.answer)) {
    fail error.bad_request(
      "the clue or a hint for {number}-{direction} spells out its answer",
      code: "gives_answer",
    )
  }

  sent
}

fn spells_out(text: Str, answer: Str) -> Bool {
  Signs.all.any(signs => has_in_words(lettering.capitals(text, signs), answer))
}

// Returns whether whole words in a row make up the answer, as "ice cream" or "C-A-T" can. Part of
// a word doesn't count, since that's how a hidden-word clue works.
fn has_in_words(capitals: Str, answer: Str) -> Bool {
  words = words_in(capitals)
  for first, start in words {
    if start.ending_of is not none { continue }
    var rest = answer.bytes
    for word in words[first..] {
      if word.ending_of is some(:number) { break }
      rest = rest.strip_prefix(word.letters) else break
      if rest.is_empty() and not word.stops_in_not { return true }
    }
  }

  false
}

// What an ending belongs to. It's a word in "Dad's", and a number in "4th" or "80's".
type Stem = word | number

// A run of letters. `stops_in_not` is for one that stops in the middle of "n't".
data Word { letters: [u8], ending_of: Stem?, stops_in_not: Bool }

fn words_in(capitals: Str) -> List<Word> {
  var words = List<Word>(), end = 0
  for run in capitals.bytes.chunks_by(byte => byte.is_letter()) {
    start = end
    end += run.size
    if not run[0].is_letter() { continue }
    words.push(Word {
      letters: run,
      ending_of: if run.size <= 2 { stem_in(capitals[..start]) } else { none },
      stops_in_not: capitals[end - 1..].starts_with("N'T"),
    })
  }

  words
}

// Returns none unless the text ends with a digit or a joined apostrophe.
fn stem_in(text: Str) -> Stem? {
  var rest = text
  last = try rest.next_back()
  if last != '\'' {
    return if unicode.is_digit(last) { :number } else { none }
  }

  while rest.next_back() is some(char) {
    if unicode.is_digit(char) { return :number }
    if unicode.is_letter(char) { return :word }
    if char.is_space() or unicode.category(char) is :dash_punctuation { break }
  }

  none
}

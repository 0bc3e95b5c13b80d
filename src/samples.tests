// Puzzles that the other tests share.
import ./attempt { Attempt, Letter }
import ./grid { Grid, Label, Rows }
import ./puzzle { ClueType, Puzzle }
import ./submission { SentClue, Submission }

pub fn across(number: u16) -> Label { Label { number, direction: :across } }

pub fn down(number: u16) -> Label { Label { number, direction: :down } }

// Returns a clue with two hints.
pub fn clue_for(entry: Label, clue_type: ClueType = :definition) -> SentClue {
  SentClue { entry, clue_type, clue: "Clue {entry}", hints: ["Gentle {entry}", "Strong {entry}"] }
}

// Returns a submission that has a clue for each entry of the grid.
pub fn clued(rows: Rows) -> Submission {
  clues = Grid { rows }.slots().map(slot => clue_for(slot.label))
  Submission { title: "Sample", grid: rows, clues }
}

// Its entries are 1-across CAT, 1-down COW, 2-down TUB and 3-across WEB.
pub fn ring() -> Submission { clued(["CAT", "O#U", "WEB"]) }

pub fn ring_puzzle() -> Frozen<Puzzle> { Frozen.of(ring().to_puzzle("sam")) }

// Returns the ring, with three hints for each clue.
pub fn hard_ring() -> Submission {
  var sent = ring()
  for edit clue in sent.clues { clue.hints = clue.hints + ["Strongest {clue.entry}"] }
  sent
}

// Returns a puzzle of 50 entries whose texts are as long as JSON can make them.
pub fn wordy_puzzle() -> Submission {
  var sent = clued(List.filled(25, "X".repeat(25)))
  text = "\u{1}".repeat(400)
  for edit clue in sent.clues {
    clue.clue = text
    clue.hints = List.filled(5, text)
  }

  sent
}

// In each of these, 1-across is an anagram and 1-down is a definition.
pub fn monday() -> Submission { with_anagram(["CAT", "O##", "W##"]) }

pub fn tuesday() -> Submission { with_anagram(["DOG", "E##", "N##"]) }

fn with_anagram(rows: Rows) -> Submission {
  var sent = clued(rows)
  sent.clues[0].clue_type = :anagram
  sent
}

// Returns an attempt in which she has entered these rows' letters.
pub fn attempt_of(puzzle: Puzzle, rows: [Str]) -> Attempt {
  var attempt = Attempt(puzzle)
  for square, symbol in rows.join("").bytes { attempt.write(square, Letter.of(symbol)) }
  attempt
}

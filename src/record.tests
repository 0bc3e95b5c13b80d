import ./samples { attempt_of, ring, ring_puzzle }

fn counted(puzzle: Puzzle, attempt: Attempt, clue_type: ClueType = :definition) -> Text {
  var record = Record()
  record.add(puzzle, attempt)
  "{record.tally(clue_type).solved_unaided} of {record.tally(clue_type).tried}"
}

test "each type has its own tally, in which a wrong entry is taken on trust" {
  var sent = ring()
  sent.clues[0].clue_type = :anagram
  puzzle = sent.to_puzzle("sam")
  attempt = attempt_of(puzzle, ["CAT", ".#.", "WET"])
  expect counted(puzzle, attempt, :anagram) == "1 of 1"
  expect counted(puzzle, attempt, :definition) == "1 of 1"
  expect counted(puzzle, attempt, :pun) == "0 of 0"
}

test "a revealed square counts against both its entries, whatever she had there" {
  puzzle = ring_puzzle()
  var attempt = attempt_of(puzzle, [each(".AT", "BAT", "CAT"), "O#U", "WEB"])
  attempt.reveal_square(puzzle, 0)
  expect counted(puzzle, attempt) == "2 of 4"
  attempt.write(0, none)
  attempt.write(0, 'C')
  expect counted(puzzle, attempt) == "2 of 4"
}

test "a hint, or being told that it's wrong, counts against just that entry" {
  puzzle = ring_puzzle()
  var attempt = attempt_of(puzzle, ["CAT", "O#U", "WEB"])
  entry = puzzle.entries[0]
  if each(true, false) { attempt.take_next_hint(entry) } else { attempt.tell_wrong(entry) }
  expect counted(puzzle, attempt) == "3 of 4"
}

import ./puzzle { Puzzle }
import ./samples { attempt_of, clued, ring, ring_puzzle }

fn suggested(puzzle: Puzzle, rows: [Str], record: Record = Record()) -> Text {
  chosen = best(puzzle.entries, attempt_of(puzzle, rows), record) else return "nothing"
  "{chosen.label}"
}

fn scored(filled_crossings: Size, length: Size, opens: Size, unaided: Size, tried: Size) -> Int {
  Prospect {
    length,
    filled_crossings,
    opens,
    tally: Tally { tried, solved_unaided: unaided },
  }.score()
}

// Up to 500 for letters, 200 for openings and 300 for her record, each by itself and then together.
test scored {
  0, 5, 0, 0, 998   => 0
  2, 5, 0, 0, 998   => 200
  5, 5, 0, 0, 998   => 500
  0, 5, 2, 0, 998   => 100
  0, 25, 23, 0, 998 => 184
  0, 5, 0, 0, 0     => 150
  0, 5, 0, 0, 1     => 100
  0, 5, 0, 1, 1     => 200
  0, 5, 0, 998, 998 => 299
  2, 5, 3, 2, 2     => 545
}

test "a tie goes to the first entry" { expect suggested(ring_puzzle(), []) == "1-across" }

test "filled crossings count for an entry" {
  expect suggested(ring_puzzle(), ["...", ".#.", "..B"]) == "2-down"
  expect suggested(ring_puzzle(), ["...", ".#.", "W.B"]) == "3-across"
}

test "the entries that it would open count for an entry" {
  puzzle = clued(["O#A", "FAN"]).to_puzzle("sam")
  expect suggested(puzzle, []) == "3-across"
}

test "she's led toward a type that she's good at, and away from one that she isn't" {
  var earlier = clued(["OX"]), today = ring(), good = Record(), poor = Record()
  earlier.clues[0].clue_type = :anagram
  yesterday = earlier.to_puzzle("sam")
  good.add(yesterday, attempt_of(yesterday, ["OX"]))
  var missed = attempt_of(yesterday, ["XO"])
  missed.tell_wrong(yesterday.entries[0])
  poor.add(yesterday, missed)

  today.clues[3].clue_type = :anagram
  expect suggested(today.to_puzzle("sam"), [], good) == "3-across"
  today.clues[0].clue_type = :anagram
  expect suggested(today.to_puzzle("sam"), [], poor) == "1-down"
}

test "a finished entry isn't suggested, right or wrong" {
  expect suggested(ring_puzzle(), [each("CAT", "CUT"), "O#U", "W.B"]) == "3-across"
  expect suggested(ring_puzzle(), [each("CAT", "CUT"), "O#U", "WEB"]) == "nothing"
}

import ./samples { across, clue_for, clued, down, ring }

fn refusal(sent: Submission) -> Text {
  _ = sent.to_puzzle("sam") catch e { return e.public_message() }
  "accepted"
}

test "each entry knows where the others cross it" {
  entries = ring().to_puzzle("sam").entries
  expect entries[0].crossings
    == [Crossing { square: 0, other: 1 }, Crossing { square: 2, other: 2 }]
  expect entries[2].crossings
    == [Crossing { square: 2, other: 0 }, Crossing { square: 8, other: 3 }]
}

test "every letter has to be in an entry" {
  expect refusal(clued(["##"])) == "the grid has no entries"
  expect refusal(clued(["OX#A"])) == "a letter is in no entry"
}

test "every entry has exactly one clue" {
  var sent = ring()
  _ = sent.clues.pop()
  expect refusal(sent) == "3-across needs exactly one clue"
  sent.clues.insert(0, clue_for(across(3)))
  expect refusal(sent) == "accepted"
  sent.clues.push(clue_for(across(3)))
  expect refusal(sent) == "3-across needs exactly one clue"
  sent.clues.push(clue_for(down(3)))
  expect refusal(sent) == "the grid has no 3-down"
}

test "neither a clue nor a hint may hand over the answer" {
  var sent = ring()
  if each(true, false) {
    sent.clues[0].clue = "A cat"
  } else {
    sent.clues[0].hints = ["Pet", "Cat"]
  }

  expect refusal(sent) == "the clue or a hint for 1-across spells out its answer"
}

test "the end of a contraction doesn't start an answer" {
  var sent = clued(["SON"])
  sent.clues[0].clue = "Dad's on the phone to him"
  expect refusal(sent) == "accepted"
}

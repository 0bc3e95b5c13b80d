// Which clue she's sent to. passes.tests has how a pass changes that.
import server/scenarios
import ../samples
import ../scenes {
  ask_why, fill_in, log_in, nudge, publish, ring_answers, sign_up, take_hint, with_monday,
  with_ring, with_server,
}

with scenarios

test "following the suggestions takes her through the puzzle, with no hints" {
  with_ring((ann, path) => {
    for (entry, answer) in ring_answers {
      next = ann.get("{path}/next")
      expect next.text_at("suggestion.entry") == entry and next.json_at("suggestion.hints") == "[]"
      expect next.int_at("suggestion.filled_crossings") + next.int_at("suggestion.opens") == 2
      _ = fill_in(ann, path, entry, answer)
    }

    expect ann.get("{path}/next").body == `{"suggestion":null}`
  })
}

test "her record shapes the suggestion, from this puzzle and from earlier ones" {
  with_server(() => {
    var sent = samples.clued(["OX#GO#UP"])
    for at in [0, 2] { sent.clues[at].clue_type = :anagram }
    (sam, ann) = (sign_up("sam"), sign_up("ann"))
    monday = publish(sam, sent)

    // Whether she's right makes no difference while it's the puzzle in hand.
    for letters in ["XO", "OX"] {
      _ = fill_in(ann, monday, "1-across", letters)
      expect ann.get("{monday}/next").text_at("suggestion.entry") == "3-across"
    }

    sent.clues[0].clue_type = :pun
    tuesday = publish(sam, sent)
    expect ann.get("{tuesday}/next").text_at("suggestion.entry") == "3-across"
    expect sam.get("{tuesday}/next").text_at("suggestion.entry") == "1-across"
  })
}

test "another puzzle's suggestion is the same for a right guess and a wrong one" {
  with_monday((ann, monday) => {
    tuesday = publish(log_in("sam"), samples.tuesday())
    _ = fill_in(ann, monday, "1-across", "BAT")
    first = ann.get("{tuesday}/next")
    expect first.text_at("suggestion.entry") == "1-across"
    _ = fill_in(ann, monday, "1-across", "CAT")
    expect ann.get("{tuesday}/next").body == first.body
  })
}

test "a nudge takes her letters on trust, in any puzzle, until she's told otherwise" {
  (letters, asks_why) = (each("OX", "XO"), each(false, true))
  with_server(() => {
    var sent = samples.clued(["OX#GO#UP#IN"])
    for at in [0, 2] { sent.clues[at].clue_type = :anagram }
    (sam, ann) = (sign_up("sam"), sign_up("ann"))
    (monday, tuesday) = (publish(sam, sent), publish(sam, sent))
    _ = fill_in(ann, monday, "1-across", letters)
    _ = fill_in(ann, monday, "2-across", "GO")
    expect nudge(ann, monday).text_at("suggestion.entry") == "3-across"

    // With a hint for each type, only her anagram on Monday can tell them apart.
    _ = take_hint(ann, monday, "4-across", 1)
    if asks_why { _ = ask_why(ann, monday) }
    expect nudge(ann, tuesday).text_at("suggestion.entry")
      == if asks_why and letters == "XO" { "2-across" } else { "1-across" }
  })
}

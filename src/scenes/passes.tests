// Passing on a clue: where she's sent next, how long the pass lasts, and what it counts for.
import tasks
import server/scenarios { Reply, TestClient, anonymous, power_loss, start }
import ../scenes {
  ask_why, fill_in, log_in, nudge, pass_on, passed, refusal, ring_answers, show_square, sign_up,
  suggested, take_hint, take_pass_back, with_hard_ring, with_ring,
}

with scenarios

// Returns the hint that a nudge gives, whose entry mustn't be left passed.
fn nudged_hint(solver: TestClient, path: Str) -> Text {
  reply = nudge(solver, path)
  expect reply.json_at("suggestion.passed") == "false"
  reply.text_at("suggestion.hints.{reply.int_at("suggestion.hints.size") - 1}")
}

fn pass_counts(report: Reply) -> List<Int> {
  List.filled_by(report.int_at("clues.size"), at => report.int_at("clues.{at}.passed"))
}

test "a pass sends her to another clue, is kept between rides, and is hers alone" {
  with_hard_ring((ann, path) => {
    expect suggested(pass_on(ann, path, "1-across")) == "1-down"
    expect suggested(pass_on(ann, path, "1-down")) == "2-down"
    power_loss()
    start([])
    expect passed(ann, path) == ["1-across", "1-down"]
    expect suggested(ann.get("{path}/next")) == "2-down"
    expect suggested(sign_up("bo").get("{path}/next")) == "1-across"
    expect suggested(take_pass_back(ann, path, "1-down")) == "1-down"
  })
}

test "once every clue is passed, she's sent back to the one passed longest ago" {
  with_hard_ring((ann, path) => {
    for entry in ["2-down", "1-across", "3-across"] { _ = pass_on(ann, path, entry) }
    expect suggested(pass_on(ann, path, "1-down")) == "2-down, passed"
    expect suggested(ann.get("{path}/next")) == "2-down, passed"
    expect suggested(pass_on(ann, path, "2-down")) == "1-across, passed"
    power_loss()
    start([])
    expect suggested(pass_on(ann, path, "1-across")) == "3-across, passed"
  })
}

test "a finished entry can't be passed on, right or wrong" {
  with_ring((ann, path) => {
    for letters in ["CAT", "BAT"] {
      _ = fill_in(ann, path, "1-across", letters)
      expect refusal(pass_on(ann, path, "1-across")) == "409 finished"
      expect passed(ann, path) == []
    }
  })
}

test "passing needs a token, a puzzle and an entry" {
  with_ring((ann, path) => {
    for method in ["PUT", "DELETE"] {
      expect anonymous().call(method, "{path}/entries/1-down/passed", "").status() == 401
      expect ann.call(method, "/puzzles/unknown/entries/1-down/passed", "").status() == 404
      for entry in ["9-down", "first"] {
        expect ann.call(method, "{path}/entries/{entry}/passed", "").status() == 404
      }
    }
  })
}

test "whatever fails, passes that are sent at once are all kept if they were acknowledged" {
  with_ring((ann, path) => {
    replies = simulate(() => tasks.map_index(3, i => pass_on(ann, path, ring_answers[i].0)))
    saved = passed(ann, path)
    for i, reply in replies {
      if reply.end is :status(200) { expect saved.has(ring_answers[i].0) }
    }

    expect not saved.has("3-across")
  })
}

test "a pass ends when its entry's letters change, and doesn't come back" {
  with_hard_ring((ann, path) => {
    both: List<Text> = ["1-down", "2-down"]
    _ = fill_in(ann, path, "1-across", "CAT")
    for entry in both { _ = pass_on(ann, path, entry) }
    expect fill_in(ann, path, "1-across", "cat").status() == 200 and passed(ann, path) == both
    for letters in ["BAT", "CAT"] {
      expect fill_in(ann, path, "1-across", letters).json_at("entries.1.passed") == "false"
      expect passed(ann, path) == ["2-down"]
    }

    _ = pass_on(ann, path, "1-down")
    expect show_square(ann, path, "1-across", 3).status() == 200 and passed(ann, path) == both
    expect fill_in(ann, path, "1-across", "BAD").status() == 409 and passed(ann, path) == both
    expect fill_in(ann, path, "1-across", "...").status() == 200 and passed(ann, path) == ["2-down"]
    expect show_square(ann, path, "3-across", 3).status() == 200 and passed(ann, path) == []
  })
}

test "only a hint that's new, and for that entry, ends a pass" {
  with_hard_ring((ann, path) => {
    _ = take_hint(ann, path, "1-down", 1)
    _ = pass_on(ann, path, "1-down")
    expect take_hint(ann, path, "1-down", 3).status() == 409
    expect take_hint(ann, path, "1-across", 1).status() == 200
    expect take_hint(ann, path, "1-down", 1).json_at("passed") == "true"
    expect take_hint(ann, path, "1-down", 2).json_at("passed") == "false"
  })
}

test "being told that an entry is wrong doesn't end its pass" {
  with_ring((ann, path) => {
    _ = fill_in(ann, path, "1-down", ".X.")
    _ = pass_on(ann, path, "1-down")
    expect ask_why(ann, path).json_at("wrong_entry.passed") == "true"
    expect passed(ann, path) == ["1-down"]
  })
}

test "a pass that races the entry's last letters never leaves it passed" {
  with_ring((ann, path) => {
    replies = simulate(only: [], () => tasks.map_index(2, i => {
      if i == 0 { fill_in(ann, path, "1-down", "COW") } else { pass_on(ann, path, "1-down") }
    }))

    expect replies[0].status() == 200 and replies[1].status() is 200 | 409
    expect passed(ann, path) == [] and ann.get(path).text_at("entries.1.letters") == "COW"
  })
}

test "a nudge goes first to the passed clues that have had no hint" {
  with_hard_ring((ann, path) => {
    for entry in ["3-across", "2-down"] { _ = pass_on(ann, path, entry) }
    for entry in ["2-down", "3-across", "1-across"] {
      expect nudged_hint(ann, path) == "Gentle {entry}"
    }

    _ = pass_on(ann, path, "1-across")
    expect nudged_hint(ann, path) == "Gentle 1-down"
  })
}

test "a nudge goes last to the hinted clues that she passed, by fewest hints and then oldest pass" {
  with_hard_ring((ann, path) => {
    for (entry, _) in ring_answers { _ = take_hint(ann, path, entry, 1) }
    _ = take_hint(ann, path, "2-down", 2)
    for entry in ["2-down", "3-across", "1-down", "1-across"] { _ = pass_on(ann, path, entry) }
    expect suggested(ann.get("{path}/next")) == "2-down, passed"
    expect nudged_hint(ann, path) == "Strong 3-across"
    expect take_hint(ann, path, "1-down", 1).json_at("passed") == "true"
    expect take_hint(ann, path, "1-down", 2).json_at("passed") == "false"
  })
}

test "a clue that she passed on can still be solved unaided" {
  with_hard_ring((ann, path) => {
    _ = pass_on(ann, path, "1-across")
    _ = fill_in(ann, path, "1-across", "BAT")
    expect refusal(pass_on(ann, path, "1-across")) == "409 finished"
    expect take_pass_back(ann, path, "1-across").status() == 200
    expect pass_on(ann, path, "9-down").status() == 404

    for (entry, answer) in ring_answers { _ = fill_in(ann, path, entry, answer) }
    expect ann.get(path).json_at("solved_unaided") == `["1-across","1-down","2-down","3-across"]`
    report = log_in("sam").get("{path}/report")
    expect pass_counts(report) == [1, 0, 0, 0]
    expect report.int_at("clues.0.solved_unaided") == 1
      and report.int_at("clues.0.needed_help") == 0
  })
}

test "a report counts her passes once, from her first until she leaves" {
  with_hard_ring((ann, path) => {
    (sam, report) = (log_in("sam"), "{path}/report")
    expect pass_on(sam, path, "1-down").status() == 200
    expect take_pass_back(ann, path, "1-down").status() == 200
    expect sam.get(report).int_at("solvers") == 0

    for _ in 0..2 { expect pass_on(ann, path, "1-down").status() == 200 }
    expect take_pass_back(ann, path, "1-down").status() == 200
    expect sam.get(report).int_at("solvers") == 1 and pass_counts(sam.get(report)) == [0, 1, 0, 0]
    expect ann.get("/record").body == `{"types":[]}`

    expect ann.delete("/me").status() == 204
    expect sam.get(report).int_at("solvers") == 0 and pass_counts(sam.get(report)) == [0, 0, 0, 0]
  })
}

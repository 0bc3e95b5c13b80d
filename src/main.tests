// These tests run the real server on a simulated network, disk and clock.
import server/access_test { Customer }
import server/request_search
import server/scenarios { Reply, TestClient, anonymous, wait }
import server/two_worlds
import ./grid { Row }
import ./samples
import ./scenes {
  ask_why, fill_in, fill_in_all, log_in, nudge, pass_on, path_of, publish, ring_answers,
  show_square, sign_up, submit, take_hint, take_pass_back, undo, with_monday, with_ring,
  with_server,
}

test "a revealed square isn't credited in either direction" with scenarios {
  with_ring((ann, path) => {
    expect ann.get("/record").json_at("types") == "[]"
    expect not show_square(ann, path, "1-across", 1).contains("solved_unaided")
    for (entry, answer) in ring_answers { _ = fill_in(ann, path, entry, answer) }
    expect ann.get(path).json_at("solved_unaided") == `["2-down","3-across"]`

    _ = fill_in(ann, publish(log_in("sam"), samples.clued(["OX"])), "1-across", "OX")
    expect ann.get("/record").json_at("types")
      == `[{"type":"definition","tried":5,"solved_unaided":3}]`
  })
}

test "her record is the same for a right guess and a wrong one" with scenarios {
  with_monday((ann, monday) => {
    for guess in ["BAT", "RAT", "CAT"] {
      _ = fill_in(ann, monday, "1-across", guess)
      expect ann.get("/record").body
        == `{"types":[{"type":"anagram","tried":1,"solved_unaided":1}]}`
    }
  })
}

test "her record credits a wrong guess until she's told of it, and a report never does"
    with scenarios {
  with_monday((ann, monday) => {
    _ = fill_in(ann, monday, "1-across", "BAT")
    report = log_in("sam").get("{monday}/report")
    expect report.int_at("solvers") == 1 and report.int_at("clues.0.solved_unaided") == 0

    told = ask_why(ann, monday)
    expect told.text_at("wrong_entry.entry") == "1-across" and told.int_at("blocks") == 1
    uncredited = `[{"type":"anagram","tried":1,"solved_unaided":0}]`
    expect ann.get("/record").json_at("types") == uncredited
    _ = fill_in(ann, monday, "1-across", "CAT")
    expect ann.get("/record").json_at("types") == uncredited
  })
}

test "another puzzle's suggestion is the same for a right guess and a wrong one" with scenarios {
  with_monday((ann, monday) => {
    tuesday = publish(log_in("sam"), samples.tuesday())
    _ = fill_in(ann, monday, "1-across", "BAT")
    first = ann.get("{tuesday}/next")
    expect first.text_at("suggestion.entry") == "1-across"
    _ = fill_in(ann, monday, "1-across", "CAT")
    expect ann.get("{tuesday}/next").body == first.body
  })
}

test "following the suggestions takes her through the puzzle, with no hints" with scenarios {
  with_ring((ann, path) => {
    for (entry, answer) in ring_answers {
      next = ann.get("{path}/next")
      expect next.text_at("suggestion.entry") == entry and next.json_at("suggestion.hints") == "[]"
      expect next.int_at("suggestion.filled_crossings") + next.int_at("suggestion.opens") == 2
      _ = fill_in(ann, path, entry, answer)
    }

    expect ann.get("{path}/next").body == `{"suggestion":null}`
  })
}

test "her record shapes the suggestion, from this puzzle and from earlier ones" with scenarios {
  with_server(() => {
    var sent = samples.clued(["OX#GO#UP"])
    for at in [0, 2] { sent.clues[at].clue_type = :anagram }
    (sam, ann) = (sign_up("sam"), sign_up("ann"))
    monday = publish(sam, sent)

    // Whether she's right makes no difference while it's the puzzle in hand.
    for letters in ["XO", "OX"] {
      _ = fill_in(ann, monday, "1-across", letters)
      expect ann.get("{monday}/next").text_at("suggestion.entry") == "3-across"
    }

    sent.clues[0].clue_type = :pun
    tuesday = publish(sam, sent)
    expect ann.get("{tuesday}/next").text_at("suggestion.entry") == "3-across"
    expect sam.get("{tuesday}/next").text_at("suggestion.entry") == "1-across"
  })
}

test "a nudge takes her letters on trust, in any puzzle, until she's told otherwise"
    with scenarios {
  (letters, asks_why) = (each("OX", "XO"), each(false, true))
  with_server(() => {
    var sent = samples.clued(["OX#GO#UP#IN"])
    for at in [0, 2] { sent.clues[at].clue_type = :anagram }
    (sam, ann) = (sign_up("sam"), sign_up("ann"))
    (monday, tuesday) = (publish(sam, sent), publish(sam, sent))
    _ = fill_in(ann, monday, "1-across", letters)
    _ = fill_in(ann, monday, "2-across", "GO")
    expect nudge(ann, monday).text_at("suggestion.entry") == "3-across"

    // With a hint for each type, only her anagram on Monday can tell them apart.
    _ = take_hint(ann, monday, "4-across", 1)
    if asks_why { _ = ask_why(ann, monday) }
    expect nudge(ann, tuesday).text_at("suggestion.entry")
      == if asks_why and letters == "XO" { "2-across" } else { "1-across" }
  })
}

test "the setter, and nobody else, sees which clues needed help" with scenarios {
  with_ring((ann, path) => {
    (sam, bo) = (log_in("sam"), sign_up("bo"))
    for solver in [ann, bo, sam] { _ = take_hint(solver, path, "1-across", 1) }
    _ = take_hint(ann, path, "1-across", 2)
    _ = show_square(ann, path, "1-across", 1)
    for (entry, answer) in ring_answers { _ = fill_in(ann, path, entry, answer) }
    _ = fill_in(bo, path, "3-across", "NET")
    _ = ask_why(bo, path)

    report = sam.get("{path}/report")
    expect report.int_at("solvers") == 2
    fields = ["solved_unaided", "needed_help", "took_hint", "had_reveal", "told_wrong"]
    lines =
      List.filled_by(4, at => fields.map(name => report.json_at("clues.{at}.{name}")).join(" "))
    expect lines == ["0 2 [2,1] 1 0", "0 1 [0,0] 1 0", "1 0 [0,0] 0 0", "1 1 [0,0] 0 1"]
    expect ann.get("{path}/report").status() == 403
  })
}

test "a report counts her from her first letter until she leaves" with scenarios {
  with_ring((ann, path) => {
    (sam, report) = (log_in("sam"), "{path}/report")
    expect ann.get(path).status() == 200 and ann.get("{path}/next").status() == 200
    expect ask_why(ann, path).status() == 200
    expect fill_in(ann, path, "1-across", "...").status() == 200
    expect take_hint(ann, path, "1-across", 2).status() == 409
    expect sam.get(report).int_at("solvers") == 0

    for letters in ["C..", "..."] {
      expect fill_in(ann, path, "1-across", letters).status() == 200
      expect sam.get(report).int_at("solvers") == 1
    }

    expect ann.delete("/me").status() == 204
    expect sam.get(report).int_at("solvers") == 0
    wait(1m)
    expect sam.get(report).int_at("solvers") == 0 and scenarios.stored_rows("attempts").is_empty()
  })
}

// Creates a member who has set a puzzle and started on it.
fn set_up_customer(name: Str) -> Customer {
  (member, spare) = (sign_up(name), log_in(name))
  var sent = samples.ring()
  sent.title = "By {name}"
  sent.clues[0].clue = "A pet for {name}"
  path = publish(member, sent)
  try_everything(member, path)
  Customer { people: [member], leavers: [(spare, spare.new_request("POST", "/logout", ""))] }
}

fn try_everything(solver: TestClient, path: Str) {
  expect fill_in(solver, path, "2-down", "ZZZ").status() == 200
  expect undo(solver, path).status() == 200
  expect fill_in(solver, path, "3-across", "ZZZ").status() == 200
  expect take_hint(solver, path, "1-across", 1).status() == 200
  expect show_square(solver, path, "1-across", 1).status() == 200
  expect ask_why(solver, path).status() == 200
  expect nudge(solver, path).status() == 200
  for entry in ["1-down", "2-down"] { expect pass_on(solver, path, entry).status() == 200 }
  expect take_pass_back(solver, path, "1-down").status() == 200
}

// Any member may solve any puzzle. Its report is the one thing under its path that isn't shared.
test "each route keeps members apart" with scenarios {
  set_time_limit(5m)
  access_test.run(with_server, set_up_customer, [:shared("/puzzles/* except /puzzles/:id/report")])
}

test "no sequence of requests breaks a rule" (seed: request_search.Seed) with scenarios {
  request_search.run(with_server, seed, set_up_customer)
}

test "another solver can't tell what Ann has done" with scenarios {
  set_time_limit(120s)
  two_worlds.run(with_server, worlds => {
    (ann, bo, path) = (sign_up("ann"), sign_up("bo"), publish(sign_up("sam"), samples.ring()))
    try_everything(bo, publish(bo, samples.ring()))
    _ = worlds.secretly(owner: ann, outsiders: [bo, anonymous()], () => {
      try_everything(ann, path)
      ann.get(path)
    })
  })
}

test "a setter can't tell which wrong letters Ann has entered" with scenarios {
  set_time_limit(120s)
  two_worlds.run(with_server, worlds => {
    (ann, sam) = (sign_up("ann"), sign_up("sam"))
    path = publish(sam, samples.ring())
    try_everything(sam, path)
    _ = worlds.secretly_either(
      owner: ann,
      outsiders: [sam],
      () => fill_in(ann, path, "1-across", "DOG"),
      () => fill_in(ann, path, "1-across", "HEN"),
    )
  })
}

// The two grids agree only on the one square that she asks to see.
test "nothing that Ann is sent depends on a letter that she hasn't entered or asked to see"
    with scenarios {
  set_time_limit(120s)
  two_worlds.run(
    with_server,
    worlds => {
      (ann, sam) = (sign_up("ann"), sign_up("sam"))
      published = worlds.secretly_either(
        owner: sam,
        outsiders: [ann, anonymous()],
        () => submit(sam, samples.ring()),
        () => submit(sam, samples.clued(["CUP", "A#I", "RUN"])),
      )

      path = path_of(published)
      _ = show_square(sam, path, "1-across", 2)
      _ = publish(ann, samples.ring())
      try_everything(ann, path)
    },
    except: ["PUT /puzzles/:id/entries/:entry/revealed/:position"],
  )
}

// The setter has to be able to tell the worlds apart. He pencils in a note, since Ann is made to
// repeat his requests, and would rightly learn the secret if he entered it or had it revealed.
fn publish_chair(sam: TestClient, answer: Row, note: Str) -> Reply {
  reply = submit(sam, samples.clued([answer, "O#######", "W#######"]))
  _ = fill_in(sam, path_of(reply), "1-down", note)
  reply
}

// No route is left out here. The grids differ only in the seventh square of 1-across, which none of
// the made-up requests names.
test "with every other square right or revealed, Ann can't tell what the last one is"
    with scenarios {
  set_time_limit(120s)
  two_worlds.run(with_server, worlds => {
    (ann, sam) = (sign_up("ann"), sign_up("sam"))
    published = worlds.secretly_either(
      owner: sam,
      outsiders: [ann],
      () => publish_chair(sam, "CHAIRMAN", note: "Y.."),
      () => publish_chair(sam, "CHAIRMEN", note: "Z.."),
    )

    path = path_of(published)
    expect fill_in(ann, path, "1-down", "COW").status() == 200
    expect fill_in(ann, path, "1-across", "CHAIRM..").status() == 200
    expect take_hint(ann, path, "1-across", 1).status() == 200
    expect show_square(ann, path, "1-across", 8).text_at("grid.0") == "CHAIRM.N"
  })
}

test "clearing an entry takes its credit out of her record and the report" with scenarios {
  with_ring((ann, path) => {
    fill_in_all(ann, path, ring_answers)
    for (entry, _) in ring_answers { _ = fill_in(ann, path, entry, "...") }
    expect ann.get("/record").json_at("types") == "[]"
    expect log_in("sam").get("{path}/report").int_at("clues.0.solved_unaided") == 0
  })
}

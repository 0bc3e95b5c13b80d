// Taking back her last write. retries.tests and refusals.tests have the undos that are sent twice.
import tasks
import server/scenarios { anonymous, day, power_loss, start, wait }
import ../samples
import ../scenes {
  blamed_after, fill_in, fill_in_all, grid_of, log_in, pass_on, passed, publish, refusal,
  ring_answers, show_square, sign_up, suggested, take_hint, undo, with_hard_ring, with_ring,
  with_server,
}

with scenarios

test "an undo gives back the letters that a misplaced word overwrote, once" {
  with_hard_ring((ann, path) => {
    fill_in_all(ann, path, [("1-down", "COW"), ("2-down", "TUB"), ("1-across", "WEB")])
    undone = undo(ann, path)
    expect grid_of(undone) == "C.T O#U W.B"
    expect suggested(ann.get("{path}/next")) == "1-across"
    expect refusal(undo(ann, path)) == "409 nothing_to_undo"
    expect ann.get(path).body == undone.body
  })
}

test "clearing an entry can be undone, but being told that it's wrong can't" {
  with_hard_ring((ann, path) => {
    fill_in_all(ann, path, ring_answers[1..])
    expect blamed_after(ann, path, [("1-across", "CUT")]) == "1-across blocks 0"
    expect grid_of(fill_in(ann, path, "1-across", "...")) == "... O#U WEB"
    expect grid_of(undo(ann, path)) == "CUT O#U WEB"
    mended = fill_in(ann, path, "1-across", "CAT")
    expect mended.json_at("solved") == "true"
    expect mended.json_at("solved_unaided") == `["1-down","2-down","3-across"]`
  })
}

test "an undo passes over a hint, a refused write and one that changed nothing" {
  with_hard_ring((ann, path) => {
    fill_in_all(ann, path, [("1-across", "CAT"), ("1-across", "cat")])
    expect fill_in(ann, path, "1-down", "CO").status() == 400
    expect take_hint(ann, path, "2-down", 1).status() == 200
    undone = undo(ann, path)
    expect grid_of(undone) == "... .#. ..."
    expect undone.json_at("entries.2.hints") == `["Gentle 2-down"]`
  })
}

test "an undo needs a token, a puzzle and a write, and isn't help" {
  with_hard_ring((ann, path) => {
    sam = log_in("sam")
    expect refusal(undo(ann, path)) == "409 nothing_to_undo"
    expect sam.get("{path}/report").int_at("solvers") == 0
    expect undo(anonymous(), path).status() == 401
    expect undo(ann, "/puzzles/unknown").status() == 404

    _ = fill_in(ann, path, "1-across", "CAT")
    expect undo(ann, path).status() == 200
    expect ann.get("/record").body == `{"types":[]}`
    report = sam.get("{path}/report")
    expect report.int_at("solvers") == 1
    for at in 0..4 {
      expect report.int_at("clues.{at}.solved_unaided") == 0
      expect report.int_at("clues.{at}.needed_help") == 0
    }
  })
}

test "her last write is kept between rides, for each solver and each puzzle" {
  with_server(() => {
    (ann, sam) = (sign_up("ann"), sign_up("sam"))
    (first, second) = (publish(sam, samples.hard_ring()), publish(sam, samples.hard_ring()))
    _ = fill_in(ann, first, "1-across", "CAT")
    _ = fill_in(ann, second, "3-across", "WEB")
    power_loss()
    start([])
    wait(day + 1h)
    expect refusal(undo(sign_up("bo"), first)) == "409 nothing_to_undo"
    expect grid_of(undo(ann, first)) == "... .#. ..."
    expect grid_of(ann.get(second)) == "... .#. WEB"
    expect grid_of(undo(ann, second)) == "... .#. ..."
  })
}

test "an undo can unsolve a puzzle, or solve it" {
  with_hard_ring((ann, path) => {
    fill_in_all(ann, path, ring_answers)
    expect ann.get(path).json_at("solved") == "true"
    unsolved = undo(ann, path)
    expect grid_of(unsolved) == "CAT O#U W.B" and unsolved.json_at("solved") == "false"
    expect suggested(ann.get("{path}/next")) == "3-across"

    fill_in_all(ann, path, [("3-across", "WEB"), ("1-across", "BAT")])
    solved = undo(ann, path)
    expect solved.json_at("solved") == "true"
    expect solved.json_at("solved_unaided") == `["1-across","1-down","2-down","3-across"]`
  })
}

test "an undo leaves a square that was revealed after the write, and it's never unaided" {
  (earlier, last) = (each(".U.", "CU.", "RU."), each("CAT", "BAT", "..."))
  with_ring((ann, path) => {
    fill_in_all(ann, path, [("1-across", earlier), ("1-across", last)])
    _ = show_square(ann, path, "1-down", 1)
    undone = undo(ann, path)
    expect grid_of(undone) == "CU. .#. ..." and undone.json_at("entries.0.revealed") == "[1]"
    fill_in_all(ann, path, ring_answers)
    expect ann.get(path).json_at("solved_unaided") == `["2-down","3-across"]`
  })
}

test "an undo is used up even if all its squares have been revealed" {
  with_ring((ann, path) => {
    _ = fill_in(ann, path, "1-across", ".U.")
    shown = show_square(ann, path, "1-across", 2)
    expect undo(ann, path).body == shown.body
    expect refusal(undo(ann, path)) == "409 nothing_to_undo"
  })
}

test "a write that's refused at its last square isn't the one that's undone" {
  with_ring((ann, path) => {
    _ = show_square(ann, path, "1-across", 3)
    _ = fill_in(ann, path, "3-across", "WEB")
    expect fill_in(ann, path, "1-across", "CAR").status() == 409
    expect grid_of(undo(ann, path)) == "..T .#. ..."
  })
}

test "an undo ends the passes whose letters it changes, and brings none back" {
  with_ring((ann, path) => {
    for entry in ["1-down", "3-across"] { _ = pass_on(ann, path, entry) }
    _ = fill_in(ann, path, "1-across", "CAT")
    _ = pass_on(ann, path, "2-down")
    expect passed(ann, path) == ["2-down", "3-across"]
    expect undo(ann, path).json_at("entries.2.passed") == "false"
    expect passed(ann, path) == ["3-across"]
  })
}

test "of two undos that are sent at once, just one is made" {
  with_ring((ann, path) => {
    fill_in_all(ann, path, [("1-across", "CAT"), ("3-across", "WEB")])
    replies = simulate(only: [], () => tasks.map_index(2, _ => undo(ann, path)))
    expect replies.map(reply => reply.status()).sorted() == [200, 409]
    expect grid_of(ann.get(path)) == "CAT .#. ..."
  })
}

test "an undo that races a write takes back just one whole write" {
  with_ring((ann, path) => {
    _ = fill_in(ann, path, "1-across", "CAT")
    replies = simulate(only: [], () => tasks.map_index(2, i => {
      if i == 0 { fill_in(ann, path, "1-down", "BOW") } else { undo(ann, path) }
    }))

    grids: List<Text> = [grid_of(replies[0]), grid_of(replies[1]), grid_of(ann.get(path))]
    expect grids == ["BAT O#. W..", "CAT .#. ...", "CAT .#. ..."]
      or grids == ["B.. O#. W..", "... .#. ...", "B.. O#. W.."]
  })
}

test "whatever fails, a write is kept with its undo, or neither is" {
  with_ring((ann, path) => {
    _ = fill_in(ann, path, "1-across", "CAT")
    _ = simulate(() => fill_in(ann, path, "1-down", "BOW"))
    was_kept = grid_of(ann.get(path)) != "CAT .#. ..."
    expect grid_of(undo(ann, path)) == if was_kept { "CAT .#. ..." } else { "... .#. ..." }
  })
}

// What counts as solved unaided, in her record and in the setter's report.
import server/scenarios { wait }
import ../samples
import ../scenes {
  ask_why, fill_in, fill_in_all, log_in, publish, ring_answers, show_square, sign_up, take_hint,
  with_monday, with_ring,
}

with scenarios

test "a revealed square isn't credited in either direction" {
  with_ring((ann, path) => {
    expect ann.get("/record").json_at("types") == "[]"
    expect not show_square(ann, path, "1-across", 1).contains("solved_unaided")
    for (entry, answer) in ring_answers { _ = fill_in(ann, path, entry, answer) }
    expect ann.get(path).json_at("solved_unaided") == `["2-down","3-across"]`

    _ = fill_in(ann, publish(log_in("sam"), samples.clued(["OX"])), "1-across", "OX")
    expect ann.get("/record").json_at("types")
      == `[{"type":"definition","tried":5,"solved_unaided":3}]`
  })
}

test "her record is the same for a right guess and a wrong one" {
  with_monday((ann, monday) => {
    for guess in ["BAT", "RAT", "CAT"] {
      _ = fill_in(ann, monday, "1-across", guess)
      expect ann.get("/record").body
        == `{"types":[{"type":"anagram","tried":1,"solved_unaided":1}]}`
    }
  })
}

test "her record credits a wrong guess until she's told of it, and a report never does" {
  with_monday((ann, monday) => {
    _ = fill_in(ann, monday, "1-across", "BAT")
    report = log_in("sam").get("{monday}/report")
    expect report.int_at("solvers") == 1 and report.int_at("clues.0.solved_unaided") == 0

    told = ask_why(ann, monday)
    expect told.text_at("wrong_entry.entry") == "1-across" and told.int_at("blocks") == 1
    uncredited = `[{"type":"anagram","tried":1,"solved_unaided":0}]`
    expect ann.get("/record").json_at("types") == uncredited
    _ = fill_in(ann, monday, "1-across", "CAT")
    expect ann.get("/record").json_at("types") == uncredited
  })
}

test "clearing an entry takes its credit out of her record and the report" {
  with_ring((ann, path) => {
    fill_in_all(ann, path, ring_answers)
    for (entry, _) in ring_answers { _ = fill_in(ann, path, entry, "...") }
    expect ann.get("/record").json_at("types") == "[]"
    expect log_in("sam").get("{path}/report").int_at("clues.0.solved_unaided") == 0
  })
}

test "the setter, and nobody else, sees which clues needed help" {
  with_ring((ann, path) => {
    (sam, bo) = (log_in("sam"), sign_up("bo"))
    for solver in [ann, bo, sam] { _ = take_hint(solver, path, "1-across", 1) }
    _ = take_hint(ann, path, "1-across", 2)
    _ = show_square(ann, path, "1-across", 1)
    for (entry, answer) in ring_answers { _ = fill_in(ann, path, entry, answer) }
    _ = fill_in(bo, path, "3-across", "NET")
    _ = ask_why(bo, path)

    report = sam.get("{path}/report")
    expect report.int_at("solvers") == 2
    fields = ["solved_unaided", "needed_help", "took_hint", "had_reveal", "told_wrong"]
    lines =
      List.filled_by(4, at => fields.map(name => report.json_at("clues.{at}.{name}")).join(" "))
    expect lines == ["0 2 [2,1] 1 0", "0 1 [0,0] 1 0", "1 0 [0,0] 0 0", "1 1 [0,0] 0 1"]
    expect ann.get("{path}/report").status() == 403
  })
}

test "a report counts her from her first letter until she leaves" {
  with_ring((ann, path) => {
    (sam, report) = (log_in("sam"), "{path}/report")
    expect ann.get(path).status() == 200 and ann.get("{path}/next").status() == 200
    expect ask_why(ann, path).status() == 200
    expect fill_in(ann, path, "1-across", "...").status() == 200
    expect take_hint(ann, path, "1-across", 2).status() == 409
    expect sam.get(report).int_at("solvers") == 0

    for letters in ["C..", "..."] {
      expect fill_in(ann, path, "1-across", letters).status() == 200
      expect sam.get(report).int_at("solvers") == 1
    }

    expect ann.delete("/me").status() == 204
    expect sam.get(report).int_at("solvers") == 0
    wait(1m)
    expect sam.get(report).int_at("solvers") == 0 and scenarios.stored_rows("attempts").is_empty()
  })
}

test "a hint that's taken after the puzzle is solved still costs its entry the credit" {
  with_ring((ann, path) => {
    fill_in_all(ann, path, ring_answers)
    expect take_hint(ann, path, "1-down", 1).status() == 200
    shown = ann.get(path)
    expect shown.json_at("solved") == "true"
    expect shown.json_at("solved_unaided") == `["1-across","2-down","3-across"]`
    expect ann.get("/record").json_at("types")
      == `[{"type":"definition","tried":4,"solved_unaided":3}]`
  })
}

// These tests run the real server on a simulated network, disk and clock.
import json
import server/scenarios { anonymous, day, wait }
import ./samples
import ./scenes { publish, sign_up }

fn with_server(scenario: fn()) { scenarios.run(main, scenario) }

test "an old session needs the password to delete the account" with scenarios {
  with_server(() => {
    ann = sign_up("ann")
    wait(day)
    expect ann.delete("/me").status() == 403
    expect ann.call("DELETE", "/me", `{"password":"ann password"}`).status() == 204
  })
}

test "a member can submit a rectangle of letters and blocks" with scenarios {
  with_server(() => {
    (sam, body) = (sign_up("sam"), json.encode(samples.ring()))
    expect anonymous().post("/puzzles", body).status() == 401
    expect sam.post("/puzzles", body).status() == 201
    for bad_row in ["", "CA", "CATS", "C4T", "cat", "CÉ"] {
      expect sam.post("/puzzles", body.replace("CAT", bad_row)).status() == 400
    }

    expect sam.post("/puzzles", body.replace(`"CAT","O#U","WEB"`, "")).status() == 400
  })
}

test "puzzles are listed newest first, a page at a time" with scenarios {
  with_server(() => {
    (sam, ann) = (sign_up("sam"), sign_up("ann"))
    _ = publish(sam, samples.ring())
    _ = publish(sam, samples.clued(["OX"]))
    first = ann.get("/puzzles?limit=1")
    expect first.int_at("puzzles.size") == 1 and first.int_at("puzzles.0.width") == 2
    second = ann.get("/puzzles?from={first.text_at("next")}")
    expect second.int_at("puzzles.0.width") == 3 and second.json_at("next") == "null"
  })
}

test "a new solver sees the clues and an empty grid, but no answers or hints" with scenarios {
  with_server(() => {
    (path, ann) = (publish(sign_up("sam"), samples.ring()), sign_up("ann"))
    shown = ann.get(path)
    expect shown.json_at("grid") == `["...",".#.","..."]`
    expect shown.text_at("entries.2.clue") == "Clue 2-down"
    expect (shown.int_at("entries.2.row"), shown.int_at("entries.2.column")) == (1, 3)
    expect not shown.contains("CAT") and not shown.contains("Gentle")
    expect ann.get("/puzzles/unknown").status() == 404
  })
}

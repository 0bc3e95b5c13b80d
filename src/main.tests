// These tests run the real server on a simulated network, disk and clock.
import json
import server/scenarios { anonymous, day, wait }
import ./samples
import ./scenes { sign_up }

fn with_server(scenario: fn()) { scenarios.run(main, scenario) }

test "an old session needs the password to delete the account" with scenarios {
  with_server(() => {
    ann = sign_up("ann")
    wait(day)
    expect ann.delete("/me").status() == 403
    expect ann.call("DELETE", "/me", `{"password":"ann password"}`).status() == 204
  })
}

test "a member can submit a rectangle of letters and blocks" with scenarios {
  with_server(() => {
    (sam, body) = (sign_up("sam"), json.encode(samples.ring()))
    expect anonymous().post("/puzzles", body).status() == 401
    expect sam.post("/puzzles", body).status() == 201
    for bad_row in ["", "CA", "CATS", "C4T", "cat", "CÉ"] {
      expect sam.post("/puzzles", body.replace("CAT", bad_row)).status() == 400
    }

    expect sam.post("/puzzles", body.replace(`"CAT","O#U","WEB"`, "")).status() == 400
  })
}

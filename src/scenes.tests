// Steps that the tests of the routes share.
import json
import server/scenarios { Reply, TestClient, anonymous, as_user }
import ./submission { Submission }

pub fn sign_up(name: Str) -> TestClient {
  as_user(name).with_login(anonymous().post("/join", "name={name}&password={name}+password", :form))
}

pub fn log_in(name: Str) -> TestClient {
  as_user(name)
    .with_login(anonymous().post("/login", "name={name}&password={name}+password", :form))
}

// Returns the new puzzle's path.
pub fn publish(setter: TestClient, sent: Submission) -> Text {
  "/puzzles/{setter.post("/puzzles", json.encode(sent)).text_at("id")}"
}

pub fn fill_in(solver: TestClient, path: Str, entry: Str, letters: Str) -> Reply {
  solver.put("{path}/entries/{entry}", json.object().put("letters", letters).finish())
}

pub const ring_answers: List<(Text, Text)> = [
  ("1-across", "CAT"),
  ("1-down", "COW"),
  ("2-down", "TUB"),
  ("3-across", "WEB"),
]

pub fn take_hint(solver: TestClient, path: Str, entry: Str, level: Int) -> Reply {
  solver.put("{path}/entries/{entry}/hints/{level}", "")
}

pub fn show_square(solver: TestClient, path: Str, entry: Str, position: Int) -> Reply {
  solver.put("{path}/entries/{entry}/revealed/{position}", "")
}

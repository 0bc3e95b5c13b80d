// Steps that the tests of the routes share. Those tests are in scenes/, a file for each subject,
// and run the real server on a simulated network, disk and clock.
import json
import server/scenarios { Reply, TestClient, anonymous, as_user }
import ./main
import ./paper { Paper }
import ./samples
import ./submission { Submission }

pub fn with_server(scene: fn()) { scenarios.run(main.main, scene) }

// Runs a scene with Ann, and the path of this puzzle, which Sam has published.
pub fn with_puzzle(sent: Submission, scene: fn(TestClient, Str)) {
  with_server(() => scene(sign_up("ann"), publish(sign_up("sam"), sent)))
}

pub fn with_ring(scene: fn(TestClient, Str)) { with_puzzle(samples.ring(), scene) }

pub fn with_hard_ring(scene: fn(TestClient, Str)) { with_puzzle(samples.hard_ring(), scene) }

pub fn with_monday(scene: fn(TestClient, Str)) { with_puzzle(samples.monday(), scene) }

pub fn sign_up(name: Str) -> TestClient {
  as_user(name).with_login(anonymous().post("/join", "name={name}&password={name}+password", :form))
}

pub fn log_in(name: Str) -> TestClient {
  as_user(name)
    .with_login(anonymous().post("/login", "name={name}&password={name}+password", :form))
}

// Returns a client whose requests all have this Idempotency-Key.
pub fn under_key(client: TestClient, key: Str) -> TestClient {
  client.with_header("idempotency-key", key)
}

pub fn submit(setter: TestClient, sent: Submission) -> Reply {
  setter.post("/puzzles", json.encode(sent))
}

pub fn path_of(published: Reply) -> Text { "/puzzles/{published.text_at("id")}" }

// Returns the new puzzle's path.
pub fn publish(setter: TestClient, sent: Submission) -> Text { path_of(submit(setter, sent)) }

pub fn publish_paper(setter: TestClient, paper: Paper) -> Text {
  path_of(setter.post("/puzzles", paper.submission()))
}

pub fn fill_in(solver: TestClient, path: Str, entry: Str, letters: Str) -> Reply {
  solver.put("{path}/entries/{entry}", json.object().put("letters", letters).finish())
}

// Writes these entries in order.
pub fn fill_in_all(solver: TestClient, path: Str, written: [(Text, Text)]) {
  for (entry, letters) in written { expect fill_in(solver, path, entry, letters).status() == 200 }
}

pub fn undo(solver: TestClient, path: Str) -> Reply { solver.post("{path}/undo", "") }

// Returns an error's status and code, as in "409 finished".
pub fn refusal(reply: Reply) -> Text { "{reply.status()} {reply.text_at("error")}" }

// Returns the rows of a view, as in "CAT O#U WEB".
pub fn grid_of(reply: Reply) -> Text {
  expect reply.status() == 200
  List.filled_by(reply.int_at("grid.size"), row => reply.text_at("grid.{row}")).join(" ")
}

pub const ring_answers: List<(Text, Text)> = [
  ("1-across", "CAT"),
  ("1-down", "COW"),
  ("2-down", "TUB"),
  ("3-across", "WEB"),
]

pub fn take_hint(solver: TestClient, path: Str, entry: Str, level: Int) -> Reply {
  solver.put("{path}/entries/{entry}/hints/{level}", "")
}

pub fn show_square(solver: TestClient, path: Str, entry: Str, position: Int) -> Reply {
  solver.put("{path}/entries/{entry}/revealed/{position}", "")
}

pub fn nudge(solver: TestClient, path: Str) -> Reply { solver.post("{path}/nudge", "") }

pub fn ask_why(solver: TestClient, path: Str) -> Reply { solver.post("{path}/stuck", "") }

// Asks why she's stuck, once she has written these entries in order.
pub fn blamed_after(solver: TestClient, path: Str, written: [(Text, Text)]) -> Text {
  fill_in_all(solver, path, written)
  told = ask_why(solver, path)
  "{told.text_at("wrong_entry.entry")} blocks {told.int_at("blocks")}"
}

pub fn pass_on(solver: TestClient, path: Str, entry: Str) -> Reply {
  solver.put("{path}/entries/{entry}/passed", "")
}

pub fn take_pass_back(solver: TestClient, path: Str, entry: Str) -> Reply {
  solver.delete("{path}/entries/{entry}/passed")
}

// Returns the entries that her view shows as passed.
pub fn passed(solver: TestClient, path: Str) -> List<Text> {
  shown = solver.get(path)
  List
    .filled_by(shown.int_at("entries.size"), at => "entries.{at}")
    .filter(entry => shown.json_at("{entry}.passed") == "true")
    .map(entry => shown.text_at("{entry}.entry"))
}

// Returns the suggested entry, as "1-down" or "1-down, passed".
pub fn suggested(reply: Reply) -> Text {
  expect reply.status() == 200
  entry = reply.text_at("suggestion.entry")
  if reply.json_at("suggestion.passed") == "true" { "{entry}, passed" } else { entry }
}

// A check of the built server, with real sockets and files. It runs in an empty folder, with the
// program's path in PROGRAM, a free port in PORT, and its address in URL.
import exec
import json { Json }
import settings
import unix
import web
import ../src/grid { Grid, Row, max_side }

data Login is Json { name: Text, password: Text }
data Joined is Json { token: Text }
data Clue { entry: Text, clue_type: Text = "definition", clue: Text, hints: List<Text> }
Clue is Json { clue_type as "type" }
data Puzzle is Json { title: Text, grid: List<Row>, clues: List<Clue> }
data Published is Json { id: Text }
data Drawn is Json { grid: List<Text> }

const setter_key = "sixteen-letters!"

fn launch(variables: List<exec.EnvVar>) -> exec.Child {
  program = settings.program("PROGRAM") else panic("PROGRAM isn't set")
  options = exec.Start {
    output: :pipe,
    error: :inherit,
    settings: variables,
    overrides: exec.any_environment(),
  }

  :started(server) = exec.start(program, options) else panic("the server didn't start")
  server
}

// Starts the server, and waits until it says that it's ready.
fn start(variables: List<exec.EnvVar> = []) -> exec.Child {
  server = launch(variables)
  if Exec.stream(server, :output)?.next() is none { panic("the server didn't start") }
  server
}

// Returns a full-sized grid of two-letter entries, each with this text as its clue and five hints.
fn largest_puzzle(text: Text) -> Puzzle {
  var rows = List<Row>()

  // allow(slow-guard): a row has only 25 letters to check.
  for row in 0..max_side - 1 { rows.push("AB#".repeat(max_side)[row..row + max_side]) }
  rows.push("AB#".repeat(8) + "#")

  clues = Grid { rows }.slots().map(slot => {
    Clue { entry: "{slot.label}", clue: text, hints: List.filled(5, text) }
  })

  Puzzle { title: "The largest", grid: rows, clues }
}

fn join(name: Str) -> web.Client {
  url = settings.url("URL") else panic("URL isn't set")
  var api = web.Client { site: web.site(url) }
  login = Login { name, password: "a long password" }
  token = api.post_json<Joined>("/join", json.encode(login)).token
  api.auth = web.bearer_from_secret(copy token, url)
  api
}

fn publish(setter: web.Client, puzzle: Puzzle) -> Text {
  setter.post_json<Published>("/puzzles", json.encode(puzzle)).id
}

// Sends a request under a key, and returns the reply. It fails unless that's a 2xx.
fn send_keyed(api: web.Client, method: Str, path: Url, key: Str, body: web.Body = :empty) -> Text {
  api.request(path, web.Request { method, headers: [("Idempotency-Key", key)], body }).lossy_text()
}

fn send_twice(api: web.Client, method: Str, path: Url, key: Str) -> json.Doc {
  first = send_keyed(api, method, path, key)
  if send_keyed(api, method, path, key) != first { panic("a retry got another reply") }
  json.parse(first)
}

// Once its memory is half full, the store keeps no reply of over 2,000 bytes.
fn check_retries_in_short_memory() {
  server = start([
    exec.EnvVar { name: "STET_MEMORY", value: "256M" },
    exec.EnvVar { name: "DATA", value: "short" },
  ])

  (sam, ann, text) = (join("sam"), join("ann"), "x".repeat(400))
  clue = Clue { entry: "1-across", clue: text, hints: List.filled(5, text) }
  id = publish(sam, Puzzle { title: "Cat", grid: ["CAT"], clues: [clue] })
  filler = largest_puzzle(text)
  for _ in 0..100 { _ = publish(sam, filler) }

  _ = send_keyed(ann, "PUT", "/puzzles/{id}/entries/1-across", "b", :json(`{"letters":"B.."}`))
  for _ in 0..3 { _ = ann.post("/puzzles/{id}/nudge", :empty) }
  nudged = send_twice(ann, "POST", "/puzzles/{id}/nudge", "nudge")
  shown = json.parse(ann.get("/puzzles/{id}").body)
  for entry in [nudged.at("suggestion"), shown.at("entries").item(0)] {
    if entry.at("entry").text() != "1-across" or entry.at("hints").items().count() != 4 {
      panic("the fourth nudge didn't give her four hints")
    }
  }

  told = send_twice(ann, "POST", "/puzzles/{id}/stuck", "stuck")
  if told.at("blocks").int() != 0 { panic("the entry blocks another") }
  hinted = send_twice(ann, "PUT", "/puzzles/{id}/entries/1-across/hints/5", "hint")
  passed = send_twice(ann, "PUT", "/puzzles/{id}/entries/1-across/passed", "pass")
  back = send_twice(ann, "DELETE", "/puzzles/{id}/entries/1-across/passed", "back")
  for entry in [
    told.at("wrong_entry"),
    hinted.root(),
    passed.at("suggestion"),
    back.at("suggestion"),
  ] {
    if entry.at("entry").text() != "1-across" { panic("a reply named another entry") }
  }

  // A write's reply is too large to keep now, which shows that memory was short.
  _ = send_keyed(ann, "PUT", "/puzzles/{id}/entries/1-across", "c", :json(`{"letters":"C.."}`))
  latest = ann.post("/puzzles/{id}/undo", :empty).lossy_text()
  retry = send_keyed(ann, "PUT", "/puzzles/{id}/entries/1-across", "c", :json(`{"letters":"C.."}`))
  if retry != latest { panic("a retried write didn't get the puzzle as it is now") }
  _ = exec.stop(server, :kill, 0s)
}

// Each of these requests fails unless it gets a 2xx.
fn check_routes(ann: web.Client, id: Str, clues: [Clue]) {
  wrong_letters = web.Request { method: "PUT", body: :json(`{"letters":"Z."}`) }
  for clue in clues {
    _ = ann.request("/puzzles/{id}/entries/{clue.entry}", wrong_letters)
  }

  for clue in clues {
    _ = ann.request("/puzzles/{id}/entries/{clue.entry}/passed", web.Request { method: "PUT" })
  }

  _ = ann.request("/puzzles/{id}/entries/1-down/passed", web.Request { method: "DELETE" })
  _ = ann.request("/puzzles/{id}/entries/1-across/hints/1", web.Request { method: "PUT" })
  _ = ann.request("/puzzles/{id}/entries/1-across/revealed/1", web.Request { method: "PUT" })
  for route in ["nudge", "stuck"] { _ = ann.post("/puzzles/{id}/{route}", :empty) }
  for route in ["next", "report"] { _ = ann.get("/puzzles/{id}/{route}") }
  for route in ["puzzles", "record"] { _ = ann.get("/{route}") }
}

data LastWrite { grid_before: Drawn, view_after: List<u8> }

fn make_last_write(ann: web.Client, id: Str) -> LastWrite {
  grid_before = ann.get_json<Drawn>("/puzzles/{id}")
  misplaced = web.Request { method: "PUT", body: :json(`{"letters":"AY"}`) }
  _ = ann.request("/puzzles/{id}/entries/1-across", misplaced)
  LastWrite { grid_before, view_after: ann.get("/puzzles/{id}").body }
}

fn check_write_is_kept_with_its_undo(ann: web.Client, id: Str, write: LastWrite) {
  if ann.get("/puzzles/{id}").body != write.view_after { panic("her letters are lost") }
  undone = ann.post("/puzzles/{id}/undo", :empty)
  if json.decode<Drawn>(undone.body) != write.grid_before { panic("her last write wasn't undone") }
}

fn check_empty_setter_key_is_refused() {
  server = launch([exec.EnvVar { name: "SETTER_KEY", value: "" }])
  if Exec.stream(server, :output)?.next() is not none { panic("it started with an empty key") }
  if exec.wait_for_end(server) is not :exited(2) { panic("an empty key wasn't refused") }
}

fn check_publishing_needs_setter_key(take member: web.Client, puzzle: Puzzle) {
  request = web.Request { method: "POST", body: :json(json.encode(puzzle)) }
  if member.send("/puzzles", request).status() != 403 {
    panic("a puzzle with no key wasn't refused")
  }

  member.headers.push(("Setter-Key", setter_key))
  _ = member.request("/puzzles", request)
}

fn check_clean_stop(server: exec.Child) {
  // On Windows, :term is a kill.
  stopped = exec.stop(server, :term, 10s)
  if stopped is not :exited(0) and Process.system() is not :windows {
    panic("the server didn't stop cleanly")
  }
}

fn main() {
  check_retries_in_short_memory()

  // The other checks share their data. Its clues are near misses, which are slow to check.
  server = start()
  (ann, largest) = (join("ann"), largest_puzzle("a ".repeat(200)))
  id = publish(ann, largest)
  check_routes(ann, id, largest.clues)
  last_write = make_last_write(ann, id)
  _ = exec.stop(server, :kill, 0s)

  check_empty_setter_key_is_refused()
  restarted = start([exec.EnvVar { name: "SETTER_KEY", value: setter_key }])
  check_write_is_kept_with_its_undo(ann, id, last_write)
  check_publishing_needs_setter_key(ann, largest)
  check_clean_stop(restarted)
}

// A check of the built server, with real sockets and files. It runs in an empty folder, with the
// program's path in PROGRAM, a free port in PORT, and its address in URL.
import exec
import json { Json }
import settings
import unix
import web
import ../src/grid { Grid, Row, max_side }

data Login is Json { name: Text, password: Text }
data Joined is Json { token: Text }
data Clue { entry: Text, clue_type: Text = "definition", clue: Text, hints: List<Text> }
Clue is Json { clue_type as "type" }
data Puzzle is Json { title: Text, grid: List<Row>, clues: List<Clue> }
data Published is Json { id: Text }
data Drawn is Json { grid: List<Text> }

fn launch(variables: List<exec.EnvVar>) -> exec.Child {
  program = settings.program("PROGRAM") else panic("PROGRAM isn't set")
  options = exec.Start {
    output: :pipe,
    error: :inherit,
    settings: variables,
    overrides: exec.any_environment(),
  }

  :started(server) = exec.start(program, options) else panic("the server didn't start")
  server
}

// Starts the server, and waits until it says that it's ready.
fn start(variables: List<exec.EnvVar> = []) -> exec.Child {
  server = launch(variables)
  if Exec.stream(server, :output)?.next() is none { panic("the server didn't start") }
  server
}

fn check_empty_key() {
  server = launch([exec.EnvVar { name: "SETTER_KEY", value: "" }])
  if Exec.stream(server, :output)?.next() is not none { panic("it started with an empty key") }
  if exec.wait_for_end(server) is not :exited(2) { panic("an empty key wasn't refused") }
}

// Returns a full-sized grid of two-letter entries, each with this text as its clue and five hints.
fn largest_puzzle(text: Text) -> Puzzle {
  var rows = List<Row>()

  // allow(slow-guard): a row has only 25 letters to check.
  for row in 0..max_side - 1 { rows.push("AB#".repeat(max_side)[row..row + max_side]) }
  rows.push("AB#".repeat(8) + "#")

  clues = Grid { rows }.slots().map(slot => {
    Clue { entry: "{slot.label}", clue: text, hints: List.filled(5, text) }
  })

  Puzzle { title: "The largest", grid: rows, clues }
}

fn join(name: Str) -> web.Client {
  url = settings.url("URL") else panic("URL isn't set")
  var api = web.Client { site: web.site(url) }
  login = Login { name, password: "a long password" }
  token = api.post_json<Joined>("/join", json.encode(login)).token
  api.auth = web.bearer_from_secret(copy token, url)
  api
}

// Sends a request under a key, and returns the reply. It fails unless that's a 2xx.
fn send_keyed(api: web.Client, method: Str, path: Url, key: Str, body: web.Body = :empty) -> Text {
  api.request(path, web.Request { method, headers: [("Idempotency-Key", key)], body }).lossy_text()
}

fn send_twice(api: web.Client, method: Str, path: Url, key: Str) -> json.Doc {
  first = send_keyed(api, method, path, key)
  if send_keyed(api, method, path, key) != first { panic("a retry got another reply") }
  json.parse(first)
}

// Once its memory is half full, the store keeps no reply of over 2,000 bytes.
fn check_retries_in_short_memory() {
  server = start([
    exec.EnvVar { name: "STET_MEMORY", value: "256M" },
    exec.EnvVar { name: "DATA", value: "short" },
  ])

  (sam, ann, text) = (join("sam"), join("ann"), "x".repeat(400))
  clue = Clue { entry: "1-across", clue: text, hints: List.filled(5, text) }
  cat = Puzzle { title: "Cat", grid: ["CAT"], clues: [clue] }
  id = sam.post_json<Published>("/puzzles", json.encode(cat)).id
  filler = json.encode(largest_puzzle(text))
  for _ in 0..100 { _ = sam.post_json<Published>("/puzzles", filler) }

  _ = send_keyed(ann, "PUT", "/puzzles/{id}/entries/1-across", "b", :json(`{"letters":"B.."}`))
  for _ in 0..3 { _ = ann.post("/puzzles/{id}/nudge", :empty) }
  nudged = send_twice(ann, "POST", "/puzzles/{id}/nudge", "nudge")
  shown = json.parse(ann.get("/puzzles/{id}").body)
  for entry in [nudged.at("suggestion"), shown.at("entries").item(0)] {
    if entry.at("entry").text() != "1-across" or entry.at("hints").items().count() != 4 {
      panic("the fourth nudge didn't give her four hints")
    }
  }

  told = send_twice(ann, "POST", "/puzzles/{id}/stuck", "stuck")
  if told.at("blocks").int() != 0 { panic("the entry blocks another") }
  hinted = send_twice(ann, "PUT", "/puzzles/{id}/entries/1-across/hints/5", "hint")
  passed = send_twice(ann, "PUT", "/puzzles/{id}/entries/1-across/passed", "pass")
  back = send_twice(ann, "DELETE", "/puzzles/{id}/entries/1-across/passed", "back")
  for entry in [
    told.at("wrong_entry"),
    hinted.root(),
    passed.at("suggestion"),
    back.at("suggestion"),
  ] {
    if entry.at("entry").text() != "1-across" { panic("a reply named another entry") }
  }

  // A write's reply is too large to keep now, which shows that memory was short.
  _ = send_keyed(ann, "PUT", "/puzzles/{id}/entries/1-across", "c", :json(`{"letters":"C.."}`))
  latest = ann.post("/puzzles/{id}/undo", :empty).lossy_text()
  retry = send_keyed(ann, "PUT", "/puzzles/{id}/entries/1-across", "c", :json(`{"letters":"C.."}`))
  if retry != latest { panic("a retried write didn't get the puzzle as it is now") }
  _ = exec.stop(server, :kill, 0s)
}

fn main() {
  check_retries_in_short_memory()
  var server = start()
  var api = join("ann")

  // Near misses of the answer are slow to check.
  sent = largest_puzzle("a ".repeat(200))
  id = api.post_json<Published>("/puzzles", json.encode(sent)).id
  wrong_letters = web.Request { method: "PUT", body: :json(`{"letters":"Z."}`) }
  for clue in sent.clues {
    _ = api.request("/puzzles/{id}/entries/{clue.entry}", wrong_letters)
  }

  // Each of these fails unless it gets a 2xx.
  for clue in sent.clues {
    _ = api.request("/puzzles/{id}/entries/{clue.entry}/passed", web.Request { method: "PUT" })
  }

  _ = api.request("/puzzles/{id}/entries/1-down/passed", web.Request { method: "DELETE" })
  _ = api.request("/puzzles/{id}/entries/1-across/hints/1", web.Request { method: "PUT" })
  _ = api.request("/puzzles/{id}/entries/1-across/revealed/1", web.Request { method: "PUT" })
  for route in ["nudge", "stuck"] { _ = api.post("/puzzles/{id}/{route}", :empty) }
  for route in ["next", "report"] { _ = api.get("/puzzles/{id}/{route}") }
  for route in ["puzzles", "record"] { _ = api.get("/{route}") }

  before_write = api.get_json<Drawn>("/puzzles/{id}")
  misplaced = web.Request { method: "PUT", body: :json(`{"letters":"AY"}`) }
  _ = api.request("/puzzles/{id}/entries/1-across", misplaced)
  saved = api.get("/puzzles/{id}").body
  _ = exec.stop(server, :kill, 0s)
  check_empty_key()
  server = start([exec.EnvVar { name: "SETTER_KEY", value: "sixteen-letters!" }])
  if api.get("/puzzles/{id}").body != saved { panic("her letters are lost") }
  undone = api.post("/puzzles/{id}/undo", :empty)
  if json.decode<Drawn>(undone.body) != before_write { panic("her last write wasn't undone") }

  again = web.Request { method: "POST", body: :json(json.encode(sent)) }
  if api.send("/puzzles", again).status() != 403 { panic("a puzzle with no key wasn't refused") }
  api.headers.push(("Setter-Key", "sixteen-letters!"))
  _ = api.request("/puzzles", again)

  // On Windows, :term is a kill.
  stopped = exec.stop(server, :term, 10s)
  if stopped is not :exited(0) and Process.system() is not :windows {
    panic("the server didn't stop cleanly")
  }
}

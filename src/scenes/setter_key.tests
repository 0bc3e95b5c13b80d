// With SETTER_KEY set, publishing needs it.
import json
import server/scenarios { TestClient, anonymous, start }
import ../main
import ../samples
import ../scenes {
  fill_in, grid_of, log_in, path_of, refusal, sign_up, submit, under_key, with_monday, with_server,
}

with scenarios

const right_key = "sixteen-letters!"

fn with_setter_key(key: Str, scene: fn()) {
  scenarios.run(main.main, settings: ["SETTER_KEY={key}"], scene)
}

// Returns a client that sends a Setter-Key header for each of these values. They're joined here
// because a TestClient keeps only one header of each name.
fn sending(client: TestClient, values: [Text]) -> TestClient {
  client.with_header("Setter-Key", values.join("\r\nSetter-Key: "))
}

// The key is missing, repeated, or cut short, changed or added to at any place.
fn wrong_keys() -> List<List<Text>> {
  var found: List<List<Text>> = [[], [right_key.upper_ascii()], [right_key, "x"], ["x", right_key]]
  for at in 0..right_key.size {
    (before, after) = (right_key[..at], right_key[at + 1..])
    for key in ["{before}", "{before}?{after}", "{right_key[..at + 1]}?{after}"] {
      found.push([key])
    }
  }

  found
}

test "once there's a setter key, publishing needs it, and earlier puzzles don't" {
  with_monday((ann, monday) => {
    start(["SETTER_KEY={right_key}"])
    (sam, tuesday) = (log_in("sam"), json.encode(samples.tuesday()))
    for client in [sam, sam.with_header("Setter-Key", "sixteen-letters")] {
      expect refusal(client.post("/puzzles", tuesday)) == "403 setter_key"
    }

    listed = ann.get("/puzzles")
    expect listed.int_at("puzzles.size") == 1 and monday.ends_with(listed.text_at("puzzles.0.id"))
    expect fill_in(ann, monday, "1-across", "CAT").status() == 200
    expect sam.get("{monday}/report").int_at("solvers") == 1

    expect sam.with_header("Setter-Key", right_key).post("/puzzles", tuesday).status() == 201
    expect anonymous().with_header("Setter-Key", right_key).post("/puzzles", tuesday).status()
      == 401
  })
}

test "a setter key of under 16 bytes stops the server from starting" {
  short = each("fifteen-letters", "")
  scenarios.run(main.main, autostart: false, () => {
    server = scenarios.start_command("SETTER_KEY={short}")
    expect server.wait_for_exit(1m) == 2
    expect server.stdout() == "" and server.stderr().contains("SETTER_KEY")
    expect not server.stderr().contains("fifteen")
  })
}

test "only the exact setter key publishes, and it's never sent back, logged or stored" {
  with_setter_key(right_key, () => {
    (sam, body) = (sign_up("sam"), json.encode(samples.monday()))
    retrying = under_key(sam, "k")
    published = sending(retrying, [right_key]).post("/puzzles", body)
    expect published.status() == 201 and not published.contains(right_key)

    for values in wrong_keys() {
      for (client, sent) in [(sam, body[..]), (retrying, body[..]), (sam, "not a puzzle")] {
        refused = sending(client, values).post("/puzzles", sent)
        expect refusal(refused) == "403 setter_key"
        expect not refused.contains(right_key)
      }
    }

    expect sending(retrying, [right_key]).post("/puzzles", body).body == published.body
    expect sam.get("/puzzles").int_at("puzzles.size") == 1
    expect scenarios.Checkpoint {}.places_reached("POST /puzzles").has(:log)
    expect scenarios.Checkpoint {}.places_reached(right_key) == []
    expect scenarios.count_writes_containing(right_key) == 0
  })
}

test "with no setter key, the header is ignored" {
  with_server(() => {
    (sam, body) = (sign_up("sam"), json.encode(samples.monday()))
    for values in wrong_keys() {
      expect sending(sam, values).post("/puzzles", body).status() == 201
    }
  })
}

test "a setter key is measured in bytes, and taken as it's written" {
  key = each("éééééééé", "hex:000000000000", "a key, with spaces")
  with_setter_key(key, () => {
    expect submit(sending(sign_up("sam"), [key]), samples.monday()).status() == 201
  })
}

test "a refusal leaves its key free for a setter key, or for another request" {
  with_setter_key(right_key, () => {
    (sam, body) = (under_key(sign_up("sam"), "e"), json.encode(samples.hard_ring()))
    expect refusal(sam.post("/puzzles", body)) == "403 setter_key"
    published = sending(sam, [right_key]).post("/puzzles", body)
    expect published.status() == 201

    ann = under_key(sign_up("ann"), "d")
    path = path_of(published)
    expect fill_in(ann, path, "1-across", "CA").status() == 400
    expect grid_of(fill_in(ann, path, "1-across", "CAT")) == "CAT .#. ..."
  })
}

// A move that's sent again under its Idempotency-Key isn't made twice. refusals.tests has the moves
// that were refused the first time, and rides.tests retries every kind of move.
import json
import server/scenarios { day, power_loss, start, wait }
import ../samples
import ../scenes {
  ask_why, fill_in, fill_in_all, grid_of, nudge, pass_on, passed, refusal, show_square, take_hint,
  take_pass_back, under_key, undo, with_hard_ring, with_puzzle, with_ring,
}

with scenarios

fn stored_bytes() -> Int {
  scenarios.stored_rows().sum(row => row.key.size + row.value.size)
}

test "whatever fails, a nudge that's retried under its key gives one hint" {
  with_ring((ann, path) => {
    keyed = under_key(ann, "k")
    _ = simulate(() => nudge(keyed, path))
    expect nudge(keyed, path).json_at("suggestion.hints") == `["Gentle 1-across"]`
    expect ann.get(path).json_at("entries.0.hints") == `["Gentle 1-across"]`
  })
}

test "whatever fails, an undo that's retried under its key is made once" {
  with_ring((ann, path) => {
    fill_in_all(ann, path, [("1-across", "CAT"), ("1-down", "BOW")])
    keyed = under_key(ann, "k")
    _ = simulate(() => undo(keyed, path))
    expect grid_of(undo(keyed, path)) == "CAT .#. ..."
    expect refusal(undo(ann, path)) == "409 nothing_to_undo"
    expect grid_of(ann.get(path)) == "CAT .#. ..."
  })
}

test "a late retry of a nudge shows the entry as it was, even after a restart" {
  with_ring((ann, path) => {
    keyed = under_key(ann, "k")
    first = nudge(keyed, path)
    expect first.json_at("suggestion.hints") == `["Gentle 1-across"]`
    expect first.int_at("suggestion.hints_left") == 1
    expect first.text_at("suggestion.letters") == "..."

    expect take_hint(ann, path, "1-across", 2).status() == 200
    expect fill_in(ann, path, "1-across", "CAT").status() == 200
    power_loss()
    start([])
    retry = nudge(keyed, path)
    expect retry.status() == 200 and retry.body == first.body
    shown = ann.get(path)
    expect List.filled_by(4, at => shown.int_at("entries.{at}.hints.size")) == [2, 0, 0, 0]
  })
}

test "a late retry neither renews a pass nor takes back a later one" {
  with_ring((ann, path) => {
    passing = under_key(ann, "pass")
    taking_back = under_key(ann, "back")
    (made, ended) =
      (pass_on(passing, path, "1-across"), take_pass_back(taking_back, path, "1-across"))
    expect pass_on(passing, path, "1-across").body == made.body and passed(ann, path) == []

    _ = pass_on(ann, path, "1-across")
    expect take_pass_back(taking_back, path, "1-across").body == ended.body
    expect passed(ann, path) == ["1-across"]
  })
}

test "a late retry of an undo doesn't take back a later write" {
  with_hard_ring((ann, path) => {
    keyed = under_key(ann, "k")
    _ = fill_in(ann, path, "1-across", "CAT")
    first = undo(keyed, path)
    _ = fill_in(ann, path, "3-across", "WEB")
    retry = undo(keyed, path)
    expect retry.status() == 200 and retry.body == first.body
    expect grid_of(ann.get(path)) == "... .#. WEB"
    expect grid_of(undo(ann, path)) == "... .#. ..."
  })
}

test "a late retry doesn't put her old letters back in a large puzzle" {
  with_puzzle(samples.wordy_puzzle(), (ann, path) => {
    keyed = under_key(ann, "k")
    expect fill_in(keyed, path, "1-across", "A".repeat(25)).status() == 200
    latest = fill_in(ann, path, "1-across", "B".repeat(25))
    expect fill_in(keyed, path, "1-across", "A".repeat(25)).body == latest.body
    expect refusal(fill_in(keyed, path, "1-across", "C".repeat(25))) == "409 key_reused"
    expect ann.get(path).body == latest.body
  })
}

test "in a large puzzle, a late retry neither undoes a later write nor redoes an undone one" {
  with_puzzle(samples.wordy_puzzle(), (ann, path) => {
    writing = under_key(ann, "write")
    undoing = under_key(ann, "undo")
    _ = fill_in(writing, path, "1-across", "A".repeat(25))
    emptied = undo(undoing, path)
    latest = fill_in(ann, path, "1-down", "B".repeat(25))
    expect undo(undoing, path).body == latest.body
    expect fill_in(writing, path, "1-across", "A".repeat(25)).body == latest.body
    expect undo(ann, path).body == emptied.body
  })
}

test "asking for a square under a new key doesn't store a copy of the puzzle" {
  with_puzzle(samples.wordy_puzzle(), (ann, path) => {
    _ = show_square(ann, path, "1-across", 1)
    before = stored_bytes()
    expect show_square(under_key(ann, "k"), path, "1-across", 1).status() == 200
    expect stored_bytes() - before < 1_000
  })
}

// This finds a new route by itself, unless it needs another body or other parameters.
//
// Once its memory is half full, the store keeps no reply of over 2,000 bytes. The whole puzzle can
// be shown afresh then, but any other reply has to be made from less than that.
test "on every route, a key stores under 2 KB, and a retry gets the same reply" {
  set_time_limit(120s)
  with_puzzle(samples.wordy_puzzle(), (ann, path) => {
    body = json.object().put("letters", "Z".repeat(24) + ".").finish()
    for level in 1..=4 { _ = take_hint(ann, path, "1-across", level) }

    for key, (method, pattern) in scenarios.served_routes() {
      rest = pattern.strip_prefix("/puzzles/:id") else continue
      target = path + scenarios.fill_in_path(rest.replace(":entry", "1-across"), ["1"])[0]

      // An undo takes these letters back, and "why am I stuck" needs them for its longest reply.
      _ = ann.put("{path}/entries/1-across", body)
      expect ann.get(path).text_at("grid.0").contains("Z")

      (keyed, before) = (under_key(ann, "{key}"), stored_bytes())
      (first, retry) = (keyed.call(method, target, body), keyed.call(method, target, body))
      expect first.status() == if rest == "/report" { 403 } else { 200 }
      expect retry.status() == first.status() and retry.body == first.body
      expect stored_bytes() - before < 2_000
      if first.body == ann.get(path).body { continue }

      // Nor does a late retry tell her anything about letters that she has written since.
      _ = fill_in(ann, path, "1-across", "X".repeat(24) + ".")
      if method != "GET" { expect keyed.call(method, target, body).body == first.body }
    }
  })
}

// That's enough to send each square of the largest grid by itself, 16 times over.
test "a member has 10,000 keys a day, and can still write without one" {
  set_time_limit(5m)
  with_ring((ann, path) => {
    for key in 1..=10_001 {
      reply = ask_why(under_key(ann, "{key}"), path)
      expect reply.status() == if key <= 10_000 { 200 } else { 429 }
    }

    expect fill_in(ann, path, "1-across", "CAT").status() == 200
    wait(day + 1h)
    expect nudge(under_key(ann, "next"), path).status() == 200
  })
}

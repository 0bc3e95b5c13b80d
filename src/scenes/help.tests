// Hints, nudges and revealed squares.
import tasks
import server/scenarios
import ../scenes { fill_in, nudge, show_square, take_hint, with_ring }

with scenarios

test "hints come in order, and she keeps those that she has taken" {
  with_ring((ann, path) => {
    expect take_hint(ann, path, "1-down", 2).text_at("message") == "hint 1 comes first"
    expect take_hint(ann, path, "1-down", 1).json_at("hints") == `["Gentle 1-down"]`
    expect not ann.get(path).contains("Strong") and not ann.get(path).contains("Gentle 1-across")
    expect take_hint(ann, path, "1-down", 2).int_at("hints_left") == 0
    expect ann.get(path).json_at("entries.1.hints") == `["Gentle 1-down","Strong 1-down"]`
    for level in [-1, 0, 3] { expect take_hint(ann, path, "1-down", level).status() == 404 }
  })
}

test "a double tap gives one hint" {
  with_ring((ann, path) => {
    replies = simulate(only: [], () => tasks.map_index(2, _ => take_hint(ann, path, "1-down", 1)))
    expect replies.all(reply => reply.json_at("hints") == `["Gentle 1-down"]`)
  })
}

test "each nudge gives one more hint on an unfinished entry, until they run out" {
  with_ring((ann, path) => {
    _ = fill_in(ann, path, "1-across", "CAT")
    for entry in ["1-down", "2-down", "3-across"] {
      for level in 1..=2 {
        nudged = nudge(ann, path)
        expect nudged.text_at("suggestion.entry") == entry
        expect nudged.int_at("suggestion.hints.size") == level
      }
    }

    expect nudge(ann, path).body == `{"suggestion":null}`
    expect ann.get("{path}/next").text_at("suggestion.letters") == "C.."
  })
}

test "nudges that are sent at once each give the next hint" {
  with_ring((ann, path) => {
    replies = simulate(only: [], () => tasks.map_index(3, _ => nudge(ann, path)))
    expect replies.map(reply => reply.json_at("suggestion.hints")).sorted()
      == [`["Gentle 1-across","Strong 1-across"]`, `["Gentle 1-across"]`, `["Gentle 1-down"]`]
  })
}

test "only the square that she asks for is revealed, and it stays" {
  with_ring((ann, path) => {
    for position in [0, 4] {
      expect show_square(ann, path, "1-across", position).status() == 404
    }

    shown = show_square(ann, path, "1-across", 3)
    expect shown.json_at("grid") == `["..T",".#.","..."]`
    expect shown.json_at("entries.0.revealed") == "[3]"
    expect shown.json_at("entries.2.revealed") == "[1]"

    expect fill_in(ann, path, "1-across", "CAR").status() == 409
    expect ann.get(path).body == shown.body
    expect fill_in(ann, path, "1-across", "CAT").json_at("entries.0.revealed") == "[3]"
    expect fill_in(ann, path, "1-across", "...").body == shown.body
  })
}

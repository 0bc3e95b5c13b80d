import ./samples { attempt_of, clued }

// Its entries are 1-across, 1-down, 2-down, 3-down, 4-across and 5-across.
fn blamed(rows: [Str]) -> Text {
  puzzle = clued(["CAB", "ORE", "WET"]).to_puzzle("sam")
  attempt = attempt_of(puzzle, rows)
  found = worst(puzzle, attempt) else return "nothing"
  "{found.label} blocks {blocked_by(puzzle, attempt, found)}"
}

test "nothing is blamed while her letters are right" {
  expect blamed(["...", "...", "..."]) == "nothing"
  expect blamed(["CAB", "O..", "..."]) == "nothing"
  expect blamed(["CAB", "ORE", "WET"]) == "nothing"
}

test "only the crossings that hold a wrong letter are blocked" {
  expect blamed(["CUB", "...", "WAX"]) == "5-across blocks 2"
}

test "an entry isn't blamed for the wrong letters that others gave it" {
  expect blamed(["TAB", "ARE", "..."]) == "1-across blocks 1"
  expect blamed(["T..", "O..", "W.."]) == "1-down blocks 1"
}

test "a half-written entry can be the one at fault" {
  expect blamed(["CUB", "...", "DR."]) == "5-across blocks 2"
  expect blamed(["T..", "O..", "..."]) == "1-down blocks 1"
}

test "in a full grid, the entry with the most wrong crossings is blamed" {
  expect blamed(["CAP", "ORB", "WET"]) == "3-down blocks 2"
}

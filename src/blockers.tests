import json
import ./paper { Paper, Shape }
import ./samples { attempt_of, clued }
import ./submission { Submission }

// Its entries are 1-across, 1-down, 2-down, 3-down, 4-across and 5-across.
fn blamed(rows: [Str]) -> Text {
  puzzle = clued(["CAB", "ORE", "WET"]).to_puzzle("sam")
  attempt = attempt_of(puzzle, rows)
  found = worst(puzzle, attempt) else return "nothing"
  "{found.label} blocks {blocked_by(puzzle, attempt, found)}"
}

test "nothing is blamed while her letters are right" {
  expect blamed(["...", "...", "..."]) == "nothing"
  expect blamed(["CAB", "O..", "..."]) == "nothing"
  expect blamed(["CAB", "ORE", "WET"]) == "nothing"
}

test "only the crossings that hold a wrong letter are blocked" {
  expect blamed(["CUB", "...", "WAX"]) == "5-across blocks 2"
}

test "an entry isn't blamed for the wrong letters that others gave it" {
  expect blamed(["TAB", "ARE", "..."]) == "1-across blocks 1"
  expect blamed(["T..", "O..", "W.."]) == "1-down blocks 1"
}

test "a half-written entry can be the one at fault" {
  expect blamed(["CUB", "...", "DR."]) == "5-across blocks 2"
  expect blamed(["T..", "O..", "..."]) == "1-down blocks 1"
}

test "in a full grid, the entry with the most wrong crossings is blamed" {
  expect blamed(["CAP", "ORB", "WET"]) == "3-down blocks 2"
}

// Each bit of `known` is an entry that she had right, and each bit of `missed` is a square that she
// then gets wrong.
test "the one entry that she got wrong is blamed, unless it's wrong only in one shared letter" (
  shape: Shape,
  known: u32,
  missed: u8,
) {
  printed = Paper(shape.rows())
  if printed.words.is_empty() { return }
  puzzle = json.decode<Submission>(printed.submission()).to_puzzle("sam")
  var right = Attempt(puzzle)
  for at, word in printed.words {
    if (known >> at) % 2 == 0 { continue }
    for square in word.squares { right.write(square, printed.answers[square]) }
  }

  for word in printed.words {
    var attempt = copy right, wrong = List<Int>()
    for at, square in word.squares {
      if (missed >> at) % 2 == 1 { wrong.push(square) }
      attempt.write(square, if wrong.has(square) { 'Z' } else { printed.answers[square] })
    }

    if wrong.size > 1 or wrong.any(square => not printed.is_crossing(square)) {
      expect worst(puzzle, attempt).map(found => "{found.label}") == word.label
    }
  }
}

test "a tie goes by empty squares, then by wrong letters, and then by number" {
  puzzle = clued(["CAT#DOG"]).to_puzzle("sam")
  (row, number) = each(("ZZ.#DOZ", 2), ("CAZ#ZZ.", 1), ("CAZ#DZZ", 2), ("ZZT#DZZ", 1))
  expect worst(puzzle, attempt_of(puzzle, [row])) is some(found) and found.label.number == number
}

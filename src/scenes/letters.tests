// Her view of a puzzle, and the letters that she writes in it.
import tasks
import server/scenarios { day, power_loss, start, wait }
import ../scenes { fill_in, log_in, refusal, ring_answers, show_square, with_ring }

with scenarios

test "a new solver sees the clues and an empty grid, but no answers or hints" {
  with_ring((ann, path) => {
    shown = ann.get(path)
    expect shown.json_at("grid") == `["...",".#.","..."]`
    expect shown.text_at("entries.2.clue") == "Clue 2-down"
    expect (shown.int_at("entries.2.row"), shown.int_at("entries.2.column")) == (1, 3)
    expect not shown.contains("CAT") and not shown.contains("Gentle")
    expect ann.get("/puzzles/unknown").status() == 404
  })
}

test "her letters are there on the next ride, and only for her" {
  with_ring((ann, path) => {
    expect fill_in(ann, path, "1-across", "c.T").text_at("entries.2.letters") == "T.."
    power_loss()
    start([])
    wait(day)
    expect log_in("ann").get(path).json_at("grid") == `["C.T",".#.","..."]`
    expect log_in("sam").get(path).json_at("grid") == `["...",".#.","..."]`
  })
}

test "a filling has to fit its entry" {
  with_ring((ann, path) => {
    for letters in ["", "CA", "CATS", "C4T", "CÉ", "C#T"] {
      expect fill_in(ann, path, "1-across", letters).status() == 400
    }

    for entry in ["2-across", "first"] { expect fill_in(ann, path, entry, "CAT").status() == 404 }
  })
}

test "the puzzle is solved only while every square is right" {
  with_ring((ann, path) => {
    for (entry, answer) in ring_answers {
      expect fill_in(ann, path, entry, answer).json_at("solved") == "{entry == "3-across"}"
    }

    expect fill_in(ann, path, "1-across", "CUT").json_at("solved") == "false"
    erased = fill_in(ann, path, "1-across", "C.T")
    expect erased.json_at("solved") == "false" and erased.text_at("grid.0") == "C.T"
  })
}

test "whatever fails, entries that are sent at once are all kept if they were acknowledged" {
  with_ring((ann, path) => {
    replies = simulate(
      () => tasks.map_index(4, i => fill_in(ann, path, ring_answers[i].0, ring_answers[i].1))
    )
    saved = ann.get(path)
    for i, reply in replies {
      if reply.end is :status(200) {
        expect saved.text_at("entries.{i}.letters") == ring_answers[i].1
      }
    }
  })
}

test "a refused write says whether it doesn't fit or contradicts a revealed square" {
  with_ring((ann, path) => {
    expect refusal(fill_in(ann, path, "1-across", "CA")) == "400 wrong_length"
    _ = show_square(ann, path, "1-across", 1)
    expect refusal(fill_in(ann, path, "1-down", "BOW")) == "409 revealed"
  })
}

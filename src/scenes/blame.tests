// Which entry "why am I stuck" names.
import server/scenarios
import ../samples
import ../scenes { ask_why, blamed_after, fill_in, with_monday, with_puzzle, with_ring }

with scenarios

test "she's told which entry is wrong, but not what it should be" {
  with_ring((ann, path) => {
    expect ask_why(ann, path).body == `{"wrong_entry":null,"blocks":0}`
    _ = fill_in(ann, path, "1-across", "CUT")
    expect ask_why(ann, path).text_at("wrong_entry.entry") == "1-across"

    _ = fill_in(ann, path, "3-across", "NET")
    told = ask_why(ann, path)
    expect told.text_at("wrong_entry.entry") == "3-across" and told.int_at("blocks") == 2
    expect told.text_at("wrong_entry.letters") == "NET" and not told.contains("WEB")
  })
}

test "the blame goes to the wrong word, and not to the right one that it overwrote" {
  with_monday((ann, monday) => {
    expect blamed_after(ann, monday, [("1-across", "CAT"), ("1-down", "PIG")]) == "1-down blocks 1"
    mended = fill_in(ann, monday, "1-down", "COW")
    expect mended.json_at("solved") == "true" and mended.json_at("solved_unaided") == `["1-across"]`
  })
}

test "if only their shared letter is wrong, the blame goes to the first entry" {
  with_monday((ann, monday) => {
    expect blamed_after(ann, monday, [("1-across", "CAT"), ("1-down", "BOW")])
      == "1-across blocks 1"
  })
}

test "the blame goes by what's blocked before it goes by wrong letters" {
  with_puzzle(samples.clued(["CAT", "O#O", "W#P"]), (ann, path) => {
    expect blamed_after(ann, path, [("1-across", "BAT"), ("2-down", "TIN")]) == "1-across blocks 1"
  })
}

test "a half-written wrong word can put the blame on a right one" {
  with_ring((ann, path) => {
    expect blamed_after(ann, path, [("1-across", "CAT"), ("1-down", "PI.")]) == "1-across blocks 1"
  })
}

fn listed(rows: Rows) -> Text {
  Grid { rows }.slots().map(slot => "{slot.label} {slot.answer}").join(", ")
}

test "slots are numbered as in a newspaper" {
  expect listed(["CAT", "O#U", "WEB"]) == "1-across CAT, 1-down COW, 2-down TUB, 3-across WEB"
  expect listed(["#A##B", "CD#EF"]) == "1-down AD, 2-down BF, 3-across CD, 4-across EF"
  expect listed(["A#", "#B"]) == ""
}

expect Grid { rows: ["#AB", "#C#"] }.slots().map(slot => slot.squares) == [[1, 2], [1, 4]]

test "a label reads back" (label: Label) { expect Label.read("{label}") == label }

expect Label.read(each("", "1", "1-", "-1-down", "1-up", "70000-down")) is none

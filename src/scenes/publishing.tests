// Which puzzles are accepted, and how they're listed.
import json
import server/scenarios { Reply, anonymous }
import ../grid { Row }
import ../samples
import ../scenes { publish, refusal, sign_up, submit, with_server }

with scenarios

// Returns a puzzle of one entry.
fn strip(rows: [Text], title: Int = 1, clue: Int = 1, hint: Int = 1, hints: Int = 1) -> Text {
  direction = if rows.size == 1 { "across" } else { "down" }
  sent = json.object()
    .put("entry", "1-{direction}")
    .put("type", "pun")
    .put("clue", "c".repeat(clue))
    .put("hints", List.filled(hints, "h".repeat(hint)))
    .finish()
  "\{\"title\":\"{"t".repeat(title)}\",\"grid\":{json.encode(rows)},\"clues\":[{sent}]}"
}

// Publishes a row that holds the answer, with the text as its clue and then as a hint.
fn expect_verdict(answer: Row, text: Str, is_fair: Bool) {
  with_server(() => {
    sam = sign_up("sam")
    for is_clue in [true, false] {
      var sent = samples.clued([answer])
      if is_clue { sent.clues[0].clue = text } else { sent.clues[0].hints = ["Gentle", text] }
      reply = submit(sam, sent)
      if is_fair {
        expect reply.status() == 201
      } else {
        expect refusal(reply) == "400 gives_answer"
      }
    }
  })
}

fn listed_paths(page: Reply) -> List<Text> {
  List.filled_by(page.int_at("puzzles.size"), at => "/puzzles/{page.text_at("puzzles.{at}.id")}")
}

test "a member can submit a rectangle of letters and blocks" {
  with_server(() => {
    (sam, body) = (sign_up("sam"), json.encode(samples.ring()))
    expect anonymous().post("/puzzles", body).status() == 401
    expect sam.post("/puzzles", body).status() == 201
    for bad_row in ["", "CA", "CATS", "C4T", "cat", "CÉ"] {
      expect sam.post("/puzzles", body.replace("CAT", bad_row)).status() == 400
    }

    expect sam.post("/puzzles", body.replace(`"CAT","O#U","WEB"`, "")).status() == 400
  })
}

test "a puzzle may reach each limit, but not pass it" {
  with_server(() => {
    sam = sign_up("sam")
    for over in [0, 1] {
      bodies = [
        strip(["X".repeat(25 + over)]),
        strip(List.filled(25 + over, "X")),
        strip(["OX"], title: 200 + over),
        strip(["OX"], title: 1 - over),
        strip(["OX"], clue: 400 + over),
        strip(["OX"], clue: 1 - over),
        strip(["OX"], hint: 400 + over),
        strip(["OX"], hint: 1 - over),
        strip(["OX"], hints: 5 + over),
        strip(["OX"], hints: 1 - over),
      ]

      for body in bodies {
        expect sam.post("/puzzles", body).status() == [201, 400][over]
      }
    }
  })
}

test "a refused puzzle says whether its grid or its clues are at fault" {
  with_server(() => {
    sam = sign_up("sam")
    expect refusal(submit(sam, samples.clued(["OX#A"]))) == "400 bad_grid"
    var sent = samples.ring()
    sent.clues.retain(clue => clue.entry != samples.across(3))
    expect refusal(submit(sam, sent)) == "400 bad_clues"
  })
}

test "the title or another entry's clue may contain an answer" {
  with_server(() => {
    var sent = samples.ring()
    sent.title = "Cat"
    sent.clues[1].clue = "Bigger than a cat"
    expect submit(sign_up("sam"), sent).status() == 201
  })
}

test "©, ® and a Cyrillic lookalike aren't letters of an answer, but a flag's letters are" {
  (text, answer) = each(("©at", "CAT"), ("®at", "RAT"), ("\u{421}at", "CAT"), ("🇮🇹", "IT"))
  expect_verdict(answer, text, is_fair: answer != "IT")
}

test "small capitals, circles and squares don't hide an answer" {
  text = each("The Cᴀᴛ in the Hat", "It is ᴄᴀᴛ", "🅲🅰🆃", "🅒🅐🅣", "𝐂𝐚𝐭™", "Sᴄᴀᴛᴛᴇʀ")
  expect_verdict("CAT", text, is_fair: text == "Sᴄᴀᴛᴛᴇʀ")
}

test "a clue isn't refused for the end of a contraction or a number" {
  (text, answer) = each(
    ("Don't think of weight", "DON"),
    ("L.A.'s and Miami's beaches have it", "SAND"),
    ("Ma'am, I have a French friend", "AMI"),
    ("My 4th tall tale", "MYTH"),
    ("Dad´s on", "SON"),
    ("You won't need a verb", "WON"),
    ("Refuge for those who haven't a home", "HAVEN"),
    ("J.R.'s car hides a mark", "SCAR"),
    ("Ne'er a short time", "ERA"),
    ("Jr.'s on the phone", "SON"),
    (`"Jaws"'s on`, "SON"),
  )

  expect_verdict(answer, text, is_fair: true)
}

test "an apostrophe or a sign doesn't hide an answer" {
  (text, answer) = each(
    ("The cat's toy", "CAT"),
    ("The cat´s toy", "CAT"),
    ("Say 'cat' twice", "CAT"),
    ("C-A-T", "CAT"),
    ("Dad's son", "SON"),
    ("Spelt 's o n'", "SON"),
    ("Don't go", "DONT"),
    ("Yes, ma'am", "MAAM"),
    ("L'amour", "AMOUR"),
    ("Cafe™", "CAFE"),
  )

  expect_verdict(answer, text, is_fair: false)
}

test "puzzles are listed newest first, a page at a time" {
  with_server(() => {
    (sam, ann) = (sign_up("sam"), sign_up("ann"))
    _ = publish(sam, samples.ring())
    _ = publish(sam, samples.clued(["OX"]))
    first = ann.get("/puzzles?limit=1")
    expect first.int_at("puzzles.size") == 1 and first.int_at("puzzles.0.width") == 2
    second = ann.get("/puzzles?from={first.text_at("next")}")
    expect second.int_at("puzzles.0.width") == 3 and second.json_at("next") == "null"
  })
}

test "a page has 50 puzzles, unless she asks for 1 to 200" {
  with_server(() => {
    (sam, ann) = (sign_up("sam"), sign_up("ann"))
    newest_first = List.filled_by(51, _ => publish(sam, samples.ring())).reversed()
    first = ann.get("/puzzles")
    expect listed_paths(first) == newest_first[..50]
    second = ann.get("/puzzles?from={first.text_at("next")}")
    expect listed_paths(second) == newest_first[50..] and second.json_at("next") == "null"

    expect listed_paths(ann.get("/puzzles?limit=200")) == newest_first
    for limit in [0, 201] { expect ann.get("/puzzles?limit={limit}").status() == 400 }
  })
}

expect spells_out(each("cat", "It's “Cat”.", "C-A-T", "c c a t", "CA + T", "the cat's"), "CAT")
expect not spells_out(each("", "Scatter", "Music at noon", "c a", "Act", "ca tea"), "CAT")

test "an accent neither hides the answer nor ends a word" {
  expect spells_out(each("A café", "CAFÉ", "cafe\u{301}", "Cafe™"), "CAFE")
  expect not spells_out("Total in résumé", "SUM")
}

// Each word as it's written, and its letters.
const words: List<(Text, Text)> = [
  ("on", "ON"),
  ("Dad's", "DADS"),
  ("isn’t", "ISNT"),
  ("he'd", "HED"),
  ("I'm", "IM"),
  ("WE'LL", "WELL"),
  ("you're", "YOURE"),
  ("who'd've", "WHODVE"),
  ("'sup'", "SUP"),
  ("(t)", "T"),
  ("résumé", "RESUME"),
]

test "an answer is spelled out from the start of a word, and hidden from anywhere inside it" {
  ((first, head), (second, tail)) = (each(words), each(words))
  for gap in [" ", ", ", "-", "—", " '"] {
    for start in 0..head.size {
      expect spells_out("Quiz{gap}{first}{gap}{second}", "{head[start..]}{tail}") == (start == 0)
    }
  }
}

test "a number's ending isn't a word, but a word may follow a number or an apostrophe" {
  (number, ending) =
    each(("1920", "s"), ("80'", "s"), ("1", "st"), ("2", "nd"), ("3", "rd"), ("4", "th"))
  expect not spells_out("{number}{ending} car", "{ending.upper_ascii()}CAR")
  expect spells_out(each("l'amour", "2amour", "'amour'"), "AMOUR")
  expect spells_out(each("'S-O-N'", "Spelt 's o n'"), "SON")
}

test "letters in Unicode's other styles don't hide the answer" {
  expect spells_out(each("The 𝐶𝑎𝑡 in the Hat", "𝐜𝐚𝐭", "𝘊𝘈𝘛", "ⓒⓐⓣ", "ＣＡＴ"), "CAT")
  expect not spells_out("𝑆𝑐𝑎𝑡𝑡𝑒𝑟", "CAT")
}

const alphabets: List<Text> = [
  "abcdefghijklmnopqrstuvwxyz", "ᴀʙᴄᴅᴇꜰɢʜɪᴊᴋʟᴍɴᴏᴘꞯʀꜱᴛᴜᴠᴡxʏᴢ",  // There's no small capital X.
  "ⒶⒷⒸⒹⒺⒻⒼⒽⒾⒿⓀⓁⓂⓃⓄⓅⓆⓇⓈⓉⓊⓋⓌⓍⓎⓏ", "ⓐⓑⓒⓓⓔⓕⓖⓗⓘⓙⓚⓛⓜⓝⓞⓟⓠⓡⓢⓣⓤⓥⓦⓧⓨⓩ", "🅐🅑🅒🅓🅔🅕🅖🅗🅘🅙🅚🅛🅜🅝🅞🅟🅠🅡🅢🅣🅤🅥🅦🅧🅨🅩",
  "🄰🄱🄲🄳🄴🄵🄶🄷🄸🄹🄺🄻🄼🄽🄾🄿🅀🅁🅂🅃🅄🅅🅆🅇🅈🅉", "🅰🅱🅲🅳🅴🅵🅶🅷🅸🅹🅺🅻🅼🅽🅾🅿🆀🆁🆂🆃🆄🆅🆆🆇🆈🆉", "𝐚𝐛𝐜𝐝𝐞𝐟𝐠𝐡𝐢𝐣𝐤𝐥𝐦𝐧𝐨𝐩𝐪𝐫𝐬𝐭𝐮𝐯𝐰𝐱𝐲𝐳",
  "𝘈𝘉𝘊𝘋𝘌𝘍𝘎𝘏𝘐𝘑𝘒𝘓𝘔𝘕𝘖𝘗𝘘𝘙𝘚𝘛𝘜𝘝𝘞𝘟𝘠𝘡", "ＡＢＣＤＥＦＧＨＩＪＫＬＭＮＯＰＱＲＳＴＵＶＷＸＹＺ",
]

// What may follow each letter, to draw it as an emoji or to put it in a circle or a square.
const trimmings: List<Text> = ["", "\u{fe0f}", "\u{20dd}", "\u{20de}"]

fn styled(capitals: Str, alphabet: Str, trimming: Str = "") -> Text {
  capitals.bytes.map(letter => "{alphabet.char_list()[letter - 'A']}{trimming}").join("")
}

test "any letter, in any style and beside any other, is read as that letter" {
  (alphabet, other, trimming) = (each(alphabets), each(alphabets), each(trimmings))
  for letter in "ABCDEFGHIJKLMNOPQRSTUVWXYZ".chars {
    text = styled("{letter}", alphabet, trimming) + styled("CAT", other)
    expect spells_out(text, "{letter}CAT")

    // As in plain letters, part of a word is fair, and so is another word.
    for answer in ["CAT", "{letter}CA", if letter == 'S' { "ZCAT" } else { "SCAT" }] {
      expect not spells_out(text, answer)
    }
  }
}

test "a sign or a footnote beside an answer doesn't hide it, in any style" {
  (alphabet, sign) = (each(alphabets), each("™", "℠", "®", "№", "ᵀᴹ", "ᵃ", "²", "Ⅳ", "🆕", "🇺🇸"))
  (ice, cream) = (styled("ICE", alphabet), styled("CREAM", alphabet))
  for text in ["{ice}{cream}{sign}", "{sign} {ice}{sign} {cream}"] {
    expect spells_out(text, "ICECREAM")
  }
}

test "raised letters, flags' letters and signs can spell an answer too" {
  expect spells_out(each("ᶜᵃᵗ", "ᶜᵃᵗ™", "Cᵃᵗ", "⒞⒜⒯", "🇨 🇦 🇹", "🇨🇦🇹"), "CAT")
  expect not spells_out(each("ˢᶜᵃᵗ", "🇸🇨🇦🇹"), "CAT")
  (text, answer) = each(("ᶦᶜᵉ", "ICE"), ("It's🆕here", "NEW"), ("🆗", "OK"), ("Cafe™", "TM"))
  expect spells_out(text, answer)
}

// What may stand between two words, by what one or two letters after it would be the ending of.
const gaps_before_no_ending: List<Text> = [
  " ",
  ".",
  " '",
  "\u{a0}'",
  "-'",
  "–'",
  "―'",
  "' ",
  "'.",
  "4 ",
  "4-'",
  "4.",
  ":‘",
]

const gaps_before_word_ending: List<Text> = ["'", "‘", ".'", "\"'", "''", "!)'", "™'", " Ω'", "4Ω'"]
const gaps_before_number_ending: List<Text> = ["4", " 4", "-𝟒", " ๔", " 80'", " 80%'"]

test "endings decide where an answer may start and stop, and what it may include" {
  gap = each(gaps_before_no_ending + gaps_before_word_ending + gaps_before_number_ending)
  ((first, head), middle) =
    (each(("Don", "DON"), ("Zoë", "ZOE")), each("t", "x", "ts", "am", "the", "art"))
  text = "Quiz {first}{gap.replace("'", each("'", "’", "´", "`"))}{middle} zoo"

  tail = middle.upper_ascii()
  is_ending = tail.size <= 2 and not gaps_before_no_ending.has(gap)
  is_of_number = is_ending and gaps_before_number_ending.has(gap)
  for last in ["", "ZOO"] {
    expect spells_out(text, "{tail}{last}") == not is_ending
    expect spells_out(text, "{head}{tail}{last}") == not is_of_number
  }

  splits_not = "{first}{gap}{middle}".replace("‘", "'").contains("n't")
  for answer in [head, "QUIZ{head}"] { expect spells_out(text, answer) == not splits_not }
  expect not spells_out(text, "{head}ZOO")

  // None of that excuses the answer elsewhere in the text.
  expect spells_out("{text}, {first}", head) and spells_out("{text} {middle}", tail)
}

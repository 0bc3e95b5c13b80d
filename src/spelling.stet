// Whether a clue or a hint spells out its own answer, whatever its case, accents or style of
// letter. This is README.md's rule:
// - An ending is a run of just one or two letters, straight after a digit or a joined apostrophe.
//   An apostrophe is joined if a letter or digit comes before it, with no space, hyphen or dash
//   between them. It may also be typed as ’, ´ or `.
// - An answer can't start with an ending, include a number's ending, or stop in the middle of
//   "n't". So "Dad's on" is fair for SON, "My 4th" for MYTH, and "Don't" for DON.
// - Otherwise, whole words in a row spell it out, as in "ice cream" or "C-A-T". They may stop at an
//   apostrophe, as in "cat's". Part of a word is fair, as in "Scatter" for CAT.
import text_search
import unicode

// A sign or a raised letter may be a footnote, as in "Cafe™", or part of what's said, as in "ᶜᵃᵗ".
type Signs = ignored | spelled

pub fn spells_out(text: Str, answer: Str) -> Bool {
  Signs.all.any(signs => has_as_whole_words(capitals_of(text, signs), answer))
}

// Part of a word doesn't count, since that's how a hidden-word clue works.
fn has_as_whole_words(capitals: Str, answer: Str) -> Bool {
  words = words_in(capitals)
  for first, start in words {
    if start.is_ending() { continue }
    var rest = answer.bytes
    for word in words[first..] {
      if word.is_numbers_ending() { break }
      rest = rest.strip_prefix(word.letters) else break
      if rest.is_empty() and not word.stops_in_middle_of_nt { return true }
    }
  }

  false
}

// What an ending belongs to. It's a word in "Dad's", and a number in "4th" or "80's".
type Stem = word | number

// A run of letters. The DON of "Don't" is one that stops in the middle of "n't".
data Word { letters: [u8], ending_of: Stem?, stops_in_middle_of_nt: Bool }

fn Word.is_ending(self) -> Bool { @ending_of is not none }

fn Word.is_numbers_ending(self) -> Bool { @ending_of is some(:number) }

fn words_in(capitals: Str) -> List<Word> {
  var words = List<Word>(), end = 0
  for run in capitals.bytes.chunks_by(byte => byte.is_letter()) {
    start = end
    end += run.size
    if not run[0].is_letter() { continue }
    words.push(Word {
      letters: run,
      ending_of: if run.size <= 2 { stem_at_end_of(capitals[..start]) } else { none },
      stops_in_middle_of_nt: capitals[end - 1..].starts_with("N'T"),
    })
  }

  words
}

// Returns none unless the text ends with a digit or a joined apostrophe.
fn stem_at_end_of(text: Str) -> Stem? {
  var rest = text
  last = try rest.next_back()
  if last != '\'' {
    return if unicode.is_digit(last) { :number } else { none }
  }

  // The apostrophe is joined if a letter or digit comes before any space, hyphen or dash.
  while rest.next_back() is some(char) {
    if unicode.is_digit(char) { return :number }
    if unicode.is_letter(char) { return :word }
    if char.is_space() or unicode.category(char) is :dash_punctuation { break }
  }

  none
}

// Returns the text as a solver would read it, with its letters as A to Z where they can be, and its
// apostrophes as '.
fn capitals_of(text: Str, signs: Signs) -> Text {
  var plain = "", previous = ' '
  for char in text.chars {
    match char {
      '’' | '´' | '`' => plain.push('\'')

      // This opens a quotation, unless it's a slip for an apostrophe.
      '‘' if not (unicode.is_letter(previous) or unicode.is_digit(previous)) => plain.push('"')
      '\0'..='\u{7f}' => plain.push_char(char)
      else => plain.add(plain_form_of(char, signs))
    }

    previous = char
  }

  text_search.fold(plain).upper_ascii()
}

// Returns the plain letters that a character stands for, or else the character itself. Its case and
// accents are left as they are.
fn plain_form_of(char: Char, signs: Signs) -> Text {
  // These only draw the letter before them as an emoji, or put it in a circle or a square.
  if char is '\u{fe0e}' | '\u{fe0f}' | '\u{20dd}' | '\u{20de}' { return "" }
  if enclosed_letter(char) is some(letter) { return "{letter}" }

  match unicode.category(char) {
    :uppercase_letter | :lowercase_letter | :decimal_number => unstyled(char)
    _ if signs is :ignored => "{char}"
    :other_symbol => match letter_from('🇦', char) {
      some(flag_letter) => "{flag_letter}"
      none => "*{squared_word(char) else unstyled(char)}*"  // The stars keep it a word of its own.
    }
    else => unstyled(char)
  }
}

// NFKC knows italic, bold and raised letters, and what signs stand for, but not small capitals.
fn unstyled(char: Char) -> Text {
  var plain = ""
  for part in unicode.nfkc("{char}").chars {
    plain.push_char(match small_capitals.find(part) {
      some(at) => full_capitals[at]
      none => part
    })
  }

  plain
}

const small_capitals: List<Char> = "ᴀʙᴄᴅᴇꜰɢʜɪᴊᴋʟᴍɴᴏᴘꞯʀꜱᴛᴜᴠᴡʏᴢᴁɶᴆᴌ".char_list()
const full_capitals: List<Char> = "ABCDEFGHIJKLMNOPQRSTUVWYZÆŒÐŁ".char_list()

fn enclosed_letter(char: Char) -> Char? {
  ['Ⓐ', 'ⓐ', '🅐', '🄰', '🅰'].filter_map(a => letter_from(a, char)).first()
}

// Returns the letter that `char` is, if it's among the 26 that start at this A.
fn letter_from(a: Char, char: Char) -> Char? {
  at = Int(char) - Int(a)
  if 0 <= at < 26 { Char(u8('A' + at)) } else { none }
}

// NFKC leaves these as they are.
table squared_word(char: Char) -> Text? {
  '🆎' => "AB"
  '🆑' => "CL"
  '🆒' => "COOL"
  '🆓' => "FREE"
  '🆔' => "ID"
  '🆕' => "NEW"
  '🆖' => "NG"
  '🆗' => "OK"
  '🆘' => "SOS"
  '🆙' => "UP"
  '🆚' => "VS"
  else => none
}

// Reads a setter's text as a solver would, whatever its case, accents or style of letter.
import text_search
import unicode

// A sign or a raised letter may be a footnote, as in "Cafe™", or part of what's said, as in "ᶜᵃᵗ".
pub type Signs = ignored | spelled

// Returns the text with its letters as A to Z where they can be, and its apostrophes as '.
pub fn capitals(text: Str, signs: Signs) -> Text {
  var plain = "", previous = ' '
  for char in text.chars {
    match char {
      '’' | '´' | '`' => plain.push('\'')

      // This opens a quotation, unless it's a slip for an apostrophe.
      '‘' if not (unicode.is_letter(previous) or unicode.is_digit(previous)) => plain.push('"')
      '\0'..='\u{7f}' => plain.push_char(char)
      else => plain.add(read(char, signs))
    }

    previous = char
  }

  text_search.fold(plain).upper_ascii()
}

fn read(char: Char, signs: Signs) -> Text {
  // These only draw the letter before them as an emoji, or put it in a circle or a square.
  if char is '\u{fe0e}' | '\u{fe0f}' | '\u{20dd}' | '\u{20de}' { return "" }
  if enclosed_letter(char) is some(letter) { return "{letter}" }

  match unicode.category(char) {
    :uppercase_letter | :lowercase_letter | :decimal_number => unstyled(char)
    _ if signs is :ignored => "{char}"
    :other_symbol => match letter_from('🇦', char) {
      some(flag_letter) => "{flag_letter}"
      none => "*{squared_word(char) else unstyled(char)}*"  // The stars keep it a word of its own.
    }
    else => unstyled(char)
  }
}

// NFKC knows italic, bold and raised letters, and what signs stand for, but not small capitals.
fn unstyled(char: Char) -> Text {
  var plain = ""
  for part in unicode.nfkc("{char}").chars {
    plain.push_char(match small_capitals.find(part) {
      some(at) => full_capitals[at]
      none => part
    })
  }

  plain
}

const small_capitals: List<Char> = "ᴀʙᴄᴅᴇꜰɢʜɪᴊᴋʟᴍɴᴏᴘꞯʀꜱᴛᴜᴠᴡʏᴢᴁɶᴆᴌ".char_list()
const full_capitals: List<Char> = "ABCDEFGHIJKLMNOPQRSTUVWYZÆŒÐŁ".char_list()

fn enclosed_letter(char: Char) -> Char? {
  ['Ⓐ', 'ⓐ', '🅐', '🄰', '🅰'].filter_map(a => letter_from(a, char)).first()
}

// Returns the letter that `char` is, if it's among the 26 that start at this A.
fn letter_from(a: Char, char: Char) -> Char? {
  at = Int(char) - Int(a)
  if 0 <= at < 26 { Char(u8('A' + at)) } else { none }
}

// NFKC leaves these as they are.
table squared_word(char: Char) -> Text? {
  '🆎' => "AB"
  '🆑' => "CL"
  '🆒' => "COOL"
  '🆓' => "FREE"
  '🆔' => "ID"
  '🆕' => "NEW"
  '🆖' => "NG"
  '🆗' => "OK"
  '🆘' => "SOS"
  '🆙' => "UP"
  '🆚' => "VS"
  else => none
}

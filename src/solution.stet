// A puzzle's answers. They're private to this small module, so nothing can print or send them.
import server/store
import ./grid { Grid, Square }

pub type Solution { letters: List<u8> }
pub Solution is store.Row
pub Solution is Equal

pub fn Solution.new(filled: Grid) -> Solution {
  Solution { letters: filled.rows.join("").into_bytes() }
}

pub fn Solution.confirms(self, square: Square, letter: u8) -> Bool { @letters[square] == letter }

pub fn Solution.letter_at(self, square: Square) -> u8 { @letters[square] }

pub spec fn Solution.has(self, square: Square, letter: u8) -> Bool {
  @letters.get(square) == some(letter)
}

// A setter's filled grid, and the numbered slots that it has for answers.

pub const max_side = 25
pub const block: u8 = '#'

pub type Row = Text where is_row(it), "must be 1 to 25 capital letters, with # for a block"

fn is_row(text: Str) -> Bool {
  1 <= text.size <= max_side and text.bytes.all(byte => byte == block or byte is 'A'..='Z')
}

pub type Rows = List<Row> where is_rectangle(it), "must be 1 to 25 rows of the same length"

fn is_rectangle(rows: [Row]) -> Bool {
  1 <= rows.size <= max_side and rows.all(row => row.size == rows[0].size)
}

pub data Grid { rows: Rows }

pub fn Grid.width(self) -> Size { @rows[0].size }

pub fn Grid.height(self) -> Size { @rows.size }

// Squares are counted from 0, a row at a time.
pub type Square = Size

pub table Direction | row_step: Size | column_step: Size {
  across            | 0              | 1
  down              | 1              | 0
}

// An entry's name, which is written as "12-across".
pub data Label { number: u16, direction: Direction }

pub Label is Shown {
  fn text(self) -> Text { "{@number}-{@direction.name}" }
}

pub Label is FromText {
  misfit = "must be like 1-across or 2-down"

  fn read(text: Str) -> Label? {
    (digits, direction) = text.cut('-')
    number = try u16.of(try digits.to_u64())
    Label { number, direction: try Direction.from_name(try direction) }
  }
}

// A run of two or more letters.
pub data Slot { label: Label, squares: List<Square>, answer: Text }

// Returns the slots in the order of their numbers, with across before down.
pub fn Grid.slots(self) -> List<Slot> {
  var slots = List<Slot>()
  for row in 0..@height() {
    for column in 0..@width() {
      number = (slots.last()?.label.number else 0) + 1
      for direction in Direction.all {
        if @slot_from(row, column, Label { number, direction }) is some(slot) { slots.push(slot) }
      }
    }
  }

  slots
}

// Returns none unless a slot starts here, in the label's direction.
fn Grid.slot_from(self, first_row: Int, first_column: Int, label: Label) -> Slot? {
  (row_step, column_step) = (label.direction.row_step, label.direction.column_step)
  if @letter_at(first_row - row_step, first_column - column_step) is not none { return none }

  var slot = Slot { label, squares: [], answer: "" }, row = first_row, column = first_column
  while @letter_at(row, column) is some(letter) {
    slot.squares.push(row * @width() + column)
    slot.answer.push(letter)
    row += row_step
    column += column_step
  }

  if slot.squares.size >= 2 { slot } else { none }
}

// Returns none for a block, or for a place outside the grid.
fn Grid.letter_at(self, row: Int, column: Int) -> u8? {
  letter = try (try @rows.get(row)).get(column)
  if letter == block { none } else { letter }
}

pub fn Grid.letter_count(self) -> Int { @rows.sum(row => row.bytes.count(byte => byte != block)) }

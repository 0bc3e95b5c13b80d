// A setter's filled grid.

pub const max_side = 25
pub const block: u8 = '#'

pub type Row = Text where is_row(it), "must be 1 to 25 capital letters, with # for a block"

fn is_row(text: Str) -> Bool {
  1 <= text.size <= max_side and text.bytes.all(byte => byte == block or byte is 'A'..='Z')
}

pub type Rows = List<Row> where is_rectangle(it), "must be 1 to 25 rows of the same length"

fn is_rectangle(rows: [Row]) -> Bool {
  1 <= rows.size <= max_side and rows.all(row => row.size == rows[0].size)
}

pub data Grid { rows: Rows }

pub fn Grid.width(self) -> Size { @rows[0].size }

pub fn Grid.height(self) -> Size { @rows.size }

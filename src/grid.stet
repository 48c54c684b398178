// A plate's shape, and the wells on it.

// The largest standard plate has 1,536 wells.
pub const max_rows = 32
pub const max_columns = 48

pub type RowCount = Int where 1 <= it <= max_rows
pub type ColumnCount = Int where 1 <= it <= max_columns

pub data Grid { rows: RowCount, columns: ColumnCount }

pub type Row = Int where 0 <= it < max_rows
pub type Column = Int where 0 <= it < max_columns

// Rows and columns count from 0 here, so A1 is (0, 0).
pub data Well { row: Row, column: Column }
pub Well is Ordered

pub fn Grid.has(self, well: Well) -> Bool { well.row < @rows and well.column < @columns }

// Returns none if that place is off the plate.
pub fn Grid.well_at(self, row: Int, column: Int) -> Well? {
  if 0 <= row < @rows and 0 <= column < @columns { Well { row, column } } else { none }
}

// The rows after Z are AA to AF, as they're printed on a plate of 1,536 wells.
pub fn row_name(row: Row) -> Text {
  letter = Char(u8(Int('A') + row % 26))
  if row < 26 { "{letter}" } else { "A{letter}" }
}

pub fn Well.name(self) -> Text { "{row_name(@row)}{@column + 1}" }

// Reads a name such as "B7", "b7" or "B07".
pub fn parse_well(text: Str) -> Well? {
  digits_at = try text.bytes.find_where(c => c.is_digit())
  letters = text[..digits_at].upper_ascii()
  number = try text[digits_at..].to_int()
  if not (1 <= number <= max_columns) { return none }
  for row in 0..max_rows {
    if row_name(row) == letters { return Well { row, column: number - 1 } }
  }

  none
}

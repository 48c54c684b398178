// A plate's shape, and the wells on it.

// The largest standard plate has 1,536 wells.
pub const max_rows = 32
pub const max_columns = 48

pub type RowCount = Int where 1 <= it <= max_rows
pub type ColumnCount = Int where 1 <= it <= max_columns

pub data Grid { rows: RowCount, columns: ColumnCount }

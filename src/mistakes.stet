// The ways in which samples end up in the wrong wells of a plate.
import ./grid { Grid, Row, Well }

// How far the samples were turned, clockwise.
pub table Turn   | degrees: Int {
  quarter        | 90
  half           | 180
  three_quarters | 270
}

pub type Offset = Int where -grid.max_columns <= it <= grid.max_columns

// A positive offset moved the samples toward the higher columns.
pub type Mistake = pair_swap(Well, Well) | shifted_row(Row, Offset) | rotated_plate(Turn)

pub fn Mistake.involves(self, well: Well) -> Bool {
  match self {
    :pair_swap(a, b) => well == a or well == b
    :shifted_row(row, _) => well.row == row
    :rotated_plate(_) => true
  }
}

// Whether the mistake puts the sample that was meant for `from` in `to`.
spec fn Mistake.carries(self, shape: Grid, from: Well, to: Well) -> Bool {
  (last_row, last_column) = (shape.rows - 1, shape.columns - 1)
  match self {
    :pair_swap(a, b) => to == if from == a { b } else if from == b { a } else { from }
    :shifted_row(row, offset) => to.row == from.row
      and to.column == from.column + if from.row == row { offset } else { 0 }
    :rotated_plate(:quarter) => to.row == from.column and to.column == last_column - from.row
    :rotated_plate(:half) =>
      to.row == last_row - from.row and to.column == last_column - from.column
    :rotated_plate(:three_quarters) => to.row == last_row - from.column and to.column == from.row
  }
}

// Returns the well that the sample which is found in `well` was meant for, or none if that's off
// the plate.
pub fn Mistake.source(self, shape: Grid, well: Well) -> Well? {
  claim if result is some(source) { shape.has(source) }
  claim if shape.has(well) and not @involves(well) { result == well }
  claim every from: Well {
    (result == from) == (shape.has(from) and @carries(shape, from, well))
  }

  Well { row, column } = well
  (last_row, last_column) = (Int(shape.rows) - 1, Int(shape.columns) - 1)
  match self {
    :pair_swap(a, b) => {
      other = if well == a { b } else if well == b { a } else { well }
      shape.well_at(other.row, other.column)
    }
    :shifted_row(shifted, offset) =>
      shape.well_at(row, if row == shifted { column - offset } else { column })
    :rotated_plate(:quarter) => shape.well_at(last_column - column, row)
    :rotated_plate(:half) => shape.well_at(last_row - row, last_column - column)
    :rotated_plate(:three_quarters) => shape.well_at(column, last_row - row)
  }
}

// No mistake puts one well's sample in two wells.
pub proof fn sources_differ(mistake: Mistake, shape: Grid, a: Well, b: Well) {
  claim if a != b and mistake.source(shape, a) is some(source) {
    mistake.source(shape, b) != source
  }
}

// Every mistake that could have put the wrong sample in `well`, with the simplest first. `filled`
// is the wells that have a file.
pub fn candidates(shape: Grid, well: Well, filled: [Well]) -> List<Mistake> {
  var found = List<Mistake>()
  for other in filled {
    if other < well { found.push(:pair_swap(other, well)) }
    if well < other { found.push(:pair_swap(well, other)) }
  }

  for distance in 1..=shape.columns / 2 {
    found.push(:shifted_row(well.row, distance))
    found.push(:shifted_row(well.row, -distance))
  }

  // Only a square plate still fits its holder after a quarter turn.
  for turn in Turn.all {
    if turn is :half or shape.rows == shape.columns { found.push(:rotated_plate(turn)) }
  }

  found
}

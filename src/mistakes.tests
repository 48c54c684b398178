const standard = Grid { rows: 8, columns: 12 }
const square = Grid { rows: 3, columns: 3 }

fn at(name: Str) -> Well { grid.parse_well(name) else panic("not a well") }

fn source_of(mistake: Mistake, shape: Grid, name: Str) -> Text {
  mistake.source(shape, at(name)).map(well => well.name()) else "off the plate"
}

expect source_of(:pair_swap(at("A1"), at("C5")), standard, "A1") == "C5"
expect source_of(:pair_swap(at("A1"), at("C5")), standard, "C5") == "A1"

expect source_of(:shifted_row(1, 1), standard, "B2") == "B1"
expect source_of(:shifted_row(1, 1), standard, "B1") == "off the plate"
expect source_of(:shifted_row(1, -2), standard, "B10") == "B12"
expect source_of(:shifted_row(1, -2), standard, "B11") == "off the plate"

expect source_of(:rotated_plate(:half), standard, "A1") == "H12"
expect source_of(:rotated_plate(:half), standard, "C2") == "F11"

// A clockwise quarter turn takes the top left corner to the top right.
expect source_of(:rotated_plate(:quarter), square, "A3") == "A1"
expect source_of(:rotated_plate(:quarter), square, "B3") == "A2"
expect source_of(:rotated_plate(:three_quarters), square, "A1") == "A3"

test "a well's candidates are its swaps, its row's shifts and the turns that fit" {
  expect candidates(Grid { rows: 2, columns: 3 }, at("B1"), [at("A1"), at("B1"), at("B3")]) == [
    :pair_swap(at("A1"), at("B1")),
    :pair_swap(at("B1"), at("B3")),
    :shifted_row(1, 1),
    :shifted_row(1, -1),
    :rotated_plate(:half),
  ]
  expect candidates(square, at("A1"), []).count(mistake => mistake is :rotated_plate(_)) == 3
}

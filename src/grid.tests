expect parse_well("A1") == Well { row: 0, column: 0 }
expect parse_well("h012") == Well { row: 7, column: 11 }
expect parse_well("AF48") == Well { row: 31, column: 47 }

test "a name that no plate has isn't a well" {
  expect parse_well(each("", "A", "1", "A0", "A49", "AG1", "A-1", "A+1", "A1x", "é1")) is none
}

test "every well's name reads back" {
  for row in 0..max_rows {
    for column in 0..max_columns {
      expect parse_well(Well { row, column }.name()) == Well { row, column }
    }
  }
}

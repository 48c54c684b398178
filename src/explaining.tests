import ./plants

// Builds a plate from two pictures, whose rows are split by "/". `planned` has each file's label
// and `found` the plant that's really in its well, with "." for no file. A lower-case plant has a
// profile on another plate, and an upper-case one is new.
fn sheet_of(planned: Str, found: Str) -> Sheet {
  (label_rows, plant_rows) = (planned.split('/').list(), found.split('/').list())
  var sheet = Sheet {
    plate: "P1",
    shape: Grid { rows: label_rows.size, columns: label_rows[0].size },
    entries: Map(),
    witnesses: Map(),
  }

  for row, labels in label_rows {
    for column, label in labels.bytes {
      if label == '.' { continue }
      (well, sample) = (Well { row, column }, "{Char(label)}")
      profile = profile_of(plant_rows[row][column])
      sheet.entries[well] = Entry { file: well.name(), sample, profile }
      witness = if label is 'a'..='z' {
        Witness { well: none, profile: profile_of(label), tolerance: 0 }
      } else {
        Witness { well, profile, tolerance: 0 }
      }

      sheet.witnesses.get_or_insert(sample, []).push(witness)
    }
  }

  sheet
}

fn profile_of(plant: u8) -> Frozen<Profile> { Frozen.of(plants.profile(plants.calls_of(plant))) }

// Each explanation of the file in `well`, as its kind and the picture of labels that it leads to.
// "?" is no label.
fn explained(planned: Str, found: Str, well: Str = "A1") -> List<Text> {
  sheet = sheet_of(planned, found)
  ranked(sheet.explanations(grid.parse_well(well) else panic("not a well"))).map(explanation => {
    var picture = copy planned.bytes
    for move in explanation.moves {
      picture[move.well.row * (sheet.shape.columns + 1) + move.well.column] = (move.to else "?")[0]
    }

    kind = match explanation.mistake {
      :pair_swap(_, _) => "swap"
      :shifted_row(_, offset) => "shift {offset}"
      :rotated_plate(turn) => "turn {turn.degrees}"
    }

    "{kind}: {picture.utf8_lossy()}"
  })
}

test "a swap is found, even if one of the two samples is new or one well failed" {
  expect explained("abc/def", "ebc/daf") == ["swap: ebc/daf"]
  expect explained("abc/dEf", "Ebc/daf") == ["swap: Ebc/daf"]
  expect explained("abc/def", "ebc/d-f") == ["swap: ebc/daf"]
}

test "nothing is suggested for a stranger, a sample loaded twice, or half of a swap" {
  expect explained("abc/def", each("zbc/def", "ebc/def", "ebc/dzf")).is_empty()
}

test "unread markers don't support a suggestion" {
  expect explained("abc/def", "z--/---").is_empty()
}

test "a shifted row is found, and its first well is named only if its markers say so" {
  expect explained("abcd/efgh", "dabc/efgh") == ["shift 1: dabc/efgh"]
  expect explained("abcd/efgh", "zabc/efgh") == ["shift 1: ?abc/efgh"]
  expect explained("abcd/efgh", "-abc/efgh", "A3") == ["shift 1: ?abc/efgh"]
  expect explained("abcd/efgh", "aabc/efgh", "A3") == ["shift 1: aabc/efgh"]
  expect explained("abcde", "cdezy") == ["shift -2: cde??"]
  expect explained("abc...", "cab...") == ["shift 1: cab..."]
}

test "a file that's verified where it is refutes a shift or a turn" {
  expect explained("abcde", "zabce").is_empty()
  expect explained("abc/def", "fbd/cea") == ["swap: fbc/dea"]
}

test "a file that's verified where it is stays out of a turn if its opposite well has no file" {
  expect explained("abc/d.f", "fbd/c.a") == ["turn 180: fbd/c.a", "swap: fbc/d.a"]
}

test "a rotated plate comes before the swaps that it's made of" {
  expect explained("abc/def", "fed/cba") == ["turn 180: fed/cba", "swap: fbc/dea"]
  expect explained("abc/def/ghi", "gda/heb/ifc") == ["turn 90: gda/heb/ifc"]
  expect explained("abc/def/ghi", "cfi/beh/adg") == ["turn 270: cfi/beh/adg"]
}

test "one contaminated well doesn't hide a rotation" {
  expect explained("abc/def", "fez/cba")[0] == "turn 180: fed/cba"
}

test "a file whose opposite well has no file loses its label" {
  expect explained("abc/d.f", "fed/c.a")[0] == "turn 180: f?d/c.a"
}

test "when the markers can't choose, the smaller change comes first" {
  expect explained("aBC/DEF", "FED/CBa") == ["swap: FBC/DEa", "turn 180: FED/CBa"]
}

test "both swaps are offered when two wells fit" {
  expect explained("ab.b", "ba.a").filter(text => text.starts_with("swap"))
    == ["swap: ba.b", "swap: bb.a"]
}

// Every other well holds "a" under a new name, so each mistake confirms one name.
test "of suggestions that tie, swaps come first, then shifts by distance, then turns by angle" {
  expect kinds("aB/C.", "Xa/a.", "A1")[..3] == ["swap", "swap", "shift 1"]
  expect kinds("BaC/DEF/GHI", "aXa/aaa/aaa", "A2")[10..] == ["turn 90", "turn 180", "turn 270"]

  // Ahead of these are five swaps, and a shift that leaves "a" over for three files.
  expect kinds("BCaDEF", "aaXaaa", "A3")[6..]
    == ["shift 1", "shift -1", "shift 2", "shift -2", "shift 3", "turn 180"]
}

fn kinds(planned: Str, found: Str, well: Str) -> List<Text> {
  explained(planned, found, well).map(text => copy text.cut(':').0)
}

test "mistakes that make the same changes are suggested once, as the first of them" {
  expect explained("ab", "ba") == ["swap: ba"]
}

type Side = Int where 2 <= it <= 5

// The mistake is made here by moving the letters of a picture, without mistakes.stet.
test "the first suggestion undoes a mistake on any plate of known samples" (
  rows: Side,
  columns: Side,
  first: u8,
  second: u8,
) {
  planned =
    List.filled_by(rows, row => List.filled_by(columns, column => u8('a' + row * columns + column)))
  var found = copy planned
  (row, other_row) = (Int(first) % rows, Int(second) % rows)
  match each("swap", "shift", "turn") {
    "swap" => {
      found[row][0] = planned[other_row][1]
      found[other_row][1] = planned[row][0]
    }
    "shift" => for _ in 0..=Int(second) % (columns - 1) {
      found[row].insert(0, found[row].pop() else panic("a row isn't empty"))
    }
    else => found = planned.reversed().map(letters => letters.reversed())
  }

  (plan, truth) =
    (planned.map(it => it.utf8_lossy()).join("/"), found.map(it => it.utf8_lossy()).join("/"))
  expect explained(plan, truth, "{grid.row_name(row)}1")[0].ends_with(truth)
}

// What a well has if no file's sample was moved into it.
type Filling = own_sample | stranger

// A well that's drawn as none has no file. The mistake is made here without mistakes.stet.
test "a shift or a turn of known samples is suggested whichever wells have no file" (
  wells: [Filling?; 12],
) {
  offset = each(0, 1, -1, 2, -2, 3, -3)  // of the top row of two, or 0 for a half turn
  var planned = "", found = "", repaired = "", asked = List<Text>()
  for at, filling in wells {
    source = if offset == 0 { 11 - at } else if at < 6 { at - offset } else { at }
    is_off_row = offset != 0 and at < 6 and not (0 <= source < 6)
    (label, plant, name) = if filling is none {
      (".", ".", ".")
    } else if not is_off_row and wells[source] is not none {
      if source != at { asked.push(Well { row: at / 6, column: at % 6 }.name()) }
      (letter(at), letter(source), letter(source))
    } else if filling is some(:own_sample) {
      (letter(at), letter(at), letter(at))
    } else {
      (letter(at), "z", "?")
    }

    planned.add(label)
    found.add(plant)
    repaired.add(name)
  }

  for well in asked {
    offered = explained(two_rows(planned), two_rows(found), well)
    expect offered.any(text => text.ends_with(two_rows(repaired)))
  }
}

fn letter(at: Int) -> Str { "abcdefghijkl"[at..at + 1] }

fn two_rows(letters: Str) -> Text { "{letters[..6]}/{letters[6..]}" }

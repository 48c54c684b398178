// Made-up plants for the tests.
import server/attachments
import ./grid { Column, Well }
import ./marker_text
import ./markers { Profile }
import ./names { Name }
import ./state { Upload }

// Writes a marker for each character, so "AG-" is "m0:A,m1:G,m2:-".
pub fn spelled(calls: Str) -> Text {
  List.filled_by(calls.size, i => "m{i}:{Char(calls[i])}").join(",")
}

pub fn profile(calls: Str) -> Profile { markers.profile_of(marker_text.parse(spelled(calls))) }

// What the server would store for a file in row A, for the tests that don't run it.
pub fn stored_upload(plate: Str, sample: Name, calls: Str, column: Column = 0) -> Upload {
  readings = marker_text.parse(spelled(calls))
  Upload {
    contents: attachments.fake_file("reads"),
    plate: Name.of(plate) else panic("a plate needs a name"),
    well: Well { row: 0, column },
    sample,
    readings: Frozen.of(readings),
    profile: Frozen.of(markers.profile_of(readings)),
    by: "tom",
    at: Moment.epoch(),
  }
}

// The calls of the plant that a character stands for, which differ from every other plant's. "-" is
// a well that failed.
pub fn calls_of(plant: u8) -> Text {
  if plant == '-' { return "--------" }
  List.filled_by(8, bit => if (plant >> bit) & 1 == 1 { "A" } else { "C" }).join("")
}

// The markers from m`first` to m`last`, all AA but for those in `miscalled`.
pub fn x(miscalled: [Int] = [], first: Int = 1, last: Int = 20) -> Text {
  all_but("AA", miscalled, first, last)
}

// The same with CC.
pub fn y(miscalled: [Int] = [], last: Int = 20) -> Text { all_but("CC", miscalled, 1, last) }

// The same with TT.
pub fn z() -> Text { all_but("TT", [], 1, 20) }

fn all_but(usual: Str, miscalled: [Int], first: Int, last: Int) -> Text {
  var calls = List<Text>()
  for number in first..=last {
    calls.push("m{number}:{if miscalled.has(number) { "GG" } else { usual }}")
  }

  calls.join(",")
}

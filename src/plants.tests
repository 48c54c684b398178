// Made-up plants for the tests.
import ./marker_text
import ./markers { Profile }

// Writes a marker for each character, so "AG-" is "m0:A,m1:G,m2:-".
pub fn spelled(calls: Str) -> Text {
  List.filled_by(calls.size, i => "m{i}:{Char(calls[i])}").join(",")
}

pub fn profile(calls: Str) -> Profile { marker_text.parse(spelled(calls)) }

// Reads a profile as a technician writes it, as in "m1:AG,m2:120/124,m3:-".
import ./markers { Readings }
import ./names

pub const max_markers = 128
const max_alleles = 8  // as in an octoploid strawberry
const max_allele_digits = 4

pub type BadMarkers = too_many | bad_name | bad_genotype | repeated_marker

pub fn parse(text: Str) -> Readings {
  var calls = Map<Text, Text?>()
  if text.is_empty() { return calls }
  for item in text.split(',') {
    if calls.size == max_markers { fail BadMarkers.too_many }
    (marker, written) = item.cut(':')
    if not names.is_name(marker) { fail BadMarkers.bad_name }
    if calls.has(marker) { fail BadMarkers.repeated_marker }
    calls[marker] = parse_call(written else fail BadMarkers.bad_genotype)
  }

  calls
}

// Returns none if it's unread. Spellings that aren't known here are refused, since a guess
// could quarantine a good file.
fn parse_call(written: Str) -> Text? {
  // 01 may be 0/1 without its slash.
  if written.size > 1 and written[0] == '0' and not written.has('/') {
    fail BadMarkers.bad_genotype
  }

  var alleles = List<Text>()
  parts = split_alleles(written.upper_ascii())
  if parts.size > max_alleles { fail BadMarkers.bad_genotype }
  for part in parts {
    if part is not ("N" | "-" | "." | "?") { alleles.push(parse_allele(part)) }
  }

  // Half of a genotype would look like a difference, so it's as good as none.
  if alleles.is_empty() or alleles.size < parts.size { return none }
  alleles.sort()
  if alleles.all(allele => allele == alleles[0]) { alleles.truncate(1) }
  alleles.join("/")
}

// Bases need no slashes between them, but numbers do.
fn split_alleles(written: Str) -> List<Text> {
  if written.bytes.any(c => c == '/' or c.is_digit()) {
    written.split('/').map(part => "{part}")
  } else {
    written.char_list().map(c => "{c}")
  }
}

// An allele is a base, or a number such as a repeat's length.
fn parse_allele(part: Str) -> Text {
  if part is "A" | "C" | "G" | "T" { return part }
  if part.size > max_allele_digits { fail BadMarkers.bad_genotype }
  number = part.to_u64() else fail BadMarkers.bad_genotype

  // Some tools write a run of zeros for unread.
  if number == 0 and part.size > 1 { fail BadMarkers.bad_genotype }
  "{number}"
}

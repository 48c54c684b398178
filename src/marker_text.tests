test "every spelling of a genotype is read as the same one" {
  expect parse_call(each("AG", "GA", "a/g", "G/A")) == "A/G"
  expect parse_call(each("A", "AA", "a/a", "AAAA")) == "A"
  expect parse_call(each("120/124", "124/0120")) == "120/124"
}

expect parse_call("GAAA") == "A/A/A/G"
expect parse_call("120") == "120"

test "a genotype with any unread allele is unread" {
  expect parse_call(each("", "-", "--", "?", "N", "nn", "NA", "./.", "A/N", "120/-")) is none
}

test "an unknown spelling is refused" {
  expect parse_call(
    each("R", "AX", "NX", "A/", "AG/T", "A1", "0|1", "12345", "AAAAAAAAA", "é")
  ) fails :bad_genotype
}

test "a list has up to 128 named markers, each once" {
  expect parse("").is_empty()
  expect parse("m1:GA,m2:") == Readings.of_pairs([("m1", some("A/G")), ("m2", none)])
  expect parse("m1") fails :bad_genotype
  expect parse(each("m1:A,", "m1:A, m2:A", ":A")) fails :bad_name
  expect parse("m1:-,m1:A") fails :repeated_marker

  longest = List.filled_by(128, i => "m{i}:A").join(",")
  expect parse(longest).size == 128
  expect parse("{longest},last:A") fails :too_many
}

test "any text is read or refused, with no panic" (name: Text, call: Text) {
  _ = parse("{name}:{call}") catch _ { return }
}

// Every run of up to four of the digits 0, 1 and 9.
fn digit_runs() -> List<Text> {
  var runs: List<Text> = ["0", "1", "9"]
  for at in 0..3 + 9 + 27 {
    for digit in ["0", "1", "9"] { runs.push("{runs[at]}{digit}") }
  }

  runs
}

fn read_or_refuse(written: Str) -> Text? {
  parse_call(written) catch _ { return "refused" }
}

// Digits with no slash may be two alleles run together, so none of them can be dropped as padding.
test "a number by itself is stored just as it was written, or refused" {
  for digits in digit_runs() {
    is_plain = "{digits.to_int() else panic("they're digits")}" == digits
    expect read_or_refuse(digits) == if is_plain { digits } else { "refused" }
  }
}

test "beside a slash a number may be padded, but a run of zeros is never an allele" {
  for digits in digit_runs() {
    number = digits.to_int() else panic("they're digits")
    expected = if number == 0 and digits != "0" { "refused" } else { "{number}/A" }
    for written in ["{digits}/A", "A/{digits}"] { expect read_or_refuse(written) == expected }
  }
}

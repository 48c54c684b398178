import ./plants { profile }

fn verdict_of(a: Str, b: Str, tolerance: Tolerance = 0) -> Verdict {
  verdict(profile(a), profile(b), tolerance)
}

test "eight shared markers decide, and one difference among them is a disagreement" {
  expect verdict_of("ACGTACGT", "ACGTACGT") == :agrees
  expect verdict_of("ACGTACGT", "ACGTACGA") == :disagrees
}

test "seven shared markers decide nothing, even if they all differ" {
  expect verdict_of("AAAAAAA", each("AAAAAAA", "CCCCCCC", "AAAAAAAAAA", "")) == :too_few_markers
}

test "an unread marker is neither an agreement nor a disagreement" {
  expect verdict_of("AAAAAAA-", each("AAAAAAA-", "AAAAAAAA")) == :too_few_markers
  expect verdict_of("AAAAAAAA-C", "AAAAAAAAG-") == :agrees
  expect compare(profile("AC--T"), profile("AGA-")) == Comparison { shared: 2, differing: 1 }
}

test "profiles agree up to exactly the tolerance" {
  expect verdict_of("A".repeat(20), "CC" + "A".repeat(18), 10) == :agrees
  expect verdict_of("A".repeat(20), "CC" + "A".repeat(18), 9) == :disagrees
  expect verdict_of("A".repeat(19), "CC" + "A".repeat(17), 10) == :disagrees
  expect verdict_of("AAAAAAAA", "CCAAAAAA", 25) == :agrees
  expect verdict_of("AAAAAAAA", "CCCAAAAA", 25) == :disagrees
}

test "unread markers don't dilute a difference, and no tolerance makes seven enough" {
  expect verdict_of("A".repeat(20), "CAAAAAAAA" + "-".repeat(11), 10) == :disagrees
  expect verdict_of("AAAAAAA", each("AAAAAAA", "CCCCCCC"), 25) == :too_few_markers
}

type Marker = m1 | m2 | m3 | m4 | m5
type Genotype = first | second

fn readings_of(listed: [(Marker, Genotype?)]) -> Readings {
  var readings = Readings()
  for (marker, genotype) in listed { readings[marker.name] = genotype.map(it => "{it.name}") }
  readings
}

test "comparing fingerprints is comparing the readings, in either order" (
  left: List<(Marker, Genotype?)>,
  right: List<(Marker, Genotype?)>,
) {
  (a, b) = (readings_of(left), readings_of(right))
  expected = Comparison {
    shared: a.count((marker, mine) => mine is not none and b.get(marker) is some(some(_))),
    differing: a.count((marker, mine) => {
      mine is some(x) and b.get(marker) is some(some(y)) and x != y
    }),
  }

  expect compare(profile_of(a), profile_of(b)) == expected
  expect compare(profile_of(b), profile_of(a)) == expected
  expect differing_names(a, b).size == expected.differing
  expect differing_names(a, b) == differing_names(b, a)
}

expect fingerprint("abc") == 0xba7816bf8f01cfea

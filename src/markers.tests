import ./plants { profile }

fn verdict_of(a: Str, b: Str) -> Verdict { verdict(profile(a), profile(b)) }

test "eight shared markers decide, and one difference among them is a disagreement" {
  expect verdict_of("ACGTACGT", "ACGTACGT") == :agrees
  expect verdict_of("ACGTACGT", "ACGTACGA") == :disagrees
}

test "seven shared markers decide nothing, even if they all differ" {
  expect verdict_of("AAAAAAA", each("AAAAAAA", "CCCCCCC", "AAAAAAAAAA", "")) == :too_few_markers
}

test "an unread marker is neither an agreement nor a disagreement" {
  expect verdict_of("AAAAAAA-", each("AAAAAAA-", "AAAAAAAA")) == :too_few_markers
  expect verdict_of("AAAAAAAA-C", "AAAAAAAAG-") == :agrees
  expect compare(profile("AC--T"), profile("AGA-")) == Comparison { shared: 2, differing: 1 }
}

test "the order of two profiles doesn't matter" (a: Profile, b: Profile) {
  expect compare(a, b) == compare(b, a)
}

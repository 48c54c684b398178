// Marker profiles, and how two of them compare.

// With fewer markers than this that both profiles have read, a comparison says nothing.
pub const min_shared = 8

// A genotype is in the one spelling that marker_text.stet gives it, so equal ones have equal text.
pub type Call = genotype(Text) | unread

pub data Profile { calls: Map<Text, Call> }  // by the marker's name

pub data Comparison { shared: Size, differing: Size }

pub type Verdict = agrees | disagrees | too_few_markers

spec fn is_read_in_both(marker: Str, call: Call, other: Profile) -> Bool {
  call is :genotype(_) and other.calls.get(marker) is some(:genotype(_))
}

spec fn is_read_differently(marker: Str, call: Call, other: Profile) -> Bool {
  call is :genotype(mine) and other.calls.get(marker) is some(:genotype(theirs)) and mine != theirs
}

pub spec fn shared_count(a: Profile, b: Profile) -> Int {
  a.calls.count((marker, call) => is_read_in_both(marker, call, b))
}

pub spec fn differing_count(a: Profile, b: Profile) -> Int {
  a.calls.count((marker, call) => is_read_differently(marker, call, b))
}

pub fn compare(a: Profile, b: Profile) -> Comparison {
  claim result.shared == shared_count(a, b)
  claim result.differing == differing_count(a, b)

  var shared = 0, differing = 0
  for marker, call in a.calls {
    if call is :genotype(mine) and b.calls.get(marker) is some(:genotype(theirs)) {
      shared += 1
      if mine != theirs { differing += 1 }
    }
  }

  Comparison { shared, differing }
}

pub fn Comparison.verdict(self) -> Verdict {
  if @shared < min_shared {
    :too_few_markers
  } else if @differing > 0 {
    :disagrees
  } else {
    :agrees
  }
}

pub fn verdict(a: Profile, b: Profile) -> Verdict {
  claim (result is :too_few_markers) == (shared_count(a, b) < 8)
  claim (result is :agrees) == (shared_count(a, b) >= 8 and differing_count(a, b) == 0)

  compare(a, b).verdict()
}

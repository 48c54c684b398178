// Marker profiles, and how two of them compare.

import sha256

// With fewer markers than this that both profiles have read, a comparison says nothing.
pub const min_shared = 8

// The percent of their shared markers that may differ between two profiles that still agree.
pub type Tolerance = Int where 0 <= it <= 25

// Each marker's genotype, or none if it's unread. marker_text.stet gives a genotype one spelling.
pub type Readings = Map<Text, Text?>

// Correcting a plate can take a million comparisons, so they're made on hashes in place of text.
// Profiles are stored, so the hash can't change.
pub type Fingerprint = u64

// `genotype` is none if the marker is unread.
pub data Call { marker: Fingerprint, genotype: Fingerprint? }

pub data Profile { calls: List<Call> }
  where every j in 0..calls.size {
    every i in 0..j { calls[i].marker < calls[j].marker }
  }

// A profile that has read too few markers can't share enough with any other.
pub fn Profile.can_decide(self) -> Bool {
  claim result or every other: Profile {
    every tolerance: Tolerance { expected_verdict(self, other, tolerance) is :too_few_markers }
  }

  @calls.count(call => call.genotype is not none) >= min_shared
}

// Two markers' names have the same fingerprint, so a profile can't tell them apart.
pub data NamesCollide {}

pub fn profile_of(readings: Readings) -> Profile {
  // No marker is lost or added, and one that's unread stays unread.
  claim if succeeds { result.calls.size == readings.size }
  claim if succeeds {
    result.calls.count(call => call.genotype is none)
      == readings.entry_list().count(reading => reading.value is none)
  }

  unsorted = readings.map((marker, genotype) => Call {
    marker: fingerprint(marker),
    genotype: genotype.map(text => fingerprint(text)),
  })

  calls = unsorted.sorted_by(call => call.marker)
  for at in 1..calls.size {
    if calls[at - 1].marker == calls[at].marker { fail NamesCollide {} }
  }

  Profile { calls }
}

fn fingerprint(text: Str) -> Fingerprint {
  sha256.sha256(text).be64(0) else panic("a digest has 32 bytes")
}

pub data Comparison { shared: Size, differing: Size }

pub type Verdict = agrees | disagrees | too_few_markers

spec fn is_shared(mine: Call, theirs: Call) -> Bool {
  mine.marker == theirs.marker and mine.genotype is not none and theirs.genotype is not none
}

spec fn is_difference(mine: Call, theirs: Call) -> Bool {
  is_shared(mine, theirs) and mine.genotype != theirs.genotype
}

pub spec fn shared_count(calls: [Call], others: [Call]) -> Int {
  calls.count(mine => others.any(theirs => is_shared(mine, theirs)))
}

pub spec fn differing_count(calls: [Call], others: [Call]) -> Int {
  calls.count(mine => others.any(theirs => is_difference(mine, theirs)))
}

pub fn compare(a: Profile, b: Profile) -> Comparison {
  claim result.shared == shared_count(a.calls, b.calls)
  claim result.differing == differing_count(a.calls, b.calls)

  var shared = 0, differing = 0, next = 0
  for at, mine in a.calls {
    invariant if at < a.calls.size {
      every i in 0..next { b.calls[i].marker < a.calls[at].marker }
    }

    while next < b.calls.size and b.calls[next].marker < mine.marker {
      invariant every i in 0..next { b.calls[i].marker < mine.marker }

      next += 1
    }

    theirs = b.calls.get(next) else continue
    if theirs.marker == mine.marker and mine.genotype is some(x) and theirs.genotype is some(y) {
      shared += 1
      if x != y { differing += 1 }
    }
  }

  Comparison { shared, differing }
}

// The markers that both have read, and read differently, in ASCII order. A profile has no names.
pub fn differing_names(mine: Readings, theirs: Readings) -> List<Text> {
  claim every name: Text {
    result.has(name)
      == (mine.get(name) is some(some(x)) and theirs.get(name) is some(some(y)) and x != y)
  }

  claim result.is_sorted()

  var names = List<Text>()
  for name, genotype in mine {
    if genotype is some(x) and theirs.get(name) is some(some(y)) and x != y { names.push(name) }
  }

  names.sort()
  names
}

pub fn Comparison.verdict(self, tolerance: Tolerance) -> Verdict {
  if @shared < min_shared {
    :too_few_markers
  } else if @differing * 100 > tolerance * @shared {
    :disagrees
  } else {
    :agrees
  }
}

pub spec fn expected_verdict(a: Profile, b: Profile, tolerance: Tolerance) -> Verdict {
  opaque
  shared = shared_count(a.calls, b.calls)
  if shared < 8 { return :too_few_markers }
  if differing_count(a.calls, b.calls) * 100 <= tolerance * shared { :agrees } else { :disagrees }
}

pub fn verdict(a: Profile, b: Profile, tolerance: Tolerance) -> Verdict {
  claim result == expected_verdict(a, b, tolerance)

  compare(a, b).verdict(tolerance)
}

// It doesn't matter which of two files came first.
pub proof fn verdict_is_mutual(a: Profile, b: Profile, tolerance: Tolerance) {
  about expected_verdict(a, b, tolerance)
  claim expected_verdict(a, b, tolerance) == expected_verdict(b, a, tolerance)

  sharing_is_mutual(a.calls, b.calls)
}

spec fn has_no_repeats(calls: [Call]) -> Bool {
  every j in 0..calls.size {
    every i in 0..j { calls[i].marker != calls[j].marker }
  }
}

proof fn sharing_is_mutual(calls: [Call], others: [Call]) {
  require has_no_repeats(calls), has_no_repeats(others)
  claim shared_count(calls, others) == shared_count(others, calls)
  claim differing_count(calls, others) == differing_count(others, calls)

  if calls.last() is some(last) {
    earlier = calls[..calls.size - 1]
    sharing_is_mutual(earlier, others)
  }
}

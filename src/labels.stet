// Decides what label a file gets, by comparing it with the released files of its sample.
import json { Json }
import ./markers { Comparison, Profile, Verdict }
import ./names { Name }
import ./state { Label, SampleFile, State }

// Whether `other` is a released file of the sample, whose profile gives that verdict on this one.
pub spec fn is_witness(
  state: State,
  other: Text,
  profile: Profile,
  sample: Str,
  wanted: Verdict,
) -> Bool {
  state.files.row(other) is some(file)
    and file.label is :released(name)
    and name == sample
    and markers.expected_verdict(profile, file.upload.profile, state.expected_tolerance(sample))
      == wanted
}

// Returns the first released file of the sample, other than `id`, whose profile gives that verdict.
pub fn find_witness(
  state: State,
  id: Str,
  profile: Profile,
  sample: Str,
  wanted: Verdict,
) -> (Text, Comparison)? {
  proved require wanted is not :too_few_markers
  claim if result is some((other, _)) {
    other != id and is_witness(state, other, profile, sample, wanted)
  }

  claim if result is none {
    every other: Text {
      other == id or not is_witness(state, other, profile, sample, wanted)
    }
  }

  if not profile.can_decide() { return none }
  tolerance = state.tolerance_of(sample)
  for row in state.files.all_with_key(it => it.released_as, sample) {
    comparison = row.read(other => markers.compare(profile, other.upload.profile))
    if comparison.verdict(tolerance) == wanted and row.key() != id {
      return (row.key(), comparison)
    }
  }

  none
}

// The label that the file `id` earns if it's given this sample's name.
pub fn label_for(state: State, id: Str, profile: Profile, sample: Name) -> Label {
  claim result.sample() == sample
  claim (result is :quarantined(_)) == any other: Text {
    other != id and is_witness(state, other, profile, sample, :disagrees)
  }

  if find_witness(state, id, profile, sample, :disagrees) is none {
    :released(sample)
  } else {
    :quarantined(sample)
  }
}

pub type Status = verified | unverified | quarantined | unlabeled
pub Status is Json

pub fn Status.is_released(self) -> Bool { self is :verified | :unverified }

// `witness` is a file that verifies this one, or that it's quarantined for disagreeing with.
pub data Standing { status: Status, witness: (Text, Comparison)? }

// Being verified isn't stored, so that it can't outlast the file that it rests on.
pub fn standing(state: State, id: Str, file: SampleFile) -> Standing {
  claim result.status.is_released() == (file.label is :released(_))
  claim if file.label is :released(sample) {
    (result.status is :verified) == any other: Text {
      other != id and is_witness(state, other, file.upload.profile, sample, :agrees)
    }
  }

  claim if result.witness is some((other, _)) {
    state.files.row(other)?.label is some(:released(_))
  }

  match file.label {
    :released(sample) => {
      witness = find_witness(state, id, file.upload.profile, sample, :agrees)
      Standing { status: if witness is none { :unverified } else { :verified }, witness }
    }
    :quarantined(sample) => {
      witness = find_witness(state, id, file.upload.profile, sample, :disagrees)
      Standing { status: :quarantined, witness }
    }
    :unlabeled => Standing { status: :unlabeled, witness: none }
  }
}

// Decides what label a file gets, by comparing it with the released files of its sample.
import json { Json }
import ./markers { Comparison, Profile, Verdict }
import ./names { Name }
import ./state { Label, SampleFile, State }

// Returns the first released file of the sample, other than `id`, whose profile gives that verdict.
pub fn find_witness(
  state: State,
  id: Str,
  profile: Profile,
  sample: Str,
  wanted: Verdict,
) -> (Text, Comparison)? {
  for row in state.files.all_with_key(it => it.released_as, sample) {
    comparison = row.read(other => markers.compare(profile, other.upload.profile))
    if comparison.verdict() == wanted and row.key() != id { return (row.key(), comparison) }
  }

  none
}

// The label that the file `id` earns if it's given this sample's name.
pub fn label_for(state: State, id: Str, profile: Profile, sample: Name) -> Label {
  if find_witness(state, id, profile, sample, :disagrees) is none {
    :released(sample)
  } else {
    :quarantined(sample)
  }
}

pub type Status = verified | unverified | quarantined | unlabeled
pub Status is Json

pub fn Status.is_released(self) -> Bool { self is :verified | :unverified }

// `witness` is a file that verifies this one, or that it's quarantined for disagreeing with.
pub data Standing { status: Status, witness: (Text, Comparison)? }

// Being verified isn't stored, so that it can't outlast the file that it rests on.
pub fn standing(state: State, id: Str, file: SampleFile) -> Standing {
  match file.label {
    :released(sample) => {
      witness = find_witness(state, id, file.upload.profile, sample, :agrees)
      Standing { status: if witness is none { :unverified } else { :verified }, witness }
    }
    :quarantined(sample) => {
      witness = find_witness(state, id, file.upload.profile, sample, :disagrees)
      Standing { status: :quarantined, witness }
    }
    :unlabeled => Standing { status: :unlabeled, witness: none }
  }
}

// Releases the quarantined files that a correction clears, though it doesn't list them.
import ./labels { is_witness }
import ./markers { Profile, Verdict }
import ./names { Name }
import ./state { LabelChange, SampleFile, State }

// Whether a file that's released when this one's turn comes gives that verdict on it. By then the
// older files have had their turns. Ids sort in the order that their files were uploaded.
spec fn meets_in_turn(
  before: State,
  after: State,
  id: Text,
  profile: Profile,
  sample: Str,
  wanted: Verdict,
) -> Bool {
  any other: Text {
    (other < id and is_witness(after, other, profile, sample, wanted))
      or (other > id and is_witness(before, other, profile, sample, wanted))
  }
}

pub spec fn is_waiting(state: State, id: Text, samples: Set<Name>) -> Bool {
  state.files.row(id) is some(file) and file.label is :quarantined(sample) and samples.has(sample)
}

spec fn is_cleared_in_turn(before: State, after: State, id: Text) -> Bool {
  before.files.row(id) is some(file)
    and file.label is :quarantined(sample)
    and meets_in_turn(before, after, id, file.upload.profile, sample, :agrees)
    and not meets_in_turn(before, after, id, file.upload.profile, sample, :disagrees)
}

// Whether the file went from quarantine to release under the same name, as `changes` says, and has
// the correction in its history.
pub spec fn is_released_as_it_was(
  id: Text,
  before: State,
  after: State,
  correction_id: Str,
  changes: Map<Text, LabelChange>,
) -> Bool {
  before.files.row(id) is some(was)
    and after.files.row(id) is some(file)
    and changes.get(id) is some(change)
    and was.label is :quarantined(sample)
    and file.label == :released(sample)
    and change.before == was.label
    and change.after == file.label
    and file.corrections == was.corrections + [correction_id]
    and identical(file.upload, was.upload)
}

// Goes once through the samples' quarantined files that aren't in `changes`, oldest first, and adds
// each one that it releases to the end of `changes`.
pub fn release_cleared(
  edit state: State,
  correction_id: Str,
  samples: Set<Name>,
  edit changes: Map<Text, LabelChange>,
) {
  claim identical(state, State { ..old state, files: state.files })
  claim every id: Text {
    if is_waiting(old state, id, samples)
        and not (old changes).has(id)
        and is_cleared_in_turn(old state, state, id) {
      is_released_as_it_was(id, old state, state, correction_id, changes)
    } else {
      identical(state.files.row(id), (old state).files.row(id))
        and changes.get(id) == (old changes).get(id)
    }
  }

  waiting = quarantined_files(state, samples)
  for done, id in waiting {
    invariant every it: Text {
      if waiting[..done].has(it)
          and not (old changes).has(it)
          and is_cleared_in_turn(old state, state, it) {
        is_released_as_it_was(it, old state, state, correction_id, changes)
      } else {
        identical(state.files.row(it), (old state).files.row(it))
          and changes.get(it) == (old changes).get(it)
      }
    }

    if changes.has(id) { continue }
    var file = state.files.get(id) else panic("files are never removed")
    :quarantined(sample) = file.label else panic("each file comes up once")
    if not is_cleared(state, id, file.upload.profile, sample) { continue }

    change = LabelChange { before: file.label, after: :released(sample) }
    file.label = change.after
    file.corrections.push(correction_id)
    state.files.put(id, file)
    changes[id] = change
  }
}

pub fn quarantined_files(state: State, samples: Set<Name>) -> List<Text> {
  claim every id: Text { result.has(id) == is_waiting(state, id, samples) }
  claim every j in 0..result.size {
    every i in 0..j { result[i] < result[j] }
  }

  var ids = Set<Text>()
  for sample in samples {
    invariant every id: Text {
      if ids.has(id) { is_waiting(state, id, samples) }
    }

    ids.extend(quarantined_as(state, sample))
  }

  ids.keys().sorted()
}

fn quarantined_as(state: State, sample: Name) -> List<Text> {
  claim every id: Text {
    result.has(id) == (state.files.row(id)?.label == :quarantined(sample))
  }

  state.files
    .all_with_key(it => it.sample, sample)
    .keys()
    .filter(id => state.files.read(id, file => file.label is :quarantined(_)) == true)
}

// Losing a rival is no evidence that a name is right, so a released file has to agree too.
fn is_cleared(state: State, id: Str, profile: Profile, sample: Str) -> Bool {
  labels.find_witness(state, id, profile, sample, :disagrees) is none
    and labels.find_witness(state, id, profile, sample, :agrees) is not none
}

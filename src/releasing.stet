// Releases the quarantined files that a correction clears, though it doesn't list them.
import ./labels { is_witness }
import ./markers { Profile, Verdict }
import ./names { Name }
import ./quarantine { is_moved_to }
import ./state { LabelChange, State }

// Whether a file that's released when this one's turn comes gives that verdict on it. By then the
// older files have had their turns. Ids sort in the order that their files were uploaded.
spec fn meets_in_turn(
  before: State,
  after: State,
  id: Text,
  profile: Profile,
  sample: Str,
  wanted: Verdict,
) -> Bool {
  any other: Text {
    (other < id and is_witness(after, other, profile, sample, wanted))
      or (other > id and is_witness(before, other, profile, sample, wanted))
  }
}

spec fn is_cleared_in_turn(before: State, after: State, id: Text) -> Bool {
  before.files.row(id) is some(file)
    and file.label is :quarantined(sample)
    and meets_in_turn(before, after, id, file.upload.profile, sample, :agrees)
    and not meets_in_turn(before, after, id, file.upload.profile, sample, :disagrees)
}

// Goes once through the samples' quarantined files that aren't in `changes`, oldest first, and adds
// each one that it releases to the end of `changes`.
pub fn release_cleared(
  edit state: State,
  correction_id: Str,
  samples: Set<Name>,
  edit changes: Map<Text, LabelChange>,
) {
  claim identical(state, State { ..old state, files: state.files })
  claim every id: Text {
    if quarantine.is_on(old state, id, :quarantined, samples)
        and not (old changes).has(id)
        and is_cleared_in_turn(old state, state, id) {
      is_moved_to(:released, id, old state, state, correction_id, changes)
    } else {
      identical(state.files.row(id), (old state).files.row(id))
        and changes.get(id) == (old changes).get(id)
    }
  }

  waiting = quarantine.files_on(state, :quarantined, samples)
  for done, id in waiting {
    invariant every it: Text {
      if waiting[..done].has(it)
          and not (old changes).has(it)
          and is_cleared_in_turn(old state, state, it) {
        is_moved_to(:released, it, old state, state, correction_id, changes)
      } else {
        identical(state.files.row(it), (old state).files.row(it))
          and changes.get(it) == (old changes).get(it)
      }
    }

    if changes.has(id) { continue }
    var file = state.files.get(id) else panic("files are never removed")
    :quarantined(sample) = file.label else panic("each file comes up once")
    if not is_cleared(state, id, file.upload.profile, sample) { continue }
    quarantine.move_file(edit state, id, file, :released(sample), correction_id, edit changes)
  }
}

// Losing a rival is no evidence that a name is right, so a released file has to agree too.
fn is_cleared(state: State, id: Str, profile: Profile, sample: Str) -> Bool {
  labels.find_witness(state, id, profile, sample, :disagrees) is none
    and labels.find_witness(state, id, profile, sample, :agrees) is not none
}

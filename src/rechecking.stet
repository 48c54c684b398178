// Changes a tolerance, and rechecks the stored files that it covers. Call it inside one change, so
// that a failure undoes it all.
import error
import ./labels { is_witness }
import ./markers { Profile }
import ./names { Name }
import ./quarantine { is_moved_to }
import ./releasing
import ./state { LabelChange, State, ToleranceChange }

// Whether the change is to that sample's own tolerance, or to the lab's when it has none.
spec fn covers(change: ToleranceChange, state: State, sample: Text) -> Bool {
  if change.sample is some(name) {
    name == sample
  } else {
    state.sample_tolerances.row(sample) is none
  }
}

// Whether the tolerance that the change names is now its `to`, and every other is as it was.
spec fn is_set(change: ToleranceChange, before: State, after: State) -> Bool {
  some(after.lab_tolerance)
      == (if change.sample is none { change.to } else { some(before.lab_tolerance) })
    and every sample: Text {
      after.sample_tolerances.row(sample)
        == if change.sample == sample { change.to } else { before.sample_tolerances.row(sample) }
    }
}

// Ids sort in the order that their files were uploaded.
spec fn is_disputed_by_older(state: State, id: Text, profile: Profile, sample: Str) -> Bool {
  any older: Text {
    older < id and is_witness(state, older, profile, sample, :disagrees)
  }
}

// Whether the file is of a sample that the change covers, and either went into quarantine for an
// older file that's still released, or came out with one that agrees.
spec fn is_fairly_changed(
  id: Text,
  change: ToleranceChange,
  before: State,
  after: State,
  correction_id: Str,
  changes: Map<Text, LabelChange>,
) -> Bool {
  file = after.files.row(id) else return false
  match file.label {
    :quarantined(sample) => covers(change, after, sample)
      and is_moved_to(:quarantined, id, before, after, correction_id, changes)
      and is_disputed_by_older(after, id, file.upload.profile, sample)
    :released(sample) => covers(change, after, sample)
      and is_moved_to(:released, id, before, after, correction_id, changes)
      and any other: Text {
        other != id and is_witness(after, other, file.upload.profile, sample, :agrees)
      }
    :unlabeled => false
  }
}

// Whether the tolerance was set, and any file that was changed or recorded was fairly changed.
pub spec fn is_exactly_done(
  change: ToleranceChange,
  before: State,
  after: State,
  correction_id: Str,
  changes: Map<Text, LabelChange>,
) -> Bool {
  is_set(change, before, after) and every id: Text {
    (not changes.has(id) and identical(after.files.row(id), before.files.row(id)))
      or is_fairly_changed(id, change, before, after, correction_id, changes)
  }
}

// Returns what happened to each file: first those that it quarantined, and then those it released.
pub fn apply(
  edit state: State,
  correction_id: Str,
  change: ToleranceChange,
) -> Map<Text, LabelChange> {
  claim succeeds == ((old state).own_tolerance(change.sample) == change.from)
  claim identical(state, State {
    ..old state,
    files: state.files,
    lab_tolerance: state.lab_tolerance,
    sample_tolerances: state.sample_tolerances,
  })

  claim if succeeds {
    is_exactly_done(change, old state, state, correction_id, result)
  }

  claim if succeeds {
    every id: Text {
      if state.files.row(id) is some(file)
          and file.label is :released(sample)
          and covers(change, state, sample) {
        not state.is_disputed(id, file)
      }
    }
  }

  set_tolerance(edit state, change)
  samples = samples_under(state, change)
  var changes = quarantine_disputed(edit state, correction_id, samples)
  releasing.release_cleared(edit state, correction_id, samples, edit changes)
  changes
}

fn set_tolerance(edit state: State, change: ToleranceChange) {
  if state.own_tolerance(change.sample) != change.from {
    fail error.conflict("The tolerance isn't the one that you saw.", code: "stale")
  }

  match (change.sample, change.to) {
    (some(sample), some(percent)) => state.sample_tolerances.put(sample, percent)
    (some(sample), none) => state.sample_tolerances.remove(sample)
    (none, some(percent)) => state.lab_tolerance = percent
    (none, none) => panic("the lab always has a tolerance")
  }
}

// The change's own sample, or for the lab every sample that has files and no tolerance of its own.
fn samples_under(state: State, change: ToleranceChange) -> Set<Name> {
  claim every sample in result { covers(change, state, sample) }
  claim every id: Text {
    if state.files.row(id)?.label is some(:released(sample) | :quarantined(sample))
        and covers(change, state, sample) {
      result.has(sample)
    }
  }

  if change.sample is some(sample) { return Set.of([sample]) }

  var samples = Set<Name>()
  for row in state.files.all() {
    sample = row.read(file => file.label.sample()) else continue
    if not state.sample_tolerances.has(sample) { samples.add(sample) }
  }

  samples
}

// By a file's turn the older ones have had theirs, so they're already as they will be afterward.
spec fn loses_in_turn(before: State, after: State, id: Text) -> Bool {
  before.files.row(id) is some(file)
    and file.label is :released(sample)
    and is_disputed_by_older(after, id, file.upload.profile, sample)
}

// Goes through the samples' released files, oldest first, and quarantines each that disagrees with
// an older one that's still released.
fn quarantine_disputed(
  edit state: State,
  correction_id: Str,
  samples: Set<Name>,
) -> Map<Text, LabelChange> {
  claim identical(state, State { ..old state, files: state.files })
  claim every id: Text {
    if quarantine.is_on(old state, id, :released, samples) and loses_in_turn(old state, state, id) {
      is_moved_to(:quarantined, id, old state, state, correction_id, result)
    } else {
      identical(state.files.row(id), (old state).files.row(id)) and not result.has(id)
    }
  }

  var changes = Map<Text, LabelChange>()
  released = quarantine.files_on(state, :released, samples)
  for done, id in released {
    invariant every it: Text {
      if released[..done].has(it) and loses_in_turn(old state, state, it) {
        is_moved_to(:quarantined, it, old state, state, correction_id, changes)
      } else {
        identical(state.files.row(it), (old state).files.row(it)) and not changes.has(it)
      }
    }

    var file = state.files.get(id) else panic("files are never removed")
    :released(sample) = file.label else panic("each file comes up once")
    if not has_older_rival(state, id, file.upload.profile, sample) { continue }
    quarantine.move_file(edit state, id, file, :quarantined(sample), correction_id, edit changes)
  }

  changes
}

fn has_older_rival(state: State, id: Text, profile: Profile, sample: Str) -> Bool {
  claim result == is_disputed_by_older(state, id, profile, sample)

  if not profile.can_decide() { return false }
  tolerance = state.tolerance_of(sample)
  for row in state.files.all_with_key(it => it.released_as, sample) {
    if row.key() >= id { break }
    verdict = row.read(older => markers.verdict(profile, older.upload.profile, tolerance))
    if verdict is :disagrees { return true }
  }

  false
}

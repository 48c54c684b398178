// Changes a tolerance, and rechecks the stored files that it covers. Call it inside one change, so
// that a failure undoes it all.
import error
import ./markers { Profile }
import ./names { Name }
import ./releasing
import ./state { LabelChange, State, ToleranceChange }

// Returns what happened to each file: first those that it quarantined, and then those it released.
pub fn apply(
  edit state: State,
  correction_id: Str,
  change: ToleranceChange,
) -> Map<Text, LabelChange> {
  set_tolerance(edit state, change)
  samples = samples_under(state, change)
  var changes = quarantine_disputed(edit state, correction_id, samples)
  releasing.release_cleared(edit state, correction_id, samples, edit changes)
  changes
}

fn set_tolerance(edit state: State, change: ToleranceChange) {
  if state.own_tolerance(change.sample) != change.from {
    fail error.conflict("The tolerance isn't the one that you saw.", code: "stale")
  }

  match (change.sample, change.to) {
    (some(sample), some(percent)) => state.sample_tolerances.put(sample, percent)
    (some(sample), none) => state.sample_tolerances.remove(sample)
    (none, some(percent)) => state.lab_tolerance = percent
    (none, none) => panic("the lab always has a tolerance")
  }
}

// The change's own sample, or for the lab every sample that has files and no tolerance of its own.
fn samples_under(state: State, change: ToleranceChange) -> Set<Name> {
  if change.sample is some(sample) { return Set.of([sample]) }

  var samples = Set<Name>()
  for row in state.files.all() {
    sample = row.read(file => file.label.sample()) else continue
    if not state.sample_tolerances.has(sample) { samples.add(sample) }
  }

  samples
}

// Goes through the samples' released files, oldest first, and quarantines each that disagrees with
// an older one that's still released.
fn quarantine_disputed(
  edit state: State,
  correction_id: Str,
  samples: Set<Name>,
) -> Map<Text, LabelChange> {
  var changes = Map<Text, LabelChange>()
  for id in released_files(state, samples) {
    var file = state.files.get(id) else panic("files are never removed")
    :released(sample) = file.label else panic("each file comes up once")
    if not has_older_rival(state, id, file.upload.profile, sample) { continue }

    change = LabelChange { before: file.label, after: :quarantined(sample) }
    file.label = change.after
    file.corrections.push(correction_id)
    state.files.put(id, file)
    changes[id] = change
  }

  changes
}

fn released_files(state: State, samples: Set<Name>) -> List<Text> {
  var ids = Set<Text>()
  for sample in samples {
    ids.extend(state.files.all_with_key(it => it.released_as, sample).keys())
  }

  ids.keys().sorted()
}

// Ids sort in the order that their files were uploaded.
fn has_older_rival(state: State, id: Text, profile: Profile, sample: Str) -> Bool {
  if not profile.can_decide() { return false }
  tolerance = state.tolerance_of(sample)
  for row in state.files.all_with_key(it => it.released_as, sample).before(id) {
    verdict = row.read(older => markers.verdict(profile, older.upload.profile, tolerance))
    if verdict is :disagrees { return true }
  }

  false
}

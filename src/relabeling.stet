// Applies a correction to the labels. Call it inside one change, so that a failure undoes it all.
import error
import ./labels
import ./names { Name }
import ./state { Label, LabelChange, State }

// `from` is the name that the curator saw. None means no label, on either side.
pub data Relabel { file: Text, from: Name?, to: Name? }

// Returns what happened to each file. A new name is checked as an upload's is, so a file stays in
// quarantine if its markers disagree with that name too.
pub fn apply(edit state: State, correction_id: Str, relabels: [Relabel]) -> Map<Text, LabelChange> {
  // All the old labels come off first. Otherwise one half of a swap would be judged against the
  // other half's wrong name.
  var changes = Map<Text, LabelChange>()
  for relabel in relabels {
    if changes.has(relabel.file) { fail error.bad_request("A file is listed twice.") }
    changes[relabel.file] = LabelChange {
      before: take_label_off(edit state, relabel),
      after: :unlabeled,
    }
  }

  for relabel in relabels {
    edit change = changes.get(relabel.file) else panic("the first loop added every file")
    change.after = put_label_on(edit state, correction_id, relabel)
  }

  changes
}

fn take_label_off(edit state: State, relabel: Relabel) -> Label {
  file = error.check_field("changes", state.files.get(relabel.file), "must name files that exist")
  if file.label.sample() != relabel.from {
    fail error.conflict("A file doesn't have the label that you saw.", code: "stale")
  }

  _ = state.files.update(relabel.file, stored => stored.label = :unlabeled)
  file.label
}

fn put_label_on(edit state: State, correction_id: Str, relabel: Relabel) -> Label {
  var file = state.files.get(relabel.file) else panic("its label was just taken off")
  if relabel.to is some(sample) {
    state.check_well_is_free(file.upload.plate, file.upload.well)
    file.label = labels.label_for(state, relabel.file, file.upload.profile, sample)
  }

  file.corrections.push(correction_id)
  state.files.put(relabel.file, file)
  file.label
}

// Applies a correction to the labels. Call it inside one change, so that a failure undoes it all.
import error
import ./labels
import ./names { Name }
import ./quarantine { is_moved_to }
import ./releasing
import ./state { Label, LabelChange, SampleFile, State }

// `from` is the name that the curator saw. None means no label, on either side.
pub data Relabel { file: Text, from: Name?, to: Name? }

// Whether the file went from the name that the curator saw to the one that they asked for, as
// `changes` says, and has the correction in its history.
spec fn is_carried_out(
  relabel: Relabel,
  before: State,
  after: State,
  correction_id: Str,
  changes: Map<Text, LabelChange>,
) -> Bool {
  before.files.row(relabel.file) is some(was)
    and after.files.row(relabel.file) is some(file)
    and changes.get(relabel.file) is some(change)
    and was.label.sample() == relabel.from
    and file.label.sample() == relabel.to
    and change.before == was.label
    and change.after == file.label
    and file.corrections == was.corrections + [correction_id]
    and identical(file.upload, was.upload)
}

// Whether the file is of a sample that the relabels name, and left quarantine under the same name,
// with a released file that agrees and none that disagrees.
spec fn is_fairly_released(
  id: Text,
  relabels: [Relabel],
  before: State,
  after: State,
  correction_id: Str,
  changes: Map<Text, LabelChange>,
) -> Bool {
  is_moved_to(:released, id, before, after, correction_id, changes)
    and after.files.row(id) is some(file)
    and file.label is :released(sample)
    and relabels.any(relabel => relabel.from == sample or relabel.to == sample)
    and not after.is_disputed(id, file)
    and any other: Text {
      other != id and labels.is_witness(after, other, file.upload.profile, sample, :agrees)
    }
}

// Whether every one of the relabels was carried out, and any other file that was changed or
// recorded was fairly released.
pub spec fn is_exactly_done(
  relabels: [Relabel],
  before: State,
  after: State,
  correction_id: Str,
  changes: Map<Text, LabelChange>,
) -> Bool {
  relabels.all(relabel => is_carried_out(relabel, before, after, correction_id, changes))
    and every id: Text {
      relabels.any(relabel => relabel.file == id)
        or (not changes.has(id) and identical(after.files.row(id), before.files.row(id)))
        or is_fairly_released(id, relabels, before, after, correction_id, changes)
    }
}

// Whether the file is in quarantine if a released file of its sample disagrees, and only then.
pub spec fn has_earned_label(state: State, id: Str) -> Bool {
  state.files.row(id) is some(file)
    and (file.label is :quarantined(_)) == state.is_disputed(id, file)
}

// Returns what happened to each file: first those that are listed, and then any that this cleared.
pub fn apply(edit state: State, correction_id: Str, relabels: [Relabel]) -> Map<Text, LabelChange> {
  claim identical(state, State { ..old state, files: state.files })
  claim if succeeds {
    is_exactly_done(relabels, old state, state, correction_id, result)
  }

  claim if succeeds {
    every relabel in relabels { has_earned_label(state, relabel.file) }
  }

  var changes = relabel_listed(edit state, correction_id, relabels)
  releasing.release_cleared(edit state, correction_id, samples_in(relabels), edit changes)
  changes
}

fn samples_in(relabels: [Relabel]) -> Set<Name> {
  claim every name: Name {
    result.has(name) == relabels.any(relabel => relabel.from == name or relabel.to == name)
  }

  Set.of(relabels.filter_map(relabel => relabel.from) + relabels.filter_map(relabel => relabel.to))
}

// A new name is checked as an upload's is, so a file stays in quarantine if its markers disagree
// with that name too.
fn relabel_listed(
  edit state: State,
  correction_id: Str,
  relabels: [Relabel],
) -> Map<Text, LabelChange> {
  claim identical(state, State { ..old state, files: state.files })
  claim if succeeds {
    every relabel in relabels {
      is_carried_out(relabel, old state, state, correction_id, result)
        and has_earned_label(state, relabel.file)
    }
  }

  claim if succeeds {
    every id: Text {
      relabels.any(relabel => relabel.file == id)
        or (not result.has(id) and identical(state.files.row(id), (old state).files.row(id)))
    }
  }

  // All the old labels come off first. Otherwise one half of a swap would be judged against the
  // other half's wrong name.
  var changes = Map<Text, LabelChange>()
  for done, relabel in relabels {
    invariant every id: Text { changes.has(id) == relabels[..done].any(it => it.file == id) }
    invariant every id: Text {
      changes.has(id) or identical(state.files.row(id), (old state).files.row(id))
    }

    invariant every j in 0..done {
      every i in 0..j { relabels[i].file != relabels[j].file }
    }

    invariant every i in 0..done { is_half_done(relabels[i], old state, state, changes) }

    if changes.has(relabel.file) { fail error.bad_request("A file is listed twice.") }
    changes[relabel.file] = LabelChange {
      before: take_label_off(edit state, relabel),
      after: :unlabeled,
    }
  }

  for done, relabel in relabels {
    invariant every i in done..relabels.size {
      is_half_done(relabels[i], old state, state, changes)
    }

    invariant every i in 0..done {
      is_carried_out(relabels[i], old state, state, correction_id, changes)
    }

    invariant every i in 0..done { has_earned_label(state, relabels[i].file) }

    edit change = changes.get(relabel.file) else panic("the first loop added every file")
    change.after = put_label_on(edit state, correction_id, relabel)
  }

  changes
}

// Whether the file's old label has come off, and its new one isn't on yet.
spec fn is_half_done(
  relabel: Relabel,
  before: State,
  now: State,
  changes: Map<Text, LabelChange>,
) -> Bool {
  before.files.row(relabel.file) is some(was)
    and was.label.sample() == relabel.from
    and changes.get(relabel.file)?.before == was.label
    and identical(now.files.row(relabel.file), some(SampleFile { ..was, label: :unlabeled }))
}

fn take_label_off(edit state: State, relabel: Relabel) -> Label {
  file = error.check_field("changes", state.files.get(relabel.file), "must name files that exist")
  if file.label.sample() != relabel.from {
    fail error.conflict("A file doesn't have the label that you saw.", code: "stale")
  }

  _ = state.files.update(relabel.file, stored => stored.label = :unlabeled)
  file.label
}

fn put_label_on(edit state: State, correction_id: Str, relabel: Relabel) -> Label {
  var file = state.files.get(relabel.file) else panic("its label was just taken off")
  if relabel.to is some(sample) {
    state.check_well_is_free(file.upload.plate, file.upload.well)
    file.label = labels.label_for(state, relabel.file, file.upload.profile, sample)
  }

  file.corrections.push(correction_id)
  state.files.put(relabel.file, file)
  file.label
}

// What each rule in `State.rules` tests, in the same order and under the same words.
part of state

fn a_plate_keeps_its_shape(before: State, after: State) -> Bool {
  after.plates.all_old_rows(before.plates, _ => false)
}

fn an_upload_is_never_changed_or_removed(before: State, after: State) -> Bool {
  after.files.all_changes(before.files, (_, old_file, new_file) => {
    was = old_file else return true
    new_file is some(file) and file.upload == was.upload
  })
}

fn a_new_file_has_the_name_that_it_came_with(before: State, after: State) -> Bool {
  after.files.all_changes(before.files, (_, old_file, new_file) => {
    (none, some(file)) = (old_file, new_file) else return true
    file.label.sample() == file.upload.sample
  })
}

fn released_files_of_one_sample_never_disagree(before: State, after: State) -> Bool {
  after.files.all_changes(before.files, (id, _, new_file) => {
    file = new_file else return true
    file.label is not :released(_) or not after.has_released_rival(id, file)
  })
}

// A lower tolerance can set two files against each other, though neither of them changed.
fn released_files_still_agree_at_a_lower_tolerance(before: State, after: State) -> Bool {
  (after.lab_tolerance >= before.lab_tolerance or after.is_lab_in_agreement())
    and after.sample_tolerances.all_changes(before.sample_tolerances, (sample, _, _) => {
      after.tolerance_of(sample) >= before.tolerance_of(sample) or after.is_in_agreement(sample)
    })
}

// A file may stay in quarantine after its rival has gone, so this is only about going in.
fn only_a_disagreement_quarantines_a_file(before: State, after: State) -> Bool {
  after.files.all_changes(before.files, (id, old_file, new_file) => {
    file = new_file else return true
    file.label is not :quarantined(_)
      or old_file?.label == file.label
      or after.has_released_rival(id, file)
  })
}

pub spec fn State.releases_no_disputed_file(self) -> Bool {
  every id: Text {
    if @files.row(id) is some(file) and file.label is :released(_) { not @is_disputed(id, file) }
  }
}

pub proof fn new_state_releases_no_disputed_file() { claim State {}.releases_no_disputed_file() }

// This doesn't use labels.stet, so that it can catch a slip there.
fn State.has_released_rival(self, id: Str, file: SampleFile) -> Bool {
  claim result == @is_disputed(id, file)

  sample = file.label.sample() else return false
  if not file.upload.profile.can_decide() { return false }
  tolerance = @tolerance_of(sample)
  for row in @files.all_with_key(it => it.released_as, sample) {
    verdict =
      row.read(other => markers.verdict(file.upload.profile, other.upload.profile, tolerance))
    if verdict is :disagrees and row.key() != id { return true }
  }

  false
}

// Whether no two released files of the sample disagree.
fn State.is_in_agreement(self, sample: Str) -> Bool {
  claim result == every id: Text {
    if @files.row(id) is some(file) and file.label is :released(name) and name == sample {
      not @is_disputed(id, file)
    }
  }

  for row in @files.all_with_key(it => it.released_as, sample) {
    if @has_released_rival(row.key(), row.value()) { return false }
  }

  true
}

// The same, of every sample that goes by the lab's tolerance.
fn State.is_lab_in_agreement(self) -> Bool {
  claim result == every id: Text {
    if @files.row(id) is some(file)
        and file.label is :released(name)
        and @sample_tolerances.row(name) is none {
      not @is_disputed(id, file)
    }
  }

  for row in @files.all() {
    file = row.value()
    :released(sample) = file.label else continue
    if not @sample_tolerances.has(sample) and @has_released_rival(row.key(), file) { return false }
  }

  true
}

fn only_a_curator_changes_a_label(before: State, after: State, tx: Tx) -> Bool {
  after.files.all_changes(before.files, (_, old_file, new_file) => {
    old_file is none or old_file?.label == new_file?.label or tx.role >= Role.curator.rank
  })
}

fn only_a_curator_changes_a_tolerance(before: State, after: State, tx: Tx) -> Bool {
  tx.role >= Role.curator.rank
    or (after.lab_tolerance == before.lab_tolerance
      and after.sample_tolerances.all_changes(before.sample_tolerances, (_, _, _) => false))
}

fn a_download_is_never_forgotten(before: State, after: State) -> Bool {
  after.downloads.all_changes(before.downloads, (_, _, download) => download is not none)
}

fn a_label_changes_only_as_a_new_correction_says(before: State, after: State) -> Bool {
  after.files.all_changes(before.files, (id, old_file, new_file) => {
    (some(was), some(file)) = (old_file, new_file) else return true
    if file.label == was.label { return true }
    correction_id = file.corrections.last() else return false
    change = LabelChange { before: was.label, after: file.label }
    not before.corrections.has(correction_id)
      and after.corrections.read(correction_id, saved => saved.changes.get(id) == change) == true
  })
}

fn a_correction_changes_all_of_its_labels(before: State, after: State) -> Bool {
  after.corrections.all_changes(before.corrections, (_, _, correction) => {
    correction is not some(saved)
      or saved.changes.all((id, change) => after.files.get(id)?.label == change.after)
  })
}

fn a_correction_is_never_changed_or_removed(before: State, after: State) -> Bool {
  after.corrections.all_old_rows(before.corrections, _ => false)
}

fn a_tolerance_changes_only_by_a_new_correction(before: State, after: State) -> Bool {
  (after.lab_tolerance == before.lab_tolerance or after.records_tolerance(before, none))
    and after.sample_tolerances.all_changes(before.sample_tolerances, (sample, _, _) => {
      after.records_tolerance(before, sample)
    })
}

// Whether a correction that's new since `before` is about that sample's tolerance, or the lab's.
fn State.records_tolerance(self, before: State, sample: Text?) -> Bool {
  not @corrections.all_changes(before.corrections, (_, _, correction) => {
    correction?.tolerance is not some(change) or change.sample != sample
  })
}

fn a_tolerance_is_set_as_recorded_and_renames_no_file(before: State, after: State) -> Bool {
  after.corrections.all_changes(before.corrections, (_, _, correction) => {
    saved = correction else return true
    change = saved.tolerance else return true
    before.own_tolerance(change.sample) == change.from
      and after.own_tolerance(change.sample) == change.to
      and saved.changes.all((_, label) => label.before.sample() == label.after.sample())
  })
}

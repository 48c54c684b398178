// The stored data, and the rules that it follows. Rows are kept in memory, and each change is
// synced to a log on disk before its response is sent.
import error
import server/attachments
import server/saved_state { Tx }
import server/store
import ./grid { Grid, Well }
import ./markers { Profile, Readings, Tolerance }
import ./names { Name }
import ./roles { Role }

// What a technician sent, which never changes.
pub data Upload {
  contents: attachments.File,
  plate: Name,
  well: Well,
  sample: Name,  // The name that it came with. Its label has the one that it goes by now.
  readings: Frozen<Readings>,
  profile: Frozen<Profile>,
  by: Text,  // an account's id
  at: Moment,
}

pub type Label = released(Name) | quarantined(Name) | unlabeled

pub fn Label.sample(self) -> Name? {
  // The rules and the code both call this, so only these would notice a mistake in it.
  claim (result is none) == (self is :unlabeled)
  claim if self is :released(name) | :quarantined(name) { result == name }

  match self {
    :released(name) | :quarantined(name) => name
    :unlabeled => none
  }
}

// `corrections` has the ids of those that included this file, oldest first.
pub data SampleFile { upload: Upload, label: Label, corrections: List<Text> = [] }

pub type Reason = Text where 1 <= it.size <= 2_000
pub data LabelChange { before: Label, after: Label }

// A `sample` of none is the lab. A `from` or `to` of none says that the sample has none of its own.
pub data ToleranceChange { sample: Name?, from: Tolerance?, to: Tolerance? }
  where sample is not none or (from is not none and to is not none)

// `changes` is by the file's id. Only a change of tolerance has a `tolerance`.
pub data Correction {
  by: Text,
  at: Moment,
  reason: Reason,
  changes: Map<Text, LabelChange>,
  tolerance: ToleranceChange? = none,
}

pub data FileIndexes {
  plate: store.Index<Text>,
  well: store.Index<(Text, Well)>,
  sample: store.Index<Text>,
  released_as: store.Index<Text>,
  listed_in: store.Index<Text>,  // "all", and "held" too for a file that isn't released
}

pub FileIndexes is store.Indexes<Text, SampleFile> {
  fn add_keys(edit self, _id: Text, file: SampleFile) {
    @plate.add(file.upload.plate)
    if file.label.sample() is some(name) {
      @well.add_unique((file.upload.plate, file.upload.well))
      @sample.add(name)
    }

    @listed_in.add("all")
    if file.label is :released(name) { @released_as.add(name) } else { @listed_in.add("held") }
  }
}

// One person's downloads of one file under one name.
pub data Download { first_at: Moment, last_at: Moment }

pub type State {
  pub plates: store.Table<Text, Grid> = store.Table(),  // by name
  pub files: store.Table<Text, SampleFile, store.InMemory, FileIndexes> = store.Table(),
  pub corrections: store.Table<Text, Correction> = store.Table(),

  // By the file's id, the sample name that it was sent under, and the account's id.
  pub downloads: store.Table<(Text, Text, Text), Download> = store.Table(),

  pub lab_tolerance: Tolerance = 0,
  pub sample_tolerances: store.Table<Text, Tolerance> = store.Table(),  // by name
}

pub State is store.Tables

pub const database = saved_state.Database<State>.new()

pub fn State.check_well_is_free(self, plate: Str, well: Well) {
  if @files.count_by(it => it.well, (plate, well)) > 0 {
    fail error.conflict("That well already has a file.", code: "well_taken")
  }
}

pub spec fn State.expected_tolerance(self, sample: Str) -> Tolerance {
  if @sample_tolerances.row(sample) is some(own) { own } else { @lab_tolerance }
}

pub fn State.tolerance_of(self, sample: Str) -> Tolerance {
  claim result == @expected_tolerance(sample)

  @sample_tolerances.get(sample) else @lab_tolerance
}

// A sample's own tolerance, or for none the lab's.
pub fn State.own_tolerance(self, sample: Text?) -> Tolerance? {
  claim result
    == if sample is some(name) { @sample_tolerances.row(name) } else { some(@lab_tolerance) }

  if sample is some(name) { @sample_tolerances.get(name) } else { some(@lab_tolerance) }
}

// Whether another file is released under this one's name, and their markers disagree.
pub spec fn State.is_disputed(self, id: Str, file: SampleFile) -> Bool {
  any other: Text {
    other != id and @files.row(other) is some(rival) and @disputes(rival, file)
  }
}

pub spec fn State.disputes(self, rival: SampleFile, file: SampleFile) -> Bool {
  rival.label is :released(name)
    and file.label.sample() == name
    and markers.expected_verdict(
      file.upload.profile,
      rival.upload.profile,
      @expected_tolerance(name),
    ) is :disagrees
}

spec fn State.releases_no_disputed_file(self) -> Bool {
  every id: Text {
    if @files.row(id) is some(file) and file.label is :released(_) { not @is_disputed(id, file) }
  }
}

pub proof fn new_state_releases_no_disputed_file() { claim State {}.releases_no_disputed_file() }

// This doesn't use labels.stet, so that it can catch a slip there.
fn State.has_released_rival(self, id: Str, file: SampleFile) -> Bool {
  claim result == @is_disputed(id, file)

  sample = file.label.sample() else return false
  if not file.upload.profile.can_decide() { return false }
  tolerance = @tolerance_of(sample)
  for row in @files.all_with_key(it => it.released_as, sample) {
    verdict =
      row.read(other => markers.verdict(file.upload.profile, other.upload.profile, tolerance))
    if verdict is :disagrees and row.key() != id { return true }
  }

  false
}

// Whether no two released files of the sample disagree.
fn State.is_in_agreement(self, sample: Str) -> Bool {
  claim result == every id: Text {
    if @files.row(id) is some(file) and file.label is :released(name) and name == sample {
      not @is_disputed(id, file)
    }
  }

  for row in @files.all_with_key(it => it.released_as, sample) {
    if @has_released_rival(row.key(), row.value()) { return false }
  }

  true
}

// The same, of every sample that goes by the lab's tolerance.
fn State.is_lab_in_agreement(self) -> Bool {
  claim result == every id: Text {
    if @files.row(id) is some(file)
        and file.label is :released(name)
        and @sample_tolerances.row(name) is none {
      not @is_disputed(id, file)
    }
  }

  for row in @files.all() {
    file = row.value()
    :released(sample) = file.label else continue
    if not @sample_tolerances.has(sample) and @has_released_rival(row.key(), file) { return false }
  }

  true
}

// Whether a correction that's new since `before` is about that sample's tolerance, or the lab's.
fn State.records_tolerance(self, before: State, sample: Text?) -> Bool {
  not @corrections.all_changes(before.corrections, (_, _, correction) => {
    correction?.tolerance is not some(change) or change.sample != sample
  })
}

pub State is saved_state.Stored {
  keeps_members = true
  keeps_files = true

  // This runs after every change, whichever route made it. If a rule is broken, nothing is saved.
  fn rules(before: State, after: State, edit tx: Tx) {
    // A new table won't compile until it's listed here.
    State { plates, files, corrections, downloads, lab_tolerance, sample_tolerances } = after

    shapes_kept = plates.all_old_rows(before.plates, _ => false)
    shapes_rule = tx.keeps_rule("a plate keeps its shape", shapes_kept)
    proved require shapes_rule

    uploads_kept = files.all_changes(before.files, (_, old_file, new_file) => {
      was = old_file else return true
      new_file is some(file) and file.upload == was.upload
    })

    uploads_rule = tx.keeps_rule("an upload is never changed or removed", uploads_kept)
    proved require uploads_rule

    none_disagree = files.all_changes(before.files, (id, _, new_file) => {
      file = new_file else return true
      file.label is not :released(_) or not after.has_released_rival(id, file)
    })

    agreement_rule = tx.keeps_rule("released files of one sample never disagree", none_disagree)
    proved require agreement_rule

    // A lower tolerance can set two files against each other, though neither of them changed.
    still_agree = (lab_tolerance >= before.lab_tolerance or after.is_lab_in_agreement())
      and sample_tolerances.all_changes(before.sample_tolerances, (sample, _, _) => {
        after.tolerance_of(sample) >= before.tolerance_of(sample) or after.is_in_agreement(sample)
      })

    lowering_rule = tx.keeps_rule("released files still agree at a lower tolerance", still_agree)
    proved require lowering_rule

    // Those rules only read what changed. This is the same of all the files.
    if not tx.skips_proof {
      proved require if before.releases_no_disputed_file() { after.releases_no_disputed_file() }
    }

    named_as_sent = files.all_changes(before.files, (_, old_file, new_file) => {
      (none, some(file)) = (old_file, new_file) else return true
      file.label.sample() == file.upload.sample
    })

    naming_rule = tx.keeps_rule("a new file has the name that it came with", named_as_sent)
    proved require naming_rule

    // A file may stay in quarantine after its rival has gone, so this is only about going in.
    has_cause = files.all_changes(before.files, (id, old_file, new_file) => {
      file = new_file else return true
      file.label is not :quarantined(_)
        or old_file?.label == file.label
        or after.has_released_rival(id, file)
    })

    quarantine_rule = tx.keeps_rule("only a disagreement quarantines a file", has_cause)
    proved require quarantine_rule

    by_curator = files.all_changes(before.files, (_, old_file, new_file) => {
      old_file is none or old_file?.label == new_file?.label or tx.role >= Role.curator.rank
    })

    curator_rule = tx.keeps_rule("only a curator changes a label", by_curator)
    proved require curator_rule

    is_recorded = files.all_changes(before.files, (id, old_file, new_file) => {
      (some(was), some(file)) = (old_file, new_file) else return true
      if file.label == was.label { return true }
      correction_id = file.corrections.last() else return false
      change = LabelChange { before: was.label, after: file.label }
      not before.corrections.has(correction_id)
        and corrections.read(correction_id, correction => correction.changes.get(id) == change)
          == true
    })

    recorded_rule = tx.keeps_rule("a label changes only as a new correction says", is_recorded)
    proved require recorded_rule

    is_whole = corrections.all_changes(before.corrections, (_, _, correction) => {
      correction is not some(saved)
        or saved.changes.all((id, change) => files.get(id)?.label == change.after)
    })

    whole_rule = tx.keeps_rule("a correction changes all of its labels", is_whole)
    proved require whole_rule

    same_lab = lab_tolerance == before.lab_tolerance
    set_by_curator = tx.role >= Role.curator.rank
      or (same_lab and sample_tolerances.all_changes(before.sample_tolerances, (_, _, _) => false))

    setter_rule = tx.keeps_rule("only a curator changes a tolerance", set_by_curator)
    proved require setter_rule

    has_record = (same_lab or after.records_tolerance(before, none))
      and sample_tolerances.all_changes(before.sample_tolerances, (sample, _, _) => {
        after.records_tolerance(before, sample)
      })

    history_rule = tx.keeps_rule("a tolerance changes only by a new correction", has_record)
    proved require history_rule

    is_as_recorded = corrections.all_changes(before.corrections, (_, _, correction) => {
      saved = correction else return true
      change = saved.tolerance else return true
      before.own_tolerance(change.sample) == change.from
        and after.own_tolerance(change.sample) == change.to
        and saved.changes.all((_, label) => label.before.sample() == label.after.sample())
    })

    setting_rule =
      tx.keeps_rule("a tolerance is set as recorded, and renames no file", is_as_recorded)
    proved require setting_rule

    corrections_kept = corrections.all_old_rows(before.corrections, _ => false)
    corrections_rule = tx.keeps_rule("a correction is never changed or removed", corrections_kept)
    proved require corrections_rule

    downloads_kept =
      downloads.all_changes(before.downloads, (_, _, download) => download is not none)
    downloads_rule = tx.keeps_rule("a download is never forgotten", downloads_kept)
    proved require downloads_rule
  }
}

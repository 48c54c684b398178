// The stored data, and the rules that it follows. Rows are kept in memory, and each change is
// synced to a log on disk before its response is sent.
part state_rules

import error
import server/attachments
import server/saved_state { Tx }
import server/store
import ./grid { Grid, Well }
import ./markers { Profile, Readings, Tolerance }
import ./names { Name }
import ./roles { Role }

// What a technician sent, which never changes.
pub data Upload {
  contents: attachments.File,
  plate: Name,
  well: Well,
  sample: Name,  // The name that it came with. Its label has the one that it goes by now.
  readings: Frozen<Readings>,
  profile: Frozen<Profile>,
  by: Text,  // an account's id
  at: Moment,
}

pub type Label = released(Name) | quarantined(Name) | unlabeled

pub fn Label.sample(self) -> Name? {
  // The rules and the code both call this, so only these would notice a mistake in it.
  claim (result is none) == (self is :unlabeled)
  claim if self is :released(name) | :quarantined(name) { result == name }

  match self {
    :released(name) | :quarantined(name) => name
    :unlabeled => none
  }
}

// `corrections` has the ids of those that included this file, oldest first.
pub data SampleFile { upload: Upload, label: Label, corrections: List<Text> = [] }

pub type Reason = Text where 1 <= it.size <= 2_000
pub data LabelChange { before: Label, after: Label }

// A `sample` of none is the lab. A `from` or `to` of none says that the sample has none of its own.
pub data ToleranceChange { sample: Name?, from: Tolerance?, to: Tolerance? }
  where sample is not none or (from is not none and to is not none)

// `changes` is by the file's id. Only a change of tolerance has a `tolerance`.
pub data Correction {
  by: Text,
  at: Moment,
  reason: Reason,
  changes: Map<Text, LabelChange>,
  tolerance: ToleranceChange? = none,
}

// The keys of `listed_in`. A hidden file is one that's quarantined or unlabeled. A page's `next`
// depends on its key's text, so changing that would break the ones that clients hold.
pub const all_files = "all"
pub const hidden_files = "held"

pub data FileIndexes {
  plate: store.Index<Text>,
  well: store.Index<(Text, Well)>,
  sample: store.Index<Text>,
  released_as: store.Index<Text>,
  listed_in: store.Index<Text>,
}

pub FileIndexes is store.Indexes<Text, SampleFile> {
  fn add_keys(edit self, _id: Text, file: SampleFile) {
    @plate.add(file.upload.plate)
    if file.label.sample() is some(name) {
      @well.add_unique((file.upload.plate, file.upload.well))
      @sample.add(name)
    }

    @listed_in.add(all_files)
    if file.label is :released(name) {
      @released_as.add(name)
    } else {
      @listed_in.add(hidden_files)
    }
  }
}

// One person's downloads of one file under one name.
pub data Download { first_at: Moment, last_at: Moment }

pub type State {
  pub plates: store.Table<Text, Grid> = store.Table(),  // by name
  pub files: store.Table<Text, SampleFile, store.InMemory, FileIndexes> = store.Table(),
  pub corrections: store.Table<Text, Correction> = store.Table(),

  // By the file's id, the sample name that it was sent under, and the account's id.
  pub downloads: store.Table<(Text, Text, Text), Download> = store.Table(),

  pub lab_tolerance: Tolerance = 0,
  pub sample_tolerances: store.Table<Text, Tolerance> = store.Table(),  // by name
}

pub State is store.Tables

pub const database = saved_state.Database<State>.new()

pub fn State.check_well_is_free(self, plate: Str, well: Well) {
  if @files.count_by(it => it.well, (plate, well)) > 0 {
    fail error.conflict("That well already has a file.", code: "well_taken")
  }
}

pub spec fn State.expected_tolerance(self, sample: Str) -> Tolerance {
  if @sample_tolerances.row(sample) is some(own) { own } else { @lab_tolerance }
}

pub fn State.tolerance_of(self, sample: Str) -> Tolerance {
  claim result == @expected_tolerance(sample)

  @sample_tolerances.get(sample) else @lab_tolerance
}

// A sample's own tolerance, or for none the lab's.
pub fn State.own_tolerance(self, sample: Text?) -> Tolerance? {
  claim result
    == if sample is some(name) { @sample_tolerances.row(name) } else { some(@lab_tolerance) }

  if sample is some(name) { @sample_tolerances.get(name) } else { some(@lab_tolerance) }
}

// Whether another file is released under this one's name, and their markers disagree.
pub spec fn State.is_disputed(self, id: Str, file: SampleFile) -> Bool {
  any other: Text {
    other != id and @files.row(other) is some(rival) and @disputes(rival, file)
  }
}

pub spec fn State.disputes(self, rival: SampleFile, file: SampleFile) -> Bool {
  rival.label is :released(name)
    and file.label.sample() == name
    and markers.expected_verdict(
      file.upload.profile,
      rival.upload.profile,
      @expected_tolerance(name),
    ) is :disagrees
}

pub State is saved_state.Stored {
  keeps_members = true
  keeps_files = true

  // This runs after every change, whichever route made it. If a rule is broken, nothing is saved.
  fn rules(before: State, after: State, edit tx: Tx) {
    // A new table won't compile until it's listed here, so that its rules aren't forgotten.
    State {
      plates: _,
      files: _,
      corrections: _,
      downloads: _,
      lab_tolerance: _,
      sample_tolerances: _,
    } = after

    // Uploads (rule 5 of NOTES.md)
    var kept = tx.keeps_rule("a plate keeps its shape", a_plate_keeps_its_shape(before, after))
    proved require kept
    kept = tx.keeps_rule(
      "an upload is never changed or removed",
      an_upload_is_never_changed_or_removed(before, after),
    )
    proved require kept
    kept = tx.keeps_rule(
      "a new file has the name that it came with",
      a_new_file_has_the_name_that_it_came_with(before, after),
    )
    proved require kept

    // Agreement (rules 1 and 2)
    kept = tx.keeps_rule(
      "released files of one sample never disagree",
      released_files_of_one_sample_never_disagree(before, after),
    )
    proved require kept
    kept = tx.keeps_rule(
      "released files still agree at a lower tolerance",
      released_files_still_agree_at_a_lower_tolerance(before, after),
    )
    proved require kept
    kept = tx.keeps_rule(
      "only a disagreement quarantines a file",
      only_a_disagreement_quarantines_a_file(before, after),
    )
    proved require kept

    // Those only read what changed. This is rule 1 for all the files.
    if not tx.skips_proof {
      proved require if before.releases_no_disputed_file() { after.releases_no_disputed_file() }
    }

    // Curators (rule 4)
    kept = tx.keeps_rule(
      "only a curator changes a label",
      only_a_curator_changes_a_label(before, after, tx),
    )
    proved require kept
    kept = tx.keeps_rule(
      "only a curator changes a tolerance",
      only_a_curator_changes_a_tolerance(before, after, tx),
    )
    proved require kept

    // Downloads (rule 6)
    kept =
      tx.keeps_rule("a download is never forgotten", a_download_is_never_forgotten(before, after))
    proved require kept

    // Corrections (rule 9)
    kept = tx.keeps_rule(
      "a label changes only as a new correction says",
      a_label_changes_only_as_a_new_correction_says(before, after),
    )
    proved require kept
    kept = tx.keeps_rule(
      "a correction changes all of its labels",
      a_correction_changes_all_of_its_labels(before, after),
    )
    proved require kept
    kept = tx.keeps_rule(
      "a correction is never changed or removed",
      a_correction_is_never_changed_or_removed(before, after),
    )
    proved require kept

    // Tolerances (rule 10)
    kept = tx.keeps_rule(
      "a tolerance changes only by a new correction",
      a_tolerance_changes_only_by_a_new_correction(before, after),
    )
    proved require kept
    kept = tx.keeps_rule(
      "a tolerance is set as recorded, and renames no file",
      a_tolerance_is_set_as_recorded_and_renames_no_file(before, after),
    )
    proved require kept
  }
}

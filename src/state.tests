// These tests break each rule in `State.rules` on purpose. The routes never do, so nothing else
// would notice if a rule were weakened or removed.

import ./plants

fn example_file(column: grid.Column, calls: Str) -> SampleFile {
  SampleFile { upload: plants.stored_upload("P1", "S1", calls, column), label: :released("S1") }
}

const example_download = Download { first_at: Moment.epoch(), last_at: Moment.epoch() }

// It renames f1 from S1 to S2.
fn example_correction() -> Correction {
  change = LabelChange { before: :released("S1"), after: :released("S2") }
  Correction {
    by: "cora",
    at: Moment.epoch(),
    reason: "typo",
    changes: Map.of_pairs([("f1", change)]),
  }
}

fn example_state() -> State {
  var state = State {}
  state.plates.insert("P1", Grid { rows: 8, columns: 12 })
  state.files.insert("f1", example_file(0, "AAAAAAAA"))
  state.downloads.insert(("f1", "S1", "rita"), example_download)
  state.corrections.insert("c0", example_correction())
  state
}

// Returns the name of the rule that this edit of the example breaks, or "" if it's allowed.
fn broken_rule(role: Role = :curator, make_edit: fn(edit State)) -> Text {
  broken_rule_from(example_state(), role, make_edit)
}

fn broken_rule_from(before: State, role: Role, make_edit: fn(edit State)) -> Text {
  var after = copy before, tx = saved_state.fake_tx("ann", Moment.epoch(), role.rank)
  make_edit(edit after)
  saved_state.run_rules(before, after, edit tx)
  if tx.broken_rule is some(failure) { "{failure.text()}" } else { "" }
}

test "a plate keeps its shape" {
  rule = "a plate keeps its shape"
  small = Grid { rows: 2, columns: 3 }
  expect broken_rule(state => state.plates.put("P2", small)) == ""
  expect broken_rule(state => state.plates.put("P1", small)) == rule
  expect broken_rule(state => state.plates.remove("P1")) == rule
}

test "an upload is never changed or removed" {
  rule = "an upload is never changed or removed"
  expect broken_rule(state => state.files.insert("f2", example_file(1, "AAAAAAAA"))) == ""
  expect broken_rule(state => state.files.remove("f1")) == rule
  expect broken_rule(state => {
    _ = state.files.update("f1", file => {
      file.upload.contents = attachments.fake_file("other reads")
    })
  }) == rule
}

test "released files of one sample never disagree" {
  rule = "released files of one sample never disagree"
  rival = example_file(1, "AAAAAAAC")
  expect broken_rule(state => state.files.insert("f2", rival)) == rule
  quarantined = SampleFile { ..rival, label: :quarantined("S1") }
  other_sample = SampleFile {
    upload: Upload { ..rival.upload, sample: "S2" },
    label: :released("S2"),
  }

  expect broken_rule(state => state.files.insert("f2", each(quarantined, other_sample))) == ""
}

test "a new file has the name that it came with" {
  file = SampleFile { ..example_file(1, "AAAAAAAA"), label: each(Label.released("S2"), :unlabeled) }
  expect broken_rule(state => state.files.insert("f2", file))
    == "a new file has the name that it came with"
}

test "only a disagreement quarantines a file" {
  rule = "only a disagreement quarantines a file"

  // These agree, share too few markers, and differ only in one that's unread.
  calls = each("AAAAAAAA", "CCCCCCC", "CCCCCCC-", "AAAAAAAAC")
  file = SampleFile { ..example_file(1, calls), label: :quarantined("S1") }
  expect broken_rule(state => state.files.insert("f2", file)) == rule
  expect broken_rule(state => {
    _ = state.files.update("f1", alone => alone.label = :quarantined("S1"))
  }) == rule
}

test "a download is never forgotten" {
  rule = "a download is never forgotten"
  expect broken_rule(state => state.downloads.put(("f1", "S1", "tom"), example_download)) == ""
  expect broken_rule(state => state.downloads.remove(("f1", "S1", "rita"))) == rule
}

fn rename(edit state: State, sample: Name, correction_id: Str) {
  _ = state.files.update("f1", file => {
    file.label = :released(sample)
    file.corrections.push(correction_id)
  })
}

fn correct(edit state: State, sample: Name) {
  rename(edit state, sample, "c1")
  state.corrections.insert("c1", example_correction())
}

test "only a curator changes a label" {
  expect broken_rule(:curator, state => correct(edit state, "S2")) == ""
  expect broken_rule(:technician, state => correct(edit state, "S2"))
    == "only a curator changes a label"
}

test "a label changes only as a new correction says" {
  rule = "a label changes only as a new correction says"
  expect broken_rule(state => rename(edit state, "S2", each("c0", "c1"))) == rule
  expect broken_rule(state => correct(edit state, "S3")) == rule
}

test "a correction changes all of its labels" {
  rule = "a correction changes all of its labels"
  expect broken_rule(state => state.corrections.insert("c1", example_correction())) == rule
}

test "a correction is never changed or removed" {
  rule = "a correction is never changed or removed"
  expect broken_rule(state => state.corrections.remove("c0")) == rule
}

test "a sample's own tolerance wins over the lab's, even if it's 0" {
  var state = State { lab_tolerance: 10 }
  state.sample_tolerances.put("NIL", 0)
  state.sample_tolerances.put("Wild", 20)
  expect ["NIL", "Wild", "Col"].map(sample => state.tolerance_of(sample)) == [0, 20, 10]
}

fn record(edit state: State, tolerance: ToleranceChange) {
  state.corrections.insert("c1", Correction { ..example_correction(), changes: Map(), tolerance })
}

// Sets a sample's tolerance or the lab's, and records that, but rechecks no file.
fn set_tolerance(edit state: State, sample: Name?, to: Tolerance) {
  record(edit state, ToleranceChange { sample, from: state.own_tolerance(sample), to })
  if sample is some(name) {
    state.sample_tolerances.put(name, to)
  } else {
    state.lab_tolerance = to
  }
}

test "released files still agree at a lower tolerance" {
  rule = "released files still agree at a lower tolerance"
  var before = State { ..example_state(), lab_tolerance: 25 }
  before.files.insert("f2", example_file(1, "AAAAAAAC"))
  sample: Name? = each(none, some("S1"))
  expect broken_rule_from(before, :curator, state => set_tolerance(edit state, sample, 13)) == ""
  expect broken_rule_from(before, :curator, state => set_tolerance(edit state, sample, 12)) == rule

  before.lab_tolerance = 12
  before.sample_tolerances.put("S1", 13)
  expect broken_rule_from(before, :curator, state => set_tolerance(edit state, none, 0)) == ""
  expect broken_rule_from(before, :curator, state => state.sample_tolerances.remove("S1")) == rule
}

test "only a curator changes a tolerance" {
  sample: Name? = each(none, some("S1"))
  expect broken_rule(:curator, state => set_tolerance(edit state, sample, 5)) == ""
  expect broken_rule(:technician, state => set_tolerance(edit state, sample, 5))
    == "only a curator changes a tolerance"
}

test "a tolerance changes only by a new correction" {
  rule = "a tolerance changes only by a new correction"
  expect broken_rule(state => state.lab_tolerance = 5) == rule
  expect broken_rule(state => {
    set_tolerance(edit state, each(none, some("S2")), 5)
    state.sample_tolerances.put("S1", 5)
  }) == rule
}

test "a tolerance is set as recorded, and renames no file" {
  rule = "a tolerance is set as recorded, and renames no file"
  expect broken_rule(state => record(edit state, ToleranceChange { sample: none, from: 0, to: 5 }))
    == rule
  expect broken_rule(state => record(edit state, ToleranceChange { sample: none, from: 5, to: 0 }))
    == rule
  expect broken_rule(state => {
    rename(edit state, "S2", "c1")
    tolerance = ToleranceChange { sample: none, from: 0, to: 0 }
    state.corrections.insert("c1", Correction { ..example_correction(), tolerance })
  }) == rule
}

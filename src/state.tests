// These tests break each rule in `State.rules` on purpose. The routes never do, so nothing else
// would notice if a rule were weakened or removed.

import ./plants

fn example_file(column: grid.Column, calls: Str) -> SampleFile {
  upload = Upload {
    contents: attachments.fake_file("reads"),
    plate: "P1",
    well: Well { row: 0, column },
    sample: "S1",
    profile: Frozen.of(plants.profile(calls)),
    by: "tom",
    at: Moment.epoch(),
  }

  SampleFile { upload, label: :released("S1") }
}

const example_download = Download { first_at: Moment.epoch(), last_at: Moment.epoch() }

fn example_state() -> State {
  var state = State {}
  state.plates.insert("P1", Grid { rows: 8, columns: 12 })
  state.files.insert("f1", example_file(0, "AAAAAAAA"))
  state.downloads.insert(("f1", "S1", "rita"), example_download)
  state
}

// Returns the name of the rule that this edit of the example breaks, or "" if it's allowed.
fn broken_rule(make_edit: fn(edit State)) -> Text {
  before = example_state()
  var after = copy before, tx = saved_state.fake_tx("ann", Moment.epoch())
  make_edit(edit after)
  saved_state.run_rules(before, after, edit tx)
  if tx.broken_rule is some(failure) { "{failure.text()}" } else { "" }
}

test "a plate keeps its shape" {
  rule = "a plate keeps its shape"
  small = Grid { rows: 2, columns: 3 }
  expect broken_rule(state => state.plates.put("P2", small)) == ""
  expect broken_rule(state => state.plates.put("P1", small)) == rule
  expect broken_rule(state => state.plates.remove("P1")) == rule
}

test "an upload is never changed or removed" {
  rule = "an upload is never changed or removed"
  expect broken_rule(state => state.files.insert("f2", example_file(1, "AAAAAAAA"))) == ""
  expect broken_rule(state => state.files.remove("f1")) == rule
  expect broken_rule(state => {
    _ = state.files.update("f1", file => {
      file.upload.contents = attachments.fake_file("other reads")
    })
  }) == rule
}

test "released files of one sample never disagree" {
  rule = "released files of one sample never disagree"
  rival = example_file(1, "AAAAAAAC")
  expect broken_rule(state => state.files.insert("f2", rival)) == rule
  label: Label = each(Label.quarantined("S1"), Label.released("S2"))
  expect broken_rule(state => state.files.insert("f2", SampleFile { ..rival, label })) == ""
}

test "a download is never forgotten" {
  rule = "a download is never forgotten"
  expect broken_rule(state => state.downloads.put(("f1", "S1", "tom"), example_download)) == ""
  expect broken_rule(state => state.downloads.remove(("f1", "S1", "rita"))) == rule
}

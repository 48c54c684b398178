// Lists the labeled files on either side of quarantine, and moves one across under the same name.
import ./names { Name }
import ./state { Label, LabelChange, SampleFile, State }

pub type Side = released | quarantined

spec fn label_on(side: Side, sample: Name) -> Label {
  match side {
    :released => :released(sample)
    :quarantined => :quarantined(sample)
  }
}

// Whether the file is on that side, under one of those names.
pub spec fn is_on(state: State, id: Text, side: Side, samples: Set<Name>) -> Bool {
  state.files.row(id) is some(file)
    and file.label is :released(sample) | :quarantined(sample)
    and file.label == label_on(side, sample)
    and samples.has(sample)
}

// The ids of the samples' files on that side, oldest first.
pub fn files_on(state: State, side: Side, samples: Set<Name>) -> List<Text> {
  claim every id: Text { result.has(id) == is_on(state, id, side, samples) }
  claim every j in 0..result.size {
    every i in 0..j { result[i] < result[j] }
  }

  var ids = Set<Text>()
  for sample in samples {
    invariant every id: Text {
      ids.has(id)
        == (is_on(state, id, side, samples)
          and state.files.row(id)?.label is some(:released(name) | :quarantined(name))
          and not _rest.has(name))
    }

    ids.extend(files_of_sample(state, side, sample))
  }

  ids.keys().sorted()
}

fn files_of_sample(state: State, side: Side, sample: Name) -> List<Text> {
  claim every id: Text {
    result.has(id) == (state.files.row(id)?.label == label_on(side, sample))
  }

  match side {
    :released => state.files.all_with_key(it => it.released_as, sample).keys()
    :quarantined => state.files
      .all_with_key(it => it.sample, sample)
      .keys()
      .filter(id => state.files.read(id, file => file.label is :quarantined(_)) == true)
  }
}

// Whether the file went to that side from the other under the same name, as `changes` says, and has
// the correction in its history.
pub spec fn is_moved_to(
  side: Side,
  id: Text,
  before: State,
  after: State,
  correction_id: Str,
  changes: Map<Text, LabelChange>,
) -> Bool {
  before.files.row(id) is some(was)
    and after.files.row(id) is some(file)
    and changes.get(id) is some(change)
    and change.before == was.label
    and change.after == file.label
    and file.corrections == was.corrections + [correction_id]
    and identical(file.upload, was.upload)
    and match side {
      :released => was.label is :quarantined(sample) and file.label == :released(sample)
      :quarantined => was.label is :released(sample) and file.label == :quarantined(sample)
    }
}

// Saves the file with that label and the correction in its history, and adds it to `changes`.
pub fn move_file(
  edit state: State,
  id: Text,
  take file: SampleFile,
  label: Label,
  correction_id: Str,
  edit changes: Map<Text, LabelChange>,
) {
  changes[id] = LabelChange { before: file.label, after: label }
  file.label = label
  file.corrections.push(correction_id)
  state.files.put(id, file)
}

// Gathers the files that a mistake on one plate is judged by.
import ./explaining { Entry, Sheet, Witness }
import ./state { SampleFile, State }

// Whether the sheet has the plate's shape, its labeled files, and all the evidence on their names.
pub spec fn describes(sheet: Sheet, state: State, plate: Str) -> Bool {
  sheet.plate == plate
    and state.plates.row(plate) == sheet.shape
    and has_true_entries(sheet, state, plate)
    and every id: Text {
      if state.files.row(id) is some(file) and file.upload.plate == plate {
        file.label is :unlabeled or sheet.entries.has(file.upload.well)
      }
    }
}

spec fn has_true_entries(sheet: Sheet, state: State, plate: Str) -> Bool {
  every well, entry in sheet.entries {
    state.files.row(entry.file) is some(file)
      and file.upload.plate == plate
      and file.upload.well == well
      and file.label.sample() == entry.sample
      and file.upload.profile == entry.profile
      and sheet.witnesses.get(entry.sample) is some(witnesses)
      and are_witnesses(witnesses, state, entry.sample, plate)
  }
}

// Whether those are the sample's released files, and no others, and each has its tolerance.
spec fn are_witnesses(witnesses: [Witness], state: State, sample: Str, plate: Str) -> Bool {
  (every witness in witnesses {
    witness.tolerance == state.expected_tolerance(sample) and any id: Text {
      state.files.row(id) is some(file) and stands_for(witness, file, sample, plate)
    }
  })
    and every id: Text {
      if state.files.row(id) is some(file) and file.label is :released(name) and name == sample {
        witnesses.any(witness => stands_for(witness, file, sample, plate))
      }
    }
}

spec fn stands_for(witness: Witness, file: SampleFile, sample: Str, plate: Str) -> Bool {
  file.label is :released(name)
    and name == sample
    and witness.profile == file.upload.profile
    and if file.upload.plate == plate {
      witness.well == file.upload.well
    } else {
      witness.well is none
    }
}

pub fn sheet_of(state: State, plate: Str) -> Sheet {
  claim describes(result, state, plate)

  shape = state.plates.get(plate) else panic("a file's plate is never removed")
  var sheet = Sheet { plate, shape, entries: Map(), witnesses: Map() }
  for row in state.files.all_with_key(it => it.plate, plate) {
    invariant sheet.plate == plate
      and sheet.shape == shape
      and has_true_entries(sheet, state, plate)
    invariant every sample, witnesses in sheet.witnesses {
      are_witnesses(witnesses, state, sample, plate)
    }

    invariant every id: Text {
      if state.files.row(id) is some(file) and file.upload.plate == plate {
        _rest.rows_left().has(id) or file.label is :unlabeled or sheet.entries.has(file.upload.well)
      }
    }

    file = row.value()
    sample = file.label.sample() else continue
    sheet.entries[file.upload.well] = Entry {
      file: row.key(),
      sample,
      profile: file.upload.profile,
    }

    if not sheet.witnesses.has(sample) {
      sheet.witnesses[sample] = witnesses_of(state, sample, plate)
    }
  }

  sheet
}

fn witnesses_of(state: State, sample: Str, plate: Str) -> List<Witness> {
  claim are_witnesses(result, state, sample, plate)

  tolerance = state.tolerance_of(sample)
  state.files.all_with_key(it => it.released_as, sample).values().map(file => Witness {
    well: if file.upload.plate == plate { some(file.upload.well) } else { none },
    profile: file.upload.profile,
    tolerance,
  })
}

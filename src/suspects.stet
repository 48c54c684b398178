// Finds the explanations of a quarantined file, on its own plate and on its rival's.
import error
import ./explaining { Explanation, Sheet }
import ./grid { Well }
import ./labels
import ./sheets
import ./state { State }

spec fn is_suspect(state: State, id: Str, suspect: Str) -> Bool {
  state.files.row(id) is some(file)
    and (suspect == id or (state.files.row(suspect) is some(rival) and state.disputes(rival, file)))
}

// Either side of a disagreement may be the wrong one, so these are a quarantined file and the
// released one that it's compared with. A file that isn't quarantined has nothing to explain.
pub fn suspects_for(state: State, id: Str) -> List<Text> {
  claim if succeeds { result.all(suspect => is_suspect(state, id, suspect)) }

  file = error.found(state.files.get(id))
  :quarantined(sample) = file.label else return []
  (rival, _) =
    labels.find_witness(state, id, file.upload.profile, sample, :disagrees) else return [id]

  [id, rival]
}

pub fn case_of(state: State, suspect: Str) -> (Sheet, Well) {
  claim state.files.row(suspect) is some(file)
    and result.1 == file.upload.well
    and sheets.describes(result.0, state, file.upload.plate)

  file = state.files.get(suspect) else panic("a suspect is a stored file")
  (sheets.sheet_of(state, file.upload.plate), file.upload.well)
}

// Whether the stored files bear it out, and it renames the file `id` or one that it disagrees with.
pub spec fn explains(explanation: Explanation, state: State, id: Str) -> Bool {
  any suspect: Text {
    is_suspect(state, id, suspect) and state.files.row(suspect) is some(file) and any sheet: Sheet {
      sheets.describes(sheet, state, file.upload.plate)
        and sheet.is_sound(explanation, file.upload.well)
    }
  }
}

pub fn explanations_for(state: State, id: Str) -> List<Explanation> {
  claim if succeeds { result.all(explanation => explains(explanation, state, id)) }

  var found = List<Explanation>()
  for suspect in suspects_for(state, id) {
    (sheet, well) = case_of(state, suspect)
    found.append(sheet.explanations(well))
  }

  found
}

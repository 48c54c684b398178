// The routes that suggest the mistake behind a quarantined file, and approve a suggestion.
// Suggestions aren't stored, so each is worked out from the files as they are now.
import codec
import error
import json { Json }
import sha256
import server/http { Request, Response }
import server/verbs { Verbs }
import ./access { Curator, Technician }
import ./corrections
import ./explaining { Explanation, Finding, Move, Sheet }
import ./grid { Well }
import ./labels
import ./mistakes { Mistake }
import ./opposing
import ./relabeling { Relabel }
import ./sheets
import ./state { database, Reason, State }

pub fn add_routes(edit router: http.Router<Text>) {
  router.read("GET /files/:id/suggestions", list)
  router.with(http.Options { cpu: corrections.max_cpu }, group => {
    group.write("POST /files/:id/suggestions/:suggestion/approve", approve)
  })
}

data ChangeView { file: Text, well: Text, from: Text, to: Text?, finding: Finding }
ChangeView is Json { writes_null = true }

data Suggestion {
  id: Text,
  kind: Text,
  plate: Text,
  summary: Text,
  confirmed: Int,
  contradicted: Int,
  tied: Bool,
  opposed: Int,
  changes: List<ChangeView>,
}

data Suggestions is Json { suggestions: List<Suggestion> }

spec fn Suggestion.margin(self) -> Int { @confirmed - @contradicted }

fn reply_for(state: State, explanations: [Explanation]) -> Suggestions {
  claim result.suggestions.size == explanations.size
  claim every at, suggestion in result.suggestions {
    suggestion.tied == any other_at, other in result.suggestions {
      other_at != at and other.margin() == suggestion.margin()
    }
  }

  claim any opposing.gather(_, _) returned quarantined {
    opposing.is_complete(quarantined, state, explanations)
      and every at, suggestion in result.suggestions {
        suggestion.opposed
          == quarantined.count(file => opposing.opposes(state, file.id, explanations[at]))
      }
  }

  margins = explanations.map(explanation => explanation.margin())
  quarantined = opposing.gather(state, explanations)
  var suggestions = List<Suggestion>()
  for at, explanation in explanations {
    invariant suggestions.size == at
    invariant every i in 0..at {
      suggestions[i].margin() == margins[i]
        and suggestions[i].tied == is_repeated(margins, i)
        and suggestions[i].opposed
          == quarantined.count(file => opposing.opposes(state, file.id, explanations[i]))
    }

    suggestions.push(Suggestion {
      id: id_of(explanation),
      kind: kind_of(explanation.mistake),
      plate: explanation.plate,
      summary: summary_of(explanation.mistake),
      confirmed: explanation.count(:confirmed),
      contradicted: explanation.count(:contradicted),
      tied: is_repeated(margins, at),
      opposed: opposing.count(state, quarantined, explanation),
      changes: changes_of(explanation),
    })
  }

  Suggestions { suggestions }
}

fn is_repeated(margins: [Int], at: Size) -> Bool {
  proved require at < margins.size
  claim result == any other in 0..margins.size { other != at and margins[other] == margins[at] }

  margins[..at].has(margins[at]) or margins[at + 1..].has(margins[at])
}

fn changes_of(explanation: Explanation) -> List<ChangeView> {
  explanation.moves.map(move => ChangeView {
    file: move.file,
    well: move.well.name(),
    from: move.from,
    to: move.to,
    finding: move.finding,
  })
}

// A suggestion's id is its mistake's code and a hash of its changes. So an approval only goes
// through while the changes are exactly those that the curator saw.
fn id_of(explanation: Explanation) -> Text {
  digest = codec.hex(sha256.sha256(json.encode(changes_of(explanation)))[..16])
  "{code_of(explanation.mistake)}.{digest}"
}

fn kind_of(mistake: Mistake) -> Text {
  match mistake {
    :pair_swap(_, _) => "pair_swap"
    :shifted_row(_, _) => "shifted_row"
    :rotated_plate(_) => "rotated_plate"
  }
}

fn code_of(mistake: Mistake) -> Text {
  match mistake {
    :pair_swap(a, b) => "swap-{a.name()}-{b.name()}"
    :shifted_row(row, offset) => "shift-{grid.row_name(row)}-{side_of(offset)}-{offset.abs()}"
    :rotated_plate(turn) => "turn-{turn.degrees}"
  }
}

fn summary_of(mistake: Mistake) -> Text {
  match mistake {
    :pair_swap(a, b) => "The samples in {a.name()} and {b.name()} were swapped."
    :shifted_row(row, offset) => {
      distance = offset.abs().with_noun("well", "wells")
      "The samples in row {grid.row_name(row)} were shifted {distance} to the {side_of(offset)}."
    }
    :rotated_plate(turn) => "The plate was rotated {turn.degrees} degrees clockwise."
  }
}

fn side_of(offset: Int) -> Str {
  if offset > 0 { "right" } else { "left" }
}

spec fn is_suspect(state: State, id: Str, suspect: Str) -> Bool {
  state.files.row(id) is some(file)
    and (suspect == id or (state.files.row(suspect) is some(rival) and state.disputes(rival, file)))
}

// Either side of a disagreement may be the wrong one, so these are a quarantined file and the
// released one that it's compared with. A file that isn't quarantined has nothing to explain.
fn suspects_for(state: State, id: Str) -> List<Text> {
  claim if succeeds { result.all(suspect => is_suspect(state, id, suspect)) }

  file = error.found(state.files.get(id))
  :quarantined(sample) = file.label else return []
  (rival, _) =
    labels.find_witness(state, id, file.upload.profile, sample, :disagrees) else return [id]

  [id, rival]
}

fn case_of(state: State, suspect: Str) -> (Sheet, Well) {
  claim state.files.row(suspect) is some(file)
    and result.1 == file.upload.well
    and sheets.describes(result.0, state, file.upload.plate)

  file = state.files.get(suspect) else panic("a suspect is a stored file")
  (sheets.sheet_of(state, file.upload.plate), file.upload.well)
}

// Whether the stored files bear it out, and it renames the file `id` or one that it disagrees with.
spec fn explains(explanation: Explanation, state: State, id: Str) -> Bool {
  any suspect: Text {
    is_suspect(state, id, suspect) and state.files.row(suspect) is some(file) and any sheet: Sheet {
      sheets.describes(sheet, state, file.upload.plate)
        and sheet.is_sound(explanation, file.upload.well)
    }
  }
}

fn explanations_for(state: State, id: Str) -> List<Explanation> {
  claim if succeeds { result.all(explanation => explains(explanation, state, id)) }

  var found = List<Explanation>()
  for suspect in suspects_for(state, id) {
    (sheet, well) = case_of(state, suspect)
    found.append(sheet.explanations(well))
  }

  found
}

fn list(_: Technician, request: Request, id: Str) -> Suggestions {
  claim before explaining.ranked(explanations) {
    any explanations_for(_, asked) returned found { asked == id and identical(found, explanations) }
  }

  database.read(request, state => reply_for(state, explaining.ranked(explanations_for(state, id))))
}

fn approve(curator: Curator, request: Request, id: Str, suggestion: Str) -> Response {
  database.write(request, curator.caller, (state, tx) => {
    claim before corrections.save(_, _, _, decision) {
      any current_explanation(_, asked, named) returned some(approved) {
        asked == id
          and named == suggestion
          and decision is :relabel(relabels)
          and are_moves(relabels, approved.moves)
      }
    }

    explanation = current_explanation(state, id, suggestion)
      else fail error.conflict("That isn't one of this file's suggestions now.", code: "stale")

    reason = Reason.of(summary_of(explanation.mistake)) else panic("a summary is one sentence")
    corrections.save(edit state, edit tx, reason, :relabel(relabels_for(explanation.moves)))
  })
}

spec fn is_move(relabel: Relabel, move: Move) -> Bool {
  relabel.file == move.file and relabel.from == move.from and relabel.to == move.to
}

// Whether the relabels are all of the moves, and nothing else.
spec fn are_moves(relabels: [Relabel], moves: [Move]) -> Bool {
  moves.all(move => relabels.any(relabel => is_move(relabel, move)))
    and relabels.all(relabel => moves.any(move => is_move(relabel, move)))
}

// Confirmed names go on first, so that a less certain file can't push one into quarantine.
fn relabels_for(moves: [Move]) -> List<Relabel> {
  claim are_moves(result, moves)

  moves
    .sorted_by(move => move.finding is not :confirmed)
    .map(move => Relabel { file: move.file, from: move.from, to: move.to })
}

fn current_explanation(state: State, id: Str, suggestion: Str) -> Explanation? {
  claim if succeeds and result is some(explanation) {
    explains(explanation, state, id) and id_of(explanation) == suggestion
  }

  (code, _) = suggestion.cut('.')
  for suspect in suspects_for(state, id) {
    (sheet, well) = case_of(state, suspect)
    candidates = mistakes.candidates(sheet.shape, well, sheet.entries.keys())
    named = candidates.first_where(mistake => code_of(mistake) == code) else continue
    explanation = sheet.explain(named, well) else continue
    if id_of(explanation) == suggestion { return explanation }
  }

  none
}

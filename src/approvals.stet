// The route by which a curator approves a suggestion, which is then saved as a correction.
import error
import server/http { Request, Response }
import server/verbs { Verbs }
import ./access { Curator }
import ./corrections
import ./explaining { Explanation, Move }
import ./mistakes
import ./relabeling { Relabel }
import ./state { database, Reason, State }
import ./suggestions { code_of, id_of, summary_of }
import ./suspects

pub fn add_routes(edit router: http.Router<Text>) {
  router.with(http.Options { cpu: corrections.max_cpu }, group => {
    group.write("POST /files/:id/suggestions/:suggestion/approve", approve)
  })
}

fn approve(curator: Curator, request: Request, id: Str, suggestion: Str) -> Response {
  database.write(request, curator.caller, (state, tx) => {
    claim before corrections.save(_, _, _, decision) {
      any current_explanation(_, asked, named) returned some(approved) {
        asked == id
          and named == suggestion
          and decision is :relabel(relabels)
          and are_moves(relabels, approved.moves)
      }
    }

    explanation = current_explanation(state, id, suggestion)
      else fail error.conflict("That isn't one of this file's suggestions now.", code: "stale")

    reason = Reason.of(summary_of(explanation.mistake)) else panic("a summary is one sentence")
    corrections.save(edit state, edit tx, reason, :relabel(relabels_for(explanation.moves)))
  })
}

spec fn is_move(relabel: Relabel, move: Move) -> Bool {
  relabel.file == move.file and relabel.from == move.from and relabel.to == move.to
}

// Whether the relabels are all of the moves, and nothing else.
spec fn are_moves(relabels: [Relabel], moves: [Move]) -> Bool {
  moves.all(move => relabels.any(relabel => is_move(relabel, move)))
    and relabels.all(relabel => moves.any(move => is_move(relabel, move)))
}

// Confirmed names go on first, so that a less certain file can't push one into quarantine.
fn relabels_for(moves: [Move]) -> List<Relabel> {
  claim are_moves(result, moves)

  moves
    .sorted_by(move => move.finding is not :confirmed)
    .map(move => Relabel { file: move.file, from: move.from, to: move.to })
}

fn current_explanation(state: State, id: Str, suggestion: Str) -> Explanation? {
  claim if succeeds and result is some(explanation) {
    suspects.explains(explanation, state, id) and id_of(explanation) == suggestion
  }

  (code, _) = suggestion.cut('.')
  for suspect in suspects.suspects_for(state, id) {
    (sheet, well) = suspects.case_of(state, suspect)
    candidates = mistakes.candidates(sheet.shape, well, sheet.entries.keys())
    named = candidates.first_where(mistake => code_of(mistake) == code) else continue
    explanation = sheet.explain(named, well) else continue
    if id_of(explanation) == suggestion { return explanation }
  }

  none
}

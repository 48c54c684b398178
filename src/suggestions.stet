// The route that suggests the mistake behind a quarantined file, and the words of its reply.
// Suggestions aren't stored, so each is worked out from the files as they are now.
import codec
import json { Json }
import sha256
import server/http { Request }
import server/verbs { Verbs }
import ./access { Technician }
import ./explaining { Explanation, Finding }
import ./grid
import ./mistakes { Mistake }
import ./opposing
import ./state { database, State }
import ./suspects { explanations_for }

pub fn add_routes(edit router: http.Router<Text>) {
  router.read("GET /files/:id/suggestions", list)
}

data ChangeView { file: Text, well: Text, from: Text, to: Text?, finding: Finding }
ChangeView is Json { writes_null = true }

data Suggestion {
  id: Text,
  kind: Text,
  plate: Text,
  summary: Text,
  confirmed: Int,
  contradicted: Int,
  tied: Bool,
  opposed: Int,
  changes: List<ChangeView>,
}

data Suggestions is Json { suggestions: List<Suggestion> }

spec fn Suggestion.margin(self) -> Int { @confirmed - @contradicted }

fn reply_for(state: State, explanations: [Explanation]) -> Suggestions {
  claim result.suggestions.size == explanations.size
  claim every at, suggestion in result.suggestions {
    suggestion.tied == any other_at, other in result.suggestions {
      other_at != at and other.margin() == suggestion.margin()
    }
  }

  claim any opposing.gather(_, _) returned quarantined {
    opposing.is_complete(quarantined, state, explanations)
      and every at, suggestion in result.suggestions {
        suggestion.opposed
          == quarantined.count(file => opposing.opposes(state, file.id, explanations[at]))
      }
  }

  margins = explanations.map(explanation => explanation.margin())
  quarantined = opposing.gather(state, explanations)
  var suggestions = List<Suggestion>()
  for at, explanation in explanations {
    invariant suggestions.size == at
    invariant every i in 0..at {
      suggestions[i].margin() == margins[i]
        and suggestions[i].tied == is_repeated(margins, i)
        and suggestions[i].opposed
          == quarantined.count(file => opposing.opposes(state, file.id, explanations[i]))
    }

    suggestions.push(Suggestion {
      id: id_of(explanation),
      kind: kind_of(explanation.mistake),
      plate: explanation.plate,
      summary: summary_of(explanation.mistake),
      confirmed: explanation.count(:confirmed),
      contradicted: explanation.count(:contradicted),
      tied: is_repeated(margins, at),
      opposed: opposing.count(state, quarantined, explanation),
      changes: changes_of(explanation),
    })
  }

  Suggestions { suggestions }
}

fn is_repeated(margins: [Int], at: Size) -> Bool {
  proved require at < margins.size
  claim result == any other in 0..margins.size { other != at and margins[other] == margins[at] }

  margins[..at].has(margins[at]) or margins[at + 1..].has(margins[at])
}

fn changes_of(explanation: Explanation) -> List<ChangeView> {
  explanation.moves.map(move => ChangeView {
    file: move.file,
    well: move.well.name(),
    from: move.from,
    to: move.to,
    finding: move.finding,
  })
}

// A suggestion's id is its mistake's code and a hash of its changes. So an approval only goes
// through while the changes are exactly those that the curator saw.
pub fn id_of(explanation: Explanation) -> Text {
  digest = codec.hex(sha256.sha256(json.encode(changes_of(explanation)))[..16])
  "{code_of(explanation.mistake)}.{digest}"
}

fn kind_of(mistake: Mistake) -> Text {
  match mistake {
    :pair_swap(_, _) => "pair_swap"
    :shifted_row(_, _) => "shifted_row"
    :rotated_plate(_) => "rotated_plate"
  }
}

pub fn code_of(mistake: Mistake) -> Text {
  match mistake {
    :pair_swap(a, b) => "swap-{a.name()}-{b.name()}"
    :shifted_row(row, offset) => "shift-{grid.row_name(row)}-{side_of(offset)}-{offset.abs()}"
    :rotated_plate(turn) => "turn-{turn.degrees}"
  }
}

pub fn summary_of(mistake: Mistake) -> Text {
  match mistake {
    :pair_swap(a, b) => "The samples in {a.name()} and {b.name()} were swapped."
    :shifted_row(row, offset) => {
      distance = offset.abs().with_noun("well", "wells")
      "The samples in row {grid.row_name(row)} were shifted {distance} to the {side_of(offset)}."
    }
    :rotated_plate(turn) => "The plate was rotated {turn.degrees} degrees clockwise."
  }
}

fn side_of(offset: Int) -> Str {
  if offset > 0 { "right" } else { "left" }
}

fn list(_: Technician, request: Request, id: Str) -> Suggestions {
  claim before explaining.ranked(explanations) {
    any explanations_for(_, asked) returned found { asked == id and identical(found, explanations) }
  }

  database.read(request, state => reply_for(state, explaining.ranked(explanations_for(state, id))))
}

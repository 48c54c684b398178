// The route that shows which other samples a file's markers match.
import json { Json }
import server/http { Request, SignedIn }
import server/verbs { Verbs }
import ./access
import ./labels { Status }
import ./markers { Comparison }
import ./state { database, SampleFile, State }

const max_listed = 20

pub fn add_routes(edit router: http.Router<Text>) { router.read("GET /files/:id/matches", list) }

data Match { file: Text, shared: Size, differing: Size } where shared > 0

// The ratios are cross-multiplied, so that nothing is rounded. Ids sort in the order of uploads.
fn Match.outranks(self, other: Match) -> Bool {
  claim result == is_closer(self, other)

  mine = i128(@differing) * other.shared
  theirs = i128(other.differing) * @shared
  if mine != theirs { return mine < theirs }
  if @shared != other.shared { return @shared > other.shared }
  @file < other.file
}

spec fn is_closer(a: Match, b: Match) -> Bool {
  a.differing * b.shared < b.differing * a.shared
    or (a.differing * b.shared == b.differing * a.shared
      and (a.shared > b.shared or (a.shared == b.shared and a.file < b.file)))
}

// Whether `other` is a match for `asked`, and a caller in that role may see it.
spec fn is_match(state: State, role: Int, asked: SampleFile, other: SampleFile) -> Bool {
  other.label is :released(name) | :quarantined(name)
    and asked.label.sample() != name
    and access.may_see(role, other)
    and markers.expected_verdict(
      asked.upload.profile,
      other.upload.profile,
      state.expected_tolerance(name),
    ) is :agrees
}

spec fn are_counts(shared: Int, differing: Int, asked: SampleFile, other: SampleFile) -> Bool {
  shared == markers.shared_count(asked.upload.profile.calls, other.upload.profile.calls)
    and differing == markers.differing_count(asked.upload.profile.calls, other.upload.profile.calls)
}

fn compare_if_match(state: State, role: Int, asked: SampleFile, other: SampleFile) -> Comparison? {
  claim (result is not none) == is_match(state, role, asked, other)
  claim if result is some(found) { are_counts(found.shared, found.differing, asked, other) }

  sample = try other.label.sample()
  if asked.label.sample() == sample or not access.may_see(role, other) { return none }
  comparison = markers.compare(asked.upload.profile, other.upload.profile)
  if comparison.verdict(state.tolerance_of(sample)) is :agrees { comparison } else { none }
}

// Whether `found` has each match once, and nothing else.
spec fn are_matches(found: [Match], state: State, role: Int, asked: SampleFile) -> Bool {
  (every one in found {
    state.files.row(one.file) is some(other)
      and is_match(state, role, asked, other)
      and are_counts(one.shared, one.differing, asked, other)
  })
    and (every id: Text {
      if state.files.row(id) is some(other) and is_match(state, role, asked, other) {
        found.any(one => one.file == id)
      }
    })
    and every j in 0..found.size {
      every i in 0..j { found[i].file != found[j].file }
    }
}

fn find_matches(state: State, role: Int, asked: SampleFile) -> List<Match> {
  claim are_matches(result, state, role, asked)

  var found = List<Match>()
  for row in state.files.all() {
    comparison = row.read(other => compare_if_match(state, role, asked, other)) else continue
    found.push(Match {
      file: row.key(),
      shared: comparison.shared,
      differing: comparison.differing,
    })
  }

  found
}

fn ranked_matches(state: State, role: Int, asked: SampleFile) -> List<Match> {
  claim are_matches(result, state, role, asked)
  claim every j in 0..result.size {
    every i in 0..j { not is_closer(result[j], result[i]) }
  }

  var found = find_matches(state, role, asked)
  found.sort_with((a, b) => a.outranks(b))
  found
}

data MatchView {
  file: Text,
  sample: Text,
  status: Status,
  plate: Text,
  well: Text,
  shared: Int,
  differing: Int,
}

spec fn shows(view: MatchView, state: State, found: Match) -> Bool {
  (view.file, view.shared, view.differing) == (found.file, found.shared, found.differing)
    and state.files.row(view.file) is some(file)
    and file.label.sample() == view.sample
    and view.plate == file.upload.plate
    and view.well == file.upload.well.name()
}

fn view_of(state: State, found: Match) -> MatchView {
  claim shows(result, state, found)
  claim state.files.row(found.file) is some(file)
    and result.status == labels.standing(state, found.file, file).status

  file = state.files.get(found.file) else panic("a match is a stored file")
  MatchView {
    file: found.file,
    sample: file.label.sample() else panic("a match has a label"),
    status: labels.standing(state, found.file, file).status,
    plate: file.upload.plate,
    well: file.upload.well.name(),
    shared: found.shared,
    differing: found.differing,
  }
}

data Matches is Json { total: Int, matches: List<MatchView> }

fn matches_for(state: State, role: Int, id: Str) -> Matches {
  claim succeeds == (state.files.row(id) is some(asked) and access.may_see(role, asked))
  claim if succeeds {
    any ranked_matches(_, _, asked) returned found {
      identical(state.files.row(id), some(asked))
        and are_matches(found, state, role, asked)
        and result.total == found.size
        and result.matches.size == min(found.size, 20)
        and every at, view in result.matches { shows(view, state, found[at]) }
    }
  }

  // Nobody is led back to the file that they asked about, and no researcher to a hidden one.
  claim if succeeds {
    every view in result.matches {
      view.file != id
        and state.files.row(view.file) is some(file)
        and access.is_fit_to_show(role, file)
    }
  }

  found = ranked_matches(state, role, access.visible_file(state, role, id))
  Matches {
    total: found.size,
    matches: found.first_items(max_listed).map(it => view_of(state, it)),
  }
}

fn list(caller: SignedIn<Text>, request: Request, id: Str) -> Matches {
  claim before matches_for(_, role, asked) { role == caller.role and asked == id }

  database.read(request, state => matches_for(state, caller.role, id))
}

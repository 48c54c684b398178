// The route that shows which other samples a file's markers match.
import json { Json }
import server/http { Request, SignedIn }
import server/verbs { Verbs }
import ./access
import ./labels { Status }
import ./markers { Comparison }
import ./state { database, SampleFile, State }

const max_listed = 20

pub fn add_routes(edit router: http.Router<Text>) { router.read("GET /files/:id/matches", list) }

data Match { file: Text, shared: Size, differing: Size }

// The ratios are cross-multiplied, so that nothing is rounded. Ids sort in the order of uploads.
fn Match.outranks(self, other: Match) -> Bool {
  mine = i128(@differing) * other.shared
  theirs = i128(other.differing) * @shared
  if mine != theirs { return mine < theirs }
  if @shared != other.shared { return @shared > other.shared }
  @file < other.file
}

// Returns none unless `other` is a match for `asked`, and a caller of that rank may see it.
fn compare_if_match(state: State, rank: Int, asked: SampleFile, other: SampleFile) -> Comparison? {
  sample = try other.label.sample()
  if asked.label.sample() == sample or not access.may_see(rank, other) { return none }
  comparison = markers.compare(asked.upload.profile, other.upload.profile)
  if comparison.verdict(state.tolerance_of(sample)) is :agrees { comparison } else { none }
}

fn find_matches(state: State, rank: Int, asked: SampleFile) -> List<Match> {
  var found = List<Match>()
  for row in state.files.all() {
    comparison = row.read(other => compare_if_match(state, rank, asked, other)) else continue
    found.push(Match {
      file: row.key(),
      shared: comparison.shared,
      differing: comparison.differing,
    })
  }

  found
}

data MatchView {
  file: Text,
  sample: Text,
  status: Status,
  plate: Text,
  well: Text,
  shared: Int,
  differing: Int,
}

fn view_of(state: State, found: Match) -> MatchView {
  file = state.files.get(found.file) else panic("a match is a stored file")
  MatchView {
    file: found.file,
    sample: file.label.sample() else panic("a match has a label"),
    status: labels.standing(state, found.file, file).status,
    plate: file.upload.plate,
    well: file.upload.well.name(),
    shared: found.shared,
    differing: found.differing,
  }
}

data Matches is Json { total: Int, matches: List<MatchView> }

fn matches_for(state: State, rank: Int, id: Str) -> Matches {
  var found = find_matches(state, rank, access.visible_file(state, rank, id))
  found.sort_with((a, b) => a.outranks(b))
  Matches {
    total: found.size,
    matches: found.first_items(max_listed).map(it => view_of(state, it)),
  }
}

fn list(caller: SignedIn<Text>, request: Request, id: Str) -> Matches {
  database.read(request, state => matches_for(state, caller.role, id))
}

// Who may do what. Everyone with an account works in the same lab, so only their role matters.
import error
import server/http
import server/saved_state { Tx }
import server/verbs
import ./roles { Role }
import ./state { SampleFile, State }

// A type can only name a plain number, so these repeat the ranks in roles.stet.
const technician_rank = 1
const curator_rank = 2
expect technician_rank == Role.technician.rank and curator_rank == Role.curator.rank

// A handler that takes one of these refuses every lower role with 403.
pub type Technician = verbs.HasRole<Text, technician_rank>
pub type Curator = verbs.HasRole<Text, curator_rank>
pub type Admin = http.Staff<Text>

// For a change that relabels, whichever route it comes from.
pub fn check_is_curator(tx: Tx) {
  if tx.role < Role.curator.rank { fail error.forbidden() }
}

pub fn may_see(rank: Int, file: SampleFile) -> Bool {
  file.label is :released(_) or rank >= Role.technician.rank
}

// A file that the caller may not see gets 404, as if it didn't exist.
pub fn visible_file(state: State, rank: Int, id: Str) -> SampleFile {
  claim if succeeds and rank == Role.researcher.rank { result.label is :released(_) }

  file = error.found(state.files.get(id))
  if not may_see(rank, file) { fail error.not_found() }
  file
}

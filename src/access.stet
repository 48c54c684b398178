// Who may do what. Everyone with an account works in the same lab, so only their role matters.
import error
import server/http
import server/members
import server/saved_state { Tx }
import server/verbs
import ./roles { Role }
import ./state { SampleFile, State }

// A type can only name a plain number, so these repeat the ranks in roles.stet.
const technician_rank = 1
const curator_rank = 2
expect technician_rank == Role.technician.rank and curator_rank == Role.curator.rank

// A handler that takes one of these refuses every lower role with 403.
pub type Technician = verbs.HasRole<Text, technician_rank>
pub type Curator = verbs.HasRole<Text, curator_rank>
pub type Admin = http.Staff<Text>

// For a change that relabels, whichever route it comes from.
pub fn check_is_curator(tx: Tx) {
  if tx.role < Role.curator.rank { fail error.forbidden() }
}

// Lets an admin change any account but their own, which the library only allows for lower roles.
// Their account is read inside the change, and they can't change it, so an admin is always left.
pub fn permission_over(tx: Tx, id: Str) -> members.Permission {
  claim succeeds
    == (id != tx.user_id
      and tx.members.get(tx.user_id) is some(caller)
      and caller.role >= Role.admin.rank
      and not caller.disabled)

  caller = tx.members.get(tx.user_id) else fail error.forbidden()
  if caller.role < Role.admin.rank or caller.disabled { fail error.forbidden() }
  if id == tx.user_id { fail error.new(403, code: "outranked") }
  members.allowed_by_app()
}

// Rule 3 of NOTES.md, for the claims on the routes that describe or send a file.
pub spec fn is_fit_to_show(rank: Int, file: SampleFile) -> Bool {
  rank != Role.researcher.rank or file.label is :released(_)
}

pub fn may_see(rank: Int, file: SampleFile) -> Bool {
  claim if rank >= 0 { result == is_fit_to_show(rank, file) }

  file.label is :released(_) or rank >= Role.technician.rank
}

// A file that the caller may not see gets 404, as if it didn't exist.
pub fn visible_file(state: State, rank: Int, id: Str) -> SampleFile {
  claim if succeeds { is_fit_to_show(rank, result) }
  claim succeeds == (state.files.row(id) is some(stored) and may_see(rank, stored))
  claim if succeeds { identical(state.files.row(id), some(result)) }

  file = error.found(state.files.get(id))
  if not may_see(rank, file) { fail error.not_found() }
  file
}

type Outcome = found(SampleFile) | refused(error.Error)

fn researchers_lookup(state: State, id: Str) -> Outcome {
  :found(visible_file(state, Role.researcher.rank, id) catch refusal { return :refused(refusal) })
}

// Whatever id a researcher asks for, they'd get the same file or the same refusal if a hidden file
// had never been uploaded. Nothing calls this, which is here to be proved.
pub fn hidden_file_changes_no_lookup(edit state: State, asked: Str, hidden: Str) -> ProofOnly<Bool>
    fails nothing {
  claim result

  if state.files.get(hidden)?.label is some(:released(_)) { return proof_only(true) }
  before = researchers_lookup(state, asked)
  state.files.remove(hidden)
  after = researchers_lookup(state, asked)
  proof_only(identical(before, after))
}

// The routes by which a curator corrects labels, and staff see what was corrected.
import error
import json { Json }
import server/http { Created, Reply, Request, Response }
import server/members { Members }
import server/saved_state { Tx }
import server/verbs { Verbs }
import ./access { Curator, Technician }
import ./accounts
import ./names { Name }
import ./paging { Page, PageSize }
import ./rechecking
import ./relabeling { Relabel }
import ./state { Correction, database, LabelChange, Reason, State, ToleranceChange }

// A correction is one change, however many files it has to compare.
pub const max_cpu = 30s

pub fn add_routes(edit router: http.Router<Text>) {
  router.with(
    http.Options { max_body: 1 << 20, cpu: max_cpu },
    group => group.write("POST /corrections", correct),
  )
  router.read("GET /corrections", list)
  router.read("GET /corrections/:id", show)
}

pub data ChangeView { file: Text, from: Text?, to: Text?, released: Bool }
pub ChangeView is Json { writes_null = true }

pub fn view_of_changes(changes: Map<Text, LabelChange>) -> List<ChangeView> {
  changes.map((file, change) => ChangeView {
    file,
    from: change.before.sample(),
    to: change.after.sample(),
    released: change.after is :released(_),
  })
}

data ToleranceView { sample: Text?, from: Int?, to: Int? }
ToleranceView is Json { writes_null = true }

data CorrectionView {
  id: Text,
  approved_by: Text,
  approved_at: Moment,
  reason: Text,
  changes: List<ChangeView>,
  tolerance: ToleranceView?,
}

CorrectionView is Json { writes_null = true }

fn view_of(people: Members, id: Str, correction: Correction) -> CorrectionView {
  CorrectionView {
    id,
    approved_by: accounts.name_of(people, correction.by),
    approved_at: correction.at,
    reason: correction.reason,
    changes: view_of_changes(correction.changes),
    tolerance: correction.tolerance.map(change => ToleranceView {
      sample: change.sample,
      from: change.from,
      to: change.to,
    }),
  }
}

// What a curator asks for. Relabels come by hand, or from a suggestion that they approve.
pub type Decision = relabel([Relabel]) | set_tolerance(ToleranceChange)

// Carries out the decision and records it as one correction, by whoever the change is for.
pub fn save(edit state: State, edit tx: Tx, reason: Reason, decision: Decision) -> Response {
  claim if succeeds {
    any id: Text {
      (old state).corrections.row(id) is none
        and state.corrections.row(id) is some(saved)
        and match decision {
          :relabel(relabels) =>
            relabeling.is_exactly_done(relabels, old state, state, id, saved.changes)
          :set_tolerance(change) => saved.tolerance == change
            and rechecking.is_exactly_done(change, old state, state, id, saved.changes)
        }
    }
  }

  claim if succeeds and decision is :relabel(relabels) {
    every relabel in relabels { relabeling.has_earned_label(state, relabel.file) }
  }

  claim if succeeds and (old state).releases_no_disputed_file() {
    state.releases_no_disputed_file()
  }

  access.check_is_curator(tx)
  id = tx.new_id()
  changes = match decision {
    :relabel(relabels) => relabeling.apply(edit state, id, relabels)
    :set_tolerance(change) => rechecking.apply(edit state, id, change)
  }

  tolerance = if decision is :set_tolerance(change) { some(change) } else { none }
  correction = Correction { by: tx.user_id, at: tx.now, reason, changes, tolerance }
  state.corrections.insert(id, correction)
  Created(view_of(tx.members, id, correction)).respond()
}

// Both names have to be sent, even as null, so that a forgotten field can't take a label off.
data WantedChange { file: Text, from: Name??, to: Name?? }
type WantedChanges = List<WantedChange> where 1 <= it.size <= 2_000
data NewCorrection is Json { reason: Reason, changes: WantedChanges }

fn correct(curator: Curator, request: Request, new: NewCorrection) -> Response {
  // No change that the curator sent is dropped, altered or moved.
  claim before save(_, _, _, decision) {
    decision is :relabel(relabels)
      and relabels.size == new.changes.size
      and every i, sent in new.changes {
        relabels[i].file == sent.file
          and some(relabels[i].from) == sent.from
          and some(relabels[i].to) == sent.to
      }
  }

  relabels = new.changes.map(change => Relabel {
    file: change.file,
    from: error.check_field("changes", change.from, "each need a from"),
    to: error.check_field("changes", change.to, "each need a to"),
  })

  database.write(
    request,
    curator.caller,
    (state, tx) => save(edit state, edit tx, new.reason, :relabel(relabels)),
  )
}

fn show(_: Technician, request: Request, id: Str) -> CorrectionView {
  correction = database.read(request, state => error.found(state.corrections.get(id)))
  view_of(database.members(), id, correction)
}

data Wanted is http.Query { from: Text = "", limit: PageSize = paging.usual_size }

// The newest come first.
fn list(_: Technician, request: Request, wanted: Wanted) -> Page<CorrectionView> {
  page = database.read(request, state => {
    state.corrections.all()
      .reversed()
      .page(wanted.from, wanted.limit, (id, correction) => (id, correction))
  })

  people = database.members()
  Page {
    items: page.items.map(((id, correction)) => view_of(people, id, correction)),
    next: page.next,
  }
}

// The routes by which a curator says how much difference between two profiles is noise.
import error
import json { Json }
import system
import tasks
import server/http { Request, Response }
import server/verbs { Verbs }
import ./access { Curator, Technician }
import ./corrections { ChangeView }
import ./markers { Tolerance }
import ./names { Name }
import ./rechecking
import ./state { database, Reason, ToleranceChange }

pub fn add_routes(edit router: http.Router<Text>) {
  router.read("GET /tolerances", show)

  // The lab's tolerance covers every stored file, so only time limits a change.
  router.with(http.Options { cpu: corrections.max_cpu, memory: system.no_limit }, group => {
    group.write("POST /tolerances", set)

    // A read that reaches its route's limit gets 504. The preview stops itself first, with 503.
    group.with(http.Options { time_limit: corrections.max_cpu * 2 }, patient => {
      patient.read("POST /tolerances/preview", preview)
    })
  })
}

data Tolerances is Json { lab: Tolerance, samples: Map<Text, Tolerance> }

fn show(_: Technician, request: Request) -> Tolerances {
  database.read(request, state => {
    Tolerances { lab: state.lab_tolerance, samples: state.sample_tolerances.all().to_map() }
  })
}

// Every field has to be sent, even as null, so that a forgotten sample can't change the whole lab.
data WantedChange is Json { sample: Name??, from: Tolerance??, to: Tolerance??, reason: Reason }

fn WantedChange.checked(self) -> ToleranceChange {
  claim if succeeds {
    (@sample, @from, @to) == (some(result.sample), some(result.from), some(result.to))
  }

  sample = error.check_field("sample", @sample, "is needed, and is null for the lab")
  from = error.check_field("from", @from, "is needed")
  to = error.check_field("to", @to, "is needed")
  if sample is none {
    _ = error.check_field("from", from, "can't be null for the lab")
    _ = error.check_field("to", to, "can't be null for the lab")
  }

  ToleranceChange { sample, from, to }
}

fn set(curator: Curator, request: Request, wanted: WantedChange) -> Response {
  change = wanted.checked()
  database.write(
    request,
    curator.caller,
    (state, tx) => corrections.save(edit state, edit tx, wanted.reason, :set_tolerance(change)),
  )
}

data Preview is Json { changes: List<ChangeView> }

// This makes the real change on a copy of the tables, so that the two can't drift apart.
fn preview(_: Curator, request: Request, wanted: WantedChange) -> Preview {
  change = wanted.checked()
  tasks.limit_waits(corrections.max_cpu, () => database.read(request, state => {
    var trial = copy state

    // allow(lost-edit): a preview saves nothing
    changes = rechecking.apply(edit trial, "preview", change)
    Preview { changes: corrections.view_of_changes(changes) }
  }))
}

// Runs the built server on a turned plate of 1,536 wells whose files each have 3 of 128 markers
// miscalled, which a tolerance of 3 allows and one of 2 doesn't.
import exec
import json { Json }
import tasks
import web
import ./lab { add_plate, count_with, log_in, longest_markers, start, upload_with, wells }

data Suggestion is Json { id: Text, confirmed: Int }
data Suggestions is Json { suggestions: List<Suggestion> }
data Change is Json { file: Text, from: Text, to: Text, released: Bool }
data Changes is Json { changes: List<Change> }
data NewTolerance { sample: Text?, from: Int, to: Int, reason: Text }
NewTolerance is Json { writes_null = true }

// The markers repeat the plant's 11 bits and their parity, so two plants differ in at least 20.
fn markers_of(plant: Int, miscalls: Int) -> Text {
  bits = List.filled_by(11, bit => (plant >> bit) & 1)
  code = bits + [bits.sum() % 2]
  longest_markers(marker => if (marker + plant) % 128 < miscalls {
    1010
  } else {
    1008 + code[marker % 12]
  })
}

fn set_labs(api: web.Client, from: Int, to: Int, expected: [Change]) {
  body = json.encode(NewTolerance { sample: none, from, to, reason: "noise" })
  previewed = api.post_json<Changes>("/tolerances/preview", body).changes
  made = api.post_json<Changes>("/tolerances", body).changes
  if previewed != expected or made != expected { panic("the changes are wrong") }
}

fn check_counts(api: web.Client, right_status: Str, turned_status: Str) {
  if count_with(api, "right", right_status) != wells
      or count_with(api, "turned", turned_status) != wells {
    panic("some files have the wrong status")
  }
}

fn main() {
  var server = start()
  api = log_in()
  set_labs(api, 0, 3, [])
  for name in ["right", "turned"] { add_plate(api, name) }
  _ = tasks.map_index(
    wells,
    max_tasks: 8,
    i => upload_with(api, "right", i, "S{i}", markers_of(i, 0), "reads"),
  )
  turned = List.filled_by(
    wells,
    i => upload_with(api, "turned", i, "S{i}", markers_of(wells - 1 - i, 3), "reads"),
  )

  best = copy api.get_json<Suggestions>("/files/{turned[0].id}/suggestions").suggestions[0]
  if not best.id.starts_with("turn-180.") or best.confirmed != wells {
    panic("the turn wasn't found")
  }

  _ = api.post("/files/{turned[0].id}/suggestions/{best.id}/approve", :empty)
  check_counts(api, "verified", "verified")

  quarantines = List.filled_by(wells, i => {
    sample = "S{wells - 1 - i}"
    Change { file: turned[i].id, from: sample, to: sample, released: false }
  })

  set_labs(api, 3, 2, quarantines)
  _ = exec.stop(server, :kill, 0s)
  server = start()
  check_counts(api, "unverified", "quarantined")

  set_labs(api, 2, 3, quarantines.map(change => Change { ..change, released: true }))
  check_counts(api, "verified", "verified")
  if exec.stop(server, :term, 10s) is not :exited(0) { panic("the server didn't stop cleanly") }
}

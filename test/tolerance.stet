// Runs the built server on a turned plate of 1,536 wells whose files each have 3 of 128 markers
// miscalled, which a tolerance of 3 allows and one of 2 doesn't.
import json { Json }
import web
import ./lab {
  Filling, add_right_plate, add_turned_plate, approve, count_with, crash_and_restart, log_in,
  longest_markers, opposite, start, stop_cleanly, suggestions_for, wells,
}

data Change is Json { file: Text, from: Text, to: Text, released: Bool }
data Changes is Json { changes: List<Change> }
data NewTolerance { sample: Text?, from: Int, to: Int, reason: Text }
NewTolerance is Json { writes_null = true }

// The markers repeat the plant's 11 bits and their parity, so two plants differ in at least 20.
fn miscalled(plant: Int, miscalls: Int) -> Text {
  bits = List.filled_by(11, bit => (plant >> bit) & 1)
  code = bits + [bits.sum() % 2]
  longest_markers(marker => if (marker + plant) % 128 < miscalls {
    1010
  } else {
    1008 + code[marker % 12]
  })
}

fn set_labs(api: web.Client, from: Int, to: Int, expected: [Change]) {
  body = json.encode(NewTolerance { sample: none, from, to, reason: "noise" })
  previewed = api.post_json<Changes>("/tolerances/preview", body).changes
  made = api.post_json<Changes>("/tolerances", body).changes
  if previewed != expected or made != expected { panic("the changes are wrong") }
}

fn check_counts(api: web.Client, right_status: Str, turned_status: Str) {
  if count_with(api, "right", right_status) != wells
      or count_with(api, "turned", turned_status) != wells {
    panic("some files have the wrong status")
  }
}

fn main() {
  var server = start()
  api = log_in()
  set_labs(api, 0, 3, [])
  _ = add_right_plate(api, "right", Filling { markers: miscalled(_, 0) })
  turned = add_turned_plate(api, "turned", Filling { markers: miscalled(_, 3), max_tasks: 1 })

  best = suggestions_for(api, turned[0])[0]
  if not best.id.starts_with("turn-180.") or best.confirmed != wells {
    panic("the turn wasn't found")
  }

  approve(api, turned[0], best)
  check_counts(api, "verified", "verified")

  quarantines = List.filled_by(wells, i => {
    sample = "S{opposite(i)}"
    Change { file: turned[i].id, from: sample, to: sample, released: false }
  })

  set_labs(api, 3, 2, quarantines)
  crash_and_restart(edit server)
  check_counts(api, "unverified", "quarantined")

  set_labs(api, 2, 3, quarantines.map(change => Change { ..change, released: true }))
  check_counts(api, "verified", "verified")
  stop_cleanly(server)
}

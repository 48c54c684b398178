// Runs the built server on a turned plate of 1,536 wells that came first, so that it put the right
// plates in quarantine. One correction by hand has to release them all.
import json { Json }
import web
import ./lab {
  Filling, add_right_plate, add_turned_plate, count_verified, crash_and_restart, log_in, opposite,
  start, stop_cleanly, wells,
}

data Change is Json { file: Text, from: Text, to: Text }
data Correction is Json { id: Text, changes: List<Change> }

fn main() {
  correct_turned_plate("small", ["right"])

  // This writes more than the 64 MiB that the library usually allows one change.
  correct_turned_plate("large", ["right", "again"])
}

fn correct_turned_plate(folder: Str, right_plates: [Text]) {
  var server = start(folder)
  api = log_in()
  turned = add_turned_plate(api, "turned")
  right = right_plates.flat_map(plate => add_right_plate(api, plate, Filling { max_tasks: 1 }))
  if right.any(file => file.status != "quarantined") { panic("the disagreement wasn't caught") }

  renames = List.filled_by(wells, i => {
    Change { file: turned[i].id, from: "S{i}", to: "S{opposite(i)}" }
  })

  body = json.object().put("reason", "turned").put("changes", renames).finish()
  reply = api.post("/corrections", :json(body))
  correction = json.decode<Correction>(reply.body)
  releases = right.map(file => Change { file: file.id, from: file.sample, to: file.sample })
  if reply.status != 201 or correction.changes != renames + releases {
    panic("the changes aren't the renames and then the releases")
  }

  plates = right_plates + ["turned"]
  check_saved(api, correction, plates)
  crash_and_restart(edit server, folder)
  check_saved(api, correction, plates)
  stop_cleanly(server)
}

fn check_saved(api: web.Client, correction: Correction, plates: [Text]) {
  if api.get_json<Correction>("/corrections/{correction.id}") != correction {
    panic("the correction wasn't saved as it was reported")
  }

  for plate in plates {
    if count_verified(api, plate) != wells { panic("some files weren't verified") }
  }
}

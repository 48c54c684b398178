// Runs the built server on a turned plate of 1,536 wells that came first, so that it put the right
// plates in quarantine. One correction by hand has to release them all.
import exec
import json { Json }
import tasks
import web
import ./lab { add_plate, count_verified, log_in, start, upload, wells }

data Change is Json { file: Text, from: Text, to: Text }
data Correction is Json { id: Text, changes: List<Change> }

fn main() {
  correct_turned_plate("small", ["right"])

  // This writes more than the 64 MiB that the library usually allows one change.
  correct_turned_plate("large", ["right", "again"])
}

fn correct_turned_plate(folder: Str, right_plates: [Text]) {
  var server = start(folder)
  api = log_in()
  plates = right_plates + ["turned"]
  for name in plates { add_plate(api, name) }

  turned =
    tasks.map_index(wells, max_tasks: 8, i => upload(api, "turned", i, wells - 1 - i, "reads"))
  right =
    right_plates.flat_map(plate => List.filled_by(wells, i => upload(api, plate, i, i, "reads")))
  if right.any(file => file.status != "quarantined") { panic("the disagreement wasn't caught") }

  renames = List.filled_by(wells, i => {
    Change { file: turned[i].id, from: "S{i}", to: "S{wells - 1 - i}" }
  })

  body = json.object().put("reason", "turned").put("changes", renames).finish()
  reply = api.post("/corrections", :json(body))
  correction = json.decode<Correction>(reply.body)
  releases = right.map(file => Change { file: file.id, from: file.sample, to: file.sample })
  if reply.status != 201 or correction.changes != renames + releases {
    panic("the changes aren't the renames and then the releases")
  }

  check_saved(api, correction, plates)
  _ = exec.stop(server, :kill, 0s)
  server = start(folder)
  check_saved(api, correction, plates)
  if exec.stop(server, :term, 10s) is not :exited(0) { panic("the server didn't stop cleanly") }
}

fn check_saved(api: web.Client, correction: Correction, plates: [Text]) {
  if api.get_json<Correction>("/corrections/{correction.id}") != correction {
    panic("the correction wasn't saved as it was reported")
  }

  for plate in plates {
    if count_verified(api, plate) != wells { panic("some files weren't verified") }
  }
}

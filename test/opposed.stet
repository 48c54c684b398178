// Runs the built server on a plate of 1,536 wells, and two later ones that were both turned.
import exec
import json { Json }
import tasks
import ./lab { add_plate, log_in, start, upload, wells }

data Suggestion is Json { id: Text, confirmed: Int, contradicted: Int, tied: Bool, opposed: Int }
data Suggestions is Json { suggestions: List<Suggestion> }

fn main() {
  server = start()
  api = log_in()
  for name in ["right", "turned", "again"] { add_plate(api, name) }
  _ = tasks.map_index(wells, max_tasks: 8, i => upload(api, "right", i, i, "reads"))
  _ = tasks.map_index(wells, max_tasks: 8, i => upload(api, "turned", i, wells - 1 - i, "reads"))
  files = tasks.map_index(wells, max_tasks: 8, i => upload(api, "again", i, wells - 1 - i, "reads"))

  reply = api.get_json<Suggestions>("/files/{files[0].id}/suggestions")
  expected: List<Suggestion> = [
    Suggestion { id: "turn-180", confirmed: 1_536, contradicted: 0, tied: false, opposed: 1_536 },
    Suggestion { id: "swap-A1-AF48", confirmed: 2, contradicted: 0, tied: false, opposed: 2 },
  ]

  if reply.suggestions.map(it => Suggestion { ..it, id: it.id.cut('.').0 }) != expected {
    panic("the other turned plate doesn't oppose each name once")
  }

  if exec.stop(server, :term, 10s) is not :exited(0) { panic("the server didn't stop cleanly") }
}

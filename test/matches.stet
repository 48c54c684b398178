// Runs the built server on a plate of 1,536 wells whose files have the same markers, each under a
// name of its own.
import json { Json }
import ./lab {
  add_plate, crash_and_restart, log_in, markers_of, start, stop_cleanly, upload, wells,
}

data Match is Json { file: Text, sample: Text, shared: Int, differing: Int }
data Matches is Json { total: Int, matches: List<Match> }

fn main() {
  var server = start()
  api = log_in()
  add_plate(api, "P1")
  files = List.filled_by(wells, i => upload(api, "P1", i, "S{i}", markers_of(0), "reads"))
  expected = Matches {
    total: 1_535,
    matches: files[1..21].map(file => Match {
      file: file.id,
      sample: file.sample,
      shared: 128,
      differing: 0,
    }),
  }

  path: Url = "/files/{files[0].id}/matches"
  reply = api.get(path)
  if json.decode<Matches>(reply.body) != expected { panic("the matches aren't the oldest 20") }

  crash_and_restart(edit server)
  if api.get(path).body != reply.body { panic("a restart changed the reply") }
  stop_cleanly(server)
}

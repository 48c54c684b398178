// Checks that a change of tolerance that's too large for 30 s gets 503 and saves nothing, and that
// its preview gets the same. It takes two minutes, so the gate doesn't run it. Use `stet run` in an
// empty folder, with the built server's path in PROGRAM, a free PORT, and its address in URL.
import json { Json }
import tasks
import web
import /test/lab { add_plate, count_with, log_in, start, stop_cleanly, upload, wells }

data Tolerances is Json { lab: Int }

fn markers_with(first: Str) -> Text {
  List.filled_by(128, i => "m{i}:{if i == 0 { first } else { "A" }}").join(",")
}

fn main() {
  server = start()
  api = log_in()
  add_plate(api, "first")
  _ = upload(api, "first", 0, "Col", markers_with("A"), "reads")

  // Releasing these would compare each with all of those before it.
  for number in 0..20 {
    add_plate(api, "P{number}")
    _ = tasks.map_index(
      wells,
      max_tasks: 8,
      i => upload(api, "P{number}", i, "Col", markers_with("G"), "reads"),
    )
  }

  body = `{"sample":null,"from":0,"to":1,"reason":"noise"}`
  request = web.Request { method: "POST", body: :json(body), timeout: 2m }
  if api.send("/tolerances/preview", request).status() != 503 {
    panic("the preview didn't get 503")
  }

  if api.send("/tolerances", request).status() != 503 { panic("the change didn't get 503") }
  if api.get_json<Tolerances>("/tolerances").lab != 0
      or count_with(api, "P0", "quarantined") != wells {
    panic("some of the change was saved")
  }

  stop_cleanly(server)
}

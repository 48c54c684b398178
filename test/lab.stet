// Helpers for the scripts, which run the built server on its largest plates.
import exec
import json { Json }
import settings
import tasks
import web

const rows = 32
const columns = 48
pub const wells = rows * columns
const password = "a long password"

data Session is Json { token: Text }
pub data File is Json { id: Text, sample: Text, status: Text }
data Files is Json { items: List<File>, next: Text? }

// Starts the server on the store in that folder, and waits until it says that it's ready.
pub fn start(folder: Str = "data") -> exec.Child {
  program = settings.program("PROGRAM") else panic("PROGRAM isn't set")
  options = exec.Start {
    output: :pipe,
    env: [
      exec.Variable { name: "DATA", value: folder },
      exec.Variable { name: "ADMIN_NAME", value: "root" },
      exec.Variable { name: "ADMIN_PASSWORD", value: password },
    ],
    overrides: exec.any_environment(),
  }

  :started(server) = exec.start(program, options) else panic("the server didn't start")
  if Exec.stream(server, :output)?.next() is none { panic("the server didn't start") }
  server
}

// Kills the server and starts it again, so that it only has what was really on the disk.
pub fn crash_and_restart(edit server: exec.Child, folder: Str = "data") {
  _ = exec.stop(server, :kill, 0s)
  server = start(folder)
}

pub fn stop_cleanly(server: exec.Child) {
  if exec.stop(server, :term, 10s) is not :exited(0) { panic("the server didn't stop cleanly") }
}

pub fn log_in() -> web.Client {
  url = settings.url("URL") else panic("URL isn't set")
  var api = web.Client { site: web.site(url) }
  login = json.object().put("name", "root").put("password", password).finish()
  api.auth = web.bearer_from_secret(api.post_json<Session>("/login", login).token, url)
  api
}

pub fn add_plate(api: web.Client, name: Str) {
  plate = json.object().put("name", name).put("rows", rows).put("columns", columns).finish()
  _ = api.post("/plates", :json(plate))
}

fn well_name(index: Int) -> Text {
  row = index / columns
  "{if row >= 26 { "A" } else { "" }}{Char(u8(Int('A') + row % 26))}{index % columns + 1}"
}

// 128 markers with names of 64 bytes and eight alleles each, the last of which is given.
pub fn longest_markers(last_allele: fn(Int) -> Int) -> Text {
  List
    .filled_by(128, marker => {
      "{marker.zero_pad(64)}:1001/1002/1003/1004/1005/1006/1007/{last_allele(marker)}"
    })
    .join(",")
}

// These spell the plant's number.
pub fn markers_of(plant: Int) -> Text {
  longest_markers(marker => if (plant >> (marker % 11)) & 1 == 1 { 1008 } else { 1009 })
}

pub fn upload(
  api: web.Client,
  plate: Str,
  index: Int,
  sample: Str,
  markers: Str,
  contents: [u8],
) -> File {
  path: Url = "/files?plate={plate}&well={well_name(index)}&sample={sample}&markers={markers}"
  json.decode<File>(api.post(path, :bytes("application/octet-stream", contents)).body)
}

// The well that a half turn exchanges with this one.
pub fn opposite(index: Int) -> Int { wells - 1 - index }

// How a plate's files are made and sent. With one task, they're uploaded in the order of its wells.
pub data Filling {
  markers: fn(Int) -> Text = markers_of(_),
  first_contents: List<u8>? = none,
  max_tasks: Int = 8,
}

// Adds a plate with a file in each well, named S0, S1 and so on, that holds the plant of that
// number.
pub fn add_right_plate(api: web.Client, plate: Str, filling: Filling = Filling {}) -> List<File> {
  add_full_plate(api, plate, filling, is_turned: false)
}

// The same, but each file holds the plant of the opposite well.
pub fn add_turned_plate(api: web.Client, plate: Str, filling: Filling = Filling {}) -> List<File> {
  add_full_plate(api, plate, filling, is_turned: true)
}

fn add_full_plate(api: web.Client, plate: Str, filling: Filling, is_turned: Bool) -> List<File> {
  add_plate(api, plate)
  tasks.map_index(wells, max_tasks: filling.max_tasks, i => {
    markers = filling.markers(if is_turned { opposite(i) } else { i })
    contents: [u8] = if i == 0 and filling.first_contents is some(given) { given } else { "reads" }
    upload(api, plate, i, "S{i}", markers, contents)
  })
}

pub data Suggestion {
  id: Text,
  kind: Text,
  confirmed: Int,
  contradicted: Int,
  tied: Bool,
  opposed: Int,
}

data Suggestions is Json { suggestions: List<Suggestion> }

pub fn suggestions_for(api: web.Client, file: File) -> List<Suggestion> {
  api.get_json<Suggestions>("/files/{file.id}/suggestions").suggestions
}

pub fn approve(api: web.Client, file: File, suggestion: Suggestion) {
  _ = api.post("/files/{file.id}/suggestions/{suggestion.id}/approve", :empty)
}

pub fn count_verified(api: web.Client, plate: Str) -> Int { count_with(api, plate, "verified") }

// A page of rows this large ends before its limit.
pub fn count_with(api: web.Client, plate: Str, status: Str) -> Int {
  var count = 0, from = ""
  loop {
    page = api.get_json<Files>("/files?plate={plate}&status={status}&limit=2000&from={from}")
    count += page.items.size
    from = page.next else return count
  }
}

// Helpers for the scripts, which run the built server on its largest plates.
import exec
import json { Json }
import settings
import web

const rows = 32
const columns = 48
pub const wells = rows * columns
const password = "a long password"

data Session is Json { token: Text }
pub data File is Json { id: Text, sample: Text, status: Text }
data Files is Json { items: List<File>, next: Text? }

// Starts the server on the store in that folder, and waits until it says that it's ready.
pub fn start(folder: Str = "data") -> exec.Child {
  program = settings.program("PROGRAM") else panic("PROGRAM isn't set")
  options = exec.Start {
    output: :pipe,
    env: [
      exec.Variable { name: "DATA", value: folder },
      exec.Variable { name: "ADMIN_NAME", value: "root" },
      exec.Variable { name: "ADMIN_PASSWORD", value: password },
    ],
    overrides: exec.any_environment(),
  }

  :started(server) = exec.start(program, options) else panic("the server didn't start")
  if Exec.stream(server, :output)?.next() is none { panic("the server didn't start") }
  server
}

pub fn log_in() -> web.Client {
  url = settings.url("URL") else panic("URL isn't set")
  var api = web.Client { site: web.site(url) }
  login = json.object().put("name", "root").put("password", password).finish()
  api.auth = web.bearer_from_secret(api.post_json<Session>("/login", login).token, url)
  api
}

pub fn add_plate(api: web.Client, name: Str) {
  plate = json.object().put("name", name).put("rows", rows).put("columns", columns).finish()
  _ = api.post("/plates", :json(plate))
}

fn well_name(index: Int) -> Text {
  row = index / columns
  "{if row >= 26 { "A" } else { "" }}{Char(u8(Int('A') + row % 26))}{index % columns + 1}"
}

// 128 markers with names of 64 bytes and eight alleles each, the last of which is given.
pub fn longest_markers(last_allele: fn(Int) -> Int) -> Text {
  List
    .filled_by(128, marker => {
      "{marker.zero_pad(64)}:1001/1002/1003/1004/1005/1006/1007/{last_allele(marker)}"
    })
    .join(",")
}

// The file's markers spell the plant's number.
pub fn upload(api: web.Client, plate: Str, index: Int, plant: Int, contents: [u8]) -> File {
  markers = longest_markers(marker => if (plant >> (marker % 11)) & 1 == 1 { 1008 } else { 1009 })
  upload_with(api, plate, index, "S{index}", markers, contents)
}

pub fn upload_with(
  api: web.Client,
  plate: Str,
  index: Int,
  sample: Str,
  markers: Str,
  contents: [u8],
) -> File {
  path: Url = "/files?plate={plate}&well={well_name(index)}&sample={sample}&markers={markers}"
  json.decode<File>(api.post(path, :bytes("application/octet-stream", contents)).body)
}

pub fn count_verified(api: web.Client, plate: Str) -> Int { count_with(api, plate, "verified") }

// A page of rows this large ends before its limit.
pub fn count_with(api: web.Client, plate: Str, status: Str) -> Int {
  var count = 0, from = ""
  loop {
    page = api.get_json<Files>("/files?plate={plate}&status={status}&limit=2000&from={from}")
    count += page.items.size
    from = page.next else return count
  }
}

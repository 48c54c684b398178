// Runs the built server at its largest sizes: a rotated plate of 1,536 wells, each with the longest
// list of markers, and a file that's larger than a request's usual limit.
import exec
import json { Json }
import settings
import tasks
import web

const rows = 32
const columns = 48
const wells = rows * columns
const password = "a long password"

data Session is Json { token: Text }
data File is Json { id: Text, sample: Text, status: Text }
data Files is Json { items: List<File>, next: Text? }
data Suggestion is Json { id: Text, kind: Text, confirmed: Int }
data Suggestions is Json { suggestions: List<Suggestion> }
data WrongDownload is Json { file: Text, downloaded_as: Text, released_as: Text }
data WrongDownloads is Json { items: List<WrongDownload>, next: Text? }

// Starts the server, and waits until it says that it's ready.
fn start() -> exec.Child {
  program = settings.program("PROGRAM") else panic("PROGRAM isn't set")
  options = exec.Start {
    output: :pipe,
    env: [
      exec.Variable { name: "ADMIN_NAME", value: "root" },
      exec.Variable { name: "ADMIN_PASSWORD", value: password },
    ],
    overrides: exec.any_environment(),
  }

  :started(server) = exec.start(program, options) else panic("the server didn't start")
  if Exec.stream(server, :output)?.next() is none { panic("the server didn't start") }
  server
}

fn well_name(index: Int) -> Text {
  row = index / columns
  "{if row >= 26 { "A" } else { "" }}{Char(u8(Int('A') + row % 26))}{index % columns + 1}"
}

// 128 markers with names of 64 bytes and eight alleles each, which spell the plant's number.
fn markers_of(plant: Int) -> Text {
  List
    .filled_by(128, marker => {
      last = if (plant >> (marker % 11)) & 1 == 1 { 1008 } else { 1009 }
      "{marker.zero_pad(64)}:1001/1002/1003/1004/1005/1006/1007/{last}"
    })
    .join(",")
}

fn upload(api: web.Client, plate: Str, index: Int, plant: Int, contents: [u8]) -> File {
  path: Url =
    "/files?plate={plate}&well={well_name(index)}&sample=S{index}&markers={markers_of(plant)}"
  json.decode<File>(api.post(path, :bytes("application/octet-stream", contents)).body)
}

// A page of rows this large ends before its limit.
fn count_verified(api: web.Client) -> Int {
  var count = 0, from = ""
  loop {
    page = api.get_json<Files>("/files?plate=turned&status=verified&limit=2000&from={from}")
    count += page.items.size
    from = page.next else return count
  }
}

fn wrong_downloads(api: web.Client) -> List<WrongDownload> {
  var items = List<WrongDownload>(), from = ""
  loop {
    page = api.get_json<WrongDownloads>("/wrong-downloads?from={from}")
    items.extend(page.items)
    from = page.next else return items
  }
}

fn main() {
  url = settings.url("URL") else panic("URL isn't set")
  var api = web.Client { site: web.site(url) }, server = start()
  login = json.object().put("name", "root").put("password", password).finish()
  api.auth = web.bearer_from_secret(api.post_json<Session>("/login", login).token, url)
  for name in ["right", "turned"] {
    plate = json.object().put("name", name).put("rows", rows).put("columns", columns).finish()
    _ = api.post("/plates", :json(plate))
  }

  large = List.filled_by(64 << 20, i => u8(i % 251))
  _ = tasks.map_index(wells, max_tasks: 8, i => upload(api, "right", i, i, "reads"))
  first = upload(api, "turned", 0, wells - 1, large)
  others = tasks.map_index(
    wells - 1,
    max_tasks: 8,
    i => upload(api, "turned", i + 1, wells - 2 - i, "reads"),
  )
  if first.status != "quarantined" { panic("the wrong label wasn't caught") }
  download = web.Request { max_body: large.size }
  _ = api.request("/files/{first.id}/content", download)
  _ = tasks.map(others, max_tasks: 8, file => api.get("/files/{file.id}/content"))

  best = copy api.get_json<Suggestions>("/files/{first.id}/suggestions").suggestions[0]
  if best.kind != "rotated_plate" or best.confirmed != wells { panic("the rotation wasn't found") }
  _ = api.post("/files/{first.id}/suggestions/{best.id}/approve", :empty)

  // It's all really on the disk.
  _ = exec.stop(server, :kill, 0s)
  server = start()
  if count_verified(api) != wells { panic("some labels weren't corrected") }
  if api.request("/files/{first.id}/content", download).body != large { panic("the bytes changed") }
  wrong = List.filled_by(wells, i => WrongDownload {
    file: if i == 0 { first.id } else { others[i - 1].id },
    downloaded_as: "S{i}",
    released_as: "S{wells - 1 - i}",
  })

  if wrong_downloads(api) != wrong.sorted_by(item => item.file[..]) {
    panic("the list isn't exactly the wrong downloads")
  }

  if exec.stop(server, :term, 10s) is not :exited(0) { panic("the server didn't stop cleanly") }
}

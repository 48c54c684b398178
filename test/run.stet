// Runs the built server at its largest sizes: a rotated plate of 1,536 wells, each with the longest
// list of markers, and a file that's larger than a request's usual limit.
import exec
import json { Json }
import tasks
import web
import ./lab { add_plate, count_verified, log_in, start, upload, wells }

data Suggestion is Json { id: Text, kind: Text, confirmed: Int }
data Suggestions is Json { suggestions: List<Suggestion> }
data WrongDownload is Json { file: Text, downloaded_as: Text, released_as: Text }
data WrongDownloads is Json { items: List<WrongDownload>, next: Text? }

fn wrong_downloads(api: web.Client) -> List<WrongDownload> {
  var items = List<WrongDownload>(), from = ""
  loop {
    page = api.get_json<WrongDownloads>("/wrong-downloads?from={from}")
    items.extend(page.items)
    from = page.next else return items
  }
}

fn main() {
  var server = start()
  api = log_in()
  for name in ["right", "turned"] { add_plate(api, name) }

  large = List.filled_by(64 << 20, i => u8(i % 251))
  _ = tasks.map_index(wells, max_tasks: 8, i => upload(api, "right", i, i, "reads"))
  first = upload(api, "turned", 0, wells - 1, large)
  others = tasks.map_index(
    wells - 1,
    max_tasks: 8,
    i => upload(api, "turned", i + 1, wells - 2 - i, "reads"),
  )
  if first.status != "quarantined" { panic("the wrong label wasn't caught") }
  download = web.Request { max_body: large.size }
  _ = api.request("/files/{first.id}/content", download)
  _ = tasks.map(others, max_tasks: 8, file => api.get("/files/{file.id}/content"))

  best = copy api.get_json<Suggestions>("/files/{first.id}/suggestions").suggestions[0]
  if best.kind != "rotated_plate" or best.confirmed != wells { panic("the rotation wasn't found") }
  _ = api.post("/files/{first.id}/suggestions/{best.id}/approve", :empty)

  // It's all really on the disk.
  _ = exec.stop(server, :kill, 0s)
  server = start()
  if count_verified(api, "turned") != wells { panic("some labels weren't corrected") }
  whole = api.request("/files/{first.id}/content", download)
  if whole.body != large { panic("the bytes changed") }
  tag = whole.header("etag") else panic("the download has no ETag")
  resume = web.Request { ..download, headers: [("range", "bytes=1000-"), ("if-range", tag)] }
  if api.request("/files/{first.id}/content", resume).body != large[1000..] {
    panic("the download wasn't resumed")
  }

  wrong = List.filled_by(wells, i => WrongDownload {
    file: if i == 0 { first.id } else { others[i - 1].id },
    downloaded_as: "S{i}",
    released_as: "S{wells - 1 - i}",
  })

  if wrong_downloads(api) != wrong.sorted_by(item => item.file[..]) {
    panic("the list isn't exactly the wrong downloads")
  }

  if exec.stop(server, :term, 10s) is not :exited(0) { panic("the server didn't stop cleanly") }
}

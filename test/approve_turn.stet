// Approves the turn of a plate of 1,536 wells on the built server, and checks the labels, the bytes
// and the wrong downloads after a crash. Each file has the longest list of markers, and one is
// larger than a request's usual limit.
import json { Json }
import tasks
import web
import ./lab {
  Filling, add_right_plate, add_turned_plate, approve, count_verified, crash_and_restart, log_in,
  opposite, start, stop_cleanly, suggestions_for, wells,
}

data WrongDownload is Json { file: Text, downloaded_as: Text, released_as: Text }
data WrongDownloads is Json { items: List<WrongDownload>, next: Text? }

fn wrong_downloads(api: web.Client) -> List<WrongDownload> {
  var items = List<WrongDownload>(), from = ""
  loop {
    page = api.get_json<WrongDownloads>("/wrong-downloads?from={from}")
    items.extend(page.items)
    from = page.next else return items
  }
}

fn main() {
  var server = start()
  api = log_in()
  large = List.filled_by(64 << 20, i => u8(i % 251))
  _ = add_right_plate(api, "right")
  turned = add_turned_plate(api, "turned", Filling { first_contents: large })
  first = turned[0]
  if first.status != "quarantined" { panic("the wrong label wasn't caught") }
  download = web.Request { max_body: large.size }
  _ = api.request("/files/{first.id}/content", download)
  _ = tasks.map(turned[1..], max_tasks: 8, file => api.get("/files/{file.id}/content"))

  best = suggestions_for(api, first)[0]
  if best.kind != "rotated_plate" or best.confirmed != wells { panic("the rotation wasn't found") }
  approve(api, first, best)

  crash_and_restart(edit server)
  if count_verified(api, "turned") != wells { panic("some labels weren't corrected") }
  whole = api.request("/files/{first.id}/content", download)
  if whole.body != large { panic("the bytes changed") }
  tag = whole.header("etag") else panic("the download has no ETag")
  resume = web.Request { ..download, headers: [("range", "bytes=1000-"), ("if-range", tag)] }
  if api.request("/files/{first.id}/content", resume).body != large[1000..] {
    panic("the download wasn't resumed")
  }

  wrong = List.filled_by(wells, i => WrongDownload {
    file: turned[i].id,
    downloaded_as: "S{i}",
    released_as: "S{opposite(i)}",
  })

  if wrong_downloads(api) != wrong.sorted_by(item => item.file[..]) {
    panic("the list isn't exactly the wrong downloads")
  }

  stop_cleanly(server)
}

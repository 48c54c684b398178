// Sends files, and keeps track of who got each one under which label.
import server/attachments
import server/http { Request, SignedIn }
import server/saved_state
import server/verbs { Verbs }
import ./access
import ./state { database, Download, SampleFile, State }

pub fn add_routes(edit router: http.Router<Text>) {
  router.write_stream("GET /files/:id/content", send)
}

// The record is on disk before the first byte is sent, so a download counts even if it's cut off,
// or is only of a range.
pub fn send(caller: SignedIn<Text>, edit out: http.Stream, request: Request, id: Str) {
  claim before attachments.send(_, _, contents, _, name, _) {
    any save_download(by, recorded) returned saved {
      identical(by, caller)
        and recorded == id
        and identical(saved.upload.contents, contents)
        and name == download_name(id, saved)
    }
  }

  file = save_download(caller, id)
  attachments.send(
    request,
    database.upload_folder(),
    file.upload.contents,
    "application/octet-stream",
    download_name(id, file),
    edit out,
  )
}

// The label is read and recorded in one change, so a correction can't come between the two.
fn save_download(caller: SignedIn<Text>, id: Str) -> SampleFile {
  claim if succeeds {
    any saved_state.Database<State>.change<SampleFile>(_, _) returned file {
      identical(file, result)
    }
  }

  database.change(caller, (state, tx) => {
    claim if succeeds { access.is_fit_to_show(tx.role, result) }
    claim if succeeds { identical(state.files.row(id), some(result)) }
    claim if succeeds and result.label is :released(name) | :quarantined(name) {
      state.downloads.row((id, name, tx.user_id))?.last_at == tx.now
    }

    tx.allow_when_full()  // Uploads that fill the disk shouldn't stop downloads too.
    file = access.visible_file(state, tx.role, id)
    if file.label.sample() is some(sample) { record(edit state, id, sample, tx.user_id, tx.now) }
    file
  })
}

fn record(edit state: State, id: Str, sample: Str, user: Str, now: Moment) {
  key: (Text, Text, Text) = (id, sample, user)
  first_at = state.downloads.get(key)?.first_at else now
  state.downloads.put(key, Download { first_at, last_at: now })
}

fn download_name(id: Str, file: SampleFile) -> Text {
  match file.label {
    :released(sample) => "{sample}_{id}"
    :quarantined(sample) => "QUARANTINED_{sample}_{id}"
    :unlabeled => "UNLABELED_{id}"
  }
}

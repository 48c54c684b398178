// Lists the people who downloaded a file under a wrong label. The list is worked out from the
// labels as they are now, so it follows a correction that's later corrected itself.
import error
import json { Json }
import server/http { Request, SignedIn }
import server/verbs { Verbs }
import ./access { Curator }
import ./accounts
import ./paging { Page, PageSize }
import ./state { database, Download, Label, State }

pub fn add_routes(edit router: http.Router<Text>) {
  router.read("GET /wrong-downloads", list_everyones)
  router.read("GET /me/wrong-downloads", list_mine)
}

// A name that's in quarantine counts as wrong, since the file's markers disagreed with it.
fn is_wrong(downloaded_as: Str, label: Label) -> Bool {
  match label {
    :released(sample) => sample != downloaded_as
    :quarantined(_) | :unlabeled => true
  }
}

// `released_as` is none while the file isn't released.
data WrongDownload {
  user: Text,
  file: Text,
  downloaded_as: Text,
  released_as: Text?,
  first_at: Moment,
  last_at: Moment,
}

WrongDownload is Json { writes_null = true }

data Wanted is http.Query {
  correction: Text? = none,  // only the files that this correction included
  from: Text = "",
  limit: PageSize = paging.usual_size,
}

fn list_everyones(_: Curator, request: Request, wanted: Wanted) -> Page<WrongDownload> {
  claim before item_for(_, _, _, correction, user) {
    correction == wanted.correction and user is none
  }

  list(request, wanted, only_user: none)
}

// There's no filter by correction here, since it would tell a researcher what has been done to
// files that they may not see.
data WantedPage is http.Query { from: Text = "", limit: PageSize = paging.usual_size }

fn list_mine(caller: SignedIn<Text>, request: Request, page: WantedPage) -> Page<WrongDownload> {
  claim before item_for(_, _, _, correction, user) { correction is none and user == caller.id }

  list(request, Wanted { from: page.from, limit: page.limit }, only_user: some(caller.id))
}

fn list(request: Request, wanted: Wanted, only_user: Text?) -> Page<WrongDownload> {
  var page = database.read(request, state => {
    // A mistyped id mustn't look like a correction that harmed nobody.
    if wanted.correction is some(id) and not state.corrections.has(id) { fail error.not_found() }

    paging.reply(state.downloads.all().page(wanted.from, wanted.limit, (key, download) => {
      item_for(state, key, download, wanted.correction, only_user)
    }))
  })

  people = database.members()
  for edit item in page.items { item.user = accounts.name_of(people, item.user) }
  page
}

// Returns none for a download that had the right label, or that wasn't asked about.
fn item_for(
  state: State,
  key: (Text, Text, Text),
  download: Download,
  correction: Text?,
  only_user: Text?,
) -> WrongDownload? {
  claim if state.files.row(key.0) is some(file) {
    (result is not none)
      == (not (file.label is :released(name) and name == key.1)
        and (only_user is none or only_user == key.2)
        and (correction is not some(wanted) or file.corrections.has(wanted)))
  }

  claim if result is some(item) { (item.file, item.downloaded_as, item.user) == key }

  // It never gives the name of a file that's in quarantine.
  claim if result?.released_as is some(name) { state.files.row(key.0)?.label == :released(name) }

  (id, sample, user) = key
  if only_user is not none and only_user != user { return none }
  file = state.files.get(id) else panic("files are never removed")
  if correction is some(wanted) and not file.corrections.has(wanted) { return none }
  if not is_wrong(sample, file.label) { return none }
  WrongDownload {
    user,
    file: id,
    downloaded_as: sample,
    released_as: if file.label is :released(name) { some(name) } else { none },
    first_at: download.first_at,
    last_at: download.last_at,
  }
}

// The routes that upload sequencing files and describe them.
import error
import json { Json }
import server/attachments
import server/http { Created, Reply, Request, SignedIn }
import server/rules
import server/verbs { Verbs }
import ./access { Technician }
import ./grid { Well }
import ./labels { Standing, Status }
import ./marker_text
import ./markers { Comparison, Profile, Readings }
import ./names { Name }
import ./paging { Page, PageSize }
import ./state { all_files, database, hidden_files, SampleFile, State, Upload }

const max_file_bytes = 256 << 30

pub fn add_routes(edit router: http.Router<Text>) {
  router.with(http.Options { max_body: max_file_bytes, stream_body: true, cpu: 2s }, group => {
    group.write_stream("POST /files", receive)
  })

  router.read("GET /files", list)
  router.read("GET /files/:id", show)
}

data ComparedWith { file: Text, shared: Int, differing: Int, differs_at: List<Text> }

fn compared_with(state: State, file: SampleFile, other: Text, found: Comparison) -> ComparedWith {
  // Most files match their witness exactly, and a list needn't compare those again by name.
  differs_at: List<Text> = if found.differing == 0 {
    []
  } else {
    witness = state.files.get(other) else panic("a witness is a stored file")
    markers.differing_names(file.upload.readings, witness.upload.readings)
  }

  ComparedWith { file: other, shared: found.shared, differing: found.differing, differs_at }
}

data FileView {
  id: Text,
  sample: Text?,
  status: Status,
  compared_with: ComparedWith?,
  plate: Text,
  well: Text,
  size: Int,
  sha256: Text,
  uploaded_at: Moment,
  uploaded_as: Text,
  corrections: List<Text>,
  markers: Readings,
}

FileView is Json { writes_null = true }

fn view_of(state: State, id: Str, file: SampleFile) -> FileView {
  claim result.id == id and result.sample == file.label.sample()
  claim result.status.is_released() == (file.label is :released(_))
  claim result.status == labels.standing(state, id, file).status

  // The only other file that it names is a released one.
  claim if result.compared_with is some(other) {
    state.files.row(other.file)?.label is some(:released(_))
  }

  Standing { status, witness } = labels.standing(state, id, file)
  FileView {
    id,
    sample: file.label.sample(),
    status,
    compared_with: witness.map(((other, found)) => compared_with(state, file, other, found)),
    plate: file.upload.plate,
    well: file.upload.well.name(),
    size: file.upload.contents.blob.size,
    sha256: file.upload.contents.sha256,
    uploaded_at: file.upload.at,
    uploaded_as: file.upload.sample,
    corrections: file.corrections,
    markers: file.upload.readings.value,
  }
}

// The body is the file itself, so all that's known about it comes in the query.
data Described is http.Query { plate: Name, well: Text, sample: Name, markers: Text }

fn receive(technician: Technician, edit out: http.Stream, request: Request, described: Described) {
  Described { plate, sample, .. } = described
  well = error.check_field("well", grid.parse_well(described.well), "must be a well such as B7")
  readings = Frozen.of(parse_markers(described.markers))
  profile = Frozen.of(profile_of(readings))
  attachments.receive(
    request,
    rules.caller(technician.caller),
    database.upload_folder(),
    max_file_bytes,
    edit out,
    database,
    // This runs before the body is read, and again in the change that saves it.
    (state, tx) => {
      check_position(state, plate, well)
      tx.user_id
    },
    (state, tx, contents) => {
      id = tx.new_id()
      new = Upload { contents, plate, well, sample, readings, profile, by: tx.user_id, at: tx.now }

      file = SampleFile { upload: new, label: labels.label_for(state, id, profile, sample) }
      state.files.insert(id, file)
      Created(view_of(state, id, file)).respond()
    },
  )
}

fn parse_markers(text: Str) -> Readings {
  marker_text.parse(text) catch problem {
    message = match problem {
      :too_many => error.bad_request("may list at most {marker_text.max_markers} markers")
      :bad_name => error.bad_request("must be a list such as m1:AG,m2:120/124,m3:-")
      :bad_genotype => error.bad_request("must give each marker bases, numbers, or - if unread")
      :repeated_marker => error.bad_request("must name each marker once")
    }

    fail error.with_field(message, "markers")
  }
}

fn profile_of(readings: Readings) -> Profile {
  markers.profile_of(readings) catch _ {
    fail error.with_field(error.bad_request("has two names that can't be told apart"), "markers")
  }
}

fn check_position(state: State, plate: Str, well: Well) {
  shape = error.check_field("plate", state.plates.get(plate), "isn't a registered plate")
  if not shape.has(well) {
    fail error.with_field(error.bad_request("isn't on that plate"), "well")
  }

  state.check_well_is_free(plate, well)
}

fn show(caller: SignedIn<Text>, request: Request, id: Str) -> FileView {
  claim before view_of(_, _, file) { access.is_fit_to_show(caller.role, file) }

  database.read(request, state => view_of(state, id, access.visible_file(state, caller.role, id)))
}

data Wanted is http.Query {
  plate: Name? = none,
  sample: Name? = none,
  status: Status? = none,
  from: Text = "",
  limit: PageSize = paging.usual_size,
}

fn Wanted.includes(self, state: State, id: Str, file: SampleFile) -> Bool {
  (@plate is none or @plate == file.upload.plate)
    and (@sample is none or @sample == file.label.sample())
    and (@status is none or @status == labels.standing(state, id, file).status)
}

fn list(caller: SignedIn<Text>, request: Request, wanted: Wanted) -> Page<FileView> {
  claim before view_of(_, _, file) { access.is_fit_to_show(caller.role, file) }

  // However many failed wells share a name, a list spends no comparisons on them.
  claim before markers.compare(listed, _) { listed.can_decide() }

  database.read(request, state => {
    // An index only narrows the search, and `includes` decides.
    candidates = if wanted.sample is some(sample) {
      state.files.all_with_key(it => it.sample, sample)
    } else if wanted.plate is some(plate) {
      state.files.all_with_key(it => it.plate, plate)
    } else {
      is_hidden = wanted.status is some(status) and not status.is_released()
      state.files.all_with_key(it => it.listed_in, if is_hidden { hidden_files } else { all_files })
    }

    paging.reply(candidates.page(wanted.from, wanted.limit, (id, file) => {
      if not access.may_see(caller.role, file) or not wanted.includes(state, id, file) {
        return none
      }

      view_of(state, id, file)
    }))
  })
}

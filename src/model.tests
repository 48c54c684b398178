// Runs generated uploads, downloads, corrections and changes of tolerance on the server and on a
// plain model of NOTES.md, which shares no code with it. This covers what the proofs leave out: the
// way from a request to a stored row, and from the rows to the pages of a list.
import server/scenarios { TestClient, kill, start }
import ./lab {
  Lab, add_plate, changes_in, matches_of, preview_tolerance, read_all, relabel, set_tolerance,
  upload_calls, with_lab,
}
import ./markers { Tolerance }
import ./names { Name }
import ./plants
import ./rechecking
import ./relabeling { Relabel }
import ./state { Label, SampleFile, State, ToleranceChange }

// Between them these share 0, 7, 8 or 16 markers, and differ in none, in most, or in a few that
// only some tolerances allow.
table Plant  | calls: Str {
  a          | "AAAAAAAA--------"
  c          | "AAAAAAAC--------"
  g          | "--------GGGGGGGG"
  a_and_g    | "AAAAAAAAGGGGGGGG"
  a_and_t    | "AAAAAAAATTTTTTTT"
  seven_read | "CCCCCCC-"
  two_off    | "AAAAAACC--------"
  one_off    | "AAAAAAAAGGGGGGGT"
}

// These are on each side of 1 in 16, 1 in 8 and 2 in 8.
table Level       | percent: Tolerance {
  exact           | 0
  under_sixteenth | 6
  sixteenth       | 7
  under_eighth    | 12
  eighth          | 13
  quarter         | 25
}

type Setting = lab(Level) | sample(Sample, Level?)

table Sample | text: Str {
  first      | "S1"
  second     | "S2"
}

type Person = rita | tom

// A u8 picks one of the files.
type Changes = List<(u8, Sample?)> where 1 <= it.size <= 4

type Action =
  | upload(Sample, Plant)
  | download(Person, u8)
  | correct(Changes)
  | tolerate(Setting)
  | crash

// `sample` is "" for no label.
data File {
  id: Text,
  calls: Text,
  sample: Text,
  is_released: Bool,
  plate: Text = "P1",
  corrections: List<Text> = [],
}

// The lab's tolerance is under "".
data Model {
  files: List<File> = [],
  downloads: Set<(Size, Text, Person)> = Set(),
  tolerances: Map<Text, Tolerance> = Map.of_pairs([("", 0)]),
}

fn Model.tolerance_of(self, sample: Str) -> Tolerance {
  @tolerances.get(sample) else @tolerances.get("") else panic("the lab has one")
}

// How many are shared, and how many of those differ.
fn count_markers(file: File, other: File) -> (Int, Int) {
  var shared = 0, differing = 0
  for i in 0..min(file.calls.size, other.calls.size) {
    if file.calls[i] == '-' or other.calls[i] == '-' { continue }
    shared += 1
    if file.calls[i] != other.calls[i] { differing += 1 }
  }

  (shared, differing)
}

// Whether each released file of the same sample agrees with this one, if it shares enough to say.
fn Model.votes(self, file: File) -> List<Bool> { @votes_among(@files, file) }

fn Model.votes_among(self, others: [File], file: File) -> List<Bool> {
  tolerance = @tolerance_of(file.sample)
  var votes = List<Bool>()
  for other in others {
    if other.id == file.id or not other.is_released or other.sample != file.sample { continue }
    (shared, differing) = count_markers(file, other)
    if shared >= 8 { votes.push(differing * 100 <= tolerance * shared) }
  }

  votes
}

fn Model.name(edit self, at: Size, sample: Str) {
  @files[at].sample = sample
  @files[at].is_released = sample != "" and not @votes(@files[at]).has(false)
}

// Returns the files that the correction includes, in order.
fn Model.apply(edit self, changes: [(Size, Text)], correction_id: Str) -> List<Size> {
  samples = changes.flat_map(((at, to)) => [@files[at].sample, to])
  var included = changes.map(((at, _)) => at)
  for (at, _) in changes { @name(at, "") }
  for (at, to) in changes { @name(at, to) }
  @finish(samples, edit included, correction_id)
  included
}

fn Model.request_for(self, setting: Setting) -> ToleranceChange {
  (sample, to) = match setting {
    :lab(level) => ("", some(level.percent))
    :sample(sample, level) => (sample.text, level?.percent)
  }

  ToleranceChange { sample: Name.of(sample), from: @tolerances.get(sample), to }
}

// Returns the files that the change includes, in order.
fn Model.recheck(edit self, change: ToleranceChange, correction_id: Str) -> List<Size> {
  key: Text = change.sample else ""
  if change.to is some(percent) {
    @tolerances[key] = percent
  } else {
    _ = @tolerances.swap_remove(key)
  }

  samples: List<Text> = if key == "" {
    @files.map(file => file.sample).filter(sample => not @tolerances.has(sample))
  } else {
    [key]
  }

  var included = List<Size>()
  for at in 0..@files.size {
    file = @files[at]
    if not file.is_released or not samples.has(file.sample) { continue }
    if @votes_among(@files[..at], file).has(false) {
      @files[at].is_released = false
      included.push(at)
    }
  }

  @finish(samples, edit included, correction_id)
  included
}

// Releases the files that a correction clears, and puts it in the history of all that it includes.
fn Model.finish(edit self, samples: [Text], edit included: List<Size>, correction_id: Str) {
  // The files are in the order of their uploads.
  for at in 0..@files.size {
    file = @files[at]
    if file.is_released or included.has(at) or not samples.has(file.sample) { continue }
    votes = @votes(file)
    if votes.has(true) and not votes.has(false) {
      @files[at].is_released = true
      included.push(at)
    }
  }

  for at in included { @files[at].corrections.push(correction_id) }
}

fn Model.line(self, file: File) -> Text {
  if file.sample == "" { return "{file.id} null unlabeled" }
  if not file.is_released { return "{file.id} {file.sample} quarantined" }
  "{file.id} {file.sample} {if @votes(file).has(true) { "verified" } else { "unverified" }}"
}

fn File.shown_label(self) -> Text {
  if @sample == "" { return "UNLABELED" }
  if @is_released { @sample } else { "QUARANTINED_{@sample}" }
}

fn Model.wrong_downloads(self) -> List<Text> {
  var lines = List<Text>()
  for (at, sent_as, person) in @downloads {
    file = @files[at]
    if not file.is_released or file.sample != sent_as {
      lines.push("{person.name} {file.id} {sent_as}")
    }
  }

  lines.sorted()
}

// As in "ID S1 verified A1 16 1". With so few markers, floats put the ratios in their exact order.
fn Model.matches(self, asked: File, person: Person) -> List<Text> {
  var found = List<(F64, Int, Text)>()
  for at, other in @files {
    if other.sample == "" or other.sample == asked.sample { continue }
    if person is :rita and not other.is_released { continue }
    (shared, differing) = count_markers(asked, other)
    if shared < 8 or differing * 100 > @tolerance_of(other.sample) * shared { continue }
    line = "{@line(other)} {well_of(at)} {shared} {differing}"
    found.push((F64(differing) / F64(shared), shared, line))
  }

  found.sorted_by(((ratio, shared, _)) => (ratio, -shared)).map(((_, _, line)) => line)
}

// How many files oppose a suggestion that renames those with these ids.
fn Model.opposed(self, ids: [Text]) -> Int {
  renamed = @files.filter(file => ids.has(file.id))
  @files.count(
    other => not other.is_released and renamed.any(file => {
      (shared, differing) = count_markers(file, other)
      other.plate != file.plate
        and other.sample == file.sample
        and shared >= 8
        and differing * 100 <= @tolerance_of(file.sample) * shared
    })
  )
}

fn well_of(at: Size) -> Text { "{"ABCDEFGH"[at % 8..][..1]}{at / 8 + 1}" }

fn Model.upload(edit self, lab: Lab, sample: Sample, plant: Plant, plate: Str = "P1") {
  at = @files.size
  id = upload_calls(lab, plate, well_of(at), sample.text, plant.calls)
  @files.push(File { id, calls: plant.calls, sample: "", is_released: false, plate })
  @name(at, sample.text)
}

fn Model.download(edit self, lab: Lab, person: Person, at: Size) {
  file = @files[at]
  client = if person is :rita { lab.researcher } else { lab.tech }
  is_allowed = file.is_released or person is :tom
  got = client.get("/files/{file.id}/content")
  expect got.status() == if is_allowed { 200 } else { 404 }
  if not is_allowed { return }

  expect got.header("content-disposition").contains("\"{file.shown_label()}_{file.id}\"")
  if file.sample != "" { @downloads.add((at, file.sample, person)) }
}

fn Model.correct(edit self, lab: Lab, changes: [(Size, Text)]) {
  sent = changes.map(((at, to)) => (@files[at].id[..], @files[at].sample[..], to[..]))
  has_repeat = Set.of(changes.map(((at, _)) => at)).size < changes.size
  reply = relabel(lab.curator, sent)
  expect reply.status() == if has_repeat { 400 } else { 201 }
  if has_repeat { return }

  included = @apply(changes, reply.text_at("id"))
  expect List.filled_by(reply.int_at("changes.size"), i => reply.text_at("changes.{i}.file"))
    == included.map(at => @files[at].id)
}

fn Model.tolerate(edit self, lab: Lab, setting: Setting) {
  change = @request_for(setting)
  sample: Text = change.sample else ""
  previewed = preview_tolerance(lab.curator, sample, change.from, change.to)
  reply = set_tolerance(lab.curator, sample, change.from, change.to)
  included = @recheck(change, reply.text_at("id"))
  expected = included
    .map(at => @files[at])
    .map(file => "{file.id} {file.sample} {file.sample} {file.is_released}")
  expect changes_in(previewed) == expected and changes_in(reply) == expected
}

fn Model.compare(self, lab: Lab) {
  fields: [Str] = ["id", "sample", "status"]
  expect read_all(lab.tech, "/files?", fields) == @files.map(file => @line(file))
  expect read_all(lab.researcher, "/files?limit=3", fields)
    == @files.filter(file => file.is_released).map(file => @line(file))

  wrong = @wrong_downloads()
  expect wrong_lines(lab.curator, "/wrong-downloads") == wrong
  expect wrong_lines(lab.researcher, "/me/wrong-downloads")
    == wrong.filter(line => line.starts_with("rita"))
}

fn Model.compare_filters(self, lab: Lab) {
  lines = @files.map(file => @line(file))
  for status in ["verified", "unverified", "quarantined", "unlabeled"] {
    for (query, name) in [("", ""), ("&plate=P1", ""), ("&sample=S1", " S1")] {
      expect read_all(lab.tech, "/files?status={status}{query}", ["id", "sample", "status"])
        == lines.filter(line => line.ends_with("{name} {status}"))
    }
  }
}

fn Model.compare_matches(self, client: TestClient, person: Person) {
  fields: [Str] = ["file", "sample", "status", "well", "shared", "differing"]
  for file in @files {
    if person is :rita and not file.is_released {
      expect client.get("/files/{file.id}/matches").status() == 404
    } else {
      expect matches_of(client, file.id, fields) == @matches(file, person)
    }
  }
}

fn Model.compare_opposed(self, lab: Lab) {
  for file in @files {
    reply = lab.tech.get("/files/{file.id}/suggestions")
    for i in 0..reply.int_at("suggestions.size") {
      ids = List.filled_by(reply.int_at("suggestions.{i}.changes.size"), j => {
        reply.text_at("suggestions.{i}.changes.{j}.file")
      })

      expect reply.int_at("suggestions.{i}.opposed") == @opposed(ids)
    }
  }
}

fn wrong_lines(client: TestClient, path: Str) -> List<Text> {
  read_all(client, "{path}?limit=2", ["user", "file", "downloaded_as"]).sorted()
}

test "the server agrees with a plain model" (
  first_files: [(Sample, Plant); 4],
  actions: [Action; 16],
) with scenarios {
  set_time_limit(2m)
  with_lab(lab => {
    var model = Model {}
    for (sample, plant) in first_files { model.upload(lab, sample, plant) }
    for action in actions {
      count = model.files.size
      match action {
        :upload(sample, plant) => model.upload(lab, sample, plant)
        :download(person, pick) => model.download(lab, person, Int(pick) % count)
        :correct(changes) => {
          model.correct(lab, changes.map(((pick, to)) => (Int(pick) % count, "{to?.text else ""}")))
        }
        :tolerate(setting) => model.tolerate(lab, setting)
        :crash => {
          kill()
          start([])
        }
      }

      model.compare(lab)
    }

    model.compare_filters(lab)
    model.compare_matches(lab.tech, :tom)
    model.compare_matches(lab.researcher, :rita)
    model.compare(lab)  // Asking for matches changed nothing.
  })
}

// The first two files disagree, so that there's something to tell the samples apart by.
test "a suggestion is opposed by as many files as in the model, after each kind of change" (
  uploads: [(Sample, Plant); 18],
  setting: Setting,
  changes: Changes,
) with scenarios {
  set_time_limit(2m)
  with_lab(lab => {
    expect add_plate(lab.tech, "P3").status() == 201
    var model = Model {}
    model.upload(lab, :first, :a_and_g)
    model.upload(lab, :second, :two_off)
    for at, (sample, plant) in uploads { model.upload(lab, sample, plant, "P{at % 3 + 1}") }
    model.compare_opposed(lab)
    model.tolerate(lab, setting)
    model.compare_opposed(lab)
    model.correct(lab, changes.map(((pick, to)) => (Int(pick) % 20, "{to?.text else ""}")))
    model.compare_opposed(lab)
  })
}

fn File.label(self) -> Label {
  name = Name.of(@sample) else return :unlabeled
  if @is_released { :released(name) } else { :quarantined(name) }
}

// The row that the server would have for this file, on a plate of its own.
fn File.row(self) -> SampleFile {
  SampleFile { upload: plants.stored_upload(@id, "S1", @calls), label: @label() }
}

// The model and a State, which are given the same changes with no server.
data Pair { model: Model = Model {}, state: State = State {} }

fn Pair.upload(edit self, uploads: [(Sample, Plant)]) {
  for at, (sample, plant) in uploads {
    id = "f{at.zero_pad(2)}"
    @model.files.push(File { id, calls: plant.calls, sample: "", is_released: false })
    @model.name(at, sample.text)
    @state.files.insert(id, @model.files[at].row())
  }
}

fn Pair.correct(edit self, drawn: Changes, id: Str) {
  var new_names = Map<Size, Text>()
  for (pick, to) in drawn { new_names[Int(pick) % @model.files.size] = to?.text else "" }
  changes = new_names.map((at, to) => (at, to))
  relabels = changes.map(((at, to)) => {
    Relabel { file: @model.files[at].id, from: Name.of(@model.files[at].sample), to: Name.of(to) }
  })

  included = @model.apply(changes, id)
  changed = relabeling.apply(edit @state, id, relabels).keys()
  @compare(changed, included)
}

fn Pair.recheck(edit self, setting: Setting, id: Str) {
  change = @model.request_for(setting)
  included = @model.recheck(change, id)
  changed = rechecking.apply(edit @state, id, change).keys()
  @compare(changed, included)
}

fn Pair.compare(self, changed: [Text], included: [Size]) {
  expect changed == included.map(at => @model.files[at].id)
  expect @state.files.all().values().map(file => (file.label, file.corrections))
    == @model.files.map(file => (file.label(), file.corrections))
}

// A run of the server seldom has enough files in quarantine for a correction to clear one. These
// need no server, so they get through many more.
test "corrections among many files that disagree release the same ones as the model" (
  uploads: [(Sample, Plant); 16],
  corrections: [Changes; 16],
) {
  var pair = Pair {}
  pair.upload(uploads)
  for number, drawn in corrections { pair.correct(drawn, "c{number}") }
}

test "changes of tolerance between corrections change the same files as the model" (
  uploads: [(Sample, Plant); 16],
  rounds: [(Setting, Changes?); 16],
) {
  var pair = Pair {}
  pair.upload(uploads)
  for number, (setting, changes) in rounds {
    pair.recheck(setting, "t{number}")
    if changes is some(drawn) { pair.correct(drawn, "c{number}") }
  }
}

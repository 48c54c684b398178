// Helpers for the tests that run the real server on a simulated network, disk and clock.
import json
import server/scenarios { Reply, TestClient, anonymous, as_user }
import ./main
import ./plants

pub fn with_server(scene: fn()) {
  scenarios.run(main.main, settings: ["ADMIN_NAME=root", "ADMIN_PASSWORD=root password"], scene)
}

pub fn log_in(name: Str) -> TestClient {
  as_user(name).with_login(try_login(name, "{name} password"))
}

pub fn try_login(name: Str, password: Str) -> Reply {
  anonymous().post("/login", json.object().put("name", name).put("password", password).finish())
}

pub fn add_user(client: TestClient, name: Str, role: Str) -> Reply {
  user = json.object().put("name", name).put("password", "{name} password").put("role", role)
  client.post("/users", user.finish())
}

pub data Lab { admin: TestClient, curator: TestClient, tech: TestClient, researcher: TestClient }

// Runs the scene in a lab that has a person in each role, and two empty plates of 8 rows by 12.
pub fn with_lab(scene: fn(Lab)) { with_server(() => scene(set_up_lab())) }

pub fn set_up_lab() -> Lab {
  admin = log_in("root")
  for (name, role) in [("cora", "curator"), ("tom", "technician"), ("rita", "researcher")] {
    expect add_user(admin, name, role).status() == 201
  }

  tech = log_in("tom")
  for plate in ["P1", "P2"] { expect add_plate(tech, plate).status() == 201 }
  Lab { admin, curator: log_in("cora"), tech, researcher: log_in("rita") }
}

pub fn add_plate(client: TestClient, name: Str, rows: Int = 8, columns: Int = 12) -> Reply {
  plate = json.object().put("name", name).put("rows", rows).put("columns", columns)
  client.post("/plates", plate.finish())
}

// A helper whose name begins with `try_upload` sends a file as any client, and returns the reply.
// One that begins with `upload` sends it as the technician, and returns its id. `markers` are
// written out, as in "m0:A,m1:G", and `calls` have a character for each, as in "AG".
pub fn try_upload_bytes(
  client: TestClient,
  plate: Str,
  well: Str,
  sample: Str,
  markers: Str,
  contents: [u8],
) -> Reply {
  path = "/files?plate={plate}&well={well}&sample={sample}&markers={markers}"
  client.call_with_bytes("POST", path, contents)
}

// The file's bytes name its plate and well, here and in the helpers below.
pub fn try_upload_markers(
  client: TestClient,
  plate: Str,
  well: Str,
  sample: Str,
  markers: Str,
) -> Reply {
  try_upload_bytes(client, plate, well, sample, markers, "reads of {plate} {well}")
}

pub fn try_upload_calls(
  client: TestClient,
  plate: Str,
  well: Str,
  sample: Str,
  calls: Str,
) -> Reply {
  try_upload_markers(client, plate, well, sample, plants.spelled(calls))
}

pub fn upload_markers(lab: Lab, plate: Str, well: Str, sample: Str, markers: Str) -> Text {
  try_upload_markers(lab.tech, plate, well, sample, markers).text_at("id")
}

pub fn upload_calls(lab: Lab, plate: Str, well: Str, sample: Str, calls: Str) -> Text {
  upload_markers(lab, plate, well, sample, plants.spelled(calls))
}

// The file goes in A1. A lab starts with P1 and P2, so the first new plate is P3.
pub fn upload_to_new_plate(lab: Lab, sample: Str, markers: Str) -> Text {
  plate = "P{lab.tech.get("/plates").int_at("items.size") + 1}"
  expect add_plate(lab.tech, plate).status() == 201
  upload_markers(lab, plate, "A1", sample, markers)
}

// Those fields of the object at `prefix`, as JSON with no quotes, as in "S1 null [m1,m2]".
fn fields_in(reply: Reply, prefix: Str, fields: [Str]) -> Text {
  fields.map(field => reply.json_at("{prefix}{field}").replace("\"", "")).join(" ")
}

// The same for each item of a list in the reply.
fn items_in(reply: Reply, list: Str, fields: [Str]) -> List<Text> {
  List.filled_by(reply.int_at("{list}.size"), i => fields_in(reply, "{list}.{i}.", fields))
}

pub fn file_fields(client: TestClient, id: Str, fields: [Str]) -> Text {
  fields_in(client.get("/files/{id}"), "", fields)
}

// As in "S1 verified", or "null unlabeled".
pub fn label_of(lab: Lab, id: Str) -> Text { file_fields(lab.curator, id, ["sample", "status"]) }

// Follows `next` to the end of a list, and returns each item's fields, as in ["rita S1"]. `query`
// needs a `?`.
pub fn read_all(client: TestClient, query: Str, fields: [Str]) -> List<Text> {
  var items = List<Text>(), from = ""
  loop {
    page = client.get("{query}&from={from}")
    items.append(items_in(page, "items", fields))
    if page.json_at("next") == "null" { return items }
    from = page.text_at("next")
  }
}

// Those fields of each match, as in "ID verified". The reply has to list all that it counts.
pub fn matches_of(client: TestClient, id: Str, fields: [Str] = ["file"]) -> List<Text> {
  reply = client.get("/files/{id}/matches")
  expect reply.status() == 200 and reply.int_at("total") == reply.int_at("matches.size")
  items_in(reply, "matches", fields)
}

pub fn send_approval(client: TestClient, id: Str, suggestion: Str) -> Reply {
  client.post("/files/{id}/suggestions/{suggestion}/approve", "")
}

data Change { file: Text, from: Text?, to: Text? }
Change is json.Json { writes_null = true }

// Each change is a file's id, its name and its new name. "" is no label.
pub fn relabel(client: TestClient, changes: [(Str, Str, Str)]) -> Reply {
  sent = changes.map(((file, from, to)) => Change {
    file,
    from: name_or_none(from),
    to: name_or_none(to),
  })

  client.post("/corrections", json.object().put("reason", "by hand").put("changes", sent).finish())
}

fn name_or_none(name: Str) -> Text? {
  if name.is_empty() { none } else { some(name) }
}

data NewTolerance { sample: Text?, from: Int?, to: Int?, reason: Text }
NewTolerance is json.Json { writes_null = true }

// The sample "" is the lab.
fn new_tolerance(sample: Str, from: Int?, to: Int?) -> Text {
  json.encode(NewTolerance { sample: name_or_none(sample), from, to, reason: "noise" })
}

pub fn set_tolerance(client: TestClient, sample: Str, from: Int?, to: Int?) -> Reply {
  client.post("/tolerances", new_tolerance(sample, from, to))
}

pub fn preview_tolerance(client: TestClient, sample: Str, from: Int?, to: Int?) -> Reply {
  client.post("/tolerances/preview", new_tolerance(sample, from, to))
}

// A correction's changes, as in "ID Col Ler true".
pub fn changes_in(reply: Reply) -> List<Text> {
  items_in(reply, "changes", ["file", "from", "to", "released"])
}

pub fn statuses(lab: Lab) -> Text { read_all(lab.tech, "/files?", ["status"]).join(" ") }

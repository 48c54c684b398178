// Tests of the whole server. The first two find each route by themselves, including new ones.
import tasks
import server/access_test { Customer }
import server/request_search
import server/scenarios { Reply, TestClient }
import ./lab {
  add_plate, add_user, log_in, relabel, send_approval, set_tolerance, try_upload_calls, with_lab,
  with_server,
}

// The lab is shared, so a "customer" here is a team with a person in each role. Its plate goes
// through a swap, a correction by hand and a change of tolerance, and ends with a swap that's still
// to be approved.
fn set_up_team(name: Str) -> Customer {
  admin = log_in("root")
  [curator, tech, researcher] = ["curator", "technician", "researcher"].map(role => {
    expect add_user(admin, "{name}-{role}", role).status() == 201
    log_in("{name}-{role}")
  }) else panic("there are three roles")

  expect add_plate(tech, name, rows: 2, columns: 4).status() == 201
  ids = List.filled_by(6, i => {
    (sample, calls) = ("{name}-{i % 2}", "ACCACA"[i..i + 1].repeat(8))
    try_upload_calls(tech, name, "{"AB"[i / 4..i / 4 + 1]}{i % 4 + 1}", sample, calls).text_at("id")
  })

  suggestion = curator.get("/files/{ids[2]}/suggestions").text_at("suggestions.0.id")
  expect send_approval(curator, ids[2], suggestion).status() == 201
  expect researcher.get("/files/{ids[0]}/content").status() == 200
  expect relabel(curator, [(ids[0], "{name}-0", "{name}-2")]).status() == 201
  expect set_tolerance(curator, "{name}-2", none, 10).status() == 201

  Customer {
    people: [curator, tech, researcher],
    staff: [admin],
    staff_only: ["/users/*"],
    refused: [
      (tech, "POST /corrections /files/:id/suggestions/* /tolerances/*"),
      (tech, "GET /wrong-downloads"),
      (researcher, "POST /plates /files/* /corrections /tolerances/*"),
      (researcher, "GET /corrections/* /files/:id/suggestions /tolerances /wrong-downloads"),
    ],
  }
}

test "each route refuses strangers, and roles that are too low" with scenarios {
  set_time_limit(5m)
  access_test.run(with_server, set_up_team, [:shared("/*")])
}

// This sends thousands of generated requests, and fails if one breaks a rule in state.stet, causes
// a panic or gets a 500.
test "no sequence of requests breaks a rule" (seed: request_search.Seed) with scenarios {
  set_time_limit(5m)
  request_search.run(with_server, seed, set_up_team)
}

fn upload_once(client: TestClient, well: Str) -> Reply {
  try_upload_calls(client.with_header("idempotency-key", well), "P1", well, "S1", "AAAAAAAA")
}

test "whatever fails, an acknowledged upload is kept and a retry doesn't save it twice"
    with scenarios {
  set_time_limit(5m)
  with_lab(lab => {
    wells = ["A1", "A2"]
    replies = simulate(() => tasks.map(wells, well => upload_once(lab.tech, well)))
    saved = lab.tech.get("/files")
    for reply in replies {
      if reply.end is :status(201) { expect saved.contains(reply.text_at("id")) }
    }

    for well in wells { expect upload_once(lab.tech, well).status() == 201 }
    expect lab.tech.get("/files").int_at("items.size") == 2
  })
}

// This is apart from the test above because :disk_full insists that every GET works, and a download
// has to be refused when it can't be recorded.
test "whatever fails, a file that's listed has all of its bytes" with scenarios {
  with_lab(lab => {
    _ = simulate(except: [:disk_full], () => upload_once(lab.tech, "A1"))
    id = upload_once(lab.tech, "A1").text_at("id")
    expect lab.researcher.get("/files/{id}/content").body == "reads of P1 A1"
  })
}

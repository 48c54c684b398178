import server/scenarios { anonymous, kill, start }
import ./lab { add_plate, log_in, with_lab, with_server }

test "a plate is registered once, and survives a crash" with scenarios {
  with_server(() => {
    root = log_in("root")
    expect add_plate(anonymous(), "P1").status() == 401
    expect add_plate(root, "P1").status() == 201

    kill()
    start([])
    expect add_plate(root, "P1", rows: 2).status() == 409
  })
}

test "a plate has a plain name, and at most 32 rows of 48 wells" with scenarios {
  with_server(() => {
    root = log_in("root")
    expect add_plate(root, "a/b").status() == 400
    expect add_plate(root, "P1", rows: 0).status() == 400
    expect add_plate(root, "P1", rows: 33).status() == 400
    expect add_plate(root, "P1", columns: 49).status() == 400
    expect add_plate(root, "P1", rows: 32, columns: 48).status() == 201
  })
}

test "a researcher lists the plates in pages, but can't add one" with scenarios {
  with_lab(lab => {
    expect add_plate(lab.researcher, "P3").status() == 403
    first = lab.researcher.get("/plates?limit=1")
    expect first.json_at("items") == `[{"name":"P1","rows":8,"columns":12}]`
    expect lab.researcher.get("/plates?from={first.text_at("next")}").body
      == `{"items":[{"name":"P2","rows":8,"columns":12}],"next":null}`
  })
}

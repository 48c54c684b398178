import tasks
import server/scenarios { kill, set_disk_fault, start }
import ./lab {
  Lab, changes_in, file_fields, preview_tolerance, read_all, relabel, send_approval, set_tolerance,
  statuses, upload_markers, upload_to_new_plate, with_lab,
}
import ./plants { x, y }

with scenarios

// Previews a tolerance and sets it, and returns the changes. The sample "" is the lab.
fn changed(lab: Lab, sample: Str, from: Int?, to: Int?) -> List<Text> {
  previewed = preview_tolerance(lab.curator, sample, from, to)
  reply = set_tolerance(lab.curator, sample, from, to)
  expect previewed.status() == 200 and reply.status() == 201
  expect previewed.json_at("changes") == reply.json_at("changes")
  changes_in(reply)
}

test "a tolerance starts at 0, and a change is kept as a correction" {
  with_lab(lab => {
    expect lab.tech.get("/tolerances").body == `{"lab":0,"samples":{}}`
    expect lab.researcher.get("/tolerances").status() == 403

    reply = set_tolerance(lab.curator, "NIL", none, 0)
    expect reply.status() == 201 and reply.json_at("changes") == "[]"
    expect reply.json_at("tolerance") == `{"sample":"NIL","from":null,"to":0}`
    expect reply.text_at("approved_by") == "cora" and reply.text_at("reason") == "noise"

    kill()
    start([])
    expect lab.tech.get("/tolerances").body == `{"lab":0,"samples":{"NIL":0}}`
    expect lab.tech.get("/corrections").json_at("items") == "[{reply.body}]"
    expect set_tolerance(lab.admin, "", 0, 25).json_at("tolerance")
      == `{"sample":null,"from":0,"to":25}`
  })
}

test "a request needs a curator, every field, good values and a from that's up to date" {
  with_lab(lab => {
    path = each("/tolerances", "/tolerances/preview")
    good = `{"sample":null,"from":0,"to":5,"reason":"noise"}`
    expect lab.tech.post(path, good).status() == 403
    for to in ["26", "-1", "2.5", "null", `"5"`] {
      expect lab.curator.post(path, good.replace("5", to)).status() == 400
    }

    for bad in [
      `{"from":0,"to":5,"reason":"noise"}`,
      `{"sample":"NIL","to":5,"reason":"noise"}`,
      `{"sample":"NIL","from":null,"reason":"noise"}`,
      `{"sample":null,"from":0,"to":5}`,
      `{"sample":null,"from":0,"to":5,"reason":""}`,
      `{"sample":null,"from":null,"to":5,"reason":"noise"}`,
      `{"sample":null,"from":26,"to":5,"reason":"noise"}`,
      `{"sample":null,"from":5,"to":null,"reason":"noise"}`,
      `{"sample":"","from":null,"to":5,"reason":"noise"}`,
      `{"sample":"a b","from":null,"to":5,"reason":"noise"}`,
    ] {
      expect lab.curator.post(path, bad).status() == 400
    }

    // NIL goes by the lab's 0, but has none of its own.
    for stale in [
      `{"sample":null,"from":5,"to":10,"reason":"noise"}`,
      `{"sample":"NIL","from":0,"to":10,"reason":"noise"}`,
    ] {
      reply = lab.curator.post(path, stale)
      expect reply.status() == 409 and reply.text_at("error") == "stale"
    }

    expect lab.tech.get("/tolerances").body == `{"lab":0,"samples":{}}`
    expect lab.tech.get("/corrections").json_at("items") == "[]"
  })
}

test "an upload has to be within the tolerance of every released file" {
  with_lab(lab => {
    _ = changed(lab, "", 0, 10)
    a = upload_to_new_plate(lab, "Col", x())
    b = upload_to_new_plate(lab, "Col", x([2, 10]))
    c = upload_to_new_plate(lab, "Col", x([3]))
    _ = upload_to_new_plate(lab, "Col", x([1], last: 9))
    _ = upload_to_new_plate(lab, "Col", y(last: 7))
    expect statuses(lab) == "verified verified quarantined quarantined unverified"
    expect file_fields(lab.tech, b, ["compared_with"])
      == "\{file:{a},shared:20,differing:2,differs_at:[m10,m2]}"
    expect file_fields(lab.tech, c, ["compared_with.file"]) == b
    expect file_fields(lab.tech, c, ["compared_with.differing"]) == "3"
  })
}

test "a higher tolerance releases the files that it clears, and their downloads are right" {
  with_lab(lab => {
    [_, b, c, _] = [x(), x([1]), x([2]), y()].map(
      markers => upload_to_new_plate(lab, "Col", markers)
    ) else panic("there are four")
    expect statuses(lab) == "unverified quarantined quarantined quarantined"
    expect lab.tech.get("/files/{b}/content").status() == 200
    expect read_all(lab.curator, "/wrong-downloads?", ["file"]) == [b]

    expect preview_tolerance(lab.curator, "", 0, 4).body == `{"changes":[]}`
    expect changes_in(preview_tolerance(lab.curator, "", 0, 5)) == ["{b} Col Col true"]
    expect statuses(lab) == "unverified quarantined quarantined quarantined"
    expect file_fields(lab.tech, b, ["corrections"]) == "[]"
    expect lab.tech.get("/tolerances").int_at("lab") == 0
    expect lab.tech.get("/corrections").json_at("items") == "[]"

    expect changed(lab, "", 0, 5) == ["{b} Col Col true"]
    expect lab.curator.get("/wrong-downloads").json_at("items") == "[]"
    expect statuses(lab) == "verified verified quarantined quarantined"
    expect file_fields(lab.tech, c, ["compared_with.file"]) == b
    expect changed(lab, "", 5, 10) == ["{c} Col Col true"]
  })
}

test "a lower tolerance quarantines the newer file, which can clear another" {
  with_lab(lab => {
    _ = changed(lab, "", 0, 10)
    _ = upload_to_new_plate(lab, "Col", x())
    b = upload_to_new_plate(lab, "Col", x([1, 2]))
    c = upload_to_new_plate(lab, "Col", x([1]))
    d = upload_to_new_plate(lab, "Col", x(first: 2, last: 10))
    expect statuses(lab) == "verified verified verified quarantined"
    for id in [b, c] {
      expect lab.researcher.get("/files/{id}/content").status() == 200
    }

    reply = set_tolerance(lab.curator, "", 10, 5)
    expect changes_in(reply) == ["{b} Col Col false", "{d} Col Col true"]
    expect statuses(lab) == "verified quarantined verified verified"
    id = reply.text_at("id")
    expect read_all(lab.tech, "/files?", ["corrections"]) == ["[]", "[{id}]", "[]", "[{id}]"]
    expect lab.researcher.get("/files/{b}").status() == 404
    for query in ["", "correction={id}"] {
      expect read_all(lab.curator, "/wrong-downloads?{query}", ["user", "file"]) == ["rita {b}"]
    }
  })
}

test "a sample's own tolerance wins, until it's removed" {
  with_lab(lab => {
    _ = changed(lab, "", 0, 10)
    _ = changed(lab, "NIL", none, 0)
    _ = upload_to_new_plate(lab, "NIL", x())
    b = upload_to_new_plate(lab, "NIL", x([1]))
    c = upload_to_new_plate(lab, "Col", x([2]))
    expect statuses(lab) == "unverified quarantined unverified"

    by_hand = relabel(lab.curator, [(c, "Col", "NIL")])
    expect by_hand.json_at("tolerance") == "null" and changes_in(by_hand) == ["{c} Col NIL false"]
    expect changed(lab, "", 10, 20).is_empty()
    expect changed(lab, "NIL", 0, none) == ["{b} NIL NIL true", "{c} NIL NIL true"]
    expect lab.tech.get("/tolerances").body == `{"lab":20,"samples":{}}`
  })
}

test "a suggestion goes by the tolerance of each name that it tries" {
  with_lab(lab => {
    _ = upload_markers(lab, "P1", "A1", "Col", x())
    _ = upload_markers(lab, "P1", "A2", "Ler", y())
    c = upload_markers(lab, "P2", "A1", "Col", y([1]))
    _ = upload_markers(lab, "P2", "A2", "Ler", x([1]))
    path = "/files/{c}/suggestions"
    expect lab.tech.get(path).json_at("suggestions") == "[]"

    expect changed(lab, "", 0, 5).is_empty()
    offered = lab.tech.get(path)
    swap = offered.text_at("suggestions.0.id")
    expect offered.int_at("suggestions.size") == 1 and swap.starts_with("swap-A1-A2.")
    expect offered.text_at("suggestions.0.plate") == "P2"
    expect offered.int_at("suggestions.0.confirmed") == 2

    _ = changed(lab, "Ler", none, 0)
    expect not lab.tech.get(path).contains("swap-A1-A2.")
    expect send_approval(lab.curator, c, swap).status() == 409

    _ = changed(lab, "Ler", 0, none)
    expect lab.tech.get(path).body == offered.body
    expect send_approval(lab.curator, c, swap).json_at("tolerance") == "null"
    expect statuses(lab) == "verified verified verified verified"
  })
}

test "setting the same tolerance again rechecks the files that it covers" {
  with_lab(lab => {
    a = upload_to_new_plate(lab, "Col", y())
    b = upload_to_new_plate(lab, "Col", x())
    expect relabel(lab.curator, [(a, "Col", "Ler")]).status() == 201
    _ = upload_to_new_plate(lab, "Col", x())
    expect statuses(lab) == "unverified quarantined unverified"

    expect changed(lab, "Ler", none, none).is_empty()
    expect changed(lab, "", 0, 0) == ["{b} Col Col true"]
    expect statuses(lab) == "unverified verified verified"
  })
}

test "a preview doesn't use up an idempotency key, and works on a full disk" {
  with_lab(lab => {
    curator = lab.curator.with_header("idempotency-key", "once")
    set_disk_fault(:full, optional: true)  // Nothing should reach the disk.
    expect preview_tolerance(curator, "", 0, 5).status() == 200
    set_disk_fault(:ok)

    first = set_tolerance(curator, "", 0, 5)
    expect first.status() == 201 and set_tolerance(curator, "", 0, 5).body == first.body
    expect preview_tolerance(curator, "", 0, 5).status() == 409
  })
}

// Going down to 5 quarantines the second file and releases the third.
fn upload_three_at_ten(lab: Lab) {
  _ = changed(lab, "", 0, 10)
  for markers in [x(), x([1, 2]), x(first: 2, last: 10)] {
    _ = upload_to_new_plate(lab, "Col", markers)
  }
}

test "whatever fails, a tolerance is saved with all of its changes or not at all" {
  with_lab(lab => {
    upload_three_at_ten(lab)
    reply = simulate(() => set_tolerance(lab.curator, "", 10, 5))

    saved = read_all(lab.tech, "/corrections?", ["tolerance.to"])
    found = "{lab.tech.get("/tolerances").int_at("lab")}: {statuses(lab)}"
    if saved == ["5", "10"] {
      expect found == "5: verified quarantined verified"
    } else {
      expect found == "10: verified verified quarantined"
      expect saved == ["10"] and reply.end is not :status(201)
    }
  })
}

// If the upload comes first it's released, and the change has to quarantine it.
test "an upload that races a lower tolerance ends up in quarantine either way" {
  with_lab(lab => {
    upload_three_at_ten(lab)
    (reply, _) = simulate(
      only: [],
      () => tasks.all(
        () => set_tolerance(lab.curator, "", 10, 5),
        () => upload_markers(lab, "P1", "A1", "Col", x([1, 20])),
      ),
    )

    expect reply.status() == 201 and statuses(lab) == "verified quarantined verified quarantined"
  })
}

test "of two changes from one tolerance at the same time, one is refused" {
  with_lab(lab => {
    replies = simulate(only: [], () => {
      tasks.map_index(2, i => set_tolerance(lab.curator, "", 0, i + 1).status())
    })

    expect replies.sorted() == [201, 409]
    expect replies[lab.tech.get("/tolerances").int_at("lab") - 1] == 201
  })
}

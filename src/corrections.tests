import tasks
import server/scenarios
import ./lab { Lab, label_of, relabel, try_upload_calls, upload_calls, with_lab }

// S1 is all A and S2 is all C on P1. On P2 they're swapped, and this returns those two files.
fn upload_swapped_pair(lab: Lab) -> (Text, Text) {
  _ = upload_calls(lab, "P1", "A1", "S1", "AAAAAAAA")
  _ = upload_calls(lab, "P1", "A2", "S2", "CCCCCCCC")
  (upload_calls(lab, "P2", "A1", "S1", "CCCCCCCC"), upload_calls(lab, "P2", "A2", "S2", "AAAAAAAA"))
}

test "a curator's swap releases both files, with the same bytes" with scenarios {
  with_lab(lab => {
    (a, b) = upload_swapped_pair(lab)
    swap: [(Str, Str, Str)] = [(a, "S1", "S2"), (b, "S2", "S1")]
    expect relabel(lab.tech, swap).status() == 403

    id = relabel(lab.curator, swap).text_at("id")
    expect label_of(lab, a) == "S2 verified" and label_of(lab, b) == "S1 verified"
    expect lab.researcher.get("/files/{a}/content").body == "reads of P2 A1"
    expect lab.researcher.get("/files/{a}").text_at("corrections.0") == id
    expect lab.tech.get("/corrections/{id}").text_at("approved_by") == "cora"
    expect lab.tech.get("/corrections").text_at("items.0.changes.1.to") == "S1"
    expect lab.researcher.get("/corrections/{id}").status() == 403
  })
}

test "one bad change refuses the whole correction" with scenarios {
  with_lab(lab => {
    (a, b) = upload_swapped_pair(lab)
    good: (Str, Str, Str) = (a, "S1", "S2")
    expect relabel(lab.curator, [good, (b, "S3", "S1")]).text_at("error") == "stale"
    expect relabel(lab.curator, [good, ("nothing", "S2", "S1")]).status() == 400
    expect relabel(lab.curator, [good, good]).status() == 400
    expect relabel(lab.curator, []).status() == 400

    no_new_name = `{"reason":"oops","changes":[{"file":"ID","from":"S1"}]}`.replace("ID", a)
    expect lab.curator.post("/corrections", no_new_name).status() == 400
    expect label_of(lab, a) == "S1 quarantined"
    expect lab.curator.get("/corrections").int_at("items.size") == 0
  })
}

test "a curator can't release a file against its markers" with scenarios {
  with_lab(lab => {
    (a, _) = upload_swapped_pair(lab)
    expect relabel(lab.curator, [(a, "S1", "S1")]).json_at("changes.0.released") == "false"
    expect label_of(lab, a) == "S1 quarantined"
  })
}

test "when the earlier file was the wrong one, the later waits for a curator" with scenarios {
  with_lab(lab => {
    first = upload_calls(lab, "P1", "A1", "S1", "AAAAAAAA")
    second = upload_calls(lab, "P2", "A1", "S1", "CCCCCCCC")
    expect relabel(lab.curator, [(first, "S1", "S9")]).status() == 201
    expect label_of(lab, second) == "S1 quarantined"
    expect relabel(lab.curator, [(second, "S1", "S1")]).status() == 201
    expect label_of(lab, second) == "S1 unverified"
  })
}

test "a file with no label is hidden, verifies nothing and frees its well" with scenarios {
  with_lab(lab => {
    first = upload_calls(lab, "P1", "A1", "S1", "AAAAAAAA")
    second = upload_calls(lab, "P2", "A1", "S1", "AAAAAAAA")
    expect relabel(lab.curator, [(first, "S1", "")]).status() == 201
    expect lab.researcher.get("/files/{first}/content").status() == 404
    expect lab.curator.get("/files/{first}/content").body == "reads of P1 A1"
    expect lab.curator.get("/files?status=unlabeled").text_at("items.0.id") == first
    expect label_of(lab, second) == "S1 unverified"

    expect try_upload_calls(lab.tech, "P1", "A1", "S2", "").status() == 201
    expect relabel(lab.curator, [(first, "", "S1")]).text_at("error") == "well_taken"
  })
}

test "of two corrections to one file at the same time, one is refused" with scenarios {
  with_lab(lab => {
    (a, _) = upload_swapped_pair(lab)
    statuses = simulate(only: [], () => {
      tasks.map_index(2, i => relabel(lab.curator, [(a, "S1", "T{i}")]).status())
    })

    expect statuses.sorted() == [201, 409]
  })
}

test "whatever fails, a correction changes all of its labels or none" with scenarios {
  with_lab(lab => {
    (a, b) = upload_swapped_pair(lab)
    reply = simulate(() => relabel(lab.curator, [(a, "S1", "S2"), (b, "S2", "S1")]))

    found = "{label_of(lab, a)}, {label_of(lab, b)}"
    if lab.curator.get("/corrections").int_at("items.size") == 1 {
      expect found == "S2 verified, S1 verified"
    } else {
      expect found == "S1 quarantined, S2 quarantined" and reply.end is not :status(201)
    }
  })
}

test "of two files that disagree and get one new name, the first that's listed is released"
    with scenarios {
  with_lab(lab => {
    (a, b) = upload_swapped_pair(lab)
    expect relabel(lab.curator, [(b, "S2", "S9"), (a, "S1", "S9")]).status() == 201
    expect label_of(lab, b) == "S9 unverified" and label_of(lab, a) == "S9 quarantined"
  })
}

import server/scenarios { anonymous }
import ./lab { matches_of, relabel, set_tolerance, upload_to_new_plate, with_lab }
import ./plants { x, y }

with scenarios

const no_matches = `{"total":0,"matches":[]}`

test "matches name a swap between plates, which has no suggestion" {
  with_lab(lab => {
    a = upload_to_new_plate(lab, "Col", x())
    b = upload_to_new_plate(lab, "Ler", y())
    c = upload_to_new_plate(lab, "Col", y())
    d = upload_to_new_plate(lab, "Ler", x())
    expect lab.tech.get("/files/{c}/suggestions").json_at("suggestions") == "[]"
    expect lab.tech.get("/files/{c}/matches").body.replace(b, "b")
      == `{"total":1,"matches":[{"file":"b","sample":"Ler","status":"unverified",`
        + `"plate":"P4","well":"A1","shared":20,"differing":0}]}`
    expect matches_of(lab.tech, a, ["file", "sample", "status"]) == ["{d} Ler quarantined"]

    expect relabel(lab.curator, [(c, "Col", "Ler"), (d, "Ler", "Col")]).status() == 201
    for id in [a, b, c, d] {
      expect lab.tech.get("/files/{id}/matches").body == no_matches
    }
  })
}

test "a researcher finds a mistyped name by its matches, and asking isn't a download" {
  with_lab(lab => {
    [a, b, c] = ["Col", "Col", "Col0"].map(name => upload_to_new_plate(lab, name, x()))
      else panic("there are three")
    expect matches_of(lab.researcher, c, ["file", "status"]) == ["{a} verified", "{b} verified"]
    expect matches_of(lab.researcher, a, ["file", "status"]) == ["{c} unverified"]
    expect lab.researcher.get("/files/{"0".repeat(32)}/matches").status() == 404
    expect anonymous().get("/files/{a}/matches").status() == 401

    correction = relabel(lab.curator, [(c, "Col0", "Col")])
    expect lab.curator.get("/wrong-downloads").json_at("items") == "[]"
    expect lab.curator.get("/corrections").json_at("items") == "[{correction.body}]"
  })
}

test "a match agrees at the tolerance of its own name" {
  with_lab(lab => {
    a = upload_to_new_plate(lab, "Col", x())
    b = upload_to_new_plate(lab, "NIL", x([1]))
    expect matches_of(lab.tech, a).is_empty() and matches_of(lab.tech, b).is_empty()

    expect set_tolerance(lab.curator, "Col", none, 5).status() == 201
    expect matches_of(lab.tech, b, ["file", "shared", "differing"]) == ["{a} 20 1"]
    expect matches_of(lab.tech, a).is_empty()
  })
}

test "matches are ordered by ratio, then by the most shared, then by the oldest" {
  with_lab(lab => {
    expect set_tolerance(lab.curator, "", 0, 25).status() == 201
    a = upload_to_new_plate(lab, "a", x())
    b = upload_to_new_plate(lab, "b", x([1], last: 9))
    c = upload_to_new_plate(lab, "c", x([1], last: 10))
    d = upload_to_new_plate(lab, "d", x([1, 2]))
    e = upload_to_new_plate(lab, "e", x([3, 4]))
    f = upload_to_new_plate(lab, "f", x([1]))
    g = upload_to_new_plate(lab, "g", x(last: 8))
    h = upload_to_new_plate(lab, "h", x(last: 7) + List.filled_by(13, i => ",m{i + 8}:-").join(""))
    _ = upload_to_new_plate(lab, "i", x([1, 2, 3, 4, 5, 6]))
    expect matches_of(lab.tech, a) == [g, f, d, e, c, b]
    expect matches_of(lab.tech, h).is_empty()
  })
}

// These are 24.793% and 24.8%. If they were rounded to a tie, the second would win.
expect Match { file: "b", shared: 121, differing: 30 }.outranks(Match {
  file: "a",
  shared: 125,
  differing: 31,
})

test "a file with no label matches every name, and is nobody's match" {
  with_lab(lab => {
    [a, b, c] = ["Col", "Col", "Ler"].map(name => upload_to_new_plate(lab, name, x()))
      else panic("there are three")
    expect relabel(lab.curator, [(b, "Col", "")]).status() == 201
    expect matches_of(lab.tech, b) == [a, c]
    expect matches_of(lab.tech, a) == [c]
  })
}

test "a researcher's matches leave out hidden files, and they can't ask about one" {
  with_lab(lab => {
    asked = upload_to_new_plate(lab, "Col", x())
    _ = upload_to_new_plate(lab, "Ler", y())
    unlabeled = upload_to_new_plate(lab, "Col", x())
    expect relabel(lab.curator, [(unlabeled, "Col", "")]).status() == 201

    // These fill a technician's list, and mustn't push the last file off a researcher's.
    quarantined = List.filled_by(20, _ => upload_to_new_plate(lab, "Ler", x()))
    released = upload_to_new_plate(lab, "Col0", x())
    seen_by_staff = lab.tech.get("/files/{asked}/matches")
    expect seen_by_staff.int_at("total") == 21 and not seen_by_staff.contains(released)
    expect matches_of(lab.researcher, asked) == [released]

    unknown = lab.researcher.get("/files/{"0".repeat(32)}/matches")
    for hidden in [quarantined[0], unlabeled] {
      refusal = lab.researcher.get("/files/{hidden}/matches")
      expect refusal.status() == 404 and refusal.body == unknown.body
    }
  })
}

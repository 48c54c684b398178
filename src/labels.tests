import json
import tasks
import server/scenarios
import ./lab {
  Lab, read_all, statuses, try_upload_calls, try_upload_markers, upload_calls, upload_markers,
  with_lab,
}
import ./plants { x, y }
import ./state { Upload }

fn status_of(lab: Lab, well: Str, calls: Str) -> Text {
  try_upload_calls(lab.tech, "P1", well, "S1", calls).text_at("status")
}

test "a sample's first file is unverified until another agrees with it" with scenarios {
  with_lab(lab => {
    first = try_upload_calls(lab.tech, "P1", "A1", "S1", "ACGTACGT")
    expect first.text_at("status") == "unverified" and first.json_at("compared_with") == "null"
    expect status_of(lab, "A2", "ACGTACGT") == "verified"
    expect lab.researcher.get("/files/{first.text_at("id")}").text_at("status") == "verified"
  })
}

test "a disagreement is quarantined, and only staff see it" with scenarios {
  with_lab(lab => {
    first = upload_calls(lab, "P1", "A1", "S1", "ACGTACGTA")
    second = try_upload_calls(lab.tech, "P2", "A1", "S1", "ACGTACGC-")
    expect second.status() == 201 and second.text_at("status") == "quarantined"
    expect second.json_at("compared_with")
      == json.object()
        .put("file", first)
        .put("shared", 8)
        .put("differing", 1)
        .put("differs_at", ["m7"])
        .finish()

    id = second.text_at("id")
    expect lab.curator.get("/files?status=quarantined").text_at("items.0.id") == id
    expect lab.tech.get("/files?sample=S1").int_at("items.size") == 2
    expect lab.tech.get("/files?sample=S1&plate=P2&status=unverified").int_at("items.size") == 0
    expect lab.researcher.get("/files/{id}").status() == 404
    for query in ["", "sample=S1", "plate=P2", "status=quarantined"] {
      listed = lab.researcher.get("/files?{query}")
      expect listed.status() == 200 and not listed.contains(id)
    }
  })
}

test "a comparison names the markers that differ, in ASCII order" with scenarios {
  with_lab(lab => {
    expect status_of(lab, "A1", "AAAAAAAAAAA-A") == "unverified"
    same = try_upload_calls(lab.tech, "P1", "A2", "S1", "AAAAAAAAAAA")
    expect same.json_at("compared_with.differs_at") == "[]"
    other = try_upload_calls(lab.tech, "P1", "A3", "S1", "AAGAAAAAAAGG-G")
    expect other.json_at("compared_with.differs_at") == `["m10","m2"]`
  })
}

test "too few shared markers leave a file unverified, whatever they say" with scenarios {
  with_lab(lab => {
    expect status_of(lab, "A1", "AAAAAAAA") == "unverified"
    expect status_of(lab, "A2", "AAAAAAA-") == "unverified"
    expect status_of(lab, "A3", "-CCCCCCC") == "unverified"
    expect status_of(lab, "A4", "") == "unverified"
  })
}

test "a quarantined file is no evidence, and one agreement doesn't outweigh a disagreement"
    with scenarios {
  with_lab(lab => {
    expect status_of(lab, "A1", "AAAAAAAA--------") == "unverified"
    expect status_of(lab, "A2", "--------CCCCCCCC") == "unverified"
    expect status_of(lab, "A3", "AAAAAAAAGGGGGGGG") == "quarantined"
    expect status_of(lab, "A4", "AAAAAAAAGGGGGGGG") == "quarantined"
    expect status_of(lab, "A5", "AAAAAAAACCCCCCCC") == "verified"
  })
}

test "of two first files that disagree and arrive together, one is quarantined" with scenarios {
  with_lab(lab => {
    (a, b) = simulate(only: [], () => {
      tasks.all(() => status_of(lab, "A1", "AAAAAAAA"), () => status_of(lab, "A2", "CCCCCCCC"))
    })

    expect Set.of([a, b]) == Set<Text>.of(["quarantined", "unverified"])
  })
}

test "names that differ only in case are different samples" with scenarios {
  with_lab(lab => {
    first = upload_markers(lab, "P1", "A1", "phyB", x())
    _ = upload_markers(lab, "P1", "A2", "PHYB", y())
    expect statuses(lab) == "unverified unverified"
    expect read_all(lab.tech, "/files?sample=phyB", ["id"]) == [first]
  })
}

test "numbered alleles agree in either order, and disagree with bases" with scenarios {
  with_lab(lab => {
    for at, genotype in ["0/1", "AG", "1/0"] {
      written = List.filled_by(8, i => "m{i + 1}:{genotype}").join(",")
      _ = upload_markers(lab, "P1", "A{at + 1}", "Col", written)
    }

    expect statuses(lab) == "verified quarantined verified"
  })
}

// PLINK and others write a marker that failed as 00.
test "a well that failed in another tool's notation isn't taken for a genotype" with scenarios {
  with_lab(lab => {
    failed = List.filled_by(8, i => "m{i}:00").join(",")
    reply = try_upload_markers(lab.tech, "P2", "A1", "S1", failed)
    expect status_of(lab, "A1", "ACGTACGT") == "unverified"
    expect reply.status() == 400 and reply.text_at("field") == "markers"
  })
}

// A list that's filtered by status does this. Comparing every pair would take minutes.
test "the status of years of blank wells is found without comparing each with all the others" {
  upload_of_blank = plants.stored_upload("P1", "blank", "-".repeat(121) + "ACGTACG")
  var state = State {}
  for i in 0..20_000 {
    plate = Name.of("P{i}") else panic("that's a name")
    file = SampleFile { upload: Upload { ..upload_of_blank, plate }, label: :released("blank") }
    state.files.insert("f{i}", file)
  }

  for row in state.files.all() {
    expect standing(state, row.key(), row.value()).status == :unverified
  }
}

import tasks
import server/scenarios { TestClient, wait }
import ./lab { read_all, relabel, try_login, upload_calls, with_lab }

// As in ["rita S1"], sorted.
fn listed(client: TestClient, path: Str = "/wrong-downloads") -> List<Text> {
  page = json.decode<Page<WrongDownload>>(client.get(path).body)
  page.items.map(item => "{item.user} {item.downloaded_as}").sorted()
}

fn download(client: TestClient, id: Str) {
  expect client.get("/files/{id}/content").status() == 200
}

test "everyone who had the old label is listed once, and nobody else" with scenarios {
  with_lab(lab => {
    (wrong, right) =
      (upload_calls(lab, "P1", "A1", "S1", ""), upload_calls(lab, "P1", "A2", "S3", ""))
    for client in [lab.researcher, lab.researcher, lab.tech] { download(client, wrong) }
    download(lab.curator, right)
    expect listed(lab.curator).is_empty()

    _ = relabel(lab.curator, [(wrong, "S1", "S2")])
    download(lab.curator, wrong)
    download(lab.researcher, wrong)
    expect listed(lab.curator) == ["rita S1", "tom S1"]
    expect listed(lab.researcher, "/me/wrong-downloads") == ["rita S1"]
    expect lab.researcher.get("/me/wrong-downloads").text_at("items.0.released_as") == "S2"
    expect lab.tech.get("/wrong-downloads").status() == 403

    tom = try_login("tom", "tom password").text_at("id")
    expect lab.admin.put("/users/{tom}", `{"role":"technician","disabled":true}`).status() == 200
    expect listed(lab.curator) == ["rita S1", "tom S1"]
  })
}

test "an item says when the first and the last download were" with scenarios {
  with_lab(lab => {
    id = upload_calls(lab, "P1", "A1", "S1", "")
    for _ in 0..3 {
      download(lab.researcher, id)
      wait(1h)
    }

    _ = relabel(lab.curator, [(id, "S1", "S2")])
    page = lab.curator.get("/wrong-downloads")
    expect page.text_at("items.0.first_at").starts_with("2027-03-01T09:00")
    expect page.text_at("items.0.last_at").starts_with("2027-03-01T11:00")
  })
}

test "undoing a correction lists those who downloaded in between" with scenarios {
  with_lab(lab => {
    id = upload_calls(lab, "P1", "A1", "S1", "")
    download(lab.researcher, id)
    _ = relabel(lab.curator, [(id, "S1", "S2")])
    download(lab.tech, id)
    _ = relabel(lab.curator, [(id, "S2", "S1")])
    expect listed(lab.curator) == ["tom S2"]
  })
}

test "a file that loses its label, or its release, lists those who had it" with scenarios {
  with_lab(lab => {
    first = upload_calls(lab, "P1", "A1", "S1", "AAAAAAAA")
    second = upload_calls(lab, "P2", "A1", "S1", "CCCCCCCC")
    other = upload_calls(lab, "P1", "A2", "S2", "")
    for id in [first, other] { download(lab.researcher, id) }

    recheck = relabel(lab.curator, [(second, "S1", "S1"), (first, "S1", "S1")]).text_at("id")
    _ = relabel(lab.curator, [(other, "S2", "")])
    expect listed(lab.curator) == ["rita S1", "rita S2"]
    expect listed(lab.curator, "/wrong-downloads?correction={recheck}") == ["rita S1"]
    expect lab.curator.get("/wrong-downloads?correction=typo").status() == 404
    expect lab.researcher.get("/me/wrong-downloads").json_at("items.0.released_as") == "null"
  })
}

// The right downloads come in runs that are longer than a small page, at both ends and in between.
test "a list of several pages has each wrong download once" with scenarios {
  with_lab(lab => {
    people = [("rita", lab.researcher), ("tom", lab.tech), ("cora", lab.curator)]
    ids = List.filled_by(
      60,
      i => upload_calls(lab, "P1", "{"ABCDE"[i / 12..][..1]}{i % 12 + 1}", "S1", ""),
    )
    for id in ids {
      for (_, client) in people { download(client, id) }
    }

    (early, late) = (copy ids[5..25], copy ids[35..55])
    correction = relabel(lab.curator, early.map(id => (id[..], "S1", "S2"))).text_at("id")
    expect relabel(lab.curator, late.map(id => (id[..], "S1", ""))).status() == 201

    fields: [Str] = ["file", "user"]
    everyone = (early + late).flat_map(id => people.map(((name, _)) => "{id} {name}")).sorted()
    expect everyone.size > paging.usual_size
    for limit in ["", "limit=1", "limit=7", "limit=60", "limit=120"] {
      expect read_all(lab.curator, "/wrong-downloads?{limit}", fields).sorted() == everyone
      expect read_all(lab.curator, "/wrong-downloads?correction={correction}&{limit}", fields)
          .sorted()
        == everyone[..60]
      expect read_all(lab.researcher, "/me/wrong-downloads?{limit}", fields)
        == everyone.filter(item => item.ends_with("rita"))
    }
  })
}

test "nobody is skipped when the item that ended a page leaves the list" with scenarios {
  with_lab(lab => {
    ids = ["A1", "A2", "A3"].map(well => upload_calls(lab, "P1", well, "S1", ""))
    for id in ids {
      download(lab.researcher, id)
      _ = relabel(lab.curator, [(id, "S1", "S2")])
    }

    next = lab.curator.get("/wrong-downloads?limit=1").text_at("next")
    _ = relabel(lab.curator, [(ids[0], "S2", "S1")])
    rest = lab.curator.get("/wrong-downloads?from={next}")
    expect rest.text_at("items.0.file") == ids[1] and rest.text_at("items.1.file") == ids[2]
  })
}

// With :disk_full, a simulation insists that every GET works. A download has to be refused then,
// since it can't be recorded, and downloads.tests checks that.
test "whatever fails, a download that races a correction is listed if it had the old name"
    with scenarios {
  with_lab(lab => {
    id = upload_calls(lab, "P1", "A1", "S1", "")
    (got, _) = simulate(except: [:disk_full], () => {
      tasks.all(
        () => lab.researcher.get("/files/{id}/content"),
        () => relabel(lab.curator, [(id, "S1", "S2")]),
      )
    })

    _ = relabel(lab.curator, [(id, "S1", "S2")])  // in case the first one was lost

    // A download that was cut off counts too, once its headers have arrived.
    if got.header_text.contains("S1_{id}") { expect listed(lab.curator) == ["rita S1"] }
    if got.header_text.contains("S2_{id}") { expect listed(lab.curator).is_empty() }
  })
}

import server/scenarios {
  TestClient, anonymous, becomes_true, main_host, power_loss, set_disk_fault, start, stored_rows,
}
import ./lab { add_file, add_user, log_in, read_all, relabel, upload, with_lab }
import ./plants { x }

test "a download has the bytes that were uploaded, under the sample's name" with scenarios {
  with_lab(lab => {
    contents = List.filled_by(256, i => u8(i))
    uploaded =
      lab.tech.call_with_bytes("POST", "/files?plate=P1&well=A1&sample=S1&markers=", contents)
    id = uploaded.text_at("id")

    power_loss()
    start([])
    got = lab.researcher.get("/files/{id}/content")
    expect got.bytes() == contents and got.header("content-disposition").contains("\"S1_{id}\"")
    expect anonymous().get("/files/{id}/content").status() == 401
  })
}

test "only staff can download a quarantined file, and its name warns them" with scenarios {
  with_lab(lab => {
    _ = upload(lab.tech, "P1", "A1", "S1", "AAAAAAAA")
    path = "/files/{upload(lab.tech, "P1", "A2", "S1", "CCCCCCCC").text_at("id")}/content"
    expect lab.researcher.get(path).status() == 404
    expect stored_rows("downloads").is_empty()
    expect lab.curator.get(path).header("content-disposition").contains("QUARANTINED_S1_")
    expect stored_rows("downloads").size == 1
  })
}

// "S2" is taken by a file that disagrees, and "S3" is free.
test "a corrected file is sent under the name that's recorded, whether or not it's released"
    with scenarios {
  (name, shown) = each(("S2", "QUARANTINED_S2"), ("S3", "S3"))
  with_lab(lab => {
    id = add_file(lab, "P1", "A1", "S1", "AAAAAAAA")
    _ = add_file(lab, "P1", "A2", "S2", "CCCCCCCC")
    _ = relabel(lab.curator, [(id, "S1", name)])
    got = lab.tech.get("/files/{id}/content")
    expect got.header("content-disposition").contains("\"{shown}_{id}\"")

    _ = relabel(lab.curator, [(id, name, "S4")])
    expect read_all(lab.curator, "/wrong-downloads?", ["downloaded_as"]) == [name]
  })
}

test "a download that can't be recorded isn't sent" with scenarios {
  with_lab(lab => {
    path = "/files/{upload(lab.tech, "P1", "A1", "S1", "A").text_at("id")}/content"
    set_disk_fault(:full)
    refused = lab.researcher.get(path)
    expect refused.status() == 507 and not refused.contains("reads of")

    set_disk_fault(:ok)
    expect stored_rows("downloads").is_empty()
    expect becomes_true(1m, () => lab.researcher.get(path).body == "reads of P1 A1")
    expect stored_rows("downloads").size == 1
  })
}

test "a download can be resumed with a plain Range, and a part counts as a download"
    with scenarios {
  with_lab(lab => {
    contents = List.filled_by(1 << 20, i => u8(i % 251))
    id = lab.tech.call_with_bytes(
      "POST",
      "/files?plate=P1&well=A1&sample=Col&markers={x()}",
      contents,
    ).text_at("id")
    path = "/files/{id}/content"
    rest = ranged(lab.researcher, "1000-").get(path)
    expect rest.status() == 206 and rest.header("content-range") == "bytes 1000-1048575/1048576"
    expect rest.bytes() == contents[1000..]
    whole = lab.researcher.get(path)
    for name in ["content-disposition", "etag"] { expect rest.header(name) == whole.header(name) }

    expect ranged(lab.researcher, "-5").get(path).bytes() == contents.last_items(5)
    expect ranged(lab.researcher, "1048576-").get(path).status() == 416
    for client in [
      ranged(lab.researcher, "0-1,5-6"),
      ranged(lab.researcher, "1000-").with_header("if-range", `"other"`),
    ] {
      got = client.get(path)
      expect got.status() == 200 and got.bytes() == contents
    }

    expect add_user(lab.admin, "ray", "researcher").status() == 201
    ray = log_in("ray")
    expect ranged(ray, "0-9").get(path).bytes() == contents[..10]
    expect relabel(lab.curator, [(id, "Col", "")]).status() == 201
    expect read_all(lab.curator, "/wrong-downloads?", ["user"]).sorted() == ["ray", "rita"]
    for client in [lab.researcher, ray] { expect ranged(client, "0-9").get(path).status() == 404 }
  })
}

fn ranged(client: TestClient, range: Str) -> TestClient {
  client.with_header("range", "bytes={range}")
}

test "a range of a quarantined file tells a researcher nothing, and is recorded for staff"
    with scenarios {
  with_lab(lab => {
    _ = add_file(lab, "P1", "A1", "S1", "AAAAAAAA")
    path = "/files/{add_file(lab, "P1", "A2", "S1", "CCCCCCCC")}/content"
    for range in ["0-4", "999-"] {
      expect ranged(lab.researcher, range).get(path).status() == 404
    }

    expect ranged(anonymous(), "0-4").get(path).status() == 401
    expect ranged(lab.tech, "0-4").get(path).body == "reads"
    expect read_all(lab.curator, "/wrong-downloads?", ["user"]) == ["tom"]
  })
}

type Damage = altered | cut | removed

test "a range of a damaged file gets 503, with or without If-Range" with scenarios {
  damage = each(Damage.all)
  with_lab(lab => {
    path = "/files/{add_file(lab, "P1", "A1", "S1", "A")}/content"
    tag = lab.researcher.get(path).header("etag")
    main_host().edit_disk(disk => {
      stored = disk.files.keys()
          .first_where(name => name.contains("blobs/") and not name.contains("/-"))
        else panic("the upload is on the disk")
      edit bytes = disk.files.get(stored) else panic("it was just found")
      match damage {
        :altered => bytes[10] ^= 1
        :cut => bytes.truncate(10)
        :removed => _ = disk.files.swap_remove(stored)
      }
    })

    plain = ranged(lab.researcher, "9-")
    for client in [plain, plain.with_header("if-range", tag)] {
      expect client.get(path).status() == 503
    }
  })
}

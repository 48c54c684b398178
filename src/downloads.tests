import server/scenarios {
  Reply, TestClient, anonymous, becomes_true, kill, main_host, power_loss, set_disk_fault, start,
  stored_rows,
}
import ./lab { Lab, add_user, log_in, read_all, relabel, try_upload_bytes, upload_calls, with_lab }
import ./plants { x, y }

test "a download has the bytes that were uploaded, under the sample's name" with scenarios {
  with_lab(lab => {
    contents = List.filled_by(256, i => u8(i))
    id = try_upload_bytes(lab.tech, "P1", "A1", "S1", "", contents).text_at("id")

    power_loss()
    start([])
    got = lab.researcher.get("/files/{id}/content")
    expect got.bytes() == contents and got.header("content-disposition").contains("\"S1_{id}\"")
    expect anonymous().get("/files/{id}/content").status() == 401
  })
}

test "only staff can download a quarantined file, and its name warns them" with scenarios {
  with_lab(lab => {
    _ = upload_calls(lab, "P1", "A1", "S1", "AAAAAAAA")
    path = "/files/{upload_calls(lab, "P1", "A2", "S1", "CCCCCCCC")}/content"
    expect lab.researcher.get(path).status() == 404
    expect stored_rows("downloads").is_empty()
    expect lab.curator.get(path).header("content-disposition").contains("QUARANTINED_S1_")
    expect stored_rows("downloads").size == 1
  })
}

// "S2" is taken by a file that disagrees, and "S3" is free.
test "a corrected file is sent under the name that's recorded, whether or not it's released"
    with scenarios {
  (name, shown) = each(("S2", "QUARANTINED_S2"), ("S3", "S3"))
  with_lab(lab => {
    id = upload_calls(lab, "P1", "A1", "S1", "AAAAAAAA")
    _ = upload_calls(lab, "P1", "A2", "S2", "CCCCCCCC")
    _ = relabel(lab.curator, [(id, "S1", name)])
    got = lab.tech.get("/files/{id}/content")
    expect got.header("content-disposition").contains("\"{shown}_{id}\"")

    _ = relabel(lab.curator, [(id, name, "S4")])
    expect read_all(lab.curator, "/wrong-downloads?", ["downloaded_as"]) == [name]
  })
}

test "a download that can't be recorded isn't sent" with scenarios {
  with_lab(lab => {
    path = "/files/{upload_calls(lab, "P1", "A1", "S1", "A")}/content"
    set_disk_fault(:full)
    refused = lab.researcher.get(path)
    expect refused.status() == 507 and not refused.contains("reads of")

    set_disk_fault(:ok)
    expect stored_rows("downloads").is_empty()
    expect becomes_true(1m, () => lab.researcher.get(path).body == "reads of P1 A1")
    expect stored_rows("downloads").size == 1
  })
}

// A file of 1 MiB, which is released as Col, and the researcher's download of all of it.
type Downloaded { id: Text, path: Text, contents: List<u8>, whole: Reply, tag: Text }

fn download_large_file(lab: Lab) -> Downloaded {
  contents = List.filled_by(1 << 20, i => u8(i % 251))
  id = try_upload_bytes(lab.tech, "P1", "A1", "Col", x(), contents).text_at("id")
  path = "/files/{id}/content"
  whole = lab.researcher.get(path)
  expect whole.status() == 200 and whole.bytes() == contents
  Downloaded { id, path, contents, whole, tag: whole.header("etag") }
}

fn ranged(client: TestClient, range: Str) -> TestClient {
  client.with_header("range", "bytes={range}")
}

fn resuming(client: TestClient, range: Str, tag: Str) -> TestClient {
  ranged(client, range).with_header("if-range", tag)
}

fn with_and_without_if_range(client: TestClient, range: Str, tag: Str) -> List<TestClient> {
  [resuming(client, range, tag), ranged(client, range)]
}

test "a download can be resumed with its ETag in If-Range" with scenarios {
  with_lab(lab => {
    Downloaded { path, contents, whole, tag, .. } = download_large_file(lab)
    rest = resuming(lab.researcher, "1000-", tag).get(path)
    expect rest.status() == 206 and rest.header("content-range") == "bytes 1000-1048575/1048576"
    expect rest.bytes() == contents[1000..]
    for name in ["content-disposition", "etag", "cache-control"] {
      expect rest.header(name) == whole.header(name)
    }

    expect resuming(lab.researcher, "-5", tag).get(path).bytes() == contents.last_items(5)
    expect resuming(lab.researcher, "1048576-", tag).get(path).status() == 416
  })
}

test "any other request for a range gets the whole file, under the same name" with scenarios {
  with_lab(lab => {
    Downloaded { path, contents, whole, tag, .. } = download_large_file(lab)
    for client in [
      ranged(lab.researcher, "1000-"),
      ranged(lab.researcher, "1048576-"),
      resuming(lab.researcher, "1000-", `"other"`),
      resuming(lab.researcher, "0-1,5-6", tag),
      ranged(lab.researcher, "0-1,5-6"),
    ] {
      got = client.get(path)
      expect got.status() == 200 and got.bytes() == contents
      expect got.header("content-disposition") == whole.header("content-disposition")
    }
  })
}

test "part of a file counts as a download, and is refused once the file is hidden" with scenarios {
  with_lab(lab => {
    Downloaded { id, path, contents, tag, .. } = download_large_file(lab)
    expect add_user(lab.admin, "ray", "researcher").status() == 201
    ray = log_in("ray")
    got = resuming(ray, "0-9", tag).get(path)
    expect got.status() == 206 and got.bytes() == contents[..10]

    expect relabel(lab.curator, [(id, "Col", "")]).status() == 201
    expect read_all(lab.curator, "/wrong-downloads?", ["user"]).sorted() == ["ray", "rita"]
    for researcher in [lab.researcher, ray] {
      for client in with_and_without_if_range(researcher, "0-9", tag) {
        expect client.get(path).status() == 404
      }
    }
  })
}

test "a part that's asked for with If-Match is recorded and refused in the same way"
    with scenarios {
  with_lab(lab => {
    Downloaded { id, path, contents, tag, .. } = download_large_file(lab)
    expect add_user(lab.admin, "ray", "researcher").status() == 201
    ray = ranged(log_in("ray"), "0-9").with_header("if-match", tag)
    got = ray.get(path)
    expect got.status() == 206 and got.bytes() == contents[..10]

    expect relabel(lab.curator, [(id, "Col", "")]).status() == 201
    expect read_all(lab.curator, "/wrong-downloads?", ["user"]).sorted() == ["ray", "rita"]
    expect ray.get(path).status() == 404
  })
}

test "a range with any other If-Match gets 412 or the whole file, until the file is hidden"
    with scenarios {
  with_lab(lab => {
    Downloaded { id, path, contents, .. } = download_large_file(lab)
    other_tag = ranged(lab.researcher, "0-9").with_header("if-match", `"other"`)
    any_tag = ranged(lab.researcher, "0-9").with_header("if-match", "*")
    expect other_tag.get(path).status() == 412
    got = any_tag.get(path)
    expect got.status() == 200 and got.bytes() == contents

    expect relabel(lab.curator, [(id, "Col", "")]).status() == 201
    for client in [other_tag, any_tag] { expect client.get(path).status() == 404 }
  })
}

test "a range past the end counts as a download, though none of the file is sent" with scenarios {
  with_lab(lab => {
    id = try_upload_bytes(lab.tech, "P1", "A1", "Ler", y(), "ACGT").text_at("id")
    path = "/files/{id}/content"
    tag = lab.tech.get(path).header("etag")
    expect resuming(lab.researcher, "99-", tag).get(path).status() == 416

    expect relabel(lab.curator, [(id, "Ler", "Ws")]).status() == 201
    wrong = read_all(lab.curator, "/wrong-downloads?", ["user", "downloaded_as"])
    expect wrong.sorted() == ["rita Ler", "tom Ler"]
  })
}

test "a download can be resumed after a correction and a restart, under the new name"
    with scenarios {
  with_lab(lab => {
    Downloaded { id, path, contents, tag, .. } = download_large_file(lab)
    expect relabel(lab.curator, [(id, "Col", "Ler")]).status() == 201
    kill()
    start([])

    rest = resuming(lab.researcher, "1000-", tag).get(path)
    expect rest.status() == 206 and rest.bytes() == contents[1000..]
    expect rest.header("content-disposition").contains("\"Ler_{id}\"")
    wrong = read_all(lab.curator, "/wrong-downloads?", ["downloaded_as", "released_as"])
    expect wrong == ["Col Ler"]
  })
}

test "a range of a quarantined file tells a researcher nothing, and is recorded for staff"
    with scenarios {
  with_lab(lab => {
    _ = upload_calls(lab, "P1", "A1", "S1", "AAAAAAAA")
    path = "/files/{upload_calls(lab, "P1", "A2", "S1", "CCCCCCCC")}/content"
    tag = lab.curator.get(path).header("etag")
    for range in ["0-4", "999-"] {
      for client in with_and_without_if_range(lab.researcher, range, tag) {
        expect client.get(path).status() == 404
      }
    }

    for client in with_and_without_if_range(anonymous(), "0-4", tag) {
      expect client.get(path).status() == 401
    }

    expect resuming(lab.tech, "0-4", tag).get(path).body == "reads"
    expect read_all(lab.curator, "/wrong-downloads?", ["user"]).sorted() == ["cora", "tom"]
  })
}

type Damage = altered(at: Size) | cut(to: Size) | removed

fn damage_the_only_file(damage: Damage) {
  main_host().edit_disk(disk => {
    stored = disk.files.keys()
        .first_where(name => name.contains("blobs/") and not name.contains("/-"))
      else panic("the upload is on the disk")
    edit bytes = disk.files.get(stored) else panic("it was just found")
    match damage {
      :altered(at) => bytes[at] ^= 1
      :cut(size) => bytes.truncate(size)
      :removed => _ = disk.files.swap_remove(stored)
    }
  })
}

test "a range of a damaged file gets 503, with or without If-Range" with scenarios {
  damage = each(Damage.altered(10), Damage.cut(10), Damage.removed)
  with_lab(lab => {
    path = "/files/{upload_calls(lab, "P1", "A1", "S1", "A")}/content"
    tag = lab.researcher.get(path).header("etag")
    damage_the_only_file(damage)
    for client in with_and_without_if_range(lab.researcher, "9-", tag) {
      expect client.get(path).status() == 503
    }
  })
}

test "a file that was cut short gets 503, even for a range that's still there" with scenarios {
  with_lab(lab => {
    Downloaded { path, tag, .. } = download_large_file(lab)
    damage_the_only_file(:cut(1000))
    for client in with_and_without_if_range(lab.researcher, "0-9", tag) {
      expect client.get(path).status() == 503
    }
  })
}

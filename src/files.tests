import codec
import sha256
import tasks
import server/scenarios
import ./lab {
  read_all, relabel, statuses, try_upload_bytes, try_upload_calls, try_upload_markers,
  upload_markers, with_lab,
}
import ./plants { x, y }

test "an upload is described as it was sent" with scenarios {
  with_lab(lab => {
    uploaded = try_upload_bytes(lab.tech, "P1", "b07", "Col-0", "m1:GA,m2:-", [0, 255, 10])
    expect uploaded.status() == 201

    shown = lab.researcher.get("/files/{uploaded.text_at("id")}")
    expect shown.text_at("sample") == "Col-0" and shown.text_at("well") == "B7"
    expect shown.json_at("markers") == `{"m1":"A/G","m2":null}`
    expect shown.text_at("sha256") == codec.hex(sha256.sha256([0, 255, 10]))
    expect shown.int_at("size") == 3
    expect lab.researcher.get("/files?plate=P1").int_at("items.size") == 1
    expect lab.researcher.get("/files?plate=P2").int_at("items.size") == 0
  })
}

test "an upload needs a technician, a well on a known plate, and markers that can be read"
    with scenarios {
  with_lab(lab => {
    expect try_upload_calls(lab.researcher, "P1", "A1", "S1", "A").status() == 403
    expect try_upload_calls(lab.tech, "P9", "A1", "S1", "A").text_at("field") == "plate"
    for well in ["I1", "A13", "7"] {
      expect try_upload_calls(lab.tech, "P1", well, "S1", "A").text_at("field") == "well"
    }

    expect try_upload_calls(lab.tech, "P1", "A1", "S%201", "A").text_at("field") == "sample"
    expect try_upload_calls(lab.tech, "P1", "A1", "S1", "X").text_at("field") == "markers"
    expect lab.tech.get("/files").int_at("items.size") == 0
  })
}

test "an empty file is stored, and takes its well" with scenarios {
  with_lab(lab => {
    uploaded = try_upload_bytes(lab.tech, "P1", "A3", "Col", x(), "")
    expect uploaded.status() == 201 and uploaded.int_at("size") == 0
    got = lab.researcher.get("/files/{uploaded.text_at("id")}/content")
    expect got.status() == 200 and got.bytes().is_empty()

    refusal = try_upload_markers(lab.tech, "P1", "A3", "Col", x())
    expect refusal.status() == 409 and refusal.text_at("error") == "well_taken"
  })
}

test "the same bytes can be uploaded under two names, and each file keeps the one it came with"
    with scenarios {
  with_lab(lab => {
    for well in ["A1", "A2"] {
      _ = try_upload_bytes(lab.tech, "P1", well, "Col", x(), "reads")
    }

    third = try_upload_bytes(lab.tech, "P1", "A3", "Ler", y(), "reads").text_at("id")
    expect statuses(lab) == "verified verified unverified"
    digest = codec.hex(sha256.sha256("reads"))
    expect read_all(lab.tech, "/files?", ["sha256"]) == [digest, digest, digest]

    expect relabel(lab.curator, [(third, "Ler", "Ws")]).status() == 201
    expect relabel(lab.curator, [(third, "Ws", "Bur")]).status() == 201
    expect read_all(lab.tech, "/files?sample=Bur", ["id", "uploaded_as"]) == ["{third} Ler"]
  })
}

test "a list ignores a filter that's empty or unknown, and refuses a bad value" with scenarios {
  with_lab(lab => {
    ids = ["A1", "A2", "A3"].map(well => upload_markers(lab, "P1", well, "Col", x()))
    for query in ["status=", "sample=", "colour=red", "from=nonsense"] {
      page = lab.tech.get("/files?{query}")
      expect List.filled_by(page.int_at("items.size"), i => page.text_at("items.{i}.id")) == ids
    }

    for query in ["status=bogus", "limit=0", "limit=2001"] {
      expect lab.tech.get("/files?{query}").status() == 400
    }
  })
}

test "of two uploads to one well at the same time, one is refused" with scenarios {
  with_lab(lab => {
    statuses = simulate(only: [], () => {
      tasks.map_index(2, i => try_upload_calls(lab.tech, "P1", "A1", "S{i}", "A").status())
    })

    expect statuses.sorted() == [201, 409]
  })
}

// The SHA-256 digests of these two names begin with the same 8 bytes.
test "two markers whose names have the same fingerprint are refused" with scenarios {
  with_lab(lab => {
    reply = try_upload_markers(lab.tech, "P1", "A1", "S1", "fa84061a903d2a3d:A,52bfbef985d953da:C")
    expect reply.status() == 400 and reply.text_at("field") == "markers"
  })
}

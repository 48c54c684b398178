// Tests of the files that a correction releases without listing them.
import json
import tasks
import server/scenarios { kill, start }
import ./lab {
  Lab, add_plate, changes_in, label_of, read_all, relabel, send_approval, statuses, upload_calls,
  with_lab,
}

with scenarios

const all_a = "AAAAAAAA"
const all_c = "CCCCCCCC"

fn with_four_plates(scene: fn(Lab)) {
  with_lab(lab => {
    for plate in ["P3", "P4"] { expect add_plate(lab.tech, plate).status() == 201 }
    scene(lab)
  })
}

test "an approved swap releases the right files that it had put in quarantine" {
  with_four_plates(lab => {
    _ = upload_calls(lab, "P1", "A1", "Col", all_a)
    b = upload_calls(lab, "P2", "A1", "Col", all_c)
    c = upload_calls(lab, "P2", "A2", "Ler", all_a)
    d = upload_calls(lab, "P3", "A1", "Ler", all_c)
    e = upload_calls(lab, "P4", "A1", "Ler", all_c)
    expect read_all(lab.tech, "/files?status=quarantined", ["id"]) == [b, d, e]
    expect lab.tech.get("/files/{d}/content").status() == 200

    swap = lab.curator.get("/files/{d}/suggestions")
    expect swap.text_at("suggestions.0.id").starts_with("swap-A1-A2.")
    expect swap.text_at("suggestions.0.plate") == "P2"
    expect swap.int_at("suggestions.0.changes.size") == 2

    reply = send_approval(lab.curator, d, swap.text_at("suggestions.0.id"))
    expect changes_in(reply)
      == ["{c} Ler Col true", "{b} Col Ler true", "{d} Ler Ler true", "{e} Ler Ler true"]
    expect statuses(lab) == "verified verified verified verified verified"
    expect lab.curator.get("/wrong-downloads").int_at("items.size") == 0
    expect lab.researcher.get("/files/{e}").json_at("corrections") == "[{reply.json_at("id")}]"
  })
}

test "losing a rival releases nothing, and gaining a file that agrees does" {
  with_four_plates(lab => {
    a = upload_calls(lab, "P1", "A1", "Col", all_c)
    b = upload_calls(lab, "P2", "A1", "Col", all_a)
    c = upload_calls(lab, "P3", "A1", "Col", all_a)
    expect changes_in(relabel(lab.curator, [(a, "Col", "Ler")])) == ["{a} Col Ler true"]
    expect statuses(lab) == "unverified quarantined quarantined"

    expect changes_in(relabel(lab.curator, [(c, "Col", "Col")]))
      == ["{c} Col Col true", "{b} Col Col true"]
    expect statuses(lab) == "unverified verified verified"
  })
}

test "a released file counts against a later one, and a correction that fails releases nothing" {
  with_four_plates(lab => {
    a = upload_calls(lab, "P1", "A1", "Col", all_c)
    b = upload_calls(lab, "P2", "A1", "Col", "{all_a}A")
    c = upload_calls(lab, "P3", "A1", "Col", "{all_a}G")
    d = upload_calls(lab, "P4", "A1", "Ws", all_a)
    expect relabel(lab.curator, [(a, "Col", "Ler"), (d, "Bur", "Col")]).status() == 409
    expect statuses(lab) == "unverified quarantined quarantined unverified"

    expect changes_in(relabel(lab.curator, [(a, "Col", "Ler"), (d, "Ws", "Col")]))
      == ["{a} Col Ler true", "{d} Ws Col true", "{b} Col Col true"]
    expect statuses(lab) == "unverified verified quarantined verified"
    expect lab.tech.get("/files/{c}").json_at("compared_with")
      == json.object()
        .put("file", b)
        .put("shared", 9)
        .put("differing", 1)
        .put("differs_at", ["m8"])
        .finish()
  })
}

// Only `bridge` shares markers with `known`, and the other two agree with it.
test "a released file clears those after it, and not those before it" {
  with_lab(lab => {
    wrong = upload_calls(lab, "P1", "A1", "Col", "{all_c}{all_c}")
    earlier = upload_calls(lab, "P1", "A2", "Col", "--------{all_a}")
    bridge = upload_calls(lab, "P1", "A3", "Col", "{all_a}{all_a}")
    later = upload_calls(lab, "P1", "A4", "Col", "--------{all_a}")
    known = upload_calls(lab, "P1", "A5", "Ws", all_a)
    expect changes_in(relabel(lab.curator, [(wrong, "Col", ""), (known, "Ws", "Col")]))[2..]
      == ["{bridge} Col Col true", "{later} Col Col true"]
    expect label_of(lab, earlier) == "Col quarantined"
  })
}

test "an upload, a restart and a correction of other samples release nothing" {
  with_lab(lab => {
    wrong = upload_calls(lab, "P1", "A1", "Col", all_c)
    quarantined = upload_calls(lab, "P1", "A2", "Col", all_a)
    expect relabel(lab.curator, [(wrong, "Col", "Ler")]).status() == 201
    agreeing = upload_calls(lab, "P1", "A3", "Col", all_a)
    kill()
    start([])
    expect relabel(lab.curator, [(wrong, "Ler", "Ws")]).status() == 201
    expect label_of(lab, quarantined) == "Col quarantined"

    expect relabel(lab.curator, [(agreeing, "Col", "Col")]).status() == 201
    expect label_of(lab, quarantined) == "Col verified"
  })
}

// Returns the first two files, which are swapped. That puts the third in quarantine.
fn upload_swap_and_victim(lab: Lab) -> (Text, Text) {
  a = upload_calls(lab, "P1", "A1", "Col", all_c)
  b = upload_calls(lab, "P1", "A2", "Ler", all_a)
  _ = upload_calls(lab, "P2", "A1", "Col", "{all_a}A")
  (a, b)
}

test "whatever fails, a correction and its releases are saved together or not at all" {
  with_lab(lab => {
    (a, b) = upload_swap_and_victim(lab)
    reply = simulate(() => relabel(lab.curator, [(a, "Col", "Ler"), (b, "Ler", "Col")]))

    found = read_all(lab.tech, "/files?", ["sample", "status"])
    saved = lab.curator.get("/corrections")
    if saved.int_at("items.size") == 1 {
      expect found == ["Ler unverified", "Col verified", "Col verified"]
      expect saved.int_at("items.0.changes.size") == 3
    } else {
      expect found == ["Col unverified", "Ler unverified", "Col quarantined"]
      expect reply.end is not :status(201)
    }
  })
}

// Whichever comes first, the upload disagrees with a file that's released before its own turn.
test "an upload that races a correction isn't released beside a file that it disagrees with" {
  with_lab(lab => {
    (a, b) = upload_swap_and_victim(lab)
    _ = simulate(
      only: [],
      () => tasks.all(
        () => relabel(lab.curator, [(a, "Col", "Ler"), (b, "Ler", "Col")]),
        () => upload_calls(lab, "P2", "A2", "Col", "{all_a}G"),
      ),
    )

    expect statuses(lab) == "unverified verified verified quarantined"
  })
}

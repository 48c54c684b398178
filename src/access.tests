// Each scene is played twice, with a difference among the files that a researcher may not see. They
// call every route in both, including new ones, and have to be sent the same bytes.
import server/scenarios { anonymous }
import server/two_worlds { Worlds }
import ./lab {
  Lab, preview_tolerance, relabel, send_approval, set_tolerance, set_up_lab, try_upload_calls,
  upload_calls, with_server,
}

with scenarios

// Reads each list one item at a time, so that every `next` is compared too.
fn read_in_pages(lab: Lab) {
  for query in [
    "/files?",
    "/files?plate=P1&",
    "/files?sample=S1&",
    "/files?status=verified&",
    "/files?status=unverified&",
    "/files?status=quarantined&",
    "/files?status=unlabeled&",
    "/me/wrong-downloads?",
  ] {
    var page = lab.researcher.get("{query}limit=1")
    while page.json_at("next") != "null" {
      page = lab.researcher.get("{query}limit=1&from={page.text_at("next")}")
    }
  }
}

test "a researcher can't tell that an upload was quarantined" {
  is_last = each(false, true)
  two_worlds.run(with_server, worlds => {
    lab = set_up_lab()
    _ = upload_calls(lab, "P1", "A1", "S1", "AAAAAAAA--------")
    _ = upload_calls(lab, "P1", "A2", "S1", "--------GGGGGGGG")
    third = upload_calls(lab, "P2", "A1", "S2", "CCCCCCCCGGGGGGGG")

    // It disagrees with the first file. If it counted, it would verify the second and match the
    // third.
    hidden = worlds.secretly(owner: lab.tech, outsiders: [lab.researcher, anonymous()], () => {
      try_upload_calls(lab.tech, "P1", "A3", "S1", "CCCCCCCCGGGGGGGG")
    })

    if not is_last { _ = upload_calls(lab, "P1", "A4", "S1", "AAAAAAAA--------") }
    for id in [third, hidden.text_at("id")] { _ = lab.researcher.get("/files/{id}/matches") }
    read_in_pages(lab)
  })
}

test "a researcher can't tell that a file in quarantine was corrected" {
  set_time_limit(2m)
  to = each("S2", "S1", "")
  two_worlds.run(with_server, worlds => {
    lab = set_up_lab()
    first = upload_calls(lab, "P1", "A1", "S1", "AAAAAAAA")
    second = upload_calls(lab, "P1", "A2", "S1", "CCCCCCCC")
    _ = upload_calls(lab, "P1", "A3", "S2", "GGGGGGGG")

    // They downloaded the first file before it was quarantined.
    expect lab.researcher.get("/files/{first}/content").status() == 200
    expect relabel(lab.curator, [(second, "S1", "S1"), (first, "S1", "S1")]).status() == 201

    correction = worlds.secretly(owner: lab.curator, outsiders: [lab.researcher], () => {
      relabel(lab.curator, [(first, "S1", to)])
    })

    _ = send_approval(lab.researcher, first, "turn-180.0")
    _ = preview_tolerance(lab.researcher, "S1", none, 25)
    _ = set_tolerance(lab.researcher, "S1", none, 25)
    _ = lab.researcher.get("/me/wrong-downloads?correction={correction.text_at("id")}")
    read_in_pages(lab)
  })
}

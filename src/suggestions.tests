// Tests of suggesting a mistake and approving it, through the server.
import tasks
import server/scenarios { Reply }
import ./grid { Well }
import ./lab {
  Lab, add_plate, changes_in, label_of, read_all, relabel, send_approval, set_tolerance,
  upload_calls, upload_markers, with_lab,
}
import ./plants { calls_of, x, y, z }

with scenarios

// Registers a plate with a well for each byte of `planned`, along its rows. That byte is the file's
// label, and the same one of `found` is the plant that's really there. A well has no file if that's
// "." or `found` has ended. Returns the files' ids.
fn fill(lab: Lab, plate: Str, planned: [u8], found: [u8], rows: Int = 1) -> List<Text> {
  columns = planned.size / rows
  expect add_plate(lab.tech, plate, rows, columns).status() == 201
  var ids = List<Text>()
  for at, plant in found {
    if plant == '.' { continue }
    well = Well { row: at / columns, column: at % columns }
    ids.push(upload_calls(lab, plate, well.name(), sample_name(planned[at]), calls_of(plant)))
  }

  ids
}

// There are too few letters for a full plate, so the bytes from this one on are S0, S1 and so on.
const s0 = 128

fn sample_name(plant: u8) -> Text {
  if plant < s0 { "{Char(plant)}" } else { "S{plant - s0}" }
}

fn numbered(count: Int, number_at: fn(Int) -> Int) -> List<u8> {
  List.filled_by(count, at => u8(s0 + number_at(at)))
}

// Runs the scene after a plate of the samples a to f that was right.
fn with_known_samples(scene: fn(Lab)) {
  with_lab(lab => {
    _ = fill(lab, "first", "abcdef", "abcdef", rows: 2)
    scene(lab)
  })
}

// The reply as a client reads it. These aren't the route's own types, so that a field that's
// renamed there fails here.
data OfferedChange { file: Text, well: Text, from: Text, to: Text?, finding: Text }

data Offer {
  id: Text,
  kind: Text,
  plate: Text,
  confirmed: Int,
  contradicted: Int,
  tied: Bool,
  opposed: Int,
  changes: List<OfferedChange>,
}

data Offers is Json { suggestions: List<Offer> }

// The id up to its dot, as in "turn-180".
fn Offer.code(self) -> Text { @id.cut('.').0 }

// As in ["A4 Ler Col confirmed"].
fn Offer.renames(self) -> List<Text> {
  @changes.map(it => "{it.well} {it.from} {it.to else "-"} {it.finding}")
}

fn suggestions_for(lab: Lab, id: Str) -> List<Offer> {
  json.decode<Offers>(lab.tech.get("/files/{id}/suggestions").body).suggestions
}

fn approve_first(lab: Lab, id: Str) -> Text {
  send_approval(lab.curator, id, suggestions_for(lab, id)[0].id).text_at("reason")
}

// The names that a researcher sees on the second plate.
fn seen(lab: Lab) -> Text {
  page = lab.researcher.get("/files?plate=second")
  List.filled_by(page.int_at("items.size"), i => page.text_at("items.{i}.sample")).join("")
}

// ---- Which mistakes are suggested ----

test "a swap is suggested, and researchers see it once a curator approves" {
  with_known_samples(lab => {
    ids = fill(lab, "second", "abcdef", "ebcdaf", rows: 2)
    swap = suggestions_for(lab, ids[0])[0]
    expect swap.kind == "pair_swap" and swap.changes[0].to == "e"
    expect lab.tech.get("/files/{ids[1]}/suggestions").body == `{"suggestions":[]}`
    expect lab.researcher.get("/files/{ids[0]}/suggestions").status() == 403
    expect send_approval(lab.tech, ids[0], swap.id).status() == 403
    expect seen(lab) == "bcdf"

    expect approve_first(lab, ids[4]) == "The samples in A1 and B2 were swapped."
    expect seen(lab) == "ebcdaf"
  })
}

test "a swap with a new sample lists whoever downloaded its unverified half" {
  with_lab(lab => {
    _ = fill(lab, "first", "abcdef", "a", rows: 2)
    ids = fill(lab, "second", "abcdef", "ba", rows: 2)
    expect lab.researcher.get("/files/{ids[1]}/content").status() == 200
    _ = approve_first(lab, ids[0])
    expect label_of(lab, ids[0]) == "b unverified" and label_of(lab, ids[1]) == "a verified"

    wrong = lab.curator.get("/wrong-downloads")
    expect wrong.text_at("items.0.user") == "rita" and wrong.text_at("items.0.downloaded_as") == "b"
    expect lab.researcher.get("/files/{ids[1]}/content").body == "reads of second A2"
  })
}

test "an approved shift leaves a stranger in the first well with no label" {
  with_known_samples(lab => {
    ids = fill(lab, "second", "abcdef", "abczde", rows: 2)
    expect approve_first(lab, ids[3]) == "The samples in row B were shifted 1 well to the right."
    expect seen(lab) == "abcde" and label_of(lab, ids[3]) == "null unlabeled"
  })
}

// Only "a" is known, so the shifted files are released as the first of "b" and "c", and the
// replicates that are right go into quarantine.
test "a shift is suggested for the right files that it put in quarantine" {
  with_lab(lab => {
    _ = fill(lab, "first", "a", "a")
    ids = fill(lab, "second", "aabbcc", "-aabbc")
    expect label_of(lab, ids[2]) == "b unverified" and label_of(lab, ids[3]) == "b quarantined"
    offered = suggestions_for(lab, ids[3])
    expect offered.map(suggestion => suggestion.kind) == ["pair_swap", "shifted_row"]
    expect send_approval(lab.curator, ids[3], offered[1].id).status() == 201

    expect relabel(lab.curator, [(ids[3], "b", "b"), (ids[5], "c", "c")]).status() == 201
    expect seen(lab) == "aabbc"
  })
}

test "a shift on an earlier plate is suggested for a later file that it put in quarantine" {
  with_lab(lab => {
    _ = fill(lab, "first", "a", "a")
    _ = fill(lab, "second", "abcd", "-abc")
    id = upload_calls(lab, "P1", "A1", "c", calls_of('c'))
    expect label_of(lab, id) == "c quarantined" and suggestions_for(lab, id)[0].plate == "second"
    expect approve_first(lab, id) == "The samples in row A were shifted 1 well to the right."
    expect seen(lab) == "abc"
  })
}

test "a quarter turn of a square plate is suggested, and approving it verifies every file" {
  with_lab(lab => {
    planned = numbered(4, i => i)
    _ = fill(lab, "first", planned, planned, rows: 2)
    ids = fill(lab, "second", planned, numbered(4, i => [2, 0, 3, 1][i]), rows: 2)
    first = suggestions_for(lab, ids[0])[0]
    expect first.code() == "turn-90" and first.confirmed == 4
    expect approve_first(lab, ids[0]) == "The plate was rotated 90 degrees clockwise."
    expect ids.map(id => label_of(lab, id))
      == ["S2 verified", "S0 verified", "S3 verified", "S1 verified"]
  })
}

test "a swap on a rotated plate is found after the rotation is approved" {
  with_known_samples(lab => {
    ids = fill(lab, "second", "abcdef", "efdcba", rows: 2)
    expect approve_first(lab, ids[5]) == "The plate was rotated 180 degrees clockwise."
    expect seen(lab) == "dcba"
    expect approve_first(lab, ids[0]) == "The samples in A1 and A2 were swapped."
    expect seen(lab) == "efdcba"
  })
}

// The wells of a plate of 2 rows by 4, counted along its rows.
type Place = Int where 0 <= it < 8
type Distance = one | two
type Slip = swap(Place, Place) | shift(is_top: Bool, is_right: Bool, distance: Distance) | turn
type Plant = a | b | c | d

// What's really in each well, with "-" for one that a shift left empty. This doesn't use
// mistakes.stet.
fn after_slip(planned: [u8], slip: Slip) -> List<u8> {
  var found = copy planned
  match slip {
    :swap(first, second) => found.swap(first, second)
    :turn => found.reverse()
    :shift(is_top, is_right, distance) => {
      start = if is_top { 0 } else { 4 }
      (leaves, enters) = if is_right { (start + 3, start) } else { (start, start + 3) }
      for _ in 0..=Int(distance) {
        _ = found.remove(leaves)
        found.insert(enters, '-')
      }
    }
  }

  found
}

// Samples may be new or known, and have replicates, so either side of a disagreement may be the
// wrong one. A right plate comes before the mistake, and another after it.
test "a mistake that moved a known sample is suggested for every file that it put in quarantine" (
  layout: [Plant; 8],
  slip: Slip,
  known: (Plant, Plant),
) {
  set_time_limit(2m)
  planned = layout.map(plant => plant.name[0])
  found = after_slip(planned, slip)
  earlier = "{known.0.name}{known.1.name}"
  moved = List.filled_by(8, i => i).filter(i => found[i] != planned[i])
  if not moved.any(i => earlier.has(found[i])) { return }

  with_lab(lab => {
    _ = fill(lab, "earlier", earlier, earlier)
    ids = fill(lab, "slipped", planned, found, rows: 2)
    _ = fill(lab, "later", "abcd", "abcd")
    repair = moved.map(i => "{ids[i]} {Char(found[i])}")
    for id in read_all(lab.tech, "/files?status=quarantined", ["id"]) {
      offered = suggestions_for(lab, id).map(suggestion => {
        suggestion.changes.map(change => "{change.file} {change.to else "-"}")
      })

      expect offered.has(repair)
    }
  })
}

// ---- Wells that have no file ----

// P2's A2 has no file, and A4 holds Col under the name Ler. Returns the ids of A3 and A4.
fn row_with_gap(lab: Lab, known_col: Str, in_a1: Str, in_a3: Str) -> (Text, Text) {
  _ = upload_markers(lab, "P1", "A1", "Col", known_col)
  _ = upload_markers(lab, "P1", "A2", "Ler", y())
  _ = upload_markers(lab, "P2", "A1", "Col", in_a1)
  a3 = upload_markers(lab, "P2", "A3", "Col", in_a3)
  (a3, upload_markers(lab, "P2", "A4", "Ler", x()))
}

test "a shift doesn't list a replicate that keeps its name" {
  with_lab(lab => {
    (_, a4) = row_with_gap(lab, x(), x(), x())
    offered = suggestions_for(lab, a4)
    expect offered.map(it => "{it.code()} {it.tied}") == ["shift-A-right-1 false"]
    expect suggestions_for(lab, a4)[0].renames() == ["A4 Ler Col confirmed"]
  })
}

test "a shift isn't suggested for a quarantined file that it doesn't rename" {
  with_lab(lab => {
    expect set_tolerance(lab.curator, "", 0, 5).status() == 201
    (a3, _) = row_with_gap(lab, x(), x([1]), x([2]))
    expect label_of(lab, a3) == "Col quarantined" and suggestions_for(lab, a3).is_empty()
  })
}

test "approving a shift doesn't quarantine a verified file that keeps its name" {
  with_lab(lab => {
    (a3, a4) = row_with_gap(lab, x(last: 10), x(last: 10), x([20]))
    expect lab.researcher.get("/files/{a3}/content").status() == 200
    expect suggestions_for(lab, a4).map(it => it.code()) == ["shift-A-right-1"]
    expect changes_in(send_approval(lab.curator, a4, suggestions_for(lab, a4)[0].id))
      == ["{a4} Ler Col false"]
    expect label_of(lab, a3) == "Col verified"
    expect lab.curator.get("/wrong-downloads").json_at("items") == "[]"
  })
}

test "a shift is suggested when its first well has its own sample, and isn't at the row's edge" {
  with_lab(lab => {
    planned = numbered(96, i => i)
    _ = fill(lab, "first", planned, planned[..10], rows: 8)
    slid = numbered(10, i => max(i - 1, 0))
    ids = fill(lab, "second", concat([".", planned[..95]]), concat([".", slid]), rows: 8)
    offered = suggestions_for(lab, ids[4])
    expect offered.map(it => "{it.code()} {it.contradicted}") == ["shift-A-right-1 0"]
    expect suggestions_for(lab, ids[4])[0].renames()
      == List.filled_by(9, i => "A{i + 3} S{i + 1} S{i} confirmed")

    _ = approve_first(lab, ids[4])
    expect ids.map(id => label_of(lab, id)) == List.filled_by(10, i => "S{max(i - 1, 0)} verified")
  })
}

// The first plate has the control Col in A1 and H12. The second is turned, and has no file for H12.
// Returns the ids of its A1 and A2.
fn turn_without_h12(lab: Lab) -> (Text, Text) {
  planned = concat([".", numbered(94, i => i + 1), "."])
  _ = fill(lab, "first", planned, planned, rows: 8)
  for well in ["A1", "H12"] { _ = upload_markers(lab, "first", well, "Col", x()) }

  ids = fill(lab, "second", planned, planned.reversed(), rows: 8)
  (upload_markers(lab, "second", "A1", "Col", x()), ids[0])
}

test "a turn is suggested though the well opposite a control has no file" {
  with_lab(lab => {
    (a1, a2) = turn_without_h12(lab)
    offered = suggestions_for(lab, a2)
    expect offered.map(it => "{it.code()} {it.changes.size} {it.confirmed} {it.contradicted}")
      == ["turn-180 94 94 0", "swap-A2-H11 2 2 0"]

    _ = approve_first(lab, a2)
    expect read_all(lab.tech, "/files?plate=second", ["status"])
      == List<Text>.filled(95, "verified")
    expect label_of(lab, a1) == "Col verified"
  })
}

test "a turn is dropped if it would give a control a name that the markers don't support" {
  with_lab(lab => {
    (_, a2) = turn_without_h12(lab)
    _ = upload_markers(lab, "second", "H12", "NIL", x())
    expect suggestions_for(lab, a2).map(it => it.code()) == ["swap-A2-H11"]
  })
}

// ---- Ties ----

test "of two swaps that tie, the one whose other file was uploaded first comes first" {
  with_lab(lab => {
    _ = fill(lab, "first", "abcdef", "ab", rows: 2)
    id = upload_calls(lab, "P1", "A1", "a", calls_of('b'))
    wells = each(["B2", "C3"], ["C3", "B2"])
    for well in wells { _ = upload_calls(lab, "P1", well, "b", calls_of('a')) }

    offered = suggestions_for(lab, id)
    for i, well in wells { expect offered[i].code() == "swap-A1-{well}" }
  })
}

// A2 and A3 were really swapped, but the markers fit a swap of A1 and A4 just as well.
test "of two swaps that tie, the one that renames the quarantined file comes first" {
  with_lab(lab => {
    ids = fill(lab, "second", "aabb", "abab")
    swaps = suggestions_for(lab, ids[3]).filter(suggestion => suggestion.kind == "pair_swap")
    expect swaps.map(swap => swap.changes.map(change => change.well).join(" "))
      == ["A1 A4", "A2 A3"]
  })
}

// P2 is turned, and has the control Col in A1. Returns the id of that well's file.
fn turn_with_controls(lab: Lab, sample_in_a2: Str, markers_in_h11: Str) -> Text {
  _ = upload_markers(lab, "P1", "A1", "Col", x())
  id = upload_markers(lab, "P2", "A1", "Col", y())
  _ = upload_markers(lab, "P2", "A2", sample_in_a2, z())
  _ = upload_markers(lab, "P2", "H11", "Bur", markers_in_h11)
  _ = upload_markers(lab, "P2", "H12", "Cvi", x())
  id
}

test "with one control, a swap and a turn say that they're tied" {
  with_lab(lab => {
    id = turn_with_controls(lab, "Ws", x([1]))
    offered = suggestions_for(lab, id)
    expect offered.map(it => "{it.code()} {it.changes.size}") == ["swap-A1-H12 2", "turn-180 4"]
    expect offered.all(it => it.tied and (it.confirmed, it.contradicted, it.opposed) == (1, 0, 0))
  })
}

test "a second control makes the turn stand out, and only the swaps are tied" {
  with_lab(lab => {
    id = turn_with_controls(lab, "Col", x())
    offered = suggestions_for(lab, id)
    expect offered.map(it => "{it.code()} {it.confirmed} {it.contradicted} {it.tied}")
      == ["turn-180 2 0 false", "swap-A1-H11 1 0 true", "swap-A1-H12 1 0 true"]
  })
}

// README.md recommends this layout. The plate has two rows, and only "a" and "b" are known.
test "controls in columns 3 and 4 of each row make a turn or a short shift stand out" {
  planned = "CDabEFGHIJKLMNabOPQRSTUV"
  (found, mistake) = each(
    ("VUTSRQPObaNMLKJIHGFEbaDC", "turn-180"),
    ("-CDabEFGHIJKMNabOPQRSTUV", "shift-A-right-1"),
    ("--CDabEFGHIJMNabOPQRSTUV", "shift-A-right-2"),
    ("DabEFGHIJKL-MNabOPQRSTUV", "shift-A-left-1"),
    ("abEFGHIJKL--MNabOPQRSTUV", "shift-A-left-2"),
  )

  with_lab(lab => {
    _ = fill(lab, "first", "ab", "ab")
    ids = fill(lab, "second", planned, found, rows: 2)
    for id in ids[2..4] {
      first = suggestions_for(lab, id)[0]
      expect first.code() == mistake and not first.tied
    }
  })
}

// Any well may hold any known plant, so some suggestions have contradicted names, and some are
// found more than once.
test "a suggestion is tied exactly when another in its reply has the same margin" (
  wells: [(Plant, Plant); 8],
) {
  set_time_limit(2m)
  with_lab(lab => {
    _ = fill(lab, "earlier", "abcd", "abcd")
    _ = fill(lab, "drawn", wells.map(it => it.0.name).join(""), wells.map(it => it.1.name).join(""))
    for id in read_all(lab.tech, "/files?status=quarantined", ["id"]) {
      offered = suggestions_for(lab, id)
      margins = offered.map(it => it.confirmed - it.contradicted)
      expect offered.map(it => it.tied)
        == margins.map(margin => margins.count(other => other == margin) > 1)
    }
  })
}

// ---- Files that oppose a suggestion ----

// Col and Ler were swapped on P1, and the later plates are right.
test "right files on other plates oppose a swap, which can still be approved" {
  with_lab(lab => {
    for plate in ["P3", "P4"] { expect add_plate(lab.tech, plate).status() == 201 }
    _ = upload_markers(lab, "P1", "A1", "Col", y())
    _ = upload_markers(lab, "P1", "A2", "Ler", x())
    col = upload_markers(lab, "P2", "A1", "Col", x())
    ler = upload_markers(lab, "P2", "A2", "Ler", y())
    [swap] = suggestions_for(lab, col) else panic("there isn't exactly one suggestion")
    expect swap.code() == "swap-A1-A2" and swap.confirmed == 2 and swap.contradicted == 0
    expect not swap.tied and swap.opposed == 0

    _ = upload_markers(lab, "P3", "A1", "Col", x())
    _ = upload_markers(lab, "P3", "A2", "Ler", y())
    expect suggestions_for(lab, col) == [Offer { ..swap, opposed: 2 }]
    _ = upload_markers(lab, "P4", "A1", "Col", x([1]))
    expect suggestions_for(lab, col) == [Offer { ..swap, opposed: 2 }]
    expect set_tolerance(lab.curator, "Col", none, 5).status() == 201
    expect suggestions_for(lab, col) == [Offer { ..swap, opposed: 3 }]

    expect changes_in(send_approval(lab.curator, col, swap.id))
      == ["{col} Col Ler true", "{ler} Ler Col true"]
  })
}

// ---- Approvals ----

// Sample "a" is known by its first 8 markers. A turn of this plate gives that name to the files in
// A3 and A4, which are uploaded in the order given. Returns their ids, and the approval's reply.
fn approve_turn(lab: Lab, uploads: [(Str, Str)]) -> (List<Text>, Reply) {
  _ = upload_calls(lab, "P1", "A1", "a", "AAAAAAAA")
  expect add_plate(lab.tech, "strip", rows: 1, columns: 4).status() == 201
  asked = upload_calls(lab, "strip", "A1", "a", "CCCCCCCC")
  _ = upload_calls(lab, "strip", "A2", "a", "CCCCCCCC")
  ids = uploads.map(((well, calls)) => upload_calls(lab, "strip", well, "new-{well}", calls))

  listed = suggestions_for(lab, asked)
  turn = listed.first_where(it => it.kind == "rotated_plate") else panic("no turn was suggested")
  expect turn.changes[2..].map(change => change.file) == ids
  (ids, send_approval(lab.curator, asked, turn.id))
}

test "an approval checks a confirmed name before an undecided one that's listed ahead of it" {
  with_lab(lab => {
    (ids, reply) = approve_turn(lab, [("A3", "--------TTTTTTTT"), ("A4", "AAAAAAAAGGGGGGGG")])
    expect label_of(lab, ids[1]) == "a verified" and label_of(lab, ids[0]) == "a quarantined"
    expect reply.text_at("changes.0.file") == ids[1]
  })
}

test "of two confirmed files that disagree, an approval releases the one uploaded first" {
  with_lab(lab => {
    [first, second] = each(["A3", "A4"], ["A4", "A3"])
    (ids, _) = approve_turn(lab, [(first, "AAAAAAAATTTTTTTT"), (second, "AAAAAAAAGGGGGGGG")])
    expect label_of(lab, ids[0]) == "a verified" and label_of(lab, ids[1]) == "a quarantined"
  })
}

test "an approval is refused once an upload or a correction has changed the suggestion" {
  with_known_samples(lab => {
    ids = fill(lab, "second", "abcdef", "fedcb", rows: 2)
    incomplete = suggestions_for(lab, ids[1])[0].id
    expect incomplete.starts_with("turn-180.")
    last = upload_calls(lab, "second", "B3", "f", calls_of('a'))
    expect send_approval(lab.curator, ids[1], incomplete).text_at("error") == "stale"

    whole = suggestions_for(lab, ids[1])[0].id
    _ = relabel(lab.curator, [(last, "f", "g")])
    expect send_approval(lab.curator, ids[1], whole).text_at("error") == "stale"
    expect send_approval(lab.curator, ids[1], "nonsense").status() == 409
    expect label_of(lab, ids[1]) == "b quarantined"
  })
}

test "a swap that's approved twice at the same time isn't swapped back" {
  with_known_samples(lab => {
    ids = fill(lab, "second", "abcdef", "ba", rows: 2)
    suggestion = suggestions_for(lab, ids[0])[0].id
    statuses = simulate(only: [], () => {
      tasks.map_index(2, i => send_approval(lab.curator, ids[i], suggestion).status())
    })

    expect statuses.sorted() == [201, 409] and seen(lab) == "ba"
  })
}

// Runs the built server on a plate of 1,536 wells, and two later ones that were both turned.
import ./lab {
  Suggestion, add_right_plate, add_turned_plate, log_in, start, stop_cleanly, suggestions_for,
}

fn main() {
  server = start()
  api = log_in()
  _ = add_right_plate(api, "right")
  _ = add_turned_plate(api, "turned")
  files = add_turned_plate(api, "again")

  turn = Suggestion {
    id: "turn-180",
    kind: "rotated_plate",
    confirmed: 1_536,
    contradicted: 0,
    tied: false,
    opposed: 1_536,
  }

  swap = Suggestion { ..turn, id: "swap-A1-AF48", kind: "pair_swap", confirmed: 2, opposed: 2 }
  offered = suggestions_for(api, files[0])
  if offered.map(it => Suggestion { ..it, id: it.id.cut('.').0 }) != [turn, swap] {
    panic("the other turned plate doesn't oppose each name once")
  }

  stop_cleanly(server)
}

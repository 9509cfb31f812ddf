import ./message { Envelope, Priority }
import ./samples { ample, piece_of, sample }

fn frame_in_brief(frame: Frame) -> Text {
  match frame {
    :report(receipts) => "report {receipts.size}"
    :answer(receipts) => "answer {receipts.size}"
    :to_carrier(label, span) => "up {label.name} {span}"
    :to_stop(label, span) => "down {label.name} {span}"
    :receipt(label) => "receipt {label.name}"
  }
}

// Runs a contact at ten bytes a piece, and lists its frames and how it ended.
fn heard_at_farm(edit carrier: Carrier, edit farm: Farm, window: Window) -> Text {
  in_brief(meet(edit carrier, edit farm, 1, window, 10))
}

fn heard_at_depot(edit carrier: Carrier, edit depot: Depot, window: Window) -> Text {
  in_brief(meet(edit carrier, edit depot, 1, window, 10))
}

fn in_brief(transcript: Transcript) -> Text {
  ending = match transcript.ending {
    :finished => "finished"
    :out_of_range => "out of range"
    :dropped(lost) => "lost {frame_in_brief(lost)}"
  }

  (transcript.arrived.map(frame => frame_in_brief(frame)) + [ending]).join(", ")
}

test "a cut-off transfer resumes with the piece that was lost" {
  var rosa = Carrier.new("rosa"), alp = Farm.new("alp")
  alp.post(sample("a", 35))
  expect heard_at_farm(edit rosa, edit alp, Window { seconds: 60, drop_at: 3 })
    == "report 0, answer 0, up a 0-9, lost up a 10-19"
  expect heard_at_farm(edit rosa, edit alp, Window { seconds: 3 })
    == "report 0, answer 0, up a 10-19, out of range"
  expect heard_at_farm(edit rosa, edit alp, Window { seconds: 4 })
    == "report 0, answer 0, up a 20-29, up a 30-34, finished"
  expect heard_at_farm(edit rosa, edit alp, ample) == "report 0, answer 0, finished"
}

test "a receipt survives a drop at each step of its way back" {
  var rosa = Carrier.new("rosa"), alp = Farm.new("alp"), village = Farm.new("village")
  alp.post(sample("a", 5))
  _ = heard_at_farm(edit rosa, edit alp, ample)
  expect heard_at_farm(edit rosa, edit village, Window { seconds: 60, drop_at: 3 })
    == "report 0, answer 0, down a 0-4, lost receipt a"
  expect heard_at_farm(edit rosa, edit village, Window { seconds: 60, drop_at: 1 })
    == "report 0, lost answer 1"
  expect heard_at_farm(edit rosa, edit village, ample) == "report 0, answer 1, finished"

  expect heard_at_farm(edit rosa, edit alp, Window { seconds: 60, drop_at: 0 }) == "lost report 1"
  expect alp.outbox.size == 1
  expect heard_at_farm(edit rosa, edit alp, ample) == "report 1, answer 0, finished"
  expect alp.outbox.is_empty() and rosa.receipts_carried.is_empty() and rosa.bag.is_empty()
}

test "a receipt that came with the last piece isn't carried back a second time" {
  var rosa = Carrier.new("rosa"), alp = Farm.new("alp"), village = Farm.new("village")
  alp.post(sample("a", 5))
  _ = heard_at_farm(edit rosa, edit alp, ample)
  expect heard_at_farm(edit rosa, edit village, ample)
    == "report 0, answer 0, down a 0-4, receipt a, finished"
  expect heard_at_farm(edit rosa, edit alp, ample) == "report 1, answer 0, finished"
  expect heard_at_farm(edit rosa, edit village, ample) == "report 0, answer 0, finished"
  expect heard_at_farm(edit rosa, edit alp, ample) == "report 0, answer 0, finished"
}

test "urgent bytes go first, whichever side has them" {
  for is_reply_urgent in [true, false] {
    var rosa = Carrier.new("rosa"), village = Farm.new("village")
    rosa.receive(piece_of(sample("a", 20, if is_reply_urgent { :routine } else { :urgent }), 0, 20))
    priority = if is_reply_urgent { Priority.urgent } else { Priority.routine }
    envelope = Envelope { name: "b", from: "village", to: "alp", priority, day: 1 }
    village.post(Message.seal(envelope, List.filled(20, u8(7))))

    (down, up) = ("down a 0-9, down a 10-19, receipt a", "up b 0-9, up b 10-19")
    pieces = if is_reply_urgent { "{up}, {down}" } else { "{down}, {up}" }
    expect heard_at_farm(edit rosa, edit village, ample) == "report 0, answer 0, {pieces}, finished"
  }
}

test "a depot passes on part of a message, and both sides keep their copies" {
  var rosa = Carrier.new("rosa"), ida = Carrier.new("ida"), office = Depot.new()
  rosa.receive(piece_of(sample("a", 50), 5, 30))
  rosa.serve(["alp", "village"])
  expect heard_at_depot(edit rosa, edit office, ample) == "report 0, answer 0, finished"

  rosa.serve(["alp"])
  expect heard_at_depot(edit rosa, edit office, Window { seconds: 60, drop_at: 3 })
    == "report 0, answer 0, down a 5-14, lost down a 15-24"
  expect heard_at_depot(edit ida, edit office, ample) == "report 0, answer 0, up a 5-14, finished"
  expect heard_at_depot(edit rosa, edit office, ample)
    == "report 0, answer 0, down a 15-24, down a 25-29, finished"
  expect heard_at_depot(edit ida, edit office, Window { seconds: 3 })
    == "report 0, answer 0, up a 15-24, out of range"
  expect [rosa.bag, office.shelf, ida.bag].map(parcels => "{parcels.value_at(0).held}")
    == ["5-29", "5-29", "5-24"]
}

test "a receipt crosses a depot only in reports that get through, and nobody forgets it" {
  note = sample("a", 5)
  var rosa = Carrier.new("rosa"), ida = Carrier.new("ida")
  var office = Depot.new(), village = Farm.new("village")
  rosa.serve(["larch"])
  rosa.receive(piece_of(note, 0, 5))
  _ = heard_at_depot(edit rosa, edit office, ample)
  _ = heard_at_depot(edit ida, edit office, ample)
  _ = heard_at_farm(edit ida, edit village, ample)

  (first_lost, second_lost) = (Window { seconds: 9, drop_at: 0 }, Window { seconds: 9, drop_at: 1 })
  expect heard_at_depot(edit ida, edit office, first_lost) == "lost report 1"
  expect office.shelf.has(note.label) and office.receipts.is_empty()
  expect heard_at_depot(edit ida, edit office, second_lost) == "report 1, lost answer 0"
  expect office.shelf.is_empty() and ida.receipts_carried.has(note.label)

  expect heard_at_depot(edit rosa, edit office, second_lost) == "report 0, lost answer 1"
  expect rosa.bag.has(note.label) and rosa.receipts_had.is_empty()
  expect heard_at_depot(edit rosa, edit office, ample) == "report 0, answer 1, finished"
  expect rosa.bag.is_empty()
    and rosa.receipts_carried.has(note.label)
    and office.receipts.has(note.label)
  expect heard_at_farm(edit rosa, edit village, ample) == "report 0, answer 0, finished"
}

type Seconds = Int where 0 <= it <= 9

// The depot has any part of the message, and each pass is by a new carrier, at a byte a second.
test "each substitute at a depot repeats at most one piece, until all its bytes have left" (
  is_held: [Bool; 24],
  passes: [(Seconds, Seconds?); 10],
) {
  note = sample("a", is_held.size)
  var office = Depot.new(), untaken = Set<Int>()
  for at in 0..is_held.size {
    if not is_held[at] { continue }
    office.receive(piece_of(note, at, at + 1))
    untaken.add(at)
  }

  for (seconds, drop_at) in passes {
    var substitute = Carrier.new("ben"), repeats = 0
    window = Window { seconds, drop_at }
    for frame in meet(edit substitute, edit office, 1, window, 1).arrived {
      :to_carrier(_, span) = frame else continue
      if not untaken.is_empty() and not untaken.has(span.start) { repeats += 1 }
      untaken.swap_remove(span.start)
    }

    expect repeats <= 1
  }
}

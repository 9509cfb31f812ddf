import ./message { Envelope, Message, Priority }
import ./samples { piece_of, sample }

const ample = Window { seconds: 100 }

fn Frame.brief(self) -> Text {
  match self {
    :greeting(receipts) => "greeting {receipts.size}"
    :answer(receipts) => "answer {receipts.size}"
    :to_carrier(label, span) => "up {label.name} {span}"
    :to_stop(label, span) => "down {label.name} {span}"
    :receipt(label) => "receipt {label.name}"
  }
}

// Runs a contact at ten bytes a piece, and lists its frames and how it ended.
fn heard(edit carrier: Carrier, edit farm: Farm, window: Window) -> Text {
  transcript = meet(edit carrier, edit farm, 1, window, 10)
  ending = match transcript.ending {
    :finished => "finished"
    :out_of_range => "out of range"
    :dropped(lost) => "lost {lost.brief()}"
  }

  (transcript.arrived.map(frame => frame.brief()) + [ending]).join(", ")
}

test "a cut-off transfer resumes with the piece that was lost" {
  var rosa = Carrier.new("rosa"), alp = Farm.new("alp")
  alp.post(sample("a", 35))
  expect heard(edit rosa, edit alp, Window { seconds: 60, drop_at: 3 })
    == "greeting 0, answer 0, up a 0-9, lost up a 10-19"
  expect heard(edit rosa, edit alp, Window { seconds: 3 })
    == "greeting 0, answer 0, up a 10-19, out of range"
  expect heard(edit rosa, edit alp, Window { seconds: 4 })
    == "greeting 0, answer 0, up a 20-29, up a 30-34, finished"
  expect heard(edit rosa, edit alp, ample) == "greeting 0, answer 0, finished"
}

test "a receipt survives a drop at each step of its way back" {
  var rosa = Carrier.new("rosa"), alp = Farm.new("alp"), village = Farm.new("village")
  alp.post(sample("a", 5))
  _ = heard(edit rosa, edit alp, ample)
  expect heard(edit rosa, edit village, Window { seconds: 60, drop_at: 3 })
    == "greeting 0, answer 0, down a 0-4, lost receipt a"
  expect heard(edit rosa, edit village, Window { seconds: 60, drop_at: 1 })
    == "greeting 0, lost answer 1"
  expect heard(edit rosa, edit village, ample) == "greeting 0, answer 1, finished"

  expect heard(edit rosa, edit alp, Window { seconds: 60, drop_at: 0 }) == "lost greeting 1"
  expect alp.outbox.size == 1
  expect heard(edit rosa, edit alp, ample) == "greeting 1, answer 0, finished"
  expect alp.outbox.is_empty() and rosa.receipts.is_empty() and rosa.bag.is_empty()
}

test "a receipt that came with the last piece isn't carried back a second time" {
  var rosa = Carrier.new("rosa"), alp = Farm.new("alp"), village = Farm.new("village")
  alp.post(sample("a", 5))
  _ = heard(edit rosa, edit alp, ample)
  expect heard(edit rosa, edit village, ample)
    == "greeting 0, answer 0, down a 0-4, receipt a, finished"
  expect heard(edit rosa, edit alp, ample) == "greeting 1, answer 0, finished"
  expect heard(edit rosa, edit village, ample) == "greeting 0, answer 0, finished"
  expect heard(edit rosa, edit alp, ample) == "greeting 0, answer 0, finished"
}

test "urgent bytes go first, whichever side has them" {
  for is_reply_urgent in [true, false] {
    var rosa = Carrier.new("rosa"), village = Farm.new("village")
    rosa.receive(piece_of(sample("a", 20, if is_reply_urgent { :routine } else { :urgent }), 0, 20))
    priority = if is_reply_urgent { Priority.urgent } else { Priority.routine }
    envelope = Envelope { name: "b", from: "village", to: "alp", priority, day: 1 }
    village.post(Message.seal(envelope, List.filled(20, u8(7))))

    (down, up) = ("down a 0-9, down a 10-19, receipt a", "up b 0-9, up b 10-19")
    pieces = if is_reply_urgent { "{up}, {down}" } else { "{down}, {up}" }
    expect heard(edit rosa, edit village, ample) == "greeting 0, answer 0, {pieces}, finished"
  }
}

// What every contact at a depot is proved to do, in terms of the two nodes as they were and as they
// are now. None of this runs.
import ./carrier { Carrier }
import ./contact_rules { may_pass, piece_count, went_to_carrier, went_to_stop }
import ./depot { Depot }
import ./message { Label, Message }
import ./radio { Frame, Transcript, Window }

pub spec data DepotVisit { carrier: Carrier, depot: Depot }

// These hold after each frame, so it doesn't matter how or when the contact ends.
pub spec fn all_hold(was: DepotVisit, today: Int, arrived: [Frame], now: DepotVisit) -> Bool {
  now.carrier.name == was.carrier.name
    and trade_receipts(was, arrived.size, now)
    and pieces_stay_true(was, now)
    and no_label_is_new(was, now)
    and depot_keeps_pieces(was, arrived, now)
    and carrier_keeps_pieces(was, arrived, now)
    and may_send_all(was, today, arrived)
}

// A contact only stops when all is sent, the time is up or the connection drops. The rules cover
// the frame that's lost too.
pub spec fn ends_well(was: DepotVisit, today: Int, window: Window, transcript: Transcript) -> Bool {
  arrived = transcript.arrived
  match transcript.ending {
    :finished => is_all_sent(was, arrived)
    :out_of_range => arrived.size >= window.seconds
    :dropped(lost) => window.drop_at == arrived.size and may_send(was, today, arrived, lost)
  }
}

// The depot has the receipt, she has never had it, and she serves the sender or holds pieces.
pub spec fn DepotVisit.is_due(self, label: Label) -> Bool {
  @depot.receipts.has(label)
    and not @carrier.receipts_had.has(label)
    and (@carrier.served.has(label.from) or @carrier.bag.has(label))
}

// The first frame gives the depot every receipt that she has ever had, and the second gives her
// those that are due. Neither gets any other, or loses one.
pub spec fn trade_receipts(was: DepotVisit, frames_arrived: Int, now: DepotVisit) -> Bool {
  every label: Label {
    is_left = frames_arrived >= 1 and was.carrier.receipts_had.has(label)
    is_taken = frames_arrived >= 2 and was.is_due(label)
    now.depot.receipts.has(label) == (was.depot.receipts.has(label) or is_left)
      and now.carrier.receipts_had.has(label) == (was.carrier.receipts_had.has(label) or is_taken)
      and now.carrier.receipts_carried.has(label)
        == (was.carrier.receipts_carried.has(label) or is_taken)
  }
}

pub spec fn DepotVisit.is_true_to(self, original: Message) -> Bool {
  @carrier.is_true_to(original) and @depot.is_true_to(original)
}

pub spec fn pieces_stay_true(was: DepotVisit, now: DepotVisit) -> Bool {
  every original: Message {
    if was.is_true_to(original) { now.is_true_to(original) }
  }
}

pub spec fn DepotVisit.holds(self, label: Label) -> Bool {
  @carrier.bag.has(label) or @depot.shelf.has(label)
}

// A label, with its express mark, is passed on as it is.
pub spec fn no_label_is_new(was: DepotVisit, now: DepotVisit) -> Bool {
  opaque
  every label: Label { was.holds(label) or not now.holds(label) }
}

// The depot has just what it had and what arrived, unless it has the receipt.
pub spec fn depot_keeps_pieces(was: DepotVisit, arrived: [Frame], now: DepotVisit) -> Bool {
  every label: Label {
    every at: Size {
      now.depot.has_part(label, at)
        == (not now.depot.receipts.has(label)
          and (was.depot.has_part(label, at) or went_to_stop(arrived, label, at)))
    }
  }
}

// So has the carrier.
pub spec fn carrier_keeps_pieces(was: DepotVisit, arrived: [Frame], now: DepotVisit) -> Bool {
  every original: Message {
    every at: Size {
      label = original.label
      if was.is_true_to(original) {
        now.carrier.has_part(label, at)
          == (not now.carrier.receipts_had.has(label)
            and (was.carrier.has_part(label, at) or went_to_carrier(arrived, label, at)))
      }
    }
  }
}

// She serves the destination and hasn't had the receipt. The depot has the byte, and she lacks it.
pub spec fn waits_for_carrier(was: DepotVisit, arrived: [Frame], label: Label, at: Size) -> Bool {
  was.carrier.served.has(label.to)
    and not was.carrier.receipts_had.has(label)
    and not was.depot.receipts.has(label)
    and was.depot.has_part(label, at)
    and not was.carrier.has_part(label, at)
    and not went_to_carrier(arrived, label, at)
}

// She has no list, or the destination isn't on it. She has the byte, and the depot lacks both it
// and the receipt.
pub spec fn waits_for_depot(was: DepotVisit, arrived: [Frame], label: Label, at: Size) -> Bool {
  (was.carrier.served is not :only(farms) or not farms.has(label.to))
    and not was.carrier.receipts_had.has(label)
    and not was.depot.receipts.has(label)
    and was.carrier.has_part(label, at)
    and not was.depot.has_part(label, at)
    and not went_to_stop(arrived, label, at)
}

pub spec fn is_waiting(was: DepotVisit, arrived: [Frame], label: Label) -> Bool {
  any at: Size {
    waits_for_carrier(was, arrived, label, at) or waits_for_depot(was, arrived, label, at)
  }
}

// The message may pass every one that's waiting, on either side, by the same rule as at a farm.
pub spec fn is_in_turn(was: DepotVisit, today: Int, earlier: [Frame], sent: Label) -> Bool {
  opaque
  every label: Label {
    not is_waiting(was, earlier, label) or may_pass(sent, label, today, piece_count(earlier) + 1)
  }
}

// Only bytes that are waiting are sent. So none goes to a node that holds it, has been sent it or
// has had its receipt. The reports are the first two frames, and no receipt comes after them.
pub spec fn may_send(was: DepotVisit, today: Int, earlier: [Frame], frame: Frame) -> Bool {
  opaque
  match frame {
    :report(_) => earlier.size == 0
    :answer(_) => earlier.size == 1
    :to_carrier(label, span) => is_in_turn(was, today, earlier, label)
      and every at in span.start..span.end { waits_for_carrier(was, earlier, label, at) }
    :to_stop(label, span) => is_in_turn(was, today, earlier, label)
      and every at in span.start..span.end { waits_for_depot(was, earlier, label, at) }
    :receipt(_) => false
  }
}

pub spec fn may_send_all(was: DepotVisit, today: Int, frames: [Frame]) -> Bool {
  opaque
  every index, frame in frames { may_send(was, today, frames[..index], frame) }
}

// Both reports got through, and so did every byte that was waiting.
pub spec fn is_all_sent(was: DepotVisit, arrived: [Frame]) -> Bool {
  arrived.size >= 2 and every label: Label { not is_waiting(was, arrived, label) }
}

// Unless a message was damaged, each of the two has every byte of it that the other has.
pub spec fn hold_the_same(was: DepotVisit, now: DepotVisit) -> Bool {
  every original: Message {
    every at: Size {
      if was.is_true_to(original) {
        now.carrier.has_part(original.label, at) == now.depot.has_part(original.label, at)
      }
    }
  }
}

// The frame has no byte that has already gone either way in this contact.
pub spec fn has_not_gone_either_way(earlier: [Frame], frame: Frame) -> Bool {
  match frame {
    :to_carrier(label, span) | :to_stop(label, span) => every at in span.start..span.end {
      not went_to_carrier(earlier, label, at) and not went_to_stop(earlier, label, at)
    }
    :report(_) | :answer(_) | :receipt(_) => true
  }
}

pub spec fn repeats_nothing(frames: [Frame]) -> Bool {
  every index, frame in frames { has_not_gone_either_way(frames[..index], frame) }
}

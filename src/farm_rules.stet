// What every contact at a farm is proved to do, in terms of the two nodes as they were and as they
// are now. None of this runs.
import ./carrier { Carrier }
import ./contact_rules { may_pass, piece_count, went_to_carrier, went_to_stop }
import ./farm { Farm }
import ./message { Label, Message }
import ./radio { Frame, Transcript, Window }

pub spec data FarmVisit { carrier: Carrier, farm: Farm }

// If the farm still keeps a message whose receipt she has had, she's still carrying that receipt.
pub spec fn FarmVisit.is_in_step(self) -> Bool {
  every label, _ in @farm.outbox {
    not @carrier.receipts_had.has(label) or @carrier.receipts_carried.has(label)
  }
}

// These hold after each frame, so it doesn't matter how or when the contact ends.
pub spec fn all_hold(was: FarmVisit, today: Int, arrived: [Frame], now: FarmVisit) -> Bool {
  now.carrier.name == was.carrier.name
    and now.farm.name == was.farm.name
    and farm_keeps_messages(was, now)
    and carrier_keeps_receipts(was, now)
    and carrier_remembers(was, now)
    and pieces_stay_true(was, now)
    and no_label_is_new(was, now)
    and farm_keeps_pieces(was, arrived, now)
    and carrier_keeps_pieces(was, arrived, now)
    and may_send_all(was, today, arrived)
}

// A contact only stops when all is sent, the time is up or the connection drops. The rules cover
// the frame that's lost too.
pub spec fn ends_well(was: FarmVisit, today: Int, window: Window, transcript: Transcript) -> Bool {
  arrived = transcript.arrived
  match transcript.ending {
    :finished => is_all_sent(was, arrived)
    :out_of_range => arrived.size >= window.seconds
    :dropped(lost) => window.drop_at == arrived.size and may_send(was, today, arrived, lost)
  }
}

// The farm lets go of a message only if this carrier came with the receipt for it, and never of
// one that it has delivered.
pub spec fn farm_keeps_messages(was: FarmVisit, now: FarmVisit) -> Bool {
  every label: Label {
    (now.farm.outbox.get(label) == was.farm.outbox.get(label)
        or (was.carrier.receipts_carried.has(label) and not now.farm.outbox.has(label)))
      and (not was.farm.inbox.has(label) or now.farm.inbox.get(label) == was.farm.inbox.get(label))
  }
}

// The carrier gets a receipt only from the farm that delivered the message, and puts it down only
// once the sender has let the message go.
pub spec fn carrier_keeps_receipts(was: FarmVisit, now: FarmVisit) -> Bool {
  every label: Label {
    if was.carrier.receipts_carried.has(label) {
      now.carrier.receipts_carried.has(label)
        or (label.from == now.farm.name and not now.farm.outbox.has(label))
    } else {
      not now.carrier.receipts_carried.has(label) or now.farm.inbox.has(label)
    }
  }
}

// She remembers every receipt, and any that she has newly had, she's carrying.
pub spec fn carrier_remembers(was: FarmVisit, now: FarmVisit) -> Bool {
  every label: Label {
    if was.carrier.receipts_had.has(label) {
      now.carrier.receipts_had.has(label)
    } else {
      not now.carrier.receipts_had.has(label) or now.carrier.receipts_carried.has(label)
    }
  }
}

pub spec fn FarmVisit.is_true_to(self, original: Message) -> Bool {
  @carrier.is_true_to(original) and @farm.is_true_to(original)
}

pub spec fn pieces_stay_true(was: FarmVisit, now: FarmVisit) -> Bool {
  every original: Message {
    if was.is_true_to(original) { now.is_true_to(original) }
  }
}

pub spec fn FarmVisit.holds(self, label: Label) -> Bool {
  @carrier.bag.has(label) or @farm.holds(label)
}

// A label, with its express mark, is passed on as it is.
pub spec fn no_label_is_new(was: FarmVisit, now: FarmVisit) -> Bool {
  opaque
  every label: Label { was.holds(label) or not now.holds(label) }
}

// The farm lacks just what it lacked before, less what arrived.
pub spec fn farm_keeps_pieces(was: FarmVisit, arrived: [Frame], now: FarmVisit) -> Bool {
  every original: Message {
    every at: Size {
      label = original.label
      if was.is_true_to(original) {
        now.farm.lacks(label, at)
          == (was.farm.lacks(label, at) and not went_to_stop(arrived, label, at))
      }
    }
  }
}

// The carrier has just what she had and what arrived, unless she gave it up for the receipt.
pub spec fn carrier_keeps_pieces(was: FarmVisit, arrived: [Frame], now: FarmVisit) -> Bool {
  every original: Message {
    every at: Size {
      label = original.label
      if was.is_true_to(original) {
        now.carrier.has_part(label, at)
            == (was.carrier.has_part(label, at) or went_to_carrier(arrived, label, at))
          or (now.carrier.receipts_carried.has(label) and now.farm.inbox.has(label))
      }
    }
  }
}

// The frame has no byte that its receiver held when the contact began, and none of a message whose
// receipt the carrier had had.
pub spec fn receiver_lacked(was: FarmVisit, frame: Frame) -> Bool {
  match frame {
    :to_carrier(label, span) => not was.carrier.receipts_had.has(label)
      and every at in span.start..span.end { not was.carrier.has_part(label, at) }
    :to_stop(label, span) => every at in span.start..span.end { not was.farm.has_part(label, at) }
    :report(_) | :answer(_) | :receipt(_) => true
  }
}

// The frame has no byte that has already gone the same way in this contact.
pub spec fn has_not_gone_this_way(earlier: [Frame], frame: Frame) -> Bool {
  opaque
  match frame {
    :to_carrier(label, span) => every at in span.start..span.end {
      not went_to_carrier(earlier, label, at)
    }
    :to_stop(label, span) => every at in span.start..span.end {
      not went_to_stop(earlier, label, at)
    }
    :report(_) | :answer(_) | :receipt(_) => true
  }
}

// The farm has the byte to send, no receipt for it has come, and the carrier still lacks it.
pub spec fn waits_for_carrier(was: FarmVisit, arrived: [Frame], label: Label, at: Size) -> Bool {
  was.farm.outbox.has(label)
    and at < label.size
    and not was.carrier.receipts_carried.has(label)
    and not was.carrier.has_part(label, at)
    and not went_to_carrier(arrived, label, at)
}

// The carrier has the byte for this farm, which still lacks it.
pub spec fn waits_for_farm(was: FarmVisit, arrived: [Frame], label: Label, at: Size) -> Bool {
  label.to == was.farm.name
    and was.carrier.has_part(label, at)
    and was.farm.lacks(label, at)
    and not went_to_stop(arrived, label, at)
}

pub spec fn is_waiting(was: FarmVisit, arrived: [Frame], label: Label) -> Bool {
  any at: Size {
    waits_for_carrier(was, arrived, label, at) or waits_for_farm(was, arrived, label, at)
  }
}

// The message may pass every one that's waiting, on either side.
pub spec fn is_in_turn(was: FarmVisit, today: Int, earlier: [Frame], sent: Label) -> Bool {
  opaque
  every label: Label {
    not is_waiting(was, earlier, label) or may_pass(sent, label, today, piece_count(earlier) + 1)
  }
}

pub spec fn may_send(was: FarmVisit, today: Int, earlier: [Frame], frame: Frame) -> Bool {
  receiver_lacked(was, frame) and has_not_gone_this_way(earlier, frame) and match frame {
    :to_carrier(sent, _) | :to_stop(sent, _) => is_in_turn(was, today, earlier, sent)
    :report(_) | :answer(_) | :receipt(_) => true
  }
}

pub spec fn may_send_all(was: FarmVisit, today: Int, frames: [Frame]) -> Bool {
  opaque
  every index, frame in frames { may_send(was, today, frames[..index], frame) }
}

// What one more frame adds to a transcript.
pub proof fn one_more_frame(was: FarmVisit, today: Int, earlier: [Frame], frame: Frame) {
  require may_send_all(was, today, earlier) and may_send(was, today, earlier, frame)
  claim may_send_all(was, today, earlier + [frame])
  claim every label: Label {
    every at: Size {
      went_to_stop(earlier + [frame], label, at)
        == (went_to_stop(earlier, label, at)
          or (frame is :to_stop(sent, span) and sent == label and span.has(at)))
    }
  }
}

pub spec fn is_all_sent(was: FarmVisit, arrived: [Frame]) -> Bool {
  every label: Label { not is_waiting(was, arrived, label) }
}

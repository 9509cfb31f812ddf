// What every contact is proved to do, in terms of the two nodes as they were and as they are now.
// None of this runs.
import ./carrier { Carrier }
import ./contact { Frame }
import ./farm { Farm }
import ./message { Label, Message }

pub spec data Pair { carrier: Carrier, farm: Farm }

// The farm lets go of a message only if this carrier came with the receipt for it, and never of
// one that it has delivered.
pub spec fn farm_keeps_messages(was: Pair, now: Pair) -> Bool {
  every label: Label {
    (now.farm.outbox.get(label) == was.farm.outbox.get(label)
        or (was.carrier.receipts.has(label) and not now.farm.outbox.has(label)))
      and (not was.farm.inbox.has(label) or now.farm.inbox.get(label) == was.farm.inbox.get(label))
  }
}

// The carrier gets a receipt only from the farm that delivered the message, and forgets it only
// once the sender has let the message go.
pub spec fn carrier_keeps_receipts(was: Pair, now: Pair) -> Bool {
  every label: Label {
    if was.carrier.receipts.has(label) {
      now.carrier.receipts.has(label)
        or (label.from == now.farm.name and not now.farm.outbox.has(label))
    } else {
      not now.carrier.receipts.has(label) or now.farm.inbox.has(label)
    }
  }
}

pub spec fn Pair.is_true_to(self, original: Message) -> Bool {
  @carrier.is_true_to(original) and @farm.is_true_to(original)
}

pub spec fn went_to_carrier(frames: [Frame], label: Label, at: Int) -> Bool {
  any frame in frames {
    frame is :to_carrier(its_label, span) and its_label == label and span.has(at)
  }
}

pub spec fn went_to_farm(frames: [Frame], label: Label, at: Int) -> Bool {
  any frame in frames {
    frame is :to_farm(its_label, span) and its_label == label and span.has(at)
  }
}

// Pieces stay true to the original. Each node has just what it had and what arrived, however the
// contact ended, except that the carrier gives up her pieces for the receipt.
pub spec fn both_keep_pieces(was: Pair, arrived: [Frame], now: Pair) -> Bool {
  every original: Message {
    if was.is_true_to(original) {
      label = original.label
      now.is_true_to(original) and every at: Size {
        now.farm.lacks(label, at)
            == (was.farm.lacks(label, at) and not went_to_farm(arrived, label, at))
          and (now.carrier.has_part(label, at)
              == (was.carrier.has_part(label, at) or went_to_carrier(arrived, label, at))
            or (now.carrier.receipts.has(label) and now.farm.inbox.has(label)))
      }
    }
  }
}

// The frame has no byte that its receiver held when the contact began.
pub spec fn is_news(was: Pair, frame: Frame) -> Bool {
  match frame {
    :to_carrier(label, span) => every at in span.start..span.end {
      not was.carrier.has_part(label, at)
    }
    :to_farm(label, span) => every at in span.start..span.end { not was.farm.has_part(label, at) }
    :greeting(_) | :answer(_) | :receipt(_) => true
  }
}

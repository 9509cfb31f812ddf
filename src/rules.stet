// What every contact is proved to do, in terms of the two nodes as they were and as they are now.
// None of this runs.
import ./carrier { Carrier }
import ./farm { Farm }
import ./message { Label, Message }

pub spec data Pair { carrier: Carrier, farm: Farm }

// The farm lets go of a message only if this carrier came with the receipt for it, and never of
// one that it has delivered.
pub spec fn farm_keeps_messages(was: Pair, now: Pair) -> Bool {
  every label: Label {
    (now.farm.outbox.get(label) == was.farm.outbox.get(label)
        or (was.carrier.receipts.has(label) and not now.farm.outbox.has(label)))
      and (not was.farm.inbox.has(label) or now.farm.inbox.get(label) == was.farm.inbox.get(label))
  }
}

// The carrier gets a receipt only from the farm that delivered the message, and forgets it only
// once the sender has let the message go.
pub spec fn carrier_keeps_receipts(was: Pair, now: Pair) -> Bool {
  every label: Label {
    if was.carrier.receipts.has(label) {
      now.carrier.receipts.has(label)
        or (label.from == now.farm.name and not now.farm.outbox.has(label))
    } else {
      not now.carrier.receipts.has(label) or now.farm.inbox.has(label)
    }
  }
}

pub spec fn Pair.is_true_to(self, original: Message) -> Bool {
  @carrier.is_true_to(original) and @farm.is_true_to(original)
}

// Pieces stay true to the original. The farm loses none, and the carrier only gives hers up for the
// receipt.
pub spec fn both_keep_pieces(was: Pair, now: Pair) -> Bool {
  every original: Message {
    if was.is_true_to(original) {
      label = original.label
      now.is_true_to(original) and every at: Size {
        (was.farm.lacks(label, at) or not now.farm.lacks(label, at))
          and (not was.carrier.has_part(label, at)
            or now.carrier.has_part(label, at)
            or (now.carrier.receipts.has(label) and now.farm.inbox.has(label)))
      }
    }
  }
}

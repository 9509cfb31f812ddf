// The rules of a contact at a depot. None of this runs.
part of rules

pub Depot is Rules {
  spec fn holds(self, label: Label) -> Bool { @shelf.has(label) }
  spec fn is_true_to(self, original: Message) -> Bool { @is_true_to(original) }
  spec fn is_farm() -> Bool { false }
  spec fn can_meet(_was: Visit<Depot>) -> Bool { true }

  spec fn is_allowed(was: Visit<Depot>, sender: Side, label: Label, at: Size) -> Bool {
    Depot.is_owed(was, sender, label, at)
  }

  // Only the sender has the byte, and neither has had the receipt. The depot owes it if she serves
  // the destination. She owes it if she has no list, or the destination isn't on it.
  spec fn is_owed(was: Visit<Depot>, sender: Side, label: Label, at: Size) -> Bool {
    not was.carrier.receipts_had.has(label) and not was.stop.receipts.has(label) and match sender {
      :stop => was.carrier.served.has(label.to)
        and was.stop.has_part(label, at)
        and not was.carrier.has_part(label, at)
      :carrier => (was.carrier.served is not :only(farms) or not farms.has(label.to))
        and was.carrier.has_part(label, at)
        and not was.stop.has_part(label, at)
    }
  }

  spec fn keeps_all(was: Visit<Depot>, arrived: [Frame], now: Visit<Depot>) -> Bool {
    trade_receipts(was, arrived.size, now)
      and depot_keeps_pieces(was, arrived, now)
      and carrier_keeps_pieces_at_depot(was, arrived, now)
  }

  // No mail is stranded with a carrier who has no list.
  spec fn is_settled(was: Visit<Depot>, now: Visit<Depot>) -> Bool {
    was.carrier.served is not :no_list or hold_the_same(was, now)
  }
}

// The depot has the receipt, she has never had it, and she serves the sender or holds pieces.
pub spec fn is_receipt_due(was: Visit<Depot>, label: Label) -> Bool {
  was.stop.receipts.has(label)
    and not was.carrier.receipts_had.has(label)
    and (was.carrier.served.has(label.from) or was.carrier.bag.has(label))
}

// The first frame gives the depot every receipt that she has ever had, and the second gives her
// those that are due. Neither gets any other, or loses one.
pub spec fn trade_receipts(was: Visit<Depot>, frames_arrived: Int, now: Visit<Depot>) -> Bool {
  every label: Label {
    is_left = frames_arrived >= 1 and was.carrier.receipts_had.has(label)
    is_taken = frames_arrived >= 2 and is_receipt_due(was, label)
    now.stop.receipts.has(label) == (was.stop.receipts.has(label) or is_left)
      and now.carrier.receipts_had.has(label) == (was.carrier.receipts_had.has(label) or is_taken)
      and now.carrier.receipts_carried.has(label)
        == (was.carrier.receipts_carried.has(label) or is_taken)
  }
}

// The depot has just what it had and what arrived, unless it has the receipt.
pub spec fn depot_keeps_pieces(was: Visit<Depot>, arrived: [Frame], now: Visit<Depot>) -> Bool {
  every label: Label {
    every at: Size {
      now.stop.has_part(label, at)
        == (not now.stop.receipts.has(label)
          and (was.stop.has_part(label, at) or went_to_stop(arrived, label, at)))
    }
  }
}

// So has the carrier.
pub spec fn carrier_keeps_pieces_at_depot(
  was: Visit<Depot>,
  arrived: [Frame],
  now: Visit<Depot>,
) -> Bool {
  every original: Message {
    every at: Size {
      label = original.label
      if are_true_to(was, original) {
        now.carrier.has_part(label, at)
          == (not now.carrier.receipts_had.has(label)
            and (was.carrier.has_part(label, at) or went_to_carrier(arrived, label, at)))
      }
    }
  }
}

// Unless a message was damaged, each of the two has every byte of it that the other has.
pub spec fn hold_the_same(was: Visit<Depot>, now: Visit<Depot>) -> Bool {
  every original: Message {
    every at: Size {
      if are_true_to(was, original) {
        now.carrier.has_part(original.label, at) == now.stop.has_part(original.label, at)
      }
    }
  }
}

// The rules of a contact at a farm. None of this runs.
part of rules

pub Farm is Rules {
  spec fn holds(self, label: Label) -> Bool { @holds(label) }
  spec fn is_true_to(self, original: Message) -> Bool { @is_true_to(original) }
  spec fn is_farm() -> Bool { true }

  // If the farm still keeps a message whose receipt she has had, she's still carrying that receipt.
  spec fn can_meet(was: Visit<Farm>) -> Bool {
    every label, _ in was.stop.outbox {
      not was.carrier.receipts_had.has(label) or was.carrier.receipts_carried.has(label)
    }
  }

  // The receiver didn't hold the byte, and the carrier is sent none whose receipt she had had.
  spec fn is_allowed(was: Visit<Farm>, sender: Side, label: Label, at: Size) -> Bool {
    match sender {
      :stop => not was.carrier.has_part(label, at) and not was.carrier.receipts_had.has(label)
      :carrier => not was.stop.has_part(label, at)
    }
  }

  // The farm owes her what she lacks of its messages, unless she has brought the receipt. She owes
  // it what she has for it and it lacks.
  spec fn is_owed(was: Visit<Farm>, sender: Side, label: Label, at: Size) -> Bool {
    match sender {
      :stop => was.stop.outbox.has(label)
        and at < label.size
        and not was.carrier.receipts_carried.has(label)
        and not was.carrier.has_part(label, at)
      :carrier =>
        label.to == was.stop.name and was.carrier.has_part(label, at) and was.stop.lacks(label, at)
    }
  }

  spec fn keeps_all(was: Visit<Farm>, arrived: [Frame], now: Visit<Farm>) -> Bool {
    now.stop.name == was.stop.name
      and farm_keeps_messages(was, now)
      and carrier_keeps_receipts(was, now)
      and carrier_remembers(was, now)
      and farm_keeps_pieces(was, arrived, now)
      and carrier_keeps_pieces_at_farm(was, arrived, now)
  }

  spec fn is_settled(_was: Visit<Farm>, _now: Visit<Farm>) -> Bool { true }
}

// The farm lets go of a message only if this carrier came with the receipt for it, and never of
// one that it has delivered.
pub spec fn farm_keeps_messages(was: Visit<Farm>, now: Visit<Farm>) -> Bool {
  every label: Label {
    (now.stop.outbox.get(label) == was.stop.outbox.get(label)
        or (was.carrier.receipts_carried.has(label) and not now.stop.outbox.has(label)))
      and (not was.stop.inbox.has(label) or now.stop.inbox.get(label) == was.stop.inbox.get(label))
  }
}

// The carrier gets a receipt only from the farm that delivered the message, and puts it down only
// once the sender has let the message go.
pub spec fn carrier_keeps_receipts(was: Visit<Farm>, now: Visit<Farm>) -> Bool {
  every label: Label {
    if was.carrier.receipts_carried.has(label) {
      now.carrier.receipts_carried.has(label)
        or (label.from == now.stop.name and not now.stop.outbox.has(label))
    } else {
      not now.carrier.receipts_carried.has(label) or now.stop.inbox.has(label)
    }
  }
}

// She remembers every receipt, and any that she has newly had, she's carrying.
pub spec fn carrier_remembers(was: Visit<Farm>, now: Visit<Farm>) -> Bool {
  every label: Label {
    if was.carrier.receipts_had.has(label) {
      now.carrier.receipts_had.has(label)
    } else {
      not now.carrier.receipts_had.has(label) or now.carrier.receipts_carried.has(label)
    }
  }
}

// The farm lacks just what it lacked before, less what arrived.
pub spec fn farm_keeps_pieces(was: Visit<Farm>, arrived: [Frame], now: Visit<Farm>) -> Bool {
  every original: Message {
    every at: Size {
      label = original.label
      if are_true_to(was, original) {
        now.stop.lacks(label, at)
          == (was.stop.lacks(label, at) and not went_to_stop(arrived, label, at))
      }
    }
  }
}

// The carrier has just what she had and what arrived, unless she gave it up for the receipt.
pub spec fn carrier_keeps_pieces_at_farm(
  was: Visit<Farm>,
  arrived: [Frame],
  now: Visit<Farm>,
) -> Bool {
  every original: Message {
    every at: Size {
      label = original.label
      if are_true_to(was, original) {
        now.carrier.has_part(label, at)
            == (was.carrier.has_part(label, at) or went_to_carrier(arrived, label, at))
          or (now.carrier.receipts_carried.has(label) and now.stop.inbox.has(label))
      }
    }
  }
}

// The frame has no byte that its receiver reported holding in this contact. A receipt in that
// report stands for the whole message.
pub spec fn heeds_the_reports(frame: Frame) -> Bool {
  match frame {
    :to_carrier(label, span) => last Carrier.report_to_farm returned report
      and report.holdings.has_none_of(label, span)
      and not has_receipt(report.receipts_carried, label)
    :to_stop(label, span) => last Farm.answer returned answer
      and answer.holdings.has_none_of(label, span)
      and not has_receipt(answer.receipts, label)
    :report(_) | :answer(_) | :receipt(_) => true
  }
}

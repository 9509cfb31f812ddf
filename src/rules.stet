// What every contact is proved to do, in terms of the two nodes as they were and as they are now.
// What differs between a farm and a depot is in the two parts. None of this runs.
part farm_rules, depot_rules

import ./carrier { Carrier }
import ./depot { Depot }
import ./farm { Farm, has_receipt }
import ./message { Label, Message }
import ./radio { Frame, Transcript, Window }
import ./turns { Side }

pub spec data Visit<S> { carrier: Carrier, stop: S }

// What each kind of stop adds to the rules.
pub trait Rules {
  spec holds(self, label: Label) -> Bool
  spec is_true_to(self, original: Message) -> Bool
  spec is_farm() -> Bool

  // What a contact assumes of the two nodes.
  spec can_meet(was: Visit<Self>) -> Bool

  // A side sends no byte that isn't allowed, and a contact only finishes with none that's owed.
  spec is_allowed(was: Visit<Self>, sender: Side, label: Label, at: Size) -> Bool
  spec is_owed(was: Visit<Self>, sender: Side, label: Label, at: Size) -> Bool

  // What each node keeps, gains and gives up.
  spec keeps_all(was: Visit<Self>, arrived: [Frame], now: Visit<Self>) -> Bool

  // What else is true once a contact has finished.
  spec is_settled(was: Visit<Self>, now: Visit<Self>) -> Bool
}

// These hold after each frame, so it doesn't matter how or when the contact ends.
pub spec fn all_hold<S: Rules>(was: Visit<S>, today: Int, arrived: [Frame], now: Visit<S>) -> Bool {
  now.carrier.name == was.carrier.name
    and S.keeps_all(was, arrived, now)
    and pieces_stay_true(was, now)
    and no_label_is_new(was, now)
    and may_send_all(was, today, arrived)
}

// A contact only stops when all is sent, the time is up or the connection drops. The rules cover
// the frame that's lost too.
pub spec fn ends_well<S: Rules>(
  was: Visit<S>,
  today: Int,
  window: Window,
  transcript: Transcript,
  now: Visit<S>,
) -> Bool {
  arrived = transcript.arrived
  match transcript.ending {
    :finished => is_all_sent(was, arrived) and S.is_settled(was, now)
    :out_of_range => arrived.size >= window.seconds
    :dropped(lost) => window.drop_at == arrived.size and may_send(was, today, arrived, lost)
  }
}

pub spec fn are_true_to<S: Rules>(visit: Visit<S>, original: Message) -> Bool {
  visit.carrier.is_true_to(original) and visit.stop.is_true_to(original)
}

pub spec fn pieces_stay_true<S: Rules>(was: Visit<S>, now: Visit<S>) -> Bool {
  every original: Message {
    if are_true_to(was, original) { are_true_to(now, original) }
  }
}

pub spec fn either_holds<S: Rules>(visit: Visit<S>, label: Label) -> Bool {
  visit.carrier.bag.has(label) or visit.stop.holds(label)
}

// A label, with its express mark, is passed on as it is.
pub spec fn no_label_is_new<S: Rules>(was: Visit<S>, now: Visit<S>) -> Bool {
  opaque
  every label: Label { either_holds(was, label) or not either_holds(now, label) }
}

pub spec fn went_to_carrier(frames: [Frame], label: Label, at: Int) -> Bool {
  any frame in frames {
    frame is :to_carrier(its_label, span) and its_label == label and span.has(at)
  }
}

pub spec fn went_to_stop(frames: [Frame], label: Label, at: Int) -> Bool {
  any frame in frames {
    frame is :to_stop(its_label, span) and its_label == label and span.has(at)
  }
}

pub spec fn went_either_way(frames: [Frame], label: Label, at: Int) -> Bool {
  went_to_carrier(frames, label, at) or went_to_stop(frames, label, at)
}

// One side still owes the other some of the message.
pub spec fn is_waiting<S: Rules>(was: Visit<S>, arrived: [Frame], label: Label) -> Bool {
  any at: Size {
    (S.is_owed(was, :stop, label, at) and not went_to_carrier(arrived, label, at))
      or (S.is_owed(was, :carrier, label, at) and not went_to_stop(arrived, label, at))
  }
}

// Routine bytes never pass urgent ones. Among equally urgent messages, pieces 11 to 20, 31 to 40
// and so on never pass one that's older and overdue. An unmarked message passes an express one
// only with those pieces, and only if it's overdue and the older of the two.
pub spec fn may_pass(sent: Label, waiting: Label, today: Int, piece_number: Int) -> Bool {
  if sent.priority != waiting.priority { return sent.priority is :urgent }
  is_usual_turn = 1 <= piece_number % 20 <= 10
  if waiting.is_express and not sent.is_express {
    return not is_usual_turn and today >= sent.day + 7 and sent.is_as_old_as(waiting)
  }

  is_usual_turn or today < waiting.day + 7 or sent.is_as_old_as(waiting)
}

pub spec fn piece_count(frames: [Frame]) -> Int {
  frames.count(frame => frame is :to_carrier(_, _) | :to_stop(_, _))
}

// The message may pass every one that's waiting, on either side.
pub spec fn is_in_turn<S: Rules>(was: Visit<S>, today: Int, earlier: [Frame], sent: Label) -> Bool {
  opaque
  every label: Label {
    not is_waiting(was, earlier, label) or may_pass(sent, label, today, piece_count(earlier) + 1)
  }
}

// The reports are the first two frames, and only a farm sends a receipt after them. A piece goes in
// its turn, and has no byte that has already been sent in this contact, even the other way.
pub spec fn may_send<S: Rules>(was: Visit<S>, today: Int, earlier: [Frame], frame: Frame) -> Bool {
  opaque
  match frame {
    :report(_) => earlier.size == 0
    :answer(_) => earlier.size == 1
    :to_carrier(label, span) | :to_stop(label, span) => {
      sender = if frame is :to_stop(_, _) { Side.carrier } else { Side.stop }
      is_in_turn(was, today, earlier, label) and every at in span.start..span.end {
        S.is_allowed(was, sender, label, at) and not went_either_way(earlier, label, at)
      }
    }
    :receipt(_) => S.is_farm()
  }
}

pub spec fn may_send_all<S: Rules>(was: Visit<S>, today: Int, frames: [Frame]) -> Bool {
  opaque
  every index, frame in frames { may_send(was, today, frames[..index], frame) }
}

// Both reports got through, and so did every byte that was owed.
pub spec fn is_all_sent<S: Rules>(was: Visit<S>, arrived: [Frame]) -> Bool {
  arrived.size >= 2 and every label: Label { not is_waiting(was, arrived, label) }
}

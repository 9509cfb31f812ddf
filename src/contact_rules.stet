// The terms and rules that contacts at farms and at depots share. None of this runs.
import ./message { Label }
import ./radio { Frame }

pub spec fn went_to_carrier(frames: [Frame], label: Label, at: Int) -> Bool {
  any frame in frames {
    frame is :to_carrier(its_label, span) and its_label == label and span.has(at)
  }
}

pub spec fn went_to_stop(frames: [Frame], label: Label, at: Int) -> Bool {
  any frame in frames {
    frame is :to_stop(its_label, span) and its_label == label and span.has(at)
  }
}

// Routine bytes never pass urgent ones. Among equally urgent messages, pieces 11 to 20, 31 to 40
// and so on never pass one that's older and overdue. An unmarked message passes an express one
// only with those pieces, and only if it's overdue and the older of the two.
pub spec fn may_pass(sent: Label, waiting: Label, today: Int, piece_number: Int) -> Bool {
  if sent.priority != waiting.priority { return sent.priority is :urgent }
  is_usual_turn = 1 <= piece_number % 20 <= 10
  if waiting.is_express and not sent.is_express {
    return not is_usual_turn and today >= sent.day + 7 and sent.is_as_old_as(waiting)
  }

  is_usual_turn or today < waiting.day + 7 or sent.is_as_old_as(waiting)
}

pub spec fn piece_count(frames: [Frame]) -> Int {
  frames.count(frame => frame is :to_carrier(_, _) | :to_stop(_, _))
}

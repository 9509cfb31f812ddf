// Which side of a contact sends the next piece. Each side's own order is in plan.stet.
import ./message { Label }
import ./plan { Order, Plan }
import ./rules { may_pass }

pub type Side = carrier | stop

// What each side has left to send.
pub data Plans { carrier: Plan, stop: Plan }

// Who sends the next piece, how they choose its message, and the day when that was posted.
pub data Turn { side: Side, order: Order, posted_on: Int }

pub spec fn Plans.next_label(self, turn: Turn) -> Label? {
  match turn.side {
    :carrier => @carrier.next_label(turn.order)
    :stop => @stop.next_label(turn.order)
  }
}

pub spec fn may_pass_all(sent: Label, plan: Plan, today: Int, piece_number: Int) -> Bool {
  opaque
  every label: Label {
    every at: Size {
      not plan.will_send(label, at) or may_pass(sent, label, today, piece_number)
    }
  }
}

// The two directions share the radio, so a piece goes to the side whose message comes first.
fn Plans.first_turn(self, order: Order) -> Turn? {
  (side, posted_on) = match (@carrier.next_rank(order), @stop.next_rank(order)) {
    (some(carriers), some(stops)) => {
      is_stop_first = stops.ignoring_gaps().is_before(carriers.ignoring_gaps(), order)
      if is_stop_first { (Side.stop, stops.day) } else { (Side.carrier, carriers.day) }
    }
    (some(carriers), none) => (Side.carrier, carriers.day)
    (none, some(stops)) => (Side.stop, stops.day)
    (none, none) => return none
  }

  Turn { side, order, posted_on }
}

const overdue_after_days = 7
const pieces_in_a_run = 10

// Every second run of pieces goes to the oldest of the most urgent messages, if that's overdue.
pub fn Plans.whose_turn(self, today: Int, pieces_sent: Size) -> Turn? {
  claim (result is none) == (@carrier.is_done() and @stop.is_done())
  claim if result is some(turn) {
    @next_label(turn) is some(next)
      and may_pass_all(next, @carrier, today, pieces_sent + 1)
      and may_pass_all(next, @stop, today, pieces_sent + 1)
  }

  if (pieces_sent / pieces_in_a_run) % 2 == 1 {
    oldest = try @first_turn(:by_age)
    if today - oldest.posted_on >= overdue_after_days { return oldest }
  }

  @first_turn(:by_rank)
}

// How the two plans follow a contact's frames, for the proof of `talk_at_depot`. None of this runs.
part of contact

import ../radio
import ../turns
import ../contact_rules

spec fn plans_are_exact(
  was: DepotVisit,
  arrived: [Frame],
  carrier_plan: Plan,
  depot_plan: Plan,
) -> Bool {
  opaque
  every label: Label {
    every at: Size {
      depot_plan.will_send(label, at) == depot_rules.waits_for_carrier(was, arrived, label, at)
        and carrier_plan.will_send(label, at)
          == depot_rules.waits_for_depot(was, arrived, label, at)
    }
  }
}

// A piece that comes off its sender's plan in its turn may be sent, and leaves the plans exact.
proof fn one_more_piece(
  was: DepotVisit,
  today: Int,
  arrived: [Frame],
  carrier_plan: Plan,
  depot_plan: Plan,
  frame: Frame,
  rest: Plan,
) {
  spec number = piece_count(arrived) + 1

  require plans_are_exact(was, arrived, carrier_plan, depot_plan)
  require frame is :to_carrier(sent, _) | :to_stop(sent, _)
    and may_pass_all(sent, carrier_plan, today, number)
    and may_pass_all(sent, depot_plan, today, number)
  require if frame is :to_carrier(label, span) { rest.has_the_rest(depot_plan, label, span) }
  require if frame is :to_stop(label, span) { rest.has_the_rest(carrier_plan, label, span) }

  claim if frame is :to_carrier(label, _) | :to_stop(label, _) {
    not was.carrier.receipts_had.has(label) and not was.depot.receipts.has(label)
  }

  claim depot_rules.may_send(was, today, arrived, frame)
  claim if frame is :to_carrier(_, _) {
    plans_are_exact(was, arrived + [frame], carrier_plan, rest)
  }

  claim if frame is :to_stop(_, _) { plans_are_exact(was, arrived + [frame], rest, depot_plan) }
}

proof fn one_more_frame_at_depot(was: DepotVisit, today: Int, earlier: [Frame], frame: Frame) {
  require depot_rules.may_send_all(was, today, earlier)
  require depot_rules.may_send(was, today, earlier, frame)
  claim depot_rules.may_send_all(was, today, earlier + [frame])
  claim every label: Label {
    every at: Size {
      went_to_stop(earlier + [frame], label, at)
        == (went_to_stop(earlier, label, at)
          or (frame is :to_stop(sent, span) and sent == label and span.has(at)))
    }
  }

  claim every label: Label {
    every at: Size {
      went_to_carrier(earlier + [frame], label, at)
        == (went_to_carrier(earlier, label, at)
          or (frame is :to_carrier(sent, span) and sent == label and span.has(at)))
    }
  }
}

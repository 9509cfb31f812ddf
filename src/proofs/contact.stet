// How the two plans follow a contact's frames, for the proof of `talk`. None of this runs.
part of contact

import ../radio
import ../turns
import ../contact_rules

spec fn is_all_planned(
  was: FarmVisit,
  arrived: [Frame],
  carrier_plan: Plan,
  farm_plan: Plan,
) -> Bool {
  every label: Label {
    every at: Size {
      (not farm_rules.waits_for_carrier(was, arrived, label, at) or farm_plan.will_send(label, at))
        and (not farm_rules.waits_for_farm(was, arrived, label, at)
          or carrier_plan.will_send(label, at))
    }
  }
}

// All that's waiting is in the plans, so a message that may pass those may pass it all.
proof fn passes_all_waiting(
  was: FarmVisit,
  today: Int,
  arrived: [Frame],
  carrier_plan: Plan,
  farm_plan: Plan,
  sent: Label,
) {
  spec number = piece_count(arrived) + 1

  require is_all_planned(was, arrived, carrier_plan, farm_plan)
  require may_pass_all(sent, carrier_plan, today, number)
  require may_pass_all(sent, farm_plan, today, number)

  claim farm_rules.is_in_turn(was, today, arrived, sent)
}

spec fn plans_no_repeat(arrived: [Frame], carrier_plan: Plan, stop_plan: Plan) -> Bool {
  opaque
  every label: Label {
    every at: Size {
      not (stop_plan.will_send(label, at) and went_to_carrier(arrived, label, at))
        and not (carrier_plan.will_send(label, at) and went_to_stop(arrived, label, at))
    }
  }
}

// A piece comes off its sender's plan, so it repeats nothing, and nothing will repeat it.
proof fn is_sent_once(
  arrived: [Frame],
  carrier_plan: Plan,
  stop_plan: Plan,
  frame: Frame,
  rest: Plan,
) {
  require plans_no_repeat(arrived, carrier_plan, stop_plan)
  require match frame {
    :to_carrier(label, span) => rest.has_the_rest(stop_plan, label, span)
    :to_stop(label, span) => rest.has_the_rest(carrier_plan, label, span)
    :report(_) | :answer(_) | :receipt(_) => false
  }

  claim farm_rules.has_not_gone_this_way(arrived, frame)
  claim if frame is :to_carrier(_, _) { plans_no_repeat(arrived + [frame], carrier_plan, rest) }
  claim if frame is :to_stop(_, _) { plans_no_repeat(arrived + [frame], rest, stop_plan) }
}

spec fn leaves_out(plan: Plan, receipts: [Receipt]) -> Bool {
  every label: Label {
    every at: Size {
      not (plan.will_send(label, at) and has_receipt(receipts, label))
    }
  }
}

// How the two plans follow a contact's frames, for the proof of `talk`. None of this runs.
part of contact

// The two nodes as they met, the day, and what they planned once they had each other's reports.
spec data Start<S> { was: Visit<S>, today: Int, plans: Plans }

// What's true between any two turns.
spec fn is_on_course<S: Rules>(exchange: Exchange<S>, arrived: [Frame], now: Visit<S>) -> Bool {
  start = exchange.start
  rules.all_hold(start.was, start.today, arrived, now)
    and are_sound(start.was, start.plans)
    and is_left_of(start.plans, arrived, exchange.plans)
    and arrived.size >= 2
    and exchange.pieces_sent == rules.piece_count(arrived)
}

// The radio ended the contact, and every rule was kept, even by a frame that was lost.
spec fn is_cut_short<S: Rules>(
  start: Start<S>,
  radio: Radio,
  ending: Ending,
  now: Visit<S>,
) -> Bool {
  rules.all_hold(start.was, start.today, radio.arrived, now)
    and radio.explains(ending)
    and (ending is not :dropped(lost)
      or rules.may_send(start.was, start.today, radio.arrived, lost))
}

// There's a next message, and it may pass all that's in either plan.
spec fn may_go_next<S>(exchange: Exchange<S>, next: Label?) -> Bool {
  (today, number) = (exchange.start.today, exchange.pieces_sent + 1)
  next is some(sent)
    and turns.may_pass_all(sent, exchange.plans.carrier, today, number)
    and turns.may_pass_all(sent, exchange.plans.stop, today, number)
}

// The piece is of a message that one of the two came with, and is as true to it as they were.
spec fn is_genuine<S: Rules>(was: Visit<S>, piece: Piece) -> Bool {
  rules.either_holds(was, piece.label) and every original: Message {
    if rules.are_true_to(was, original) { piece.is_true_to(original) }
  }
}

// Each side plans every byte that it owes, and only bytes that are allowed. None is in both plans.
spec fn are_sound<S: Rules>(was: Visit<S>, plans: Plans) -> Bool {
  opaque
  every label: Label {
    every at: Size {
      (hers, its) = (plans.carrier.will_send(label, at), plans.stop.will_send(label, at))
      (hers or not S.is_owed(was, :carrier, label, at))
        and (its or not S.is_owed(was, :stop, label, at))
        and (not hers or S.is_allowed(was, :carrier, label, at))
        and (not its or S.is_allowed(was, :stop, label, at))
        and not (hers and its)
    }
  }
}

// Each byte of the first plans has either arrived or is still planned, and no other byte is either.
spec fn is_left_of(first: Plans, arrived: [Frame], plans: Plans) -> Bool {
  opaque
  every label: Label {
    every at: Size {
      (gave, took) =
        (rules.went_to_stop(arrived, label, at), rules.went_to_carrier(arrived, label, at))
      (hers, its) = (plans.carrier.will_send(label, at), plans.stop.will_send(label, at))
      first.carrier.will_send(label, at) == (gave or hers)
        and not (gave and hers)
        and first.stop.will_send(label, at) == (took or its)
        and not (took and its)
    }
  }
}

// A piece that comes off its sender's plan in its turn may be sent, and leaves the rest to send.
proof fn one_more_piece<S: Rules>(
  before: Exchange<S>,
  arrived: [Frame],
  frame: Frame,
  rest: Plans,
) {
  spec (was, today, first) = (before.start.was, before.start.today, before.start.plans)
  spec plans = before.plans

  require are_sound(was, first) and is_left_of(first, arrived, plans)
  require rules.may_send_all(was, today, arrived)
    and before.pieces_sent == rules.piece_count(arrived)
  require frame is :to_carrier(sent, _) | :to_stop(sent, _) and may_go_next(before, sent)
  require if frame is :to_carrier(label, span) {
    rest.stop.has_the_rest(plans.stop, label, span) and identical(rest.carrier, plans.carrier)
  }

  require if frame is :to_stop(label, span) {
    rest.carrier.has_the_rest(plans.carrier, label, span) and identical(rest.stop, plans.stop)
  }

  claim if frame is :to_carrier(label, span) { S.is_allowed(was, :stop, label, span.start) }
  claim if frame is :to_stop(label, span) { S.is_allowed(was, :carrier, label, span.start) }
  claim is_planned(first, frame)
  claim rules.may_send(was, today, arrived, frame)
  claim rules.may_send_all(was, today, arrived + [frame]) and adds_its_bytes(arrived, frame)
  claim is_left_of(first, arrived + [frame], rest)

  prove if frame is :to_carrier(sent, _) | :to_stop(sent, _) {
    rules.is_in_turn(was, today, arrived, sent)
  }

  one_more_frame(before.start, arrived, frame)
}

proof fn one_more_frame<S: Rules>(start: Start<S>, earlier: [Frame], frame: Frame) {
  spec (was, today) = (start.was, start.today)

  require rules.may_send_all(was, today, earlier) and rules.may_send(was, today, earlier, frame)

  claim rules.may_send_all(was, today, earlier + [frame]) and adds_its_bytes(earlier, frame)
}

spec fn adds_its_bytes(earlier: [Frame], frame: Frame) -> Bool {
  every label: Label {
    every at: Size {
      rules.went_to_stop(earlier + [frame], label, at)
          == (rules.went_to_stop(earlier, label, at)
            or (frame is :to_stop(sent, span) and sent == label and span.has(at)))
        and rules.went_to_carrier(earlier + [frame], label, at)
          == (rules.went_to_carrier(earlier, label, at)
            or (frame is :to_carrier(sent, span) and sent == label and span.has(at)))
    }
  }
}

// A piece is all in its sender's plan.
spec fn is_planned(plans: Plans, frame: Frame) -> Bool {
  match frame {
    :to_carrier(label, span) => has_all_of(plans.stop, label, span)
    :to_stop(label, span) => has_all_of(plans.carrier, label, span)
    :report(_) | :answer(_) | :receipt(_) => true
  }
}

// The first byte is named so that the prover sees that there is one.
spec fn has_all_of(plan: Plan, label: Label, span: Span) -> Bool {
  plan.will_send(label, span.start)
    and every at in span.start..span.end { plan.will_send(label, at) }
}

// At a farm, neither side plans to send anything that was in the other's report.
spec fn leave_out_the_reported(plans: Plans) -> Bool {
  (last Carrier.report_to_farm returned report
      and leaves_out(plans.stop, report.holdings, report.receipts_carried))
    and (last Farm.answer returned answer
      and leaves_out(plans.carrier, answer.holdings, answer.receipts))
}

spec fn leaves_out(plan: Plan, holdings: Holdings, receipts: [Receipt]) -> Bool {
  every label: Label {
    every at: Size {
      not plan.will_send(label, at) or not (holdings.has(label, at) or has_receipt(receipts, label))
    }
  }
}

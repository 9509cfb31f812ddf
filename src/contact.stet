// One contact between a carrier and a stop, which is a farm or a depot. This is the only module in
// which one node hears from another. Its first two parts have what differs between the two kinds.
part farm_contact, depot_contact, proofs/contact

import ./carrier { Carrier }
import ./depot { Depot }
import ./farm { Farm, Receipt, has_receipt }
import ./message { Label, Message, Piece }
import ./plan { Holdings, Order, PieceSize, Plan }
import ./radio { Ending, Frame, Radio, Transcript, Window }
import ./ranges { Span }
import ./rules { Rules, Visit }
import ./turns { Plans }

pub trait Stop: Rules {
  // Opens a contact with her report and the stop's answer, and plans the rest of it from those.
  trade_reports(edit self, edit carrier: Carrier, edit radio: Radio) -> Plans fails Ending
    spec was = old Visit { carrier, stop: self }
    proved require radio.arrived.is_empty() and Self.can_meet(was)
    claim every today: Int {
      rules.all_hold(was, today, radio.arrived, Visit { carrier, stop: self })
    }
    claim if fails Ending.dropped(lost) {
      every today: Int { rules.may_send(was, today, radio.arrived, lost) }
    }
    claim if succeeds {
      radio.arrived is [:report(_), :answer(_)] and are_sound(was, result)
    }
    claim radio.window == old radio.window
    claim if fails ending { radio.explains(ending) }

  send_piece(edit self, edit plan: Plan, order: Order, piece_size: PieceSize) -> Piece

  // Returns a receipt if the stop has delivered the piece's message.
  receive_piece(edit self, piece: Piece) -> Receipt?
    proved require @accepts(piece.label)

  spec accepts(self, label: Label) -> Bool
  spec has_delivered(self, label: Label) -> Bool
}

pub fn meet<S: Stop>(
  edit carrier: Carrier,
  edit stop: S,
  today: Int,
  window: Window,
  piece_size: PieceSize,
) -> Transcript {
  proved require S.can_meet(Visit { carrier, stop })

  // Nothing is lost or changed that should be kept, and no frame is sent that shouldn't be.
  spec was = old Visit { carrier, stop }
  claim rules.all_hold(was, today, result.arrived, Visit { carrier, stop })
  claim rules.ends_well(was, today, window, result, Visit { carrier, stop })

  var radio = Radio { window }
  talk(edit carrier, edit stop, edit radio, today, piece_size) catch ending {
    return Transcript { arrived: radio.arrived, ending }
  }

  Transcript { arrived: radio.arrived, ending: :finished }
}

// Fails with the contact's ending if the radio cuts it short.
fn talk<S: Stop>(
  edit carrier: Carrier,
  edit stop: S,
  edit radio: Radio,
  today: Int,
  piece_size: PieceSize,
) {
  proved require radio.arrived.is_empty() and S.can_meet(Visit { carrier, stop })

  // At a depot this follows from `all_hold`, since only bytes that are owed are sent there.
  claim before Radio.carry(_, frame) {
    if S.is_farm() { rules.heeds_the_reports(frame) }
  }

  // These are what `meet` needs for its own claims.
  spec was = old Visit { carrier, stop }
  claim rules.all_hold(was, today, radio.arrived, Visit { carrier, stop })
  claim if fails Ending.dropped(lost) { rules.may_send(was, today, radio.arrived, lost) }
  claim if succeeds { rules.is_all_sent(was, radio.arrived) }
  claim radio.window == old radio.window
  claim if fails ending { radio.explains(ending) }

  plans = stop.trade_reports(edit carrier, edit radio)
  start: ProofOnly<Start<S>> = proof_only(Start { was, today, plans })
  var exchange: Exchange<S> = Exchange { start, plans, piece_size }
  while exchange.plans.whose_turn(today, exchange.pieces_sent) is some(turn) {
    invariant is_on_course(exchange, radio.arrived, Visit { carrier, stop })
    invariant if S.is_farm() { leave_out_the_reported(exchange.start.plans) }
    invariant identical(exchange.start, start)

    radio.check_range()  // This comes first, since a stop moves its resume point as it sends.
    match turn.side {
      :stop => send_to_carrier(edit carrier, edit stop, edit radio, edit exchange, turn.order)
      :carrier => send_to_stop(edit carrier, edit stop, edit radio, edit exchange, turn.order)
    }
  }
}

// The part of a contact that follows the two reports.
data Exchange<S> {
  start: ProofOnly<Start<S>>,
  plans: Plans,
  piece_size: PieceSize,
  pieces_sent: Size = 0,
}

fn send_to_carrier<S: Stop>(
  edit carrier: Carrier,
  edit stop: S,
  edit radio: Radio,
  edit exchange: Exchange<S>,
  order: Order,
) {
  proved require is_on_course(exchange, radio.arrived, Visit { carrier, stop })
  proved require may_go_next(exchange, exchange.plans.stop.next_label(order))
  claim before Radio.carry(_, sent) { is_planned(old exchange.start.plans, sent) }
  claim identical(exchange.start, old exchange.start) and radio.window == old radio.window
  claim if succeeds {
    is_on_course(exchange, radio.arrived, Visit { carrier, stop })
  }

  claim if fails ending {
    is_cut_short(exchange.start, radio, ending, Visit { carrier, stop })
  }

  spec (before, was) = (exchange, exchange.start.was)
  piece = stop.send_piece(edit exchange.plans.stop, order, exchange.piece_size)
  exchange.pieces_sent += 1
  frame = Frame.to_carrier(piece.label, piece.span)

  proof one_more_piece(before, radio.arrived, frame, exchange.plans)
  prove is_genuine(was, piece)
  prove rules.all_hold(was, before.start.today, radio.arrived, Visit { carrier, stop })

  radio.carry(frame)
  carrier.receive(piece)

  prove rules.pieces_stay_true(was, Visit { carrier, stop })
  prove rules.no_label_is_new(was, Visit { carrier, stop })
  prove S.keeps_all(was, radio.arrived, Visit { carrier, stop })
}

fn send_to_stop<S: Stop>(
  edit carrier: Carrier,
  edit stop: S,
  edit radio: Radio,
  edit exchange: Exchange<S>,
  order: Order,
) {
  proved require is_on_course(exchange, radio.arrived, Visit { carrier, stop })
  proved require may_go_next(exchange, exchange.plans.carrier.next_label(order))
  claim before Radio.carry(_, sent) { is_planned(old exchange.start.plans, sent) }
  claim identical(exchange.start, old exchange.start) and radio.window == old radio.window
  claim if succeeds {
    is_on_course(exchange, radio.arrived, Visit { carrier, stop })
  }

  claim if fails ending {
    is_cut_short(exchange.start, radio, ending, Visit { carrier, stop })
  }

  spec (before, was) = (exchange, exchange.start.was)
  piece = carrier.send(edit exchange.plans.carrier, order, exchange.piece_size)
  exchange.pieces_sent += 1
  frame = Frame.to_stop(piece.label, piece.span)

  proof one_more_piece(before, radio.arrived, frame, exchange.plans)
  prove is_genuine(was, piece)

  radio.carry(frame)
  delivered = stop.receive_piece(piece)

  prove rules.pieces_stay_true(was, Visit { carrier, stop })
  prove rules.no_label_is_new(was, Visit { carrier, stop })
  prove S.keeps_all(was, radio.arrived, Visit { carrier, stop })

  if delivered is some(receipt) {
    send_receipt(edit carrier, stop, edit radio, exchange, receipt)
  }
}

fn send_receipt<S: Stop>(
  edit carrier: Carrier,
  stop: S,
  edit radio: Radio,
  exchange: Exchange<S>,
  receipt: Receipt,
) {
  proved require is_on_course(exchange, radio.arrived, Visit { carrier, stop })
  proved require stop.has_delivered(receipt.label)
  claim radio.window == old radio.window
  claim if succeeds {
    is_on_course(exchange, radio.arrived, Visit { carrier, stop })
  }

  claim if fails ending {
    is_cut_short(exchange.start, radio, ending, Visit { carrier, stop })
  }

  proof one_more_frame(exchange.start, radio.arrived, :receipt(receipt.label))
  radio.carry(:receipt(receipt.label))
  carrier.take_receipt(receipt)
}

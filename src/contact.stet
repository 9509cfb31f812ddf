// One contact between a carrier and a farm or a depot, over a simulated radio that carries a frame
// a second. This is the only place where one node hears from another.
part proofs/contact, proofs/depot_contact

import ./carrier { Carrier }
import ./contact_rules { piece_count, went_to_carrier, went_to_stop }
import ./depot { Depot }
import ./depot_rules { DepotVisit }
import ./farm { Farm, Receipt, has_receipt }
import ./farm_rules { FarmVisit }
import ./message { Label, Message }
import ./plan { PieceSize, Plan }
import ./radio { Ending, Frame, Radio, Transcript, Window }
import ./turns { Plans, may_pass_all }

fn talk_at_farm(
  edit carrier: Carrier,
  edit farm: Farm,
  edit radio: Radio,
  today: Int,
  piece_size: PieceSize,
) {
  proved require radio.arrived.is_empty() and FarmVisit { carrier, farm }.is_in_step()

  // No byte goes on the air that its receiver reported holding in this contact.
  claim before Radio.carry(_, frame) {
    match frame {
      :to_carrier(label, span) => {
        last Carrier.report_to_farm returned report and report.holdings.has_none_of(label, span)
      }
      :to_stop(label, span) => {
        last Farm.answer returned answer and answer.holdings.has_none_of(label, span)
      }
      else => true
    }
  }

  // A receipt in the receiver's report stands for the whole message, so none of that goes either.
  claim before Radio.carry(_, frame) {
    match frame {
      :to_carrier(label, _) => {
        last Carrier.report_to_farm returned report
          and not has_receipt(report.receipts_carried, label)
      }
      :to_stop(label, _) => {
        last Farm.answer returned answer and not has_receipt(answer.receipts, label)
      }
      else => true
    }
  }

  // The farm lets go of a message only if this carrier came with the receipt for it.
  claim every label, _ in old farm.outbox {
    farm.outbox.get(label) == (old farm.outbox).get(label)
      or any _, receipt in old carrier.receipts_carried { receipt.label == label }
  }

  // These are what `meet` needs for its own claims.
  spec was = old FarmVisit { carrier, farm }
  claim farm_rules.all_hold(was, today, radio.arrived, FarmVisit { carrier, farm })
  claim if fails Ending.dropped(lost) { farm_rules.may_send(was, today, radio.arrived, lost) }
  claim if succeeds { farm_rules.is_all_sent(was, radio.arrived) }
  claim radio.window == old radio.window
  claim if fails ending { ending is not :finished and radio.explains(ending) }

  report = carrier.report_to_farm(farm.name)
  radio.carry(:report(report.receipts_carried.map(receipt => receipt.label)))
  farm.take_receipts(report.receipts_carried)

  answer = farm.answer(report.numbers_had)
  radio.carry(:answer(answer.receipts.map(receipt => receipt.label)))
  carrier.hear_answer(farm.name, answer)

  prove identical(farm.arriving, was.farm.arriving) and identical(farm.inbox, was.farm.inbox)
  prove every frame in radio.arrived { frame is :report(_) | :answer(_) }
  prove farm_rules.farm_keeps_pieces(was, radio.arrived, FarmVisit { carrier, farm })

  var plans = Plans {
    carrier: carrier.plan_for_farm(farm.name, answer.holdings),
    stop: farm.plan(report.holdings),
  }

  var pieces_sent: Size = 0
  while plans.whose_turn(today, pieces_sent) is some(turn) {
    invariant carrier.name == was.carrier.name and farm.name == was.farm.name
    invariant farm_rules.farm_keeps_messages(was, FarmVisit { carrier, farm })
    invariant farm_rules.carrier_keeps_receipts(was, FarmVisit { carrier, farm })
    invariant farm_rules.carrier_remembers(was, FarmVisit { carrier, farm })
    invariant every label, _ in farm.outbox { not carrier.receipts_had.has(label) }
    invariant farm_rules.pieces_stay_true(was, FarmVisit { carrier, farm })
    invariant farm_rules.no_label_is_new(was, FarmVisit { carrier, farm })
    invariant farm_rules.farm_keeps_pieces(was, radio.arrived, FarmVisit { carrier, farm })
    invariant farm_rules.carrier_keeps_pieces(was, radio.arrived, FarmVisit { carrier, farm })
    invariant farm_rules.may_send_all(was, today, radio.arrived)
    invariant pieces_sent == piece_count(radio.arrived)
    invariant is_all_planned(was, radio.arrived, plans.carrier, plans.stop)
    invariant plans_no_repeat(radio.arrived, plans.carrier, plans.stop)
    invariant leaves_out(plans.stop, report.receipts_carried)
      and leaves_out(plans.carrier, answer.receipts)

    spec next = plans.next_label(turn)
    proof if next is some(sent) {
      passes_all_waiting(was, today, radio.arrived, plans.carrier, plans.stop, sent)
    }

    radio.check_range()  // This comes first, since a farm moves its resume point as it sends.
    pieces_sent += 1
    match turn.side {
      :stop => {
        spec earlier_plan = plans.stop
        piece = farm.send(edit plans.stop, turn.order, piece_size)
        prove was.holds(piece.label)
        prove not carrier.receipts_had.has(piece.label)
          and not was.carrier.receipts_had.has(piece.label)
        spec frame = Frame.to_carrier(piece.label, piece.span)
        proof is_sent_once(radio.arrived, plans.carrier, earlier_plan, frame, plans.stop)
        prove piece.span.has(piece.span.start)
        proof farm_rules.one_more_frame(was, today, radio.arrived, frame)
        radio.carry(:to_carrier(piece.label, piece.span))
        carrier.receive(piece)
        prove farm_rules.farm_keeps_pieces(was, radio.arrived, FarmVisit { carrier, farm })
        prove farm_rules.no_label_is_new(was, FarmVisit { carrier, farm })
      }
      :carrier => {
        spec earlier_plan = plans.carrier
        piece = carrier.send(edit plans.carrier, turn.order, piece_size)
        prove was.holds(piece.label)
        spec frame = Frame.to_stop(piece.label, piece.span)
        proof is_sent_once(radio.arrived, earlier_plan, plans.stop, frame, plans.carrier)
        prove piece.span.has(piece.span.start)
        proof farm_rules.one_more_frame(was, today, radio.arrived, frame)
        radio.carry(:to_stop(piece.label, piece.span))
        prove every original: Message {
          if was.is_true_to(original) { farm.is_true_to(original) and piece.is_true_to(original) }
        }

        spec earlier_farm = farm
        delivered = farm.receive(piece)
        prove every original: Message {
          every at: Size {
            if was.is_true_to(original) {
              farm.lacks(original.label, at)
                == (earlier_farm.lacks(original.label, at)
                  and not (piece.label == original.label and piece.span.has(at)))
            }
          }
        }

        prove farm_rules.pieces_stay_true(was, FarmVisit { carrier, farm })
        prove farm_rules.farm_keeps_pieces(was, radio.arrived, FarmVisit { carrier, farm })
        prove farm_rules.no_label_is_new(was, FarmVisit { carrier, farm })
        prove farm_rules.carrier_keeps_pieces(was, radio.arrived, FarmVisit { carrier, farm })
        if delivered is some(receipt) {
          proof farm_rules.one_more_frame(was, today, radio.arrived, :receipt(receipt.label))
          radio.carry(:receipt(receipt.label))
          carrier.take_receipt(receipt)
          prove farm_rules.farm_keeps_pieces(was, radio.arrived, FarmVisit { carrier, farm })
          prove farm_rules.no_label_is_new(was, FarmVisit { carrier, farm })
        }
      }
    }
  }
}

pub fn meet_farm(
  edit carrier: Carrier,
  edit farm: Farm,
  today: Int,
  window: Window,
  piece_size: PieceSize,
) -> Transcript {
  proved require FarmVisit { carrier, farm }.is_in_step()

  // Nothing is lost or changed that should be kept, and no frame is sent that shouldn't be.
  spec was = old FarmVisit { carrier, farm }
  claim farm_rules.all_hold(was, today, result.arrived, FarmVisit { carrier, farm })
  claim farm_rules.ends_well(was, today, window, result)

  var radio = Radio { window }
  talk_at_farm(edit carrier, edit farm, edit radio, today, piece_size) catch ending {
    return Transcript { arrived: radio.arrived, ending }
  }

  Transcript { arrived: radio.arrived, ending: :finished }
}

fn talk_at_depot(
  edit carrier: Carrier,
  edit depot: Depot,
  edit radio: Radio,
  today: Int,
  piece_size: PieceSize,
) {
  proved require radio.arrived.is_empty()

  // These are what `meet_depot` needs for its own claims.
  spec was = old DepotVisit { carrier, depot }
  claim depot_rules.all_hold(was, today, radio.arrived, DepotVisit { carrier, depot })
  claim if fails Ending.dropped(lost) { depot_rules.may_send(was, today, radio.arrived, lost) }

  claim if succeeds { depot_rules.is_all_sent(was, radio.arrived) }
  claim radio.window == old radio.window
  claim if fails ending { ending is not :finished and radio.explains(ending) }

  report = carrier.report_to_depot()
  news = depot.news_in(report)
  radio.carry(:report(news.map(receipt => receipt.label)))
  depot.take_receipts(news)

  answer = depot.answer(report)
  radio.carry(:answer(answer.receipts.map(receipt => receipt.label)))
  depot_plan = depot.plan(report)  // Her report borrows from her, so this can't come later.
  carrier.take_receipts(answer.receipts)

  prove every frame in radio.arrived { frame is :report(_) | :answer(_) }
  prove every label: Label { has_receipt(answer.receipts, label) == was.is_due(label) }
  prove depot_rules.trade_receipts(was, 2, DepotVisit { carrier, depot })

  var plans = Plans { carrier: carrier.plan_for_depot(answer.holdings), stop: depot_plan }
  var pieces_sent: Size = 0
  while plans.whose_turn(today, pieces_sent) is some(turn) {
    invariant carrier.name == was.carrier.name and radio.arrived.size >= 2
    invariant depot_rules.trade_receipts(was, 2, DepotVisit { carrier, depot })
    invariant depot_rules.pieces_stay_true(was, DepotVisit { carrier, depot })
    invariant depot_rules.no_label_is_new(was, DepotVisit { carrier, depot })
    invariant depot_rules.depot_keeps_pieces(was, radio.arrived, DepotVisit { carrier, depot })
    invariant depot_rules.carrier_keeps_pieces(was, radio.arrived, DepotVisit { carrier, depot })
    invariant depot_rules.may_send_all(was, today, radio.arrived)
    invariant pieces_sent == piece_count(radio.arrived)
    invariant plans_are_exact(was, radio.arrived, plans.carrier, plans.stop)

    radio.check_range()  // This comes first, since a depot moves its resume point as it sends.
    pieces_sent += 1
    match turn.side {
      :stop => {
        spec earlier_plan = plans.stop
        piece = depot.send(edit plans.stop, turn.order, piece_size)
        prove was.holds(piece.label)
        spec frame = Frame.to_carrier(piece.label, piece.span)
        proof one_more_piece(
          was, today, radio.arrived, plans.carrier, earlier_plan, frame, plans.stop,
        )
        proof one_more_frame_at_depot(was, today, radio.arrived, frame)
        radio.carry(:to_carrier(piece.label, piece.span))
        carrier.receive(piece)
      }
      :carrier => {
        spec earlier_plan = plans.carrier
        piece = carrier.send(edit plans.carrier, turn.order, piece_size)
        prove was.holds(piece.label)
        spec frame = Frame.to_stop(piece.label, piece.span)
        proof one_more_piece(
          was, today, radio.arrived, earlier_plan, plans.stop, frame, plans.carrier,
        )
        proof one_more_frame_at_depot(was, today, radio.arrived, frame)
        prove every original: Message {
          if was.is_true_to(original) { piece.is_true_to(original) }
        }

        radio.carry(:to_stop(piece.label, piece.span))
        depot.receive(piece)
      }
    }
  }
}

pub fn meet_depot(
  edit carrier: Carrier,
  edit depot: Depot,
  today: Int,
  window: Window,
  piece_size: PieceSize,
) -> Transcript {
  spec was = old DepotVisit { carrier, depot }
  claim depot_rules.all_hold(was, today, result.arrived, DepotVisit { carrier, depot })
  claim depot_rules.ends_well(was, today, window, result)

  // No mail is stranded with a carrier who has no list, and no byte goes twice, even back again.
  claim if was.carrier.served is :no_list and result.ending is :finished {
    depot_rules.hold_the_same(was, DepotVisit { carrier, depot })
  }

  claim depot_rules.repeats_nothing(result.arrived)
  claim if result.ending is :dropped(lost) {
    depot_rules.has_not_gone_either_way(result.arrived, lost)
  }

  var radio = Radio { window }
  talk_at_depot(edit carrier, edit depot, edit radio, today, piece_size) catch ending {
    return Transcript { arrived: radio.arrived, ending }
  }

  Transcript { arrived: radio.arrived, ending: :finished }
}

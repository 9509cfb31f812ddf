// One contact between a carrier and a farm, over a simulated radio that carries a frame a second.
// This is the only place where one node hears from another.
import ./carrier { Carrier }
import ./farm { Farm }
import ./message { Label }
import ./plan { PieceSize, Plan }
import ./ranges { Span }
import ./rules { Pair }

// How long the two are in range, and when the connection drops, if it does.
pub data Window { seconds: Size, drop_at: Size? = none }

// What a listener would note of each frame.
pub type Frame =
  | greeting(receipts: List<Label>)
  | answer(receipts: List<Label>)
  | to_carrier(Label, Span)
  | to_farm(Label, Span)
  | receipt(Label)

pub type Ending = finished | out_of_range | dropped(lost: Frame)
pub data Transcript { arrived: List<Frame>, ending: Ending }

type Radio { window: Window, arrived: List<Frame> = [] }

fn Radio.check_range(self) {
  if @arrived.size >= @window.seconds { fail Ending.out_of_range }
}

// Returns only if the frame got through.
fn Radio.carry(edit self, take frame: Frame) {
  @check_range()
  if @window.drop_at == @arrived.size { fail Ending.dropped(frame) }
  @arrived.push(frame)
}

type Side = carrier | farm

// The two directions share the radio, so each second goes to the side with the better rank.
fn whose_turn(carrier_plan: Plan, farm_plan: Plan) -> Side? {
  claim match result {
    some(:carrier) => carrier_plan.has_urgent() or not farm_plan.has_urgent()
    some(:farm) => farm_plan.has_urgent() or not carrier_plan.has_urgent()
    none => carrier_plan.queue.is_empty() and farm_plan.queue.is_empty()
  }

  match (carrier_plan.next_rank(), farm_plan.next_rank()) {
    (some(carriers), some(farms)) => if farms < carriers { :farm } else { :carrier }
    (some(_), none) => :carrier
    (none, some(_)) => :farm
    (none, none) => none
  }
}

fn talk(edit carrier: Carrier, edit farm: Farm, edit radio: Radio, piece_size: PieceSize) {
  proved require radio.arrived.is_empty()

  // No byte goes on the air that its receiver reported holding in this contact.
  claim before Radio.carry(_, frame) {
    match frame {
      :to_carrier(label, span) => {
        last Carrier.greet returned greeting and greeting.holdings.has_none_of(label, span)
      }
      :to_farm(label, span) => {
        last Farm.answer returned answer and answer.holdings.has_none_of(label, span)
      }
      else => true
    }
  }

  // The farm lets go of a message only if this carrier came with the receipt for it.
  claim every label, _ in old farm.outbox {
    farm.outbox.get(label) == (old farm.outbox).get(label)
      or any _, receipt in old carrier.receipts { receipt.label == label }
  }

  claim carrier.name == old carrier.name and farm.name == old farm.name
  claim rules.farm_keeps_messages(old Pair { carrier, farm }, Pair { carrier, farm })
  claim rules.carrier_keeps_receipts(old Pair { carrier, farm }, Pair { carrier, farm })
  claim rules.both_keep_pieces(old Pair { carrier, farm }, radio.arrived, Pair { carrier, farm })
  claim every frame in radio.arrived { rules.is_news(old Pair { carrier, farm }, frame) }
  claim if fails Ending.dropped(lost) { rules.is_news(old Pair { carrier, farm }, lost) }

  greeting = carrier.greet(farm.name)
  radio.carry(:greeting(greeting.receipts.map(receipt => receipt.label)))
  farm.take_receipts(greeting.receipts)

  answer = farm.answer(greeting.receipts_seen)
  radio.carry(:answer(answer.receipts.map(receipt => receipt.label)))
  carrier.hear_answer(farm.name, answer)

  var farm_plan = farm.plan(greeting.holdings)
  var carrier_plan = carrier.plan(farm.name, answer.holdings)
  while whose_turn(carrier_plan, farm_plan) is some(side) {
    invariant carrier.name == old carrier.name and farm.name == old farm.name
    invariant rules.farm_keeps_messages(old Pair { carrier, farm }, Pair { carrier, farm })
    invariant rules.carrier_keeps_receipts(old Pair { carrier, farm }, Pair { carrier, farm })
    invariant rules.both_keep_pieces(old Pair { carrier, farm }, radio.arrived, Pair {
      carrier,
      farm,
    })

    invariant every frame in radio.arrived { rules.is_news(old Pair { carrier, farm }, frame) }

    radio.check_range()  // This comes first, since a farm moves its resume point as it sends.
    match side {
      :farm => {
        piece = farm.send(edit farm_plan, piece_size)
        radio.carry(:to_carrier(piece.label, piece.span))
        carrier.receive(piece)
      }
      :carrier => {
        piece = carrier.send(edit carrier_plan, piece_size)
        radio.carry(:to_farm(piece.label, piece.span))
        if farm.receive(piece) is some(receipt) {
          radio.carry(:receipt(receipt.label))
          carrier.take_receipt(receipt)
        }
      }
    }
  }
}

pub fn meet(
  edit carrier: Carrier,
  edit farm: Farm,
  window: Window,
  piece_size: PieceSize,
) -> Transcript {
  claim carrier.name == old carrier.name and farm.name == old farm.name
  claim rules.farm_keeps_messages(old Pair { carrier, farm }, Pair { carrier, farm })
  claim rules.carrier_keeps_receipts(old Pair { carrier, farm }, Pair { carrier, farm })
  claim rules.both_keep_pieces(old Pair { carrier, farm }, result.arrived, Pair { carrier, farm })
  claim every frame in result.arrived { rules.is_news(old Pair { carrier, farm }, frame) }
  claim if result.ending is :dropped(lost) { rules.is_news(old Pair { carrier, farm }, lost) }

  var radio = Radio { window }
  talk(edit carrier, edit farm, edit radio, piece_size) catch ending {
    return Transcript { arrived: radio.arrived, ending }
  }

  Transcript { arrived: radio.arrived, ending: :finished }
}

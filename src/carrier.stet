// The rules that a carrier's device follows.
import ./depot { ReportToDepot, Served }
import ./farm { Answer, ReportToFarm, Receipt, has_receipt }
import ./holder { Holder }
import ./message { Label, Message, Parcel, Piece }
import ./plan { Holdings, Order, PieceSize, Plan, Stock }
import ./ranges { Ranges, Span }

pub type Carrier {
  pub readonly name: Text,
  pub readonly bag: Map<Label, Parcel> = Map(),
  pub readonly served: Served = :no_list,

  // Every receipt that she has ever had, in the order that she got them. Depots are told of these.
  pub readonly receipts_had: Map<Label, Receipt> = Map(),
  // Those of them that are still on their way back to the senders.
  pub readonly receipts_carried: Map<Label, Receipt> = Map(),
  // An index of `receipts_had`: their numbers, by the farm that issued them. It lets a farm find
  // the receipts that are new to her without going through all of its old ones.
  numbers_had: Map<Text, Ranges> = Map(),
}
  claim every label, parcel in @bag { parcel.label == label }
  claim every label, receipt in @receipts_carried { receipt.label == label }
  claim every label, receipt in @receipts_had { receipt.label == label }
  claim every label, _ in @receipts_carried { @receipts_had.has(label) }
  // She has no pieces of a message whose receipt she has had, and remembers each for good.
  claim every label, _ in @receipts_had { not @bag.has(label) }
  claim every method {
    every label, _ in old @receipts_had { @receipts_had.has(label) }
  }
  claim every method { @name == old @name }
  claim every method except [serve] { identical(@served, old @served) }
  // Only the sender's answer makes her stop carrying a receipt.
  claim every method except [hear_answer] {
    every label, _ in old @receipts_carried { @receipts_carried.has(label) }
  }

pub fn Carrier.new(name: Str) -> Carrier { Carrier { name } }

pub fn Carrier.serve(edit self, farms: [Text]) { @served = :only(Set.of(farms)) }

pub Carrier is Holder {
  fn parcel(self, label: Label) -> read Parcel? { @bag.get(label) }

  spec fn has_part(self, label: Label, at: Int) -> Bool {
    @bag.get(label) is some(parcel) and parcel.held.has(at)
  }
}

// Whatever she holds of this message is as it was posted.
pub spec fn Carrier.is_true_to(self, original: Message) -> Bool {
  @bag.get(original.label) is not some(parcel) or parcel.is_from(original.body)
}

pub fn Carrier.report_to_farm(self, farm: Str) -> ReportToFarm {
  claim every label: Label {
    has_receipt(result.receipts_carried, label)
      == (label.from == farm and @receipts_carried.has(label))
  }

  claim every label: Label {
    every at: Size {
      result.holdings.has(label, at) == (label.from == farm and @has_part(label, at))
    }
  }

  ReportToFarm {
    holdings: Holdings.of_some(@bag, label => label.from == farm),
    receipts_carried: @receipts_carried.filter_map((label, receipt) => if label.from == farm {
      copy receipt
    } else {
      none
    }),
    numbers_had: @numbers_had.get(farm) else Ranges.empty(),
  }
}

pub fn Carrier.report_to_depot(self) -> ReportToDepot {
  claim identical(result.receipts_had, @receipts_had) and identical(result.served, @served)
  claim every label: Label { result.holdings.by_label.has(label) == @bag.has(label) }
  claim every label: Label {
    every at: Size { result.holdings.has(label, at) == @has_part(label, at) }
  }

  ReportToDepot { holdings: Holdings.of(@bag), receipts_had: @receipts_had, served: @served }
}

// An answer shows that the farm heard her report, so only now does she put its receipts down.
pub fn Carrier.hear_answer(edit self, farm: Str, answer: Answer) {
  claim every receipt in answer.receipts { not @bag.has(receipt.label) }

  // She keeps the pieces of every message that the answer has no receipt for.
  claim every label: Label {
    has_receipt(answer.receipts, label) or identical(@bag.get(label), (old @bag).get(label))
  }

  claim every original: Message {
    if (old self).is_true_to(original) { @is_true_to(original) }
  }

  // She takes its receipts, and keeps all of her own but those that she has just handed over.
  claim every label: Label {
    @receipts_carried.has(label)
      == (has_receipt(answer.receipts, label)
        or (label.from != farm and (old @receipts_carried).has(label)))
  }

  claim every label: Label {
    @receipts_had.has(label)
      == (has_receipt(answer.receipts, label) or (old @receipts_had).has(label))
  }

  @receipts_carried.retain((label, _) => label.from != farm)
  @take_receipts(answer.receipts)
}

pub fn Carrier.take_receipts(edit self, receipts: [Receipt]) {
  claim every label: Label {
    if has_receipt(receipts, label) {
      @receipts_carried.has(label)
    } else {
      @receipts_carried.has(label) == (old @receipts_carried).has(label)
        and @receipts_had.has(label) == (old @receipts_had).has(label)
        and identical(@bag.get(label), (old @bag).get(label))
    }
  }

  for receipt in receipts { @take_receipt(receipt) }
}

pub fn Carrier.take_receipt(edit self, receipt: Receipt) {
  claim @receipts_carried.get(receipt.label) == receipt and not @bag.has(receipt.label)
  claim every label: Label {
    label == receipt.label or identical(@bag.get(label), (old @bag).get(label))
  }

  claim every label: Label {
    @receipts_had.has(label) == (label == receipt.label or (old @receipts_had).has(label))
  }

  claim every label: Label {
    @receipts_carried.has(label) == (label == receipt.label or (old @receipts_carried).has(label))
  }

  @bag.swap_remove(receipt.label)
  @receipts_carried[receipt.label] = receipt
  @receipts_had[receipt.label] = receipt

  // A depot may give her a farm's receipts in any order, so a count of them wouldn't do.
  edit numbers = @numbers_had.get_or_insert(receipt.label.to, Ranges.empty())
  numbers.add(Span { start: receipt.number, end: receipt.number + 1 })
}

pub fn Carrier.plan_for_farm(self, farm: Str, reported: Holdings) -> Plan {
  claim identical(result.reported, reported)
  claim every label: Label {
    every at: Size {
      result.will_send(label, at)
        == (label.to == farm and @has_part(label, at) and not reported.has(label, at))
    }
  }

  @plan(reported, label => label.to == farm)
}

pub fn Carrier.plan_for_depot(self, reported: Holdings) -> Plan {
  claim every label: Label {
    every at: Size {
      result.will_send(label, at)
        == (@served.leaves_mail_for(label.to)
          and @has_part(label, at)
          and not reported.has(label, at))
    }
  }

  @plan(reported, label => @served.leaves_mail_for(label.to))
}

fn Carrier.plan(self, reported: Holdings, is_offered: fn(Label) -> Bool) -> Plan {
  stocks = @bag.filter_map((label, parcel) => {
    if is_offered(label) { Stock { label, ranges: parcel.held } } else { none }
  })

  Plan.new(stocks, reported)
}

pub fn Carrier.send(self, edit plan: Plan, order: Order, piece_size: PieceSize) -> Piece {
  require not plan.is_done()
  claim identical(plan.reported, old plan.reported)
  claim plan.reported.has_none_of(result.label, result.span)
  claim (old plan).next_label(order) == result.label
  claim plan.has_the_rest(old plan, result.label, result.span)
  claim @bag.has(result.label)
  claim every body: List<u8> {
    if @bag.get(result.label) is some(parcel) and parcel.is_from(body) { result.is_from(body) }
  }

  (label, span) = plan.take_next(order, piece_size)
  parcel = @bag.get(label)
    else panic("nothing is damaged, and a receipt only comes after the last planned piece")
  parcel.piece(span)
}

pub fn Carrier.receive(edit self, piece: Piece) {
  proved require not @receipts_had.has(piece.label)

  // Her receipts, and her pieces of every other message, are left alone.
  claim identical(self, Carrier { ..old self, bag: @bag })
  claim every label: Label {
    label == piece.label or identical(@bag.get(label), (old @bag).get(label))
  }

  // Unless something was damaged, she has the new bytes and all that she had, as they were posted.
  claim every original: Message {
    if (old self).is_true_to(original) and piece.is_true_to(original) {
      @is_true_to(original) and every at: Size {
        @has_part(original.label, at)
          == ((old self).has_part(original.label, at)
            or (piece.label == original.label and piece.span.has(at)))
      }
    }
  }

  label = piece.label
  edit parcel = @bag.get_or_insert_by(label, () => Parcel.empty(label))
  parcel.add(piece)

  // A damaged copy would be reported as held for good, and the farm would never replace it.
  if parcel.is_complete() and parcel.open() is none { @bag.swap_remove(label) }
}

// The rules that a depot's relay follows. It holds pieces and receipts for others, and never
// delivers a message or issues a receipt.
import ./farm { Answer, Receipt, has_receipt }
import ./holder { Holder }
import ./message { Label, Message, Parcel, Piece }
import ./plan { Holdings, Order, PieceSize, Plan, Stock }

// The farms that a carrier takes mail for. With no list she takes it for every farm, and also
// leaves all of it at depots, which she doesn't do with a list of every farm.
pub type Served = no_list | only(Set<Text>)

pub fn Served.has(self, farm: Str) -> Bool {
  match self {
    :no_list => true
    :only(farms) => farms.has(farm)
  }
}

// Whether she leaves the farm's mail at a depot. With no list, nothing says that she'll pass it.
pub fn Served.leaves_mail_for(self, farm: Str) -> Bool { self is :no_list or not @has(farm) }

// A carrier opens a contact at a depot with this.
pub data ReportToDepot {
  holdings: Holdings,                      // of every message
  receipts_had: read Map<Label, Receipt>,  // in the order that she got them
  served: read Served,
}

pub type Depot {
  pub readonly shelf: Map<Label, Parcel> = Map(),
  pub readonly receipts: Map<Label, Receipt> = Map(),  // in the order that it got them
  resume_at: Map<Label, Size> = Map(),
}
  claim every label, parcel in @shelf { parcel.label == label }
  claim every label, receipt in @receipts { receipt.label == label }
  // It has no pieces of a message whose receipt it has.
  claim every label, _ in @receipts { not @shelf.has(label) }
  // It keeps receipts for good, and gives up bytes only for their message's receipt.
  claim every method {
    every label, _ in old @receipts { @receipts.has(label) }
  }
  claim every method {
    every label: Label {
      every at: Size {
        not (old self).has_part(label, at) or @has_part(label, at) or @receipts.has(label)
      }
    }
  }

pub fn Depot.new() -> Depot { Depot {} }

pub Depot is Holder {
  fn parcel(self, label: Label) -> read Parcel? { @shelf.get(label) }

  spec fn has_part(self, label: Label, at: Int) -> Bool {
    @shelf.get(label) is some(parcel) and parcel.held.has(at)
  }
}

// Whatever it holds of this message is as it was posted.
pub spec fn Depot.is_true_to(self, original: Message) -> Bool {
  @shelf.get(original.label) is not some(parcel) or parcel.is_from(original.body)
}

// The receipts in her report that it doesn't have yet.
pub fn Depot.news_in(self, report: ReportToDepot) -> List<Receipt> {
  proved require every label, receipt in report.receipts_had { receipt.label == label }
  claim every label: Label {
    has_receipt(result, label) == (report.receipts_had.has(label) and not @receipts.has(label))
  }

  var news = List<Receipt>()
  for label, receipt in report.receipts_had {
    if not @receipts.has(label) { news.push(receipt) }
  }

  news
}

pub fn Depot.take_receipts(edit self, receipts: [Receipt]) {
  claim every label: Label {
    @receipts.has(label) == (has_receipt(receipts, label) or (old @receipts).has(label))
  }

  claim every label: Label {
    has_receipt(receipts, label) or identical(@shelf.get(label), (old @shelf).get(label))
  }

  for receipt in receipts {
    @shelf.swap_remove(receipt.label)
    @resume_at.swap_remove(receipt.label)
    @receipts[receipt.label] = receipt
  }
}

pub fn Depot.answer(self, report: ReportToDepot) -> Answer {
  claim every label: Label {
    has_receipt(result.receipts, label)
      == (@receipts.has(label)
        and not report.receipts_had.has(label)
        and (report.served.has(label.from) or report.holdings.by_label.has(label)))
  }

  claim every label: Label {
    every at: Size { result.holdings.has(label, at) == @has_part(label, at) }
  }

  var receipts = List<Receipt>()
  for label, receipt in @receipts {
    is_of_use = report.served.has(label.from) or report.holdings.by_label.has(label)
    if is_of_use and not report.receipts_had.has(label) { receipts.push(receipt) }
  }

  Answer { holdings: Holdings.of(@shelf), receipts }
}

pub fn Depot.plan(self, report: ReportToDepot) -> Plan {
  claim every label: Label {
    every at: Size {
      result.will_send(label, at)
        == (report.served.has(label.to)
          and @has_part(label, at)
          and not report.holdings.has(label, at))
    }
  }

  stocks = @shelf.filter_map((label, parcel) => {
    if not report.served.has(label.to) { return none }
    Stock { label, ranges: parcel.held, resume_at: @resume_at.get(label) else 0 }
  })

  Plan.new(stocks, report.holdings)
}

pub fn Depot.send(edit self, edit plan: Plan, order: Order, piece_size: PieceSize) -> Piece {
  require not plan.is_done()
  claim (old plan).next_label(order) == result.label
  claim plan.has_the_rest(old plan, result.label, result.span)
  claim @shelf.has(result.label)
  claim every original: Message {
    if @is_true_to(original) { result.is_true_to(original) }
  }

  claim identical(self, Depot { ..old self, resume_at: @resume_at })

  (label, span) = plan.take_next(order, piece_size)

  // As at a farm, the next carrier starts with this piece, since it may not arrive.
  @resume_at[label] = span.start
  parcel = @shelf.get(label) else panic("no receipt comes between planning and sending")
  parcel.piece(span)
}

pub fn Depot.receive(edit self, piece: Piece) {
  proved require not @receipts.has(piece.label)
  claim identical(@receipts, old @receipts)
  claim every label: Label {
    @shelf.has(label) == (label == piece.label or (old @shelf).has(label))
  }

  claim every label: Label {
    every at: Size {
      @has_part(label, at)
        == ((old self).has_part(label, at) or (label == piece.label and piece.span.has(at)))
    }
  }

  claim every original: Message {
    if (old self).is_true_to(original) and piece.is_true_to(original) { @is_true_to(original) }
  }

  label = piece.label
  edit parcel = @shelf.get_or_insert_by(label, () => Parcel.empty(label))
  parcel.add(piece)
}

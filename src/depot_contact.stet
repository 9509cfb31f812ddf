// A depot's part in a contact.
part of contact

pub Depot is Stop {
  fn trade_reports(edit self, edit carrier: Carrier, edit radio: Radio) -> Plans {
    report = carrier.report_to_depot()
    news = @news_in(report)
    radio.carry(:report(news.map(receipt => receipt.label)))
    @take_receipts(news)

    answer = @answer(report)
    radio.carry(:answer(answer.receipts.map(receipt => receipt.label)))
    depot_plan = @plan(report)  // Her report borrows from her, so this can't come later.
    carrier.take_receipts(answer.receipts)

    Plans { carrier: carrier.plan_for_depot(answer.holdings), stop: depot_plan }
  }

  fn send_piece(edit self, edit plan: Plan, order: Order, piece_size: PieceSize) -> Piece {
    @send(edit plan, order, piece_size)
  }

  fn receive_piece(edit self, piece: Piece) -> Receipt? {
    @receive(piece)
    none
  }

  spec fn accepts(self, label: Label) -> Bool { not @receipts.has(label) }
  spec fn has_delivered(self, _label: Label) -> Bool { false }
}

// A farm's part in a contact.
part of contact

pub Farm is Stop {
  fn trade_reports(edit self, edit carrier: Carrier, edit radio: Radio) -> Plans {
    claim if succeeds { leave_out_the_reported(result) }

    report = carrier.report_to_farm(@name)
    radio.carry(:report(report.receipts_carried.map(receipt => receipt.label)))
    @take_receipts(report.receipts_carried)

    answer = @answer(report.numbers_had)
    radio.carry(:answer(answer.receipts.map(receipt => receipt.label)))
    carrier.hear_answer(@name, answer)

    Plans { carrier: carrier.plan_for_farm(@name, answer.holdings), stop: @plan(report.holdings) }
  }

  fn send_piece(edit self, edit plan: Plan, order: Order, piece_size: PieceSize) -> Piece {
    @send(edit plan, order, piece_size)
  }

  fn receive_piece(edit self, piece: Piece) -> Receipt? { @receive(piece) }

  spec fn accepts(self, _label: Label) -> Bool { true }
  spec fn has_delivered(self, label: Label) -> Bool { @inbox.has(label) }
}

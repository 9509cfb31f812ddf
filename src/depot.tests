import ./farm { Farm }
import ./samples { damaged, piece_of, sample }

fn receipt_for(note: Message) -> Receipt {
  var village = Farm.new("village")
  village.receive(piece_of(note, 0, note.label.size)) else panic("it was whole")
}

fn only(farm: Str) -> Served { :only(Set.of([Text(farm)])) }

const no_receipts = Map<Label, Receipt>()

test "a depot offers what it has of a message to those who serve its destination, and keeps it" {
  note = sample("note", 30)
  var office = Depot.new()
  office.receive(piece_of(note, 20, 30))
  office.receive(piece_of(note, 5, 10))

  (near, far) = (only("alp"), each(only("village"), Served.no_list))
  expect office.plan(ReportToDepot {
    holdings: Holdings {},
    receipts_had: no_receipts,
    served: near,
  }).is_done()

  report = ReportToDepot { holdings: Holdings {}, receipts_had: no_receipts, served: far }
  var plan = office.plan(report)
  expect office.send(edit plan, :by_rank, 100) == piece_of(note, 5, 10)
  expect office.send(edit plan, :by_rank, 100) == piece_of(note, 20, 30)
  expect office.answer(report).holdings.by_label.map((_, held) => "{held}") == ["5-9, 20-29"]
}

test "a depot gives up a whole message only for its own receipt, even if it's damaged" {
  (note, namesake) = (sample("note", 5), sample("note", 6))
  var office = Depot.new()
  office.receive(damaged(piece_of(note, 0, 5)))
  office.take_receipts([receipt_for(namesake)])
  expect office.shelf.keys() == [note.label]
  office.take_receipts([receipt_for(note)])
  expect office.shelf.is_empty() and office.receipts.keys() == [namesake.label, note.label]
}

test "only the receipts that are new to their receiver pass, in the giver's order" {
  [a, b, c, d, e] =
    ["a", "b", "c", "d", "e"].map(name => receipt_for(sample(name, 1))) else panic("there are five")
  var office = Depot.new()
  office.take_receipts([d, c, a])

  (hers, served) = (Map.of([e, c, b], receipt => (receipt.label, receipt)), only("alp"))
  report = ReportToDepot { holdings: Holdings {}, receipts_had: hers, served }
  expect office.news_in(report) == [e, b]
  expect office.answer(report).receipts == [d, a]
}

test "a carrier who doesn't serve the sender gets a receipt only if she holds pieces" {
  (held, other) = (sample("held", 5), sample("other", 5))
  var office = Depot.new()
  office.take_receipts([receipt_for(other), receipt_for(held)])

  holdings = Holdings { by_label: Map.of_pairs([(held.label, held.label.every_byte())]) }
  served = only("village")
  expect office.answer(ReportToDepot { holdings, receipts_had: no_receipts, served }).receipts
    == [receipt_for(held)]
}

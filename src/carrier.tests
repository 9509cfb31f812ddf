import ./farm { Farm }
import ./samples { damaged, piece_of, sample }

test "a carrier reports its pieces to the sender, and offers them only to the destination" {
  note = sample("note", 30)
  var rosa = Carrier.new("rosa")
  rosa.receive(piece_of(note, 5, 20))
  expect rosa.report_to_farm("alp").holdings.by_label.map((_, held) => "{held}") == ["5-19"]
  expect rosa.report_to_farm("larch").holdings == Holdings {}
  expect rosa.plan_for_farm("larch", Holdings {}).is_done()

  var plan = rosa.plan_for_farm("village", Holdings {})
  expect rosa.send(edit plan, :by_rank, 100) == piece_of(note, 5, 20)
  expect rosa.bag.has(note.label)
}

test "a receipt empties the bag, and is carried until the sender has answered" {
  note = sample("note", 30)
  var rosa = Carrier.new("rosa"), village = Farm.new("village")
  rosa.receive(piece_of(note, 0, 10))
  _ = village.receive(piece_of(note, 0, 30))

  rosa.hear_answer("village", village.answer(Ranges.empty()))
  expect rosa.bag.is_empty() and "{rosa.report_to_farm("village").numbers_had}" == "0"

  rosa.hear_answer("larch", Farm.new("larch").answer(Ranges.empty()))
  expect rosa.report_to_farm("larch").receipts_carried.is_empty()
  expect rosa.report_to_farm("alp").receipts_carried.map(receipt => receipt.label) == [note.label]

  rosa.hear_answer("alp", Farm.new("alp").answer(Ranges.empty()))
  expect rosa.receipts_carried.is_empty()
}

test "a receipt that's repeated, or out of turn, isn't given again, and hides no other" {
  var rosa = Carrier.new("rosa"), village = Farm.new("village")
  for name in ["a", "b", "c"] { _ = village.receive(piece_of(sample(name, 1), 0, 1)) }

  receipts = village.answer(Ranges.empty()).receipts
  for number in [0, 0, 2] { rosa.take_receipt(receipts[number]) }
  expect village.answer(rosa.report_to_farm("village").numbers_had).receipts == [receipts[1]]
}

test "a carrier throws away a whole copy that's damaged" {
  note = sample("note", 30)
  var rosa = Carrier.new("rosa")
  rosa.receive(damaged(piece_of(note, 0, 10)))
  rosa.receive(piece_of(note, 10, 30))
  expect rosa.bag.is_empty()
}

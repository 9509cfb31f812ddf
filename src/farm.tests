import ./samples { damaged, piece_of, sample }

test "a message is delivered once, when its last gap is filled" {
  note = sample("note", 30)
  var village = Farm.new("village")
  expect "{village.gaps(note.label)}" == "0-29"
  expect village.receive(piece_of(note, 10, 20)) is none
  expect "{village.gaps(note.label)}" == "0-9, 20-29"
  expect village.receive(piece_of(note, 15, 30)) is none
  expect village.inbox.is_empty()

  expect village.receive(piece_of(note, 0, 12)) == Receipt { label: note.label, number: 0 }
  expect village.receive(damaged(piece_of(note, 0, 30))) == Receipt { label: note.label, number: 0 }
  expect village.inbox.values() == [note] and village.arriving.is_empty()
  expect village.gaps(note.label).is_empty()
}

test "a damaged message isn't delivered, and is asked for afresh" {
  note = sample("note", 30)
  var village = Farm.new("village")
  _ = village.receive(damaged(piece_of(note, 0, 10)))
  expect village.receive(piece_of(note, 10, 30)) is none
  expect village.inbox.is_empty() and village.answer(Ranges.empty()).holdings == Holdings {}
  expect village.receive(piece_of(note, 0, 30)) is not none
}

test "a farm keeps a message that it has sent in full, until its own receipt comes" {
  (note, namesake) = (sample("note", 5), sample("note", 6))
  var alp = Farm.new("alp")
  alp.post(note)
  var plan = alp.plan(Holdings {})
  expect alp.send(edit plan, :by_rank, 10) == piece_of(note, 0, 5)

  alp.take_receipts([Receipt { label: namesake.label, number: 0 }])
  expect alp.outbox.values() == [note]
  alp.take_receipts([Receipt { label: note.label, number: 0 }])
  expect alp.outbox.is_empty() and alp.resume_at.is_empty()
}

test "a substitute starts with the last piece that was sent" {
  note = sample("note", 50)
  var alp = Farm.new("alp")
  alp.post(note)
  var regular = alp.plan(Holdings {})
  for _ in 0..3 { _ = alp.send(edit regular, :by_rank, 10) }

  var substitute = alp.plan(Holdings {})
  expect alp.send(edit substitute, :by_rank, 10) == piece_of(note, 20, 30)
}

test "an answer has the parts that are held, and only the receipts that are new to the carrier" {
  (first, second, third) = (sample("a", 1), sample("b", 1), sample("c", 9))
  var village = Farm.new("village")
  for note in [first, second, third] { _ = village.receive(piece_of(note, 0, 1)) }

  answer = village.answer(Ranges.of(Span { start: 0, end: 1 }))
  expect answer.receipts == [Receipt { label: second.label, number: 1 }]
  expect answer.holdings.by_label.map((label, held) => "{label.name} {held}") == ["c 0"]
}

import ./samples { sample }

const ample = Window { seconds: 100 }

fn valley_with(note: Message) -> Valley {
  var valley = Valley.new(["alp", "village"], ["rosa", "ben"], 10)
  valley.post(note)
  valley
}

test "two carriers each bring a part, and the receipt waits for days" {
  note = sample("note", 50)
  var valley = valley_with(note)
  _ = valley.pass(1, "rosa", "alp", Window { seconds: 5 })
  _ = valley.pass(2, "ben", "alp", Window { seconds: 4 })
  _ = valley.pass(2, "ben", "village", ample)
  [shortfall] = valley.shortfalls() else panic("one message was posted")
  expect "{shortfall.gaps}" == "0-19, 40-49"
  expect shortfall.carried.map(((name, held)) => "{name} {held}") == ["rosa 0-19"]

  _ = valley.pass(3, "rosa", "alp", Window { seconds: 4 })
  _ = valley.pass(3, "rosa", "village", Window { seconds: 5 })
  expect valley.shortfalls().is_empty()
  expect valley.deliveries().map(it => (it.message.body, it.day)) == [(note.body, 3)]
  expect valley.deliveries()[0].receipt == :at_destination

  _ = valley.pass(5, "ben", "village", ample)
  expect valley.deliveries()[0].receipt == :carried(["ben"])
  expect valley.farms["alp"].outbox.has(note.label)

  _ = valley.pass(9, "ben", "alp", ample)
  expect valley.farms["alp"].outbox.is_empty()

  // A second copy of the receipt changes nothing.
  _ = valley.pass(10, "rosa", "village", ample)
  _ = valley.pass(10, "rosa", "alp", ample)
  expect valley.deliveries()[0].receipt == :returned(9)
}

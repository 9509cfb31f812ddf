import random
import ./message { Envelope, Priority }
import ./rehearsal { Rehearsal }
import ./samples { ample, sample }

fn valley_with(note: Message) -> Valley {
  var valley = Valley.new(["alp", "village"], ["rosa", "ben"], depots: [], piece_size: 10)
  valley.post(note)
  valley
}

test "two carriers each bring a part, and the receipt waits for days" {
  note = sample("note", 50)
  var valley = valley_with(note)
  _ = valley.pass_farm(1, "rosa", "alp", Window { seconds: 5 })
  _ = valley.pass_farm(2, "ben", "alp", Window { seconds: 4 })
  _ = valley.pass_farm(2, "ben", "village", ample)
  [shortfall] = valley.shortfalls() else panic("one message was posted")
  expect "{shortfall.gaps}" == "0-19, 40-49"
  expect shortfall.carried.map(((name, held)) => "{name} {held}") == ["rosa 0-19"]

  _ = valley.pass_farm(3, "rosa", "alp", Window { seconds: 4 })
  _ = valley.pass_farm(3, "rosa", "village", Window { seconds: 5 })
  expect valley.shortfalls().is_empty()
  expect valley.deliveries().map(it => (it.message.body, it.day)) == [(note.body, 3)]
  expect valley.deliveries()[0].receipt == :at_destination

  _ = valley.pass_farm(5, "ben", "village", ample)
  expect valley.deliveries()[0].receipt == :carried(["ben"])
  expect valley.farms["alp"].outbox.has(note.label)

  _ = valley.pass_farm(9, "ben", "alp", ample)
  expect valley.farms["alp"].outbox.is_empty()

  // A second copy of the receipt changes nothing.
  _ = valley.pass_farm(10, "rosa", "village", ample)
  _ = valley.pass_farm(10, "rosa", "alp", ample)
  expect valley.deliveries()[0].receipt == :returned(9)
}

// Ben has time for two pieces at the village. His one piece of the scrap is less to send.
test "a substitute who brings a message's last bytes hands them over first" {
  var valley = valley_with(sample("note", 50))
  _ = valley.pass_farm(1, "rosa", "alp", Window { seconds: 5 })
  _ = valley.pass_farm(1, "rosa", "village", ample)
  _ = valley.pass_farm(2, "ben", "alp", Window { seconds: 5 })
  valley.post(sample("scrap", 15))
  _ = valley.pass_farm(2, "ben", "alp", Window { seconds: 3 })
  expect valley.shortfalls().map(it => "{it.gaps}, ben has {it.carried[0].1}")
    == ["30-49, ben has 30-49", "0-14, ben has 0-9"]

  _ = valley.pass_farm(2, "ben", "village", Window { seconds: 4 })
  expect valley.deliveries().map(it => it.message.label.name) == ["note"]
}

test "a message and its receipt cross between two rounds at a depot" {
  note = sample("note", 50)
  var valley = Valley.new(["alp", "village"], ["rosa", "ben"], depots: ["office"], piece_size: 10)
  valley.post(note)
  valley.serve("rosa", ["alp"])
  valley.serve("ben", ["village"])
  _ = valley.pass_farm(1, "rosa", "alp", ample)
  _ = valley.pass_depot(1, "rosa", "office", ample)
  _ = valley.pass_depot(2, "ben", "office", ample)
  _ = valley.pass_farm(2, "ben", "village", Window { seconds: 4 })
  expect valley.deliveries().is_empty()
  expect valley.shortfalls()[0].held.map(((name, held)) => "{name} {held}") == ["office 20-49"]

  _ = valley.pass_farm(3, "ben", "village", ample)
  _ = valley.pass_depot(3, "ben", "office", ample)
  _ = valley.pass_depot(4, "rosa", "office", ample)
  expect valley.deliveries()[0].receipt == :carried(["rosa", "ben", "office"])

  _ = valley.pass_farm(5, "rosa", "alp", ample)
  expect valley.deliveries().map(it => (it.message.body, it.day)) == [(note.body, 3)]
  expect valley.deliveries()[0].receipt == :returned(5)
}

const farm_names: List<Text> = ["alp", "larch", "village"]
const carrier_names: List<Text> = ["rosa", "ben", "ida"]
const depot_names: List<Text> = ["office", "hut"]

type DepotIndex = Int where 0 <= it < 2
type FarmBits = Int where 1 <= it < 8  // a bit for each farm
type Index = Int where 0 <= it < 3
type Seconds = Int where 0 <= it <= 9
type SmallSize = Int where 1 <= it <= 30

type Step =
  | post(from: Index, is_to_next: Bool, priority: Priority, is_express: Bool, size: SmallSize)
  | pass_farm(carrier: Index, farm: Index, seconds: Seconds, drop_at: Seconds?)
  | pass_depot(carrier: Index, depot: DepotIndex, seconds: Seconds, drop_at: Seconds?)
  | serve(carrier: Index, farms: FarmBits)

fn farms_in(bits: FarmBits) -> List<Text> {
  var farms = List<Text>()
  for index, farm in farm_names {
    if ((bits >> index) & 1) == 1 { farms.push(farm) }
  }

  farms
}

// The carriers take the message in drawn shares, and don't pass its sender again. Each then has
// just enough time at the village for the two reports and her share, at a byte a second.
test "a message in parts isn't held up by longer ones that its destination is sending" (
  priority: Priority,
  shares: [SmallSize; 3],
  order: Index,
  longer_by: List<SmallSize>,
) {
  note = sample("note", shares.sum(), priority)
  var valley = Valley.new(farm_names, carrier_names, depots: [], piece_size: 1)
  valley.post(note)
  for index, extra in longer_by {
    envelope = Envelope { name: "m{index}", from: "village", to: "larch", priority, day: 1 }
    valley.post(Message.seal(envelope, List.filled(note.label.size + extra, u8(0))))
  }

  for index, carrier in carrier_names {
    _ = valley.pass_farm(1, carrier, "alp", Window { seconds: 100, drop_at: 2 + shares[index] })
  }

  for turn in 0..3 {
    index = (order + turn) % 3
    _ = valley.pass_farm(2, carrier_names[index], "village", Window { seconds: 2 + shares[index] })
  }

  expect valley.deliveries().map(it => it.message.body) == [note.body]
}

// Each day, both farms post enough shorter messages to fill Rosa's time, which is twenty pieces of
// a byte. From day 8, ten of those are the note's, whichever messages are express.
test "a message arrives, however many newer ones are posted at its two ends" (
  priority: Priority,
  rival_size: SmallSize,
  longer_by: SmallSize,
  is_note_express: Bool,
  are_rivals_express: Bool,
) {
  note = sample("note", rival_size + longer_by, priority, is_note_express)
  var valley = Valley.new(farm_names, carrier_names, depots: [], piece_size: 1)
  valley.post(note)
  for day in 2..=7 + note.label.size.ceil_div(10) {
    for from in ["alp", "village"] {
      for index in 0..=20 / rival_size {
        envelope = Envelope {
          name: "{from}{day}.{index}",
          from,
          to: "larch",
          priority,
          is_express: are_rivals_express,
          day,
        }

        valley.post(Message.seal(envelope, List.filled(rival_size, u8(0))))
      }

      _ = valley.pass_farm(day, "rosa", from, Window { seconds: 22 })
    }
  }

  expect valley.deliveries().map(it => it.message.body) == [note.body]
}

fn after_steps(steps: [Step], piece_size: PieceSize) -> Rehearsal {
  var rehearsal = Rehearsal.new(farm_names, carrier_names, depot_names, piece_size)
  for day, step in steps {
    rehearsal.start_day(day)
    match step {
      :post(from, is_to_next, priority, is_express, size) => {
        to = farm_names[(from + if is_to_next { 1 } else { 2 }) % 3]

        // Labels often share a day, and names are out of order, so that each has to break ties.
        name = "m{day % 7}.{day}"
        envelope = Envelope {
          name,
          from: farm_names[from],
          to,
          priority,
          is_express,
          day: day / 20,
        }

        var rng = random.new(day)
        rehearsal.post(Message.seal(envelope, rng.bytes(size)))
      }
      :pass_farm(carrier, farm, seconds, drop_at) => {
        rehearsal.pass(carrier_names[carrier], farm_names[farm], Window { seconds, drop_at })
      }
      :pass_depot(carrier, depot, seconds, drop_at) => {
        rehearsal.pass(carrier_names[carrier], depot_names[depot], Window { seconds, drop_at })
      }
      :serve(carrier, farms) => { rehearsal.serve(carrier_names[carrier], farms_in(farms)) }
    }
  }

  rehearsal
}

fn audit_steps(steps: [Step], piece_size: PieceSize) {
  var rehearsal = after_steps(steps, piece_size)

  // Whatever went before, three clear rounds each settle everything and leave no pieces behind.
  rehearsal.start_day(steps.size)
  for carrier in carrier_names {
    for farm in farm_names + farm_names + farm_names {
      rehearsal.pass(carrier, farm, Window { seconds: 1 << 40 })
    }
  }

  valley = rehearsal.valley
  expect valley.shortfalls().is_empty()
  expect valley.farms.all((_, farm) => farm.outbox.is_empty() and farm.arriving.is_empty())
  expect valley.carriers.all(
    (_, carrier) => carrier.bag.is_empty() and carrier.receipts_carried.is_empty()
  )
}

test "any steps pass the audit" (steps: List<Step>, piece_size: SmallSize) {
  audit_steps(steps, piece_size)
}

fn random_steps(edit rng: random.Rng, count: Size, post_chance: F64, max_size: Int) -> List<Step> {
  var steps = List<Step>()
  for _ in 0..count {
    steps.push(
      if rng.chance(post_chance) {
        priority = if rng.chance(0.3) { Priority.urgent } else { Priority.routine }
        :post(rng.below(3), rng.chance(0.5), priority, rng.chance(0.3), 1 + rng.below(max_size))
      } else {
        :pass_farm(
          rng.below(3),
          rng.below(3),
          rng.below(10),
          if rng.chance(0.4) { rng.below(8) } else { none },
        )
      }
    )
  }

  steps
}

// Generated lists are too short for several carriers to get far with one message.
test "long runs of short contacts pass the audit" {
  var rng = random.new(each(0..60))
  steps = random_steps(edit rng, count: 150, post_chance: 0.08, max_size: 30)
  audit_steps(steps, 1 + rng.below(4))
}

// Many short messages wait at once, so they often tie for the radio.
test "crowded rounds pass the audit" {
  var rng = random.new(each(0..30))
  steps = random_steps(edit rng, count: 80, post_chance: 0.3, max_size: 8)
  audit_steps(steps, 1 + rng.below(2))
}

// Whatever went before, each carrier now passes only the farms that she serves, and the office.
// A message may need a day to reach the office and one to leave it, and so may its receipt.
fn audit_shared_depot(steps: [Step], piece_size: PieceSize, lists: [FarmBits; 3]) {
  var rehearsal = after_steps(steps, piece_size)
  for index, carrier in carrier_names { rehearsal.serve(carrier, farms_in(lists[index])) }

  for day in steps.size..steps.size + 6 {
    rehearsal.start_day(day)
    for index, carrier in carrier_names {
      for stop in farms_in(lists[index]) + ["office"] {
        rehearsal.pass(carrier, stop, Window { seconds: 1 << 40 })
      }
    }
  }

  served = farms_in(lists[0] | lists[1] | lists[2])
  valley = rehearsal.valley
  deliveries = valley.deliveries()
  for label, _ in valley.histories {
    if not (served.has(label.from) and served.has(label.to)) { continue }

    expect deliveries.any(it => it.message.label == label and it.receipt is :returned(_))
    expect not valley.farms.any((_, farm) => farm.outbox.has(label) or farm.arriving.has(label))
    expect not valley.carriers.any((_, carrier) => carrier.bag.has(label))
    expect not valley.depots["office"].shelf.has(label)
  }
}

test "rounds that share a depot settle all the mail between their farms" (
  steps: List<Step>,
  piece_size: SmallSize,
  lists: [FarmBits; 3],
) {
  audit_shared_depot(steps, piece_size, lists)
}

// Most lists have one farm, since a carrier leaves nothing at a depot for a farm that she serves.
fn random_list(edit rng: random.Rng) -> FarmBits {
  if rng.chance(0.7) { 1 << rng.below(3) } else { 1 + rng.below(7) }
}

test "long runs of short contacts at farms and depots pass the audit" {
  var rng = random.new(each(0..60)), steps = List<Step>()
  for step in random_steps(edit rng, count: 100, post_chance: 0.15, max_size: 12) {
    steps.push(step)
    if rng.chance(0.15) { steps.push(:serve(rng.below(3), random_list(edit rng))) }
    if rng.chance(0.7) {
      drop_at: Seconds? = if rng.chance(0.4) { rng.below(6) } else { none }
      steps.push(:pass_depot(rng.below(3), rng.below(2), rng.below(10), drop_at))
    }
  }

  lists = [random_list(edit rng), random_list(edit rng), random_list(edit rng)]
  audit_shared_depot(steps, 1 + rng.below(3), lists)
}

// Weeks of drawn mail. The contacts above are too short to reach an eleventh piece, while these
// have long ones, with messages of every age waiting on both sides.
type Weeks { rehearsal: Rehearsal, rng: random.Rng, urgent_chance: F64 }

fn Weeks.new(seed: Int, depots: [Text]) -> Weeks {
  var rng = random.new(seed)
  (rate, urgent_chance) = (1 + rng.below(2), rng.float())
  Weeks { rehearsal: Rehearsal.new(farm_names, carrier_names, depots, rate), rng, urgent_chance }
}

fn Weeks.one_of(edit self, names: [Text]) -> Text { names[@rng.below(names.size)] }

fn Weeks.post_mail(edit self) {
  day = @rehearsal.day
  for index in 0..@rng.below(4) {
    from = @rng.below(3)
    envelope = Envelope {
      name: "m{@rng.below(10)}.{day}.{index}",
      from: farm_names[from],
      to: farm_names[(from + 1 + @rng.below(2)) % 3],
      priority: if @rng.chance(@urgent_chance) { :urgent } else { :routine },
      is_express: @rng.chance(0.3),
      day,
    }

    @rehearsal.post(Message.seal(envelope, @rng.bytes(1 + @rng.below(40))))
  }
}

const report_seconds = 2
const most_pieces = 50  // enough to go into a second overdue share, and out of it again

fn Weeks.long_window(edit self) -> Window {
  drop_at: Size? = if @rng.chance(0.3) { @rng.below(most_pieces) } else { none }
  Window { seconds: @rng.below(report_seconds + most_pieces + 1), drop_at }
}

test "weeks of long contacts with a backlog pass the audit" {
  var weeks = Weeks.new(seed: each(0..40), depots: [])
  for day in 1..=16 {
    weeks.rehearsal.start_day(day)
    weeks.post_mail()
    for _ in 0..weeks.rng.below(4) {
      window = weeks.long_window()
      (carrier, farm) = (weeks.one_of(carrier_names), weeks.one_of(farm_names))
      weeks.rehearsal.pass(carrier, farm, window)
    }
  }
}

// Each carrier has one farm, and the office is the bottleneck, so overdue messages wait on both of
// its sides.
test "weeks of long contacts with a backlog at a depot pass the audit" {
  var weeks = Weeks.new(seed: each(0..30), depots: depot_names)
  rounds = [("rosa", "alp"), ("ben", "larch"), ("ida", "village")]
  for (carrier, farm) in rounds { weeks.rehearsal.serve(carrier, [farm]) }
  for day in 1..=16 {
    weeks.rehearsal.start_day(day)
    weeks.post_mail()
    for (carrier, farm) in rounds {
      if weeks.rng.chance(if day <= 7 { 0.8 } else { 0.3 }) { continue }

      window = weeks.long_window()
      weeks.rehearsal.pass(carrier, farm, ample)
      weeks.rehearsal.pass(carrier, "office", window)
    }
  }
}

// Short passes of the farms give each carrier different parts, so that a message often has bytes to
// move both ways at a depot. Few passes reach a depot until the first messages are overdue.
test "weeks of carriers with no list at two depots pass the audit" {
  var weeks = Weeks.new(seed: each(0..20), depots: depot_names)
  for day in 1..=12 {
    weeks.rehearsal.start_day(day)
    if day <= 4 { weeks.post_mail() }
    for carrier in carrier_names {
      (farm, depot) = (weeks.one_of(farm_names), weeks.one_of(depot_names))
      weeks.rehearsal.pass(carrier, farm, Window { seconds: weeks.rng.below(16) })
      if weeks.rng.chance(if day <= 7 { 0.9 } else { 0.3 }) { continue }

      window = weeks.long_window()
      weeks.rehearsal.pass(carrier, depot, window)
    }
  }
}

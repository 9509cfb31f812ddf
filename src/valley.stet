// The simulated network: all the farms, carriers and depots, and an onlooker's record of each
// message. The nodes never see that record.
import ./carrier { Carrier }
import ./contact
import ./depot { Depot }
import ./farm { Farm }
import ./holder { are_listed, who_could_fill }
import ./message { Label, Message }
import ./plan { PieceSize }
import ./radio { Radio, Transcript, Window }
import ./ranges { Ranges }
import ./rules { Visit }

data History { original: ProofOnly<Message>, delivered_on: Int? = none, receipt_on: Int? = none }

pub type Valley {
  pub readonly farms: Map<Text, Farm>,
  pub readonly carriers: Map<Text, Carrier>,
  pub readonly depots: Map<Text, Depot>,
  piece_size: PieceSize,
  histories: Map<Label, History> = Map(),  // in the order of posting
}
  claim every name, farm in @farms { farm.name == name }
  claim every label, history in @histories { history.original.label == label }
  // No message is ever lost: its sender has it until its destination does.
  claim every label, _ in @histories { is_kept(@farms, label) or is_delivered(@farms, label) }
  // No carrier or depot has ever had a receipt for a message that hasn't been delivered.
  claim every _, carrier in @carriers {
    every label, _ in carrier.receipts_had { is_delivered(@farms, label) }
  }
  claim every _, depot in @depots {
    every label, _ in depot.receipts { is_delivered(@farms, label) }
  }
  // A carrier carries each receipt that she has had for as long as the sender keeps the message.
  claim every _, carrier in @carriers {
    every label, _ in carrier.receipts_had {
      carrier.receipts_carried.has(label) or not is_kept(@farms, label)
    }
  }
  // Every copy is true to the message that was posted. Under a label that hasn't been posted, the
  // nodes are true to any message, so nothing that they hold can spoil it later.
  claim every message: Message {
    if @histories.get(message.label) is not some(history) or history.original == message {
      are_true_to(@farms, @carriers, @depots, message)
    }
  }
  // A node holds a message only under the label that it was posted with. So it's express at every
  // node that holds any of it, or at none.
  claim every label: Label {
    @histories.has(label) or not is_held(@farms, @carriers, @depots, label)
  }
  // The record of what was posted is never lost or changed, and only a post adds to it.
  claim every method {
    every label, history in old @histories {
      @histories.get(label) is some(later) and later.original == history.original
    }
  }
  claim every method except [post] {
    every label, _ in @histories { (old @histories).has(label) }
  }
  // A delivery is never undone, and only a pass can make a sender let go.
  claim every method {
    every label: Label {
      is_delivered(@farms, label) or not is_delivered(old @farms, label)
    }
  }
  claim every method except [pass_farm] {
    every label: Label { is_kept(@farms, label) or not is_kept(old @farms, label) }
  }
  // A depot changes only when a carrier passes it.
  claim every method except [pass_depot] { identical(@depots, old @depots) }

spec fn are_true_to(
  farms: Map<Text, Farm>,
  carriers: Map<Text, Carrier>,
  depots: Map<Text, Depot>,
  original: Message,
) -> Bool {
  (every _, farm in farms { farm.is_true_to(original) })
    and (every _, carrier in carriers { carrier.is_true_to(original) })
    and every _, depot in depots { depot.is_true_to(original) }
}

spec fn is_held(
  farms: Map<Text, Farm>,
  carriers: Map<Text, Carrier>,
  depots: Map<Text, Depot>,
  label: Label,
) -> Bool {
  (any _, farm in farms { farm.holds(label) })
    or (any _, carrier in carriers { carrier.bag.has(label) })
    or any _, depot in depots { depot.shelf.has(label) }
}

spec fn is_kept(farms: Map<Text, Farm>, label: Label) -> Bool {
  farms.get(label.from) is some(sender) and sender.outbox.has(label)
}

spec fn is_delivered(farms: Map<Text, Farm>, label: Label) -> Bool {
  farms.get(label.to) is some(destination) and destination.inbox.has(label)
}

pub fn Valley.new(
  farms: [Text],
  carriers: [Text],
  depots: [Text],
  piece_size: PieceSize,
) -> Valley {
  Valley {
    farms: Map.of(farms, name => (name, Farm.new(name))),
    carriers: Map.of(carriers, name => (name, Carrier.new(name))),
    depots: Map.of(depots, name => (name, Depot.new())),
    piece_size,
  }
}

pub fn Valley.post(edit self, take message: Message) {
  require not @histories.has(message.label)
  require @farms.get(message.label.to) is not some(farm) or not farm.inbox.has(message.label)
  claim @histories.get(old message.label) is some(history) and history.original == old message
  claim is_kept(@farms, old message.label)

  @histories[message.label] = History { original: proof_only(message) }
  edit sender = @farms[message.label.from]
  sender.post(message)
}

pub fn Valley.pass_farm(
  edit self,
  day: Int,
  carrier: Str,
  farm: Str,
  window: Window,
) -> Transcript {
  require @carriers.has(carrier) and @farms.has(farm)

  // These two keep the rules of a contact, and no other node changes.
  spec was = old Visit { carrier: @carriers[carrier], stop: @farms[farm] }
  claim @carriers.get(carrier) is some(device)
    and @farms.get(farm) is some(relay)
    and rules.all_hold(was, day, result.arrived, Visit { carrier: device, stop: relay })
    and rules.ends_well(was, day, window, result, Visit { carrier: device, stop: relay })
  claim every name: Text {
    (name == farm or identical(@farms.get(name), (old @farms).get(name)))
      and (name == carrier or identical(@carriers.get(name), (old @carriers).get(name)))
  }

  // No byte goes on the air that its receiver reported holding in this contact.
  claim before Radio.carry(_, frame) { rules.heeds_the_reports(frame) }

  transcript = contact.meet(edit @carriers[carrier], edit @farms[farm], day, window, @piece_size)
  prove rules.farm_keeps_messages(was, Visit { carrier: @carriers[carrier], stop: @farms[farm] })
  prove every label: Label {
    is_delivered(@farms, label) or not is_delivered(old @farms, label)
  }

  prove every label, _ in was.carrier.receipts_carried { is_delivered(old @farms, label) }
  prove every label, _ in @carriers[carrier].receipts_had { is_delivered(@farms, label) }
  prove every label, _ in @histories { is_kept(@farms, label) or is_delivered(@farms, label) }

  for frame in transcript.arrived {
    match frame {
      :report(receipts) => for label in receipts {
        edit history = @histories[label]
        history.receipt_on = history.receipt_on else day
      }
      :to_stop(label, _) => if @farms[farm].inbox.has(label) {
        @histories[label].delivered_on = day
      }
      :answer(_) | :to_carrier(_, _) | :receipt(_) => {}
    }
  }

  transcript
}

pub fn Valley.serve(edit self, carrier: Str, farms: [Text]) {
  require @carriers.has(carrier)

  // Her list is replaced, and she keeps all that she has.
  claim @carriers.get(carrier) is some(device)
    and identical(device.bag, (old @carriers)[carrier].bag)
    and identical(device.receipts_had, (old @carriers)[carrier].receipts_had)
    and every farm: Text { device.served.has(farm) == farms.has(farm) }

  @carriers[carrier].serve(farms)
}

// There's nothing to record, since no message is delivered at a depot, and no receipt returns.
pub fn Valley.pass_depot(
  edit self,
  day: Int,
  carrier: Str,
  depot: Str,
  window: Window,
) -> Transcript {
  require @carriers.has(carrier) and @depots.has(depot)

  // These two keep the rules of a contact at a depot, and no other node changes.
  spec was = old Visit { carrier: @carriers[carrier], stop: @depots[depot] }
  claim @carriers.get(carrier) is some(device)
    and @depots.get(depot) is some(relay)
    and rules.all_hold(was, day, result.arrived, Visit { carrier: device, stop: relay })
    and rules.ends_well(was, day, window, result, Visit { carrier: device, stop: relay })
  claim identical(self, Valley { ..old self, carriers: @carriers, depots: @depots })
  claim every name: Text {
    (name == depot or identical(@depots.get(name), (old @depots).get(name)))
      and (name == carrier or identical(@carriers.get(name), (old @carriers).get(name)))
  }

  contact.meet(edit @carriers[carrier], edit @depots[depot], day, window, @piece_size)
}

// `carried` has the carriers and then the depots that have the receipt.
pub type ReceiptState = returned(day: Int) | carried(by: List<Text>) | at_destination
pub data Delivery { message: read Message, day: Int, receipt: ReceiptState }

// `carried` has each carrier that could fill some of the gaps, and with which bytes. `held` has
// each such depot.
pub data Shortfall {
  label: Label,
  gaps: Ranges,
  carried: List<(Text, Ranges)>,
  held: List<(Text, Ranges)>,
}

pub fn Valley.deliveries(self) -> List<Delivery> {
  // Each message that has been delivered is listed once, as its destination holds it.
  claim result.map(delivery => delivery.message.label)
    == @histories.keys().filter(label => is_delivered(@farms, label))
  claim every delivery in result {
    label = delivery.message.label
    @farms.get(label.to) is some(destination) and destination.inbox.get(label) == delivery.message
  }

  // It's the very message that was posted.
  claim every delivery in result {
    @histories.get(delivery.message.label) is some(history) and history.original == delivery.message
  }

  var deliveries = List<Delivery>()
  for label, history in @histories {
    message = @farms[label.to].inbox.get(label) else continue
    day = history.delivered_on else panic("a delivery follows a piece that was noted")
    deliveries.push(Delivery { message, day, receipt: @receipt_state(label, history) })
  }

  deliveries
}

fn Valley.receipt_state(self, label: Label, history: History) -> ReceiptState {
  if history.receipt_on is some(day) { return :returned(day) }
  var bearers = @carriers.filter_map((name, carrier) => {
    if carrier.receipts_carried.has(label) { copy name } else { none }
  })

  for name, depot in @depots {
    if depot.receipts.has(label) { bearers.push(name) }
  }

  if bearers.is_empty() { :at_destination } else { :carried(bearers) }
}

pub fn Valley.shortfalls(self) -> List<Shortfall> {
  // Each message that hasn't been delivered is listed once, in the order of posting.
  claim result.map(shortfall => shortfall.label)
    == @histories.keys().filter(label => not is_delivered(@farms, label))
  claim every shortfall in result { @is_exact(shortfall) }

  var shortfalls = List<Shortfall>()
  for label, _ in @histories {
    destination = @farms[label.to]
    if destination.inbox.has(label) { continue }

    gaps = destination.gaps(label)
    carried = who_could_fill(@carriers, label, gaps)
    held = who_could_fill(@depots, label, gaps)
    shortfalls.push(Shortfall { label, gaps, carried, held })
  }

  shortfalls
}

// The gaps are the bytes that the destination lacks, and each carrier or depot is listed with just
// those of them that it holds.
pub spec fn Valley.is_exact(self, shortfall: Shortfall) -> Bool {
  label = shortfall.label
  @farms.get(label.to) is some(destination)
    and every at: Size { shortfall.gaps.has(at) == destination.lacks(label, at) }
    and are_listed(@carriers, shortfall.carried, label, shortfall.gaps)
    and are_listed(@depots, shortfall.held, label, shortfall.gaps)
}

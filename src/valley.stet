// The simulated network: all the farms and carriers, and an onlooker's record of each message.
// The nodes never see that record.
import ./carrier { Carrier }
import ./contact { Transcript, Window }
import ./farm { Farm }
import ./message { Label, Message }
import ./plan { PieceSize }
import ./ranges { Ranges }

data History { delivered_on: Int? = none, receipt_on: Int? = none }

pub type Valley {
  pub readonly farms: Map<Text, Farm>,
  pub readonly carriers: Map<Text, Carrier>,
  piece_size: PieceSize,
  histories: Map<Label, History> = Map(),  // in the order of posting
}

pub fn Valley.new(farms: [Text], carriers: [Text], piece_size: PieceSize) -> Valley {
  Valley {
    farms: Map.of(farms, name => (name, Farm.new(name))),
    carriers: Map.of(carriers, name => (name, Carrier.new(name))),
    piece_size,
  }
}

pub fn Valley.post(edit self, take message: Message) {
  require not @histories.has(message.label)

  @histories[message.label] = History {}
  edit sender = @farms[message.label.from]
  sender.post(message)
}

pub fn Valley.pass(edit self, day: Int, carrier: Str, farm: Str, window: Window) -> Transcript {
  transcript = contact.meet(edit @carriers[carrier], edit @farms[farm], window, @piece_size)
  for frame in transcript.arrived {
    match frame {
      :greeting(receipts) => for label in receipts {
        edit history = @histories[label]
        history.receipt_on = history.receipt_on else day
      }
      :to_farm(label, _) => if @farms[farm].inbox.has(label) {
        @histories[label].delivered_on = day
      }
      :answer(_) | :to_carrier(_, _) | :receipt(_) => {}
    }
  }

  transcript
}

pub type ReceiptState = returned(day: Int) | carried(by: List<Text>) | at_destination
pub data Delivery { message: read Message, day: Int, receipt: ReceiptState }

// `carried` has each carrier that could fill some of the gaps, and with which bytes.
pub data Shortfall { label: Label, gaps: Ranges, carried: List<(Text, Ranges)> }

pub fn Valley.deliveries(self) -> List<Delivery> {
  var deliveries = List<Delivery>()
  for label, history in @histories {
    message = @farms[label.to].inbox.get(label) else continue
    day = history.delivered_on else panic("a delivery follows a piece that was noted")
    deliveries.push(Delivery { message, day, receipt: @receipt_state(label, history) })
  }

  deliveries
}

fn Valley.receipt_state(self, label: Label, history: History) -> ReceiptState {
  if history.receipt_on is some(day) { return :returned(day) }
  bearers = @carriers.filter_map((name, carrier) => {
    if carrier.receipts.has(label) { copy name } else { none }
  })

  if bearers.is_empty() { :at_destination } else { :carried(bearers) }
}

pub fn Valley.shortfalls(self) -> List<Shortfall> {
  var shortfalls = List<Shortfall>()
  for label, _ in @histories {
    destination = @farms[label.to]
    if destination.inbox.has(label) { continue }

    gaps = destination.gaps(label)
    var carried = List<(Text, Ranges)>()
    for name, carrier in @carriers {
      parcel = carrier.bag.get(label) else continue
      useful = gaps.without(parcel.gaps())
      if not useful.is_empty() { carried.push((name, useful)) }
    }

    shortfalls.push(Shortfall { label, gaps, carried })
  }

  shortfalls
}

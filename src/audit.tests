// An auditor that listens to every frame, and keeps its own books a byte at a time. It's written
// from the spec, and uses none of the program's ranges, parcels or plans.
import ./contact { Frame, Transcript, Window }
import ./message { Label, Message, Priority }
import ./ranges { Ranges, Span }
import ./valley { Valley }

type Entry {
  original: Message,
  held: Set<(Text, Int)> = Set(),  // a node other than the sender, and a byte that it holds
  bearers: Set<Text> = Set(),  // the carriers that have heard the receipt
  last_sent_at: Int = 0,  // where the sender's latest piece began, whether or not it arrived
  delivered_on: Int? = none,
  receipt_on: Int? = none,
}

fn Entry.lacked_by(self, node: Str) -> List<Int> {
  var lacked = List<Int>()
  for at in 0..@original.body.size {
    if not @held.has((node, at)) { lacked.push(at) }
  }

  lacked
}

// The bytes that the carrier holds and the destination lacks.
fn Entry.carried_by(self, carrier: Str) -> List<Int> {
  @lacked_by(@original.label.to).filter(at => @held.has((carrier, at)))
}

// The bytes that one of the two has and the other needs.
fn Entry.movable(self, carrier: Str, farm: Str) -> List<Int> {
  label = @original.label
  if farm == label.from and @receipt_on is none { return @lacked_by(carrier) }
  if farm == label.to { @carried_by(carrier) } else { [] }
}

fn Entry.could_move(self, carrier: Str, farm: Str) -> Bool {
  not @movable(carrier, farm).is_empty()
}

// Each side offers its message with the lowest of these, as NOTES.md says.
fn Entry.place_in_line(self, carrier: Str, farm: Str) -> (Bool, Bool, Int, Int, Text) {
  label = @original.label
  receiver = if farm == label.from { carrier } else { farm }
  movable = @movable(carrier, farm)
  can_be_whole = movable == @lacked_by(receiver)
  (label.priority is :routine, not can_be_whole, movable.size, label.day, label.name)
}

// Of the two offers, the one with the lower of these gets the radio.
fn Entry.bid(self, carrier: Str, farm: Str) -> (Bool, Int, Int, Text) {
  label = @original.label
  (label.priority is :routine, @movable(carrier, farm).size, label.day, label.name)
}

// A farm resumes at the last piece that it sent to anyone, and a carrier starts at the beginning.
// A piece is as long as the rate allows, unless a byte that can't move cuts it short.
fn Entry.next_piece(self, carrier: Str, farm: Str, rate: Int) -> Frame {
  label = @original.label
  movable = @movable(carrier, farm)
  resume_at = if farm == label.from { @last_sent_at } else { 0 }
  start = movable.first_where(at => at >= resume_at) else movable[0]
  var end = start + 1
  while end - start < rate and movable.has(end) { end += 1 }

  span = Span { start, end }
  if farm == label.from { :to_carrier(label, span) } else { :to_stop(label, span) }
}

pub type Audit { carriers: List<Text>, rate: Int, entries: Map<Label, Entry> = Map() }

pub fn Audit.new(carriers: [Text], rate: Int) -> Audit { Audit { carriers, rate } }

pub fn Audit.post(edit self, original: Message) { @entries[original.label] = Entry { original } }

// The messages that this farm has delivered, and whose receipts this carrier hasn't heard.
fn Audit.receipts_due(self, carrier: Str, farm: Str) -> Set<Label> {
  Set.of(@entries.keys().filter(label => {
    entry = @entries[label]
    label.to == farm and entry.delivered_on is not none and not entry.bearers.has(carrier)
  }))
}

// The frame is one that the rules allow, whether or not it goes on to arrive.
fn Audit.check_sent(self, frame: Frame, carrier: Str, farm: Str) {
  match frame {
    :greeting(receipts) => for label in receipts {
      expect label.from == farm and @entries[label].bearers.has(carrier)
    }
    :answer(receipts) => {
      due = @receipts_due(carrier, farm)
      expect Set.of(receipts) == due and receipts.size == due.size
    }
    :receipt(label) => expect @receipts_due(carrier, farm).has(label)
    :to_carrier(label, span) => {
      expect label.from == farm and @entries[label].receipt_on is none
      for at in span.start..span.end { expect not @entries[label].held.has((carrier, at)) }
    }
    :to_stop(label, span) => for at in span.start..span.end {
      expect label.to == farm and @entries[label].held.has((carrier, at))
      expect not @entries[label].held.has((farm, at))
    }
  }

  if frame is :to_carrier(label, _) | :to_stop(label, _) and label.priority is :routine {
    expect not @entries.any((other, entry) => {
      other.priority is :urgent and entry.could_move(carrier, farm)
    })
  }
}

// A contact so far. Messages are compared as they stood in `at_start`.
data Contact {
  day: Int,
  carrier: Text,
  farm: Text,
  at_start: Map<Label, Entry>,
  piece_number: Int = 0,
}

fn Contact.usual_choice(self, waiting: [Label]) -> Label? {
  var offers = List<Label>()
  for is_from_farm in [true, false] {
    side = waiting.filter(label => (label.from == @farm) == is_from_farm)
    if side.min_by(label => @at_start[label].place_in_line(@carrier, @farm)) is some(offer) {
      offers.push(offer)
    }
  }

  offers.min_by(label => @at_start[label].bid(@carrier, @farm))
}

// Pieces 11 to 20, 31 to 40 and so on go to the oldest overdue message that qualifies.
fn Contact.overdue_choice(self, waiting: [Label]) -> Label? {
  if @piece_number % 20 is 1..=10 { return none }

  is_any_urgent = waiting.any(label => label.priority is :urgent)
  waiting
    .filter(label => @day >= label.day + 7 and (label.priority is :urgent or not is_any_urgent))
    .min_by(label => (label.day, label.name[..]))
}

// Of all the pieces that the rules allow, this is the one whose turn it is. The order is worked out
// afresh for each piece, where the program plans a whole contact at its start.
fn Audit.check_turn(edit self, frame: Frame, edit contact: Contact) {
  if frame is not :to_carrier(_, _) | :to_stop(_, _) { return }

  contact.piece_number += 1
  waiting = @entries.filter_map((label, entry) => {
    if entry.could_move(contact.carrier, contact.farm) { copy label } else { none }
  })

  first = contact.overdue_choice(waiting)
    else contact.usual_choice(waiting)
    else panic("a piece was sent when none could move")
  expect frame == @entries[first].next_piece(contact.carrier, contact.farm, @rate)
  if frame is :to_carrier(label, span) { @entries[label].last_sent_at = span.start }
}

// Whatever the order, a contact with eleven pieces of one urgency has one for the message of that
// urgency that's longest overdue. This is asked once the contact is over.
fn Audit.check_none_starved(self, frames: [Frame], day: Int, carrier: Str, farm: Str) {
  sent = frames.filter_map(frame => {
    if frame is :to_carrier(label, _) | :to_stop(label, _) { copy label } else { none }
  })

  for priority in Priority.all {
    if sent.count(label => label.priority == priority) < 11 { continue }
    overdue = @entries.keys().filter(label => {
      had_bytes_to_move = sent.has(label) or @entries[label].could_move(carrier, farm)
      label.priority == priority and day >= label.day + 7 and had_bytes_to_move
    })

    if overdue.min_by(label => (label.day, label.name[..])) is some(oldest) {
      expect sent.has(oldest)
    }
  }
}

fn Audit.note_arrival(edit self, frame: Frame, day: Int, carrier: Str, farm: Str) {
  match frame {
    :greeting(receipts) => for label in receipts {
      if @entries[label].receipt_on is none { @entries[label].receipt_on = day }
    }
    :answer(receipts) => for label in receipts {
      @note_arrival(:receipt(label), day, carrier, farm)
    }
    :receipt(label) => {
      @entries[label].bearers.add(carrier)
      @entries[label].held.retain(((node, _)) => node != carrier)
    }
    :to_carrier(label, span) => for at in span.start..span.end {
      @entries[label].held.add((carrier, at))
    }
    :to_stop(label, span) => {
      edit entry = @entries[label]
      for at in span.start..span.end { entry.held.add((farm, at)) }
      if entry.lacked_by(farm).is_empty() { entry.delivered_on = day }
    }
  }
}

pub fn Audit.hear(edit self, heard: Transcript, day: Int, carrier: Str, farm: Str, window: Window) {
  var contact = Contact { day, carrier, farm, at_start: @entries }
  for frame in heard.arrived {
    @check_sent(frame, carrier, farm)
    @check_turn(frame, edit contact)
    @note_arrival(frame, day, carrier, farm)
  }

  @check_none_starved(heard.arrived, day, carrier, farm)
  expect heard.arrived.size <= min(window.seconds, window.drop_at else window.seconds)
  match heard.ending {
    :finished => expect not @entries.any((_, entry) => entry.could_move(carrier, farm))
    :out_of_range => expect heard.arrived.size == window.seconds
    :dropped(lost) => {
      expect window.drop_at == heard.arrived.size
      @check_sent(lost, carrier, farm)
      @check_turn(lost, edit contact)
    }
  }
}

// The farms hold, and the valley lists, just what the books say.
pub fn Audit.check_state(self, valley: Valley) {
  (deliveries, shortfalls) = (valley.deliveries(), valley.shortfalls())
  expect deliveries.size + shortfalls.size == @entries.size
  for label, entry in @entries {
    expect valley.farms[label.from].outbox.has(label) == (entry.receipt_on is none)
    if entry.delivered_on is some(day) {
      delivery = deliveries.first_where(it => it.message.label == label) else panic("not listed")
      expect delivery.message.body == entry.original.body and delivery.day == day
      match delivery.receipt {
        :returned(receipt_on) => expect entry.receipt_on == receipt_on
        :carried(by) => expect entry.receipt_on is none and Set.of(by) == entry.bearers
        :at_destination => expect entry.bearers.is_empty()
      }
    } else {
      shortfall = shortfalls.first_where(it => it.label == label) else panic("not listed")
      expect positions(shortfall.gaps) == entry.lacked_by(label.to)
      expect shortfall.carried.map(((carrier, ranges)) => (copy carrier, positions(ranges)))
        == @carriers
          .map(carrier => (copy carrier, entry.carried_by(carrier)))
          .filter(((_, bytes)) => not bytes.is_empty())
    }
  }
}

fn positions(ranges: Ranges) -> List<Int> {
  var all = List<Int>()
  for span in ranges.spans {
    for at in span.start..span.end { all.push(at) }
  }

  all
}

// What the command should print, worded from the books. It has no text messages to show.
pub fn Audit.summary(self) -> Text {
  var delivered = List<Text>(), missing = List<Text>()
  for label, entry in @entries {
    var lines = "  {label.name}: {label.from} to {label.to}, {label.priority.name}, "
      + "{label.size.with_noun("byte", "bytes")}, posted on day {label.day}\n"
    if entry.delivered_on is some(day) {
      delivered.push(lines + "    arrived on day {day}; {@receipt_words(entry)}\n")
    } else {
      lacked = entry.lacked_by(label.to)
      lines.add("    missing {lacked.size.with_noun("byte", "bytes")}: {runs(lacked)}\n")
      for carrier in @carriers {
        carried = entry.carried_by(carrier)
        if not carried.is_empty() { lines.add("    {carrier} is carrying {runs(carried)}\n") }
      }

      missing.push(lines)
    }
  }

  "Delivered: {delivered.size}\n{delivered.join("")}\n"
    + "Not delivered: {missing.size}\n{missing.join("")}"
}

fn Audit.receipt_words(self, entry: Entry) -> Text {
  label = entry.original.label
  if entry.receipt_on is some(day) { return "the receipt returned on day {day}" }
  place = match @carriers.filter(carrier => entry.bearers.has(carrier))[..] {
    [] => "waiting at {label.to}"
    [only] => "with {only}"
    [first, second] => "with {first} and {second}"
    [first, second, third] => "with {first}, {second} and {third}"
    else => panic("the tests have three carriers")
  }

  "{label.from} keeps it, as the receipt is {place}"
}

fn runs(bytes: [Int]) -> Text {
  var out = ""
  for at in bytes {
    if not bytes.has(at - 1) {
      out.add(if out.is_empty() { "{at}" } else { ", {at}" })
    } else if not bytes.has(at + 1) {
      out.add("-{at}")
    }
  }

  out
}

expect runs([0, 2, 3, 5, 6, 7]) == "0, 2-3, 5-7"

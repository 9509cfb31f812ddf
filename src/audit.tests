// An auditor that listens to every frame, and keeps its own books a byte at a time. It's written
// from the spec, and uses none of the program's ranges, parcels or plans.
import ./message { Label, Message, Parcel, Priority }
import ./radio { Frame, Transcript, Window }
import ./ranges { Ranges, Span }
import ./samples { positions }
import ./valley { Valley }

type Entry {
  original: Message,
  held: Set<(Text, Int)> = Set(),        // a node other than the sender, and a byte that it holds
  bearers: Set<Text> = Set(),            // the carriers and depots that have heard the receipt
  last_sent_at: Map<Text, Int> = Map(),  // where each stop's latest piece began, even a lost one
  delivered_on: Int? = none,
  receipt_on: Int? = none,
}

fn Entry.lacked_by(self, node: Str) -> List<Int> {
  var lacked = List<Int>()
  for at in 0..@original.body.size {
    if not @held.has((node, at)) { lacked.push(at) }
  }

  lacked
}

// The bytes that the carrier or depot holds and the destination lacks.
fn Entry.carried_by(self, node: Str) -> List<Int> {
  @lacked_by(@original.label.to).filter(at => @held.has((node, at)))
}

// A carrier at a farm or a depot, with her list of farms, if she has one.
data Meeting { carrier: Text, stop: Text, is_depot: Bool, served: List<Text>? }

fn Meeting.serves(self, farm: Text) -> Bool { @served is not some(farms) or farms.has(farm) }

// What she does with some bytes.
type Way = gives | takes

// Whether a message's bytes may go that way here. With no list, both ways are open at a depot.
fn Meeting.allows(self, label: Label, way: Way) -> Bool {
  if @is_depot {
    return @served is none or @serves(label.to) == (way is :takes)
  }

  if way is :takes { @stop == label.from } else { @stop == label.to }
}

fn Meeting.giver_and_taker(self, way: Way) -> (Text, Text) {
  if way is :takes { (@stop, @carrier) } else { (@carrier, @stop) }
}

// The bytes that one of the two has and the other needs.
fn Entry.movable(self, meeting: Meeting, way: Way) -> List<Int> {
  label = @original.label
  if not meeting.allows(label, way) { return [] }

  (giver, taker) = meeting.giver_and_taker(way)
  if giver == label.from and @receipt_on is none { return @lacked_by(taker) }
  @lacked_by(taker).filter(at => @held.has((giver, at)))
}

fn Entry.could_move(self, meeting: Meeting) -> Bool {
  Way.all.any(way => not @movable(meeting, way).is_empty())
}

// Each side offers its message with the lowest of these, as README.md says.
fn Entry.place_in_line(self, meeting: Meeting, way: Way) -> (Bool, Bool, Bool, Int, Int, Text) {
  label = @original.label
  (_, receiver) = meeting.giver_and_taker(way)
  movable = @movable(meeting, way)
  can_be_whole = movable == @lacked_by(receiver)
  is_routine = label.priority is :routine
  (is_routine, not label.is_express, not can_be_whole, movable.size, label.day, label.name)
}

// Of the two offers, the one with the lower of these gets the radio. Her bytes win a tie.
fn Entry.bid(self, meeting: Meeting, way: Way) -> (Bool, Bool, Int, Int, Text, Bool) {
  label = @original.label
  size = @movable(meeting, way).size
  (label.priority is :routine, not label.is_express, size, label.day, label.name, way is :takes)
}

// A farm or a depot resumes at the last piece that it sent to anyone, and a carrier starts at the
// beginning. A piece is as long as the rate allows, unless a byte that can't move cuts it short.
fn Entry.next_piece(self, meeting: Meeting, way: Way, rate: Int) -> Frame {
  label = @original.label
  movable = @movable(meeting, way)
  (giver, _) = meeting.giver_and_taker(way)
  resume_at = @last_sent_at.get(giver) else 0
  start = movable.first_where(at => at >= resume_at) else movable[0]
  var end = start + 1
  while end - start < rate and movable.has(end) { end += 1 }

  span = Span { start, end }
  if way is :takes { :to_carrier(label, span) } else { :to_stop(label, span) }
}

pub type Audit {
  carriers: List<Text>,
  depots: List<Text>,
  rate: Int,
  entries: Map<Label, Entry> = Map(),
  served: Map<Text, List<Text>> = Map(),
  receipts_heard: List<(Text, Label)> = [],  // by which carrier or depot, in order
}

pub fn Audit.new(carriers: [Text], depots: [Text], rate: Int) -> Audit {
  Audit { carriers, depots, rate }
}

pub fn Audit.serve(edit self, carrier: Str, farms: [Text]) { @served[carrier] = farms }

pub fn Audit.post(edit self, original: Message) { @entries[original.label] = Entry { original } }

// The messages that this farm has delivered, and whose receipts this carrier hasn't heard.
fn Audit.receipts_due(self, meeting: Meeting) -> Set<Label> {
  Set.of(@entries.keys().filter(label => {
    entry = @entries[label]
    label.to == meeting.stop
      and entry.delivered_on is not none
      and not entry.bearers.has(meeting.carrier)
  }))
}

// The receipts that one node has had and the other hasn't, in the order that the first got them.
fn Audit.receipts_new_to(self, taker: Text, giver: Text) -> List<Label> {
  @receipts_heard.filter_map(((node, label)) => {
    if node == giver and not @entries[label].bearers.has(taker) { copy label } else { none }
  })
}

fn Audit.check_sent_at_farm(self, frame: Frame, meeting: Meeting) {
  (carrier, farm) = (meeting.carrier, meeting.stop)
  match frame {
    :report(receipts) => {
      for label in receipts {
        expect label.from == farm and @entries[label].bearers.has(carrier)
      }

      for label, entry in @entries {
        is_awaited = label.from == farm and entry.receipt_on is none
        if is_awaited and entry.bearers.has(carrier) { expect receipts.has(label) }
      }
    }
    :answer(receipts) => {
      due = @receipts_due(meeting)
      expect Set.of(receipts) == due and receipts.size == due.size
    }
    :receipt(label) => expect @receipts_due(meeting).has(label)
    :to_carrier(label, _) => expect label.from == farm and @entries[label].receipt_on is none
    :to_stop(label, _) => expect label.to == farm
  }
}

fn Audit.check_sent_at_depot(self, frame: Frame, meeting: Meeting) {
  (carrier, depot) = (meeting.carrier, meeting.stop)
  match frame {
    :report(receipts) => expect receipts == @receipts_new_to(depot, giver: carrier)
    :answer(receipts) => {
      expect receipts == @receipts_new_to(carrier, giver: depot).filter(label => {
        meeting.serves(label.from) or @entries[label].held.any(((node, _)) => node == carrier)
      })
    }
    :receipt(_) => panic("a depot issued a receipt")
    :to_carrier(label, _) => expect meeting.allows(label, :takes)
    :to_stop(label, _) => expect meeting.allows(label, :gives)
  }
}

// The frame is one that the rules allow, whether or not it goes on to arrive.
fn Audit.check_sent(self, frame: Frame, meeting: Meeting) {
  if meeting.is_depot {
    @check_sent_at_depot(frame, meeting)
  } else {
    @check_sent_at_farm(frame, meeting)
  }

  if frame is :to_carrier(label, span) | :to_stop(label, span) {
    way = if frame is :to_carrier(_, _) { Way.takes } else { Way.gives }
    (entry, (giver, taker)) = (@entries[label], meeting.giver_and_taker(way))
    expect not entry.bearers.has(taker)
    for at in span.start..span.end {
      expect giver == label.from or entry.held.has((giver, at))
      expect not entry.held.has((taker, at))
    }
  }

  if frame is :to_carrier(label, _) | :to_stop(label, _) and label.priority is :routine {
    expect not @entries.any((other, entry) => {
      other.priority is :urgent and entry.could_move(meeting)
    })
  }
}

// A contact so far. Messages are compared as they stood in `at_start`.
data Contact { day: Int, meeting: Meeting, at_start: Map<Label, Entry>, piece_number: Int = 0 }

// One direction of a message that has bytes to go that way.
data Move { label: Label, way: Way }

fn Contact.usual_choice(self, waiting: [Move]) -> Move? {
  var offers = List<Move>()
  for way in Way.all {
    side = waiting.filter(move => move.way == way)
    if side.min_by(move => @at_start[move.label].place_in_line(@meeting, way)) is some(offer) {
      offers.push(offer)
    }
  }

  offers.min_by(move => @at_start[move.label].bid(@meeting, move.way))
}

// Pieces 11 to 20, 31 to 40 and so on go to the oldest overdue message that qualifies, with her
// bytes of it first.
fn Contact.overdue_choice(self, waiting: [Move]) -> Move? {
  if @piece_number % 20 is 1..=10 { return none }

  is_any_urgent = waiting.any(move => move.label.priority is :urgent)
  waiting
    .filter(move => @day >= move.label.day + 7)
    .filter(move => move.label.priority is :urgent or not is_any_urgent)
    .min_by(move => (move.label.day, move.label.name[..], move.way is :takes))
}

// Of all the pieces that the rules allow, this is the one whose turn it is. The order is worked out
// afresh for each piece, where the program plans a whole contact at its start.
fn Audit.check_turn(edit self, frame: Frame, edit contact: Contact) {
  if frame is not :to_carrier(_, _) | :to_stop(_, _) { return }

  contact.piece_number += 1
  var waiting = List<Move>()
  for label, entry in @entries {
    for way in Way.all {
      if not entry.movable(contact.meeting, way).is_empty() { waiting.push(Move { label, way }) }
    }
  }

  first = contact.overdue_choice(waiting)
    else contact.usual_choice(waiting)
    else panic("a piece was sent when none could move")
  expect frame == @entries[first.label].next_piece(contact.meeting, first.way, @rate)
  if frame is :to_carrier(label, span) {
    @entries[label].last_sent_at[contact.meeting.stop] = span.start
  }
}

// Whatever the order, a contact with eleven pieces of one urgency has one for the message of that
// urgency that's longest overdue. This is asked once the contact is over.
fn Audit.check_none_starved(self, frames: [Frame], day: Int, meeting: Meeting) {
  sent = frames.filter_map(frame => {
    if frame is :to_carrier(label, _) | :to_stop(label, _) { copy label } else { none }
  })

  for priority in Priority.all {
    if sent.count(label => label.priority == priority) < 11 { continue }
    overdue = @entries.keys().filter(label => {
      had_bytes_to_move = sent.has(label) or @entries[label].could_move(meeting)
      label.priority == priority and day >= label.day + 7 and had_bytes_to_move
    })

    if overdue.min_by(label => (label.day, label.name[..])) is some(oldest) {
      expect sent.has(oldest)
    }
  }
}

fn Audit.note_receipt(edit self, label: Label, node: Text) {
  @receipts_heard.push((node, label))
  @entries[label].bearers.add(node)
  @entries[label].held.retain(((holder, _)) => holder != node)
}

fn Audit.note_arrival(edit self, frame: Frame, day: Int, meeting: Meeting) {
  match frame {
    :report(receipts) => for label in receipts {
      if meeting.is_depot {
        @note_receipt(label, meeting.stop)
      } else if @entries[label].receipt_on is none {
        @entries[label].receipt_on = day
      }
    }
    :answer(receipts) => for label in receipts { @note_receipt(label, meeting.carrier) }
    :receipt(label) => @note_receipt(label, meeting.carrier)
    :to_carrier(label, span) => for at in span.start..span.end {
      @entries[label].held.add((meeting.carrier, at))
    }
    :to_stop(label, span) => {
      edit entry = @entries[label]
      for at in span.start..span.end { entry.held.add((meeting.stop, at)) }
      if meeting.stop == label.to and entry.lacked_by(label.to).is_empty() {
        entry.delivered_on = day
      }
    }
  }
}

pub fn Audit.hear(edit self, heard: Transcript, day: Int, carrier: Str, stop: Str, window: Window) {
  meeting = Meeting { carrier, stop, is_depot: @depots.has(stop), served: @served.get(carrier) }
  var contact = Contact { day, meeting, at_start: @entries }
  for frame in heard.arrived {
    @check_sent(frame, meeting)
    @check_turn(frame, edit contact)
    @note_arrival(frame, day, meeting)
  }

  @check_none_starved(heard.arrived, day, meeting)
  expect heard.arrived.size <= min(window.seconds, window.drop_at else window.seconds)
  match heard.ending {
    :finished => expect not @entries.any((_, entry) => entry.could_move(meeting))
    :out_of_range => expect heard.arrived.size == window.seconds
    :dropped(lost) => {
      expect window.drop_at == heard.arrived.size
      @check_sent(lost, meeting)
      @check_turn(lost, edit contact)
    }
  }
}

// The nodes hold, and the valley lists, just what the books say.
pub fn Audit.check_state(self, valley: Valley) {
  (deliveries, shortfalls) = (valley.deliveries(), valley.shortfalls())
  expect deliveries.size + shortfalls.size == @entries.size
  @check_marks(valley)
  for label, entry in @entries {
    expect valley.farms[label.from].outbox.has(label) == (entry.receipt_on is none)
    for name, carrier in valley.carriers { entry.check_parcel(name, carrier.bag.get(label)) }
    for name, depot in valley.depots { entry.check_parcel(name, depot.shelf.get(label)) }
    if entry.delivered_on is some(day) {
      delivery = deliveries.first_where(it => it.message.label == label) else panic("not listed")
      expect delivery.message.body == entry.original.body and delivery.day == day
      match delivery.receipt {
        :returned(receipt_on) => expect entry.receipt_on == receipt_on
        :carried(by) => expect entry.receipt_on is none and Set.of(by) == entry.bearers
        :at_destination => expect entry.bearers.is_empty()
      }
    } else {
      shortfall = shortfalls.first_where(it => it.label == label) else panic("not listed")
      expect positions(shortfall.gaps) == entry.lacked_by(label.to)
      entry.check_listed(shortfall.carried, @carriers)
      entry.check_listed(shortfall.held, @depots)
    }
  }
}

// Whoever holds any of a message has it with the mark that it was posted with. This goes by name,
// since a copy whose mark had changed would have another label.
fn Audit.check_marks(self, valley: Valley) {
  marks = Map.of(@entries.keys(), label => (label.name, label.is_express))
  var held = List<Label>()
  for _, farm in valley.farms {
    held += farm.outbox.keys() + farm.arriving.keys() + farm.inbox.keys()
  }

  for _, carrier in valley.carriers { held += carrier.bag.keys() }
  for _, depot in valley.depots { held += depot.shelf.keys() }
  for label in held { expect label.is_express == marks[label.name] }
}

fn Entry.check_parcel(self, node: Str, parcel: read Parcel?) {
  lacked = if parcel is some(kept) { kept.gaps() } else { @original.label.every_byte() }
  expect positions(lacked) == @lacked_by(node)
}

fn Entry.check_listed(self, listed: [(Text, Ranges)], nodes: [Text]) {
  expect listed.map(((node, ranges)) => (copy node, positions(ranges)))
    == nodes
      .map(node => (copy node, @carried_by(node)))
      .filter(((_, bytes)) => not bytes.is_empty())
}

// What the command should print, worded from the books. It has no text messages to show.
pub fn Audit.summary(self) -> Text {
  var delivered = List<Text>(), missing = List<Text>()
  for label, entry in @entries {
    kind = if label.is_express { "{label.priority.name} express" } else { "{label.priority.name}" }
    var lines = "  {label.name}: {label.from} to {label.to}, {kind}, "
      + "{label.size.with_noun("byte", "bytes")}, posted on day {label.day}\n"
    if entry.delivered_on is some(day) {
      delivered.push(lines + "    arrived on day {day}; {@receipt_words(entry)}\n")
    } else {
      lacked = entry.lacked_by(label.to)
      lines.add("    missing {lacked.size.with_noun("byte", "bytes")}: {runs(lacked)}\n")
      for carrier in @carriers {
        carried = entry.carried_by(carrier)
        if not carried.is_empty() { lines.add("    {carrier} is carrying {runs(carried)}\n") }
      }

      for depot in @depots {
        held = entry.carried_by(depot)
        if not held.is_empty() { lines.add("    {depot} is holding {runs(held)}\n") }
      }

      missing.push(lines)
    }
  }

  "Delivered: {delivered.size}\n{delivered.join("")}\n"
    + "Not delivered: {missing.size}\n{missing.join("")}"
}

fn Audit.receipt_words(self, entry: Entry) -> Text {
  label = entry.original.label
  if entry.receipt_on is some(day) { return "the receipt returned on day {day}" }
  place = match (@carriers + @depots).filter(node => entry.bearers.has(node))[..] {
    [] => "waiting at {label.to}"
    [only] => "with {only}"
    [first, second] => "with {first} and {second}"
    [first, second, third] => "with {first}, {second} and {third}"
    [first, second, third, fourth] => "with {first}, {second}, {third} and {fourth}"
    [first, second, third, fourth, fifth] => "with {first}, {second}, {third}, {fourth} and {fifth}"
    else => panic("the tests have three carriers and two depots")
  }

  "{label.from} keeps it, as the receipt is {place}"
}

fn runs(bytes: [Int]) -> Text {
  var out = ""
  for at in bytes {
    if not bytes.has(at - 1) {
      out.add(if out.is_empty() { "{at}" } else { ", {at}" })
    } else if not bytes.has(at + 1) {
      out.add("-{at}")
    }
  }

  out
}

expect runs([0, 2, 3, 5, 6, 7]) == "0, 2-3, 5-7"

// The rules that a farm's relay follows.
import ./message { Label, Message, Parcel, Piece }
import ./plan { Holdings, Order, PieceSize, Plan, Stock }
import ./ranges { Ranges, Span }

// A destination's word that it has delivered a message. Only this module can make one.
pub type Receipt {
  pub readonly label: Label,
  pub readonly number: Size,  // how many messages the farm delivered before this one
}

pub spec fn has_receipt(receipts: [Receipt], label: Label) -> Bool {
  any receipt in receipts { receipt.label == label }
}

// A carrier opens a contact at a farm with this.
pub data ReportToFarm {
  holdings: Holdings,               // of the messages from this farm
  receipts_carried: List<Receipt>,  // for the messages from this farm
  numbers_had: Ranges,              // of the receipts that this farm issued
}

// The report that a farm or a depot gives in reply. It leaves out the receipts that the carrier has
// had, so that it doesn't grow with the years.
pub data Answer { holdings: Holdings, receipts: List<Receipt> }

pub type Farm {
  pub readonly name: Text,
  pub readonly outbox: Map<Label, Message> = Map(),
  pub readonly arriving: Map<Label, Parcel> = Map(),
  pub readonly inbox: Map<Label, Message> = Map(),  // in the order of delivery
  resume_at: Map<Label, Size> = Map(),
}
  claim every label, message in @outbox { message.label == label }
  claim every label, parcel in @arriving { parcel.label == label }
  claim every label, message in @inbox { message.label == label }
  // A message is never left waiting once its last byte has come.
  claim every label, parcel in @arriving {
    any at in 0..label.size { not parcel.held.has(at) }
  }
  // It sends only its own messages to others, and delivers only those that are addressed to it.
  claim every label, _ in @outbox { label.from == @name and label.to != @name }
  claim every label, _ in @inbox { label.to == @name }
  claim every method { @name == old @name }
  // A message leaves the outbox only in `take_receipts`.
  claim every method except [take_receipts] {
    every label, _ in old @outbox { @outbox.get(label) == (old @outbox).get(label) }
  }
  // What has been delivered is never lost or replaced.
  claim every method {
    every label, _ in old @inbox { @inbox.get(label) == (old @inbox).get(label) }
  }

pub fn Farm.new(name: Str) -> Farm { Farm { name } }

pub fn Farm.post(edit self, take message: Message) {
  require message.label.from == @name and message.label.to != @name
  require not @outbox.has(message.label)
  claim @outbox.get(old message.label) == old message

  label = copy message.label
  @outbox[label] = message
}

pub fn Farm.take_receipts(edit self, receipts: [Receipt]) {
  // It lets go of the messages that these receipts are for, and keeps all the others.
  claim every label: Label {
    if receipts.any(receipt => receipt.label == label) {
      not @outbox.has(label)
    } else {
      @outbox.get(label) == (old @outbox).get(label)
    }
  }

  claim identical(self, Farm { ..old self, outbox: @outbox, resume_at: @resume_at })

  for receipt in receipts {
    @outbox.swap_remove(receipt.label)
    @resume_at.swap_remove(receipt.label)
  }
}

pub fn Farm.answer(self, numbers_had: Ranges) -> Answer {
  claim every receipt in result.receipts { @inbox.has(receipt.label) }

  // It has just the receipts that she hasn't had, in the order of delivery.
  claim every receipt in result.receipts { @inbox.position(receipt.label) == receipt.number }
  claim are_the_new(result.receipts.map(receipt => receipt.number), @inbox.size, numbers_had)

  claim every label: Label {
    every at: Size { result.holdings.has(label, at) == @has_part(label, at) }
  }

  var receipts = List<Receipt>()
  for number in new_numbers(@inbox.size, numbers_had) {
    receipts.push(Receipt { label: @inbox.key_at(number), number })
  }

  Answer { holdings: Holdings.of(@arriving), receipts }
}

// Its time doesn't depend on how many numbers are left out.
fn new_numbers(count: Size, had: Ranges) -> List<Size> {
  claim are_the_new(result, count, had)

  var numbers = List<Size>()
  if count == 0 { return numbers }

  new = Ranges.of(Span { start: 0, end: count }).without(had)
  for index, span in new.spans {
    invariant are_the_new(numbers, if index == 0 { 0 } else { new.spans[index - 1].end }, had)

    for number in span.start..span.end {
      invariant are_the_new(numbers, number, had)

      numbers.push(number)
    }
  }

  numbers
}

spec fn are_the_new(numbers: [Size], count: Int, had: Ranges) -> Bool {
  every number: Size {
    numbers.has(number) == (number < count and not had.has(number))
  }
    and every j in 0..numbers.size {
      every i in 0..j { numbers[i] < numbers[j] }
    }
}

pub fn Farm.plan(self, reported: Holdings) -> Plan {
  claim identical(result.reported, reported)
  claim every label: Label {
    every at: Size {
      result.will_send(label, at)
        == (@outbox.has(label) and at < label.size and not reported.has(label, at))
    }
  }

  stocks = @outbox.map((label, _) => {
    Stock { label, ranges: label.every_byte(), resume_at: @resume_at.get(label) else 0 }
  })

  Plan.new(stocks, reported)
}

pub fn Farm.send(edit self, edit plan: Plan, order: Order, piece_size: PieceSize) -> Piece {
  require not plan.is_done()
  claim identical(plan.reported, old plan.reported)
  claim plan.reported.has_none_of(result.label, result.span)
  claim (old plan).next_label(order) == result.label
  claim plan.has_the_rest(old plan, result.label, result.span)
  claim @outbox.get(result.label) is some(message) and result.is_from(message.body)
  claim identical(self, Farm { ..old self, resume_at: @resume_at })

  (label, span) = plan.take_next(order, piece_size)

  // The next carrier starts here, so that a substitute takes what nobody has yet. The farm can't
  // know that its last piece arrived, so that one is offered again.
  @resume_at[label] = span.start
  message = @outbox.get(label) else panic("no receipt comes between planning and sending")
  message.piece(span)
}

// Returns a receipt if the message has been delivered, whether by this piece or before it.
pub fn Farm.receive(edit self, piece: Piece) -> Receipt? {
  require piece.label.to == @name
  claim (result is not none) == @inbox.has(piece.label)
  claim if result is some(receipt) { receipt.label == piece.label }

  // A message is delivered only once every byte of it has come.
  claim every label, _ in @inbox { label == piece.label or (old @inbox).has(label) }
  claim if @inbox.has(piece.label) and not (old @inbox).has(piece.label) {
    every at in 0..piece.label.size { piece.span.has(at) or (old self).has_part(piece.label, at) }
  }

  // If the pieces all came from the original, then that's what is delivered.
  claim every body: List<u8> {
    if (old self).has_only_parts_of(piece.label, body) and piece.is_from(body) {
      @has_only_parts_of(piece.label, body)
    }
  }

  // Every other message is left alone.
  claim identical(self, Farm { ..old self, arriving: @arriving, inbox: @inbox })
  claim every label: Label {
    label == piece.label or identical(@arriving.get(label), (old @arriving).get(label))
  }

  // Unless something was damaged, it lacks just what it lacked before, less this piece.
  claim every original: Message {
    if (old self).is_true_to(original) and piece.is_true_to(original) {
      @is_true_to(original) and every at: Size {
        @lacks(original.label, at)
          == ((old self).lacks(original.label, at)
            and not (piece.label == original.label and piece.span.has(at)))
      }
    }
  }

  label = piece.label
  if @inbox.position(label) is some(number) { return Receipt { label, number } }

  edit parcel = @arriving.get_or_insert_by(label, () => Parcel.empty(label))
  parcel.add(piece)
  if not parcel.is_complete() { return none }

  // If the digest is wrong, there's no telling which piece was damaged, so all are asked for again.
  opened = parcel.open()
  @arriving.swap_remove(label)
  @inbox[label] = try opened
  Receipt { label, number: @inbox.size - 1 }
}

pub spec fn Farm.holds(self, label: Label) -> Bool {
  @outbox.has(label) or @arriving.has(label) or @inbox.has(label)
}

pub spec fn Farm.has_part(self, label: Label, at: Int) -> Bool {
  @arriving.get(label) is some(parcel) and parcel.held.has(at)
}

spec fn Farm.has_only_parts_of(self, label: Label, body: [u8]) -> Bool {
  (@arriving.get(label) is not some(parcel) or parcel.is_from(body))
    and (@inbox.get(label) is not some(message) or message.body == body)
}

// Whatever it holds of this message, to send or to deliver, is as it was posted.
pub spec fn Farm.is_true_to(self, original: Message) -> Bool {
  @has_only_parts_of(original.label, original.body)
    and (@outbox.get(original.label) is not some(message) or message.body == original.body)
}

pub spec fn Farm.lacks(self, label: Label, at: Size) -> Bool {
  at < label.size and not @inbox.has(label) and not @has_part(label, at)
}

// The bytes of a message to this farm that it still lacks.
pub fn Farm.gaps(self, label: Label) -> Ranges {
  claim every at: Size {
    result.has(at) == (at < label.size and not @inbox.has(label) and not @has_part(label, at))
  }

  if @inbox.has(label) { return Ranges.empty() }
  if @arriving.get(label) is some(parcel) { parcel.gaps() } else { label.every_byte() }
}

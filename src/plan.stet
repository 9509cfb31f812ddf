// What one node sends to another during one contact, and in what order.
import ./message { Label, Parcel }
import ./ranges { Ranges, Span }

pub type PieceSize = Size where it > 0

// The ranges that a node says it holds, at the start of a contact.
pub data Holdings { by_label: Map<Label, Ranges> = Map() }

pub fn Holdings.of(parcels: Map<Label, Parcel>) -> Holdings { Holdings.of_some(parcels, _ => true) }

pub fn Holdings.of_some(parcels: Map<Label, Parcel>, is_reported: fn(Label) -> Bool) -> Holdings {
  claim every label: Label {
    result.by_label.has(label) == (parcels.has(label) and is_reported(label))
  }

  claim every label, held in result.by_label { parcels.get(label)?.held == held }

  var holdings = Holdings {}
  for label, parcel in parcels {
    if is_reported(label) { holdings.by_label[label] = parcel.held }
  }

  holdings
}

pub spec fn Holdings.has(self, label: Label, at: Int) -> Bool {
  @by_label.get(label) is some(held) and held.has(at)
}

pub spec fn Holdings.has_none_of(self, label: Label, span: Span) -> Bool {
  every at in span.start..span.end { not @has(label, at) }
}

// Part of a message that a node could send. It would start at `resume_at`, and wrap around.
pub data Stock { label: read Label, ranges: Ranges, resume_at: Size = 0 }

// The lowest rank goes first. Its fields are compared in this order.
pub data Rank {
  is_routine: Bool,
  is_unmarked: Bool,
  leaves_gaps: Bool,
  bytes_to_send: Int,
  day: Int,
  name: Text,
}

pub Rank is Ordered

// For comparing the two directions. If gaps counted, the longest message that one side can make
// whole, as a farm always can its own, would go before any part that the other side has to offer.
pub fn Rank.ignoring_gaps(self) -> Rank { Rank { ..self, leaves_gaps: false } }

// A transfer is chosen by its whole rank, or as the oldest. Either way, urgent ones come first.
// Age ignores the express mark, or a stream of express messages could starve an overdue one.
pub type Order = by_rank | by_age

// Sorting a backlog calls this so often that the calls would add 5% to a run.
pub inline fn Rank.is_before(self, other: Rank, order: Order) -> Bool {
  match order {
    :by_rank => self < other
    :by_age => (@is_routine, @day, @name[..]) < (other.is_routine, other.day, other.name[..])
  }
}

// What an order ensures of a message and one that comes after it.
pub spec fn Order.allows(self, first: Label, later: Label) -> Bool {
  if first.priority != later.priority { return first.priority is :urgent }
  match self {
    :by_rank => first.is_express or not later.is_express
    :by_age => first.is_as_old_as(later)
  }
}

// The part of a node's stock that the receiver lacks.
pub data Transfer { label: Label, unsent: Ranges, resume_at: Size, rank: Rank }

pub spec fn Rank.is_of(self, label: Label) -> Bool {
  @is_routine == (label.priority is :routine)
    and @is_unmarked != label.is_express
    and @day == label.day
    and @name == label.name
}

fn transfer_of(stock: Stock, reported: Holdings) -> Transfer {
  claim result.label == stock.label
  claim result.rank.is_of(stock.label)
  claim every at: Size {
    result.unsent.has(at) == (stock.ranges.has(at) and not reported.has(stock.label, at))
  }

  // The receiver can have the message whole if the two of them have every byte between them.
  claim result.rank.leaves_gaps == any at in 0..stock.label.size {
    not stock.ranges.has(at) and not reported.has(stock.label, at)
  }

  label = stock.label
  theirs = reported.by_label.get(label) else Ranges.empty()
  unsent = stock.ranges.without(theirs)
  rank = Rank {
    is_routine: label.priority is :routine,
    is_unmarked: not label.is_express,
    leaves_gaps: not label.every_byte().without(theirs).without(unsent).is_empty(),
    bytes_to_send: unsent.byte_count(),
    day: label.day,
    name: label.name,
  }

  Transfer { label, unsent, resume_at: stock.resume_at, rank }
}

// Positions in a plan's list of transfers, with the next one last. A transfer that was finished by
// way of the other queue stays in this one until it's reached, so that nothing has to search.
type Queue = List<Size>

spec fn is_queue_of(queue: Queue, transfers: [Transfer], order: Order) -> Bool {
  every position in queue { position < transfers.size }
    and every position, transfer in transfers { transfer.unsent.is_empty() or queue.has(position) }
    and every j in 0..queue.size {
      every i in 0..j {
        order.allows(transfers[queue[j]].label, transfers[queue[i]].label)
      }
    }
}

spec fn is_ready(queue: Queue, transfers: [Transfer]) -> Bool {
  queue.last() is not some(next)
    or (transfers.get(next) is some(transfer) and not transfer.unsent.is_empty())
}

fn queue_of(transfers: [Transfer], order: Order) -> Queue {
  proved require every transfer in transfers { transfer.rank.is_of(transfer.label) }
  claim is_queue_of(result, transfers, order)

  var queue: Queue = List.filled_by(transfers.size, position => position)
  queue.sort_with((a, b) => transfers[b].rank.is_before(transfers[a].rank, order))
  queue
}

fn skip_finished(edit queue: Queue, transfers: [Transfer]) {
  proved require every position in queue { position < transfers.size }
  claim is_ready(queue, transfers)
  claim every order: Order {
    if is_queue_of(old queue, transfers, order) { is_queue_of(queue, transfers, order) }
  }

  while queue.last() is some(next) and transfers[next].unsent.is_empty() { _ = queue.pop() }
}

pub type Plan {
  pub readonly reported: Holdings,
  transfers: List<Transfer>,
  by_rank: Queue,
  by_age: Queue,
}
  // Nothing that the receiver reported holding is waiting to be sent.
  claim every transfer in @transfers {
    every at: Size {
      not (transfer.unsent.has(at) and @reported.has(transfer.label, at))
    }
  }
  claim every transfer in @transfers { transfer.rank.is_of(transfer.label) }
  claim every j in 0..@transfers.size {
    every i in 0..j { @transfers[i].label != @transfers[j].label }
  }
  claim is_queue_of(@by_rank, @transfers, :by_rank) and is_ready(@by_rank, @transfers)
  claim is_queue_of(@by_age, @transfers, :by_age) and is_ready(@by_age, @transfers)

pub spec fn Plan.will_send(self, label: Label, at: Int) -> Bool {
  any transfer in @transfers { transfer.label == label and transfer.unsent.has(at) }
}

// The piece and what's left to send make up the earlier plan, and have no byte in common.
pub spec fn Plan.has_the_rest(self, earlier: Plan, sent: Label, span: Span) -> Bool {
  every label: Label {
    every at: Size {
      if label == sent and span.has(at) {
        earlier.will_send(label, at) and not @will_send(label, at)
      } else {
        earlier.will_send(label, at) == @will_send(label, at)
      }
    }
  }
}

pub fn Plan.new(stocks: [Stock], reported: Holdings) -> Plan {
  proved require every j in 0..stocks.size {
    every i in 0..j { stocks[i].label != stocks[j].label }
  }

  claim identical(result.reported, reported)

  // It plans to send all that the sender has and the receiver lacks, and nothing else.
  claim every label: Label {
    every at: Size {
      result.will_send(label, at)
        == (not reported.has(label, at)
          and any stock in stocks { stock.label == label and stock.ranges.has(at) })
    }
  }

  var transfers = stocks.map(stock => transfer_of(stock, reported))
  transfers.retain(transfer => not transfer.unsent.is_empty())
  (by_rank, by_age) = (queue_of(transfers, :by_rank), queue_of(transfers, :by_age))
  Plan { reported, transfers, by_rank, by_age }
}

pub fn Plan.is_done(self) -> Bool {
  claim result == every label: Label {
    every at: Size { not @will_send(label, at) }
  }

  @by_rank.is_empty()
}

fn Plan.next_position(self, order: Order) -> Size? {
  match order {
    :by_rank => @by_rank.last()
    :by_age => @by_age.last()
  }
}

pub spec fn Plan.next_label(self, order: Order) -> Label? {
  opaque
  @transfers.get(try @next_position(order))?.label
}

// Returns none once there's nothing left to send.
pub fn Plan.next_rank(self, order: Order) -> read Rank? {
  claim (result is none) == @is_done()

  // It's the rank of a message that may go before all the others.
  claim if result is some(rank) {
    @next_label(order) is some(next) and rank.is_of(next) and every label: Label {
      every at: Size { not @will_send(label, at) or order.allows(next, label) }
    }
  }

  @transfers[try @next_position(order)].rank
}

// Chooses the next piece, and takes it off the plan.
pub fn Plan.take_next(edit self, order: Order, piece_size: PieceSize) -> (Label, Span) {
  require not @is_done()
  claim identical(@reported, old @reported)
  claim @reported.has_none_of(result.0, result.1)
  claim (old self).next_label(order) == result.0
  claim result.1.size() <= piece_size
  claim @has_the_rest(old self, result.0, result.1)

  position = @next_position(order) else panic("both queues have every unfinished transfer")
  edit transfer = @transfers[position]
  label = transfer.label
  span = next_span(transfer.unsent, transfer.resume_at, piece_size)
  transfer.unsent = transfer.unsent.without(Ranges.of(span))
  transfer.resume_at = span.end
  skip_finished(edit @by_rank, @transfers)
  skip_finished(edit @by_age, @transfers)
  (label, span)
}

// Starts with the first unsent byte at or after `resume_at`, or failing that, the first of all.
fn next_span(unsent: Ranges, resume_at: Size, piece_size: PieceSize) -> Span {
  require not unsent.is_empty()
  claim result.size() <= piece_size
  claim every at in result.start..result.end { unsent.has(at) }

  run = if unsent.spans.first_where(span => span.end > resume_at) is some(span) {
    Span { start: max(span.start, resume_at), end: span.end }
  } else {
    unsent.spans[0]
  }

  Span { start: run.start, end: run.start + min(run.size(), piece_size) }
}

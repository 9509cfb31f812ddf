// What one node sends to another during one contact, and in what order.
import ./message { Label }
import ./ranges { Ranges, Span }

pub type PieceSize = Size where it > 0

// The ranges that a node says it holds, at the start of a contact.
pub data Holdings { by_label: Map<Label, Ranges> = Map() }

pub spec fn Holdings.has(self, label: Label, at: Int) -> Bool {
  @by_label.get(label) is some(held) and held.has(at)
}

pub spec fn Holdings.has_none_of(self, label: Label, span: Span) -> Bool {
  every at in span.start..span.end { not @has(label, at) }
}

// Part of a message that a node could send. It would start at `resume_at`, and wrap around.
pub data Stock { label: Label, ranges: Ranges, resume_at: Size = 0 }

// The lowest rank goes first. Its fields are compared in this order.
pub data Rank { is_routine: Bool, leaves_gaps: Bool, bytes_to_send: Int, day: Int, name: Text }

pub Rank is Ordered

// For comparing the two directions. A farm has every byte of what it sends, so if gaps counted, its
// longest message would go before any part that a carrier has brought.
pub fn Rank.ignoring_gaps(self) -> Rank { Rank { ..self, leaves_gaps: false } }

// The part of a node's stock that the receiver lacks.
pub data Transfer { label: Label, unsent: Ranges, resume_at: Size, rank: Rank }

fn transfer_of(stock: Stock, reported: Holdings) -> Transfer {
  claim result.label == stock.label
  claim result.rank.is_routine == (stock.label.priority is :routine)
  claim every at: Size {
    result.unsent.has(at) == (stock.ranges.has(at) and not reported.has(stock.label, at))
  }

  // The receiver can have the message whole if the two of them have every byte between them.
  claim result.rank.leaves_gaps == any at in 0..stock.label.size {
    not stock.ranges.has(at) and not reported.has(stock.label, at)
  }

  label = stock.label
  theirs = reported.by_label.get(label) else Ranges.empty()
  unsent = stock.ranges.without(theirs)
  rank = Rank {
    is_routine: label.priority is :routine,
    leaves_gaps: not label.every_byte().without(theirs).without(unsent).is_empty(),
    bytes_to_send: unsent.byte_count(),
    day: label.day,
    name: label.name,
  }

  Transfer { label, unsent, resume_at: stock.resume_at, rank }
}

// The next transfer is the last in the queue.
pub type Plan { pub readonly reported: Holdings, pub readonly queue: List<Transfer> }
  claim every transfer in @queue { not transfer.unsent.is_empty() }
  // Nothing that the receiver reported holding is waiting to be sent.
  claim every transfer in @queue {
    every at: Size {
      not (transfer.unsent.has(at) and @reported.has(transfer.label, at))
    }
  }
  // Every urgent transfer comes before every routine one.
  claim every transfer in @queue {
    transfer.rank.is_routine == (transfer.label.priority is :routine)
  }
  claim every j in 0..@queue.size {
    every i in 0..j { @queue[i].rank.is_routine or not @queue[j].rank.is_routine }
  }

pub spec fn Plan.will_send(self, label: Label, at: Int) -> Bool {
  any transfer in @queue { transfer.label == label and transfer.unsent.has(at) }
}

// The piece and what's left to send make up the earlier plan.
pub spec fn Plan.has_the_rest(self, earlier: Plan, sent: Label, span: Span) -> Bool {
  every label: Label {
    every at: Size {
      earlier.will_send(label, at) == (@will_send(label, at) or (label == sent and span.has(at)))
    }
  }
}

pub spec fn Plan.has_urgent(self) -> Bool {
  any transfer in @queue { transfer.label.priority is :urgent }
}

pub fn Plan.new(stocks: [Stock], reported: Holdings) -> Plan {
  claim identical(result.reported, reported)

  // It plans to send all that the sender has and the receiver lacks, and nothing else.
  claim every label: Label {
    every at: Size {
      result.will_send(label, at)
        == (not reported.has(label, at)
          and any stock in stocks { stock.label == label and stock.ranges.has(at) })
    }
  }

  var queue = stocks.map(stock => transfer_of(stock, reported))
  queue.retain(transfer => not transfer.unsent.is_empty())
  queue.sort_with((a, b) => b.rank < a.rank)
  Plan { reported, queue }
}

// Returns none once there's nothing left to send.
pub fn Plan.next_rank(self) -> Rank? {
  claim (result is none) == @queue.is_empty()
  claim @has_urgent() == (result is some(rank) and not rank.is_routine)

  @queue.last()?.rank
}

// Chooses the next piece, and takes it off the plan.
pub fn Plan.take_next(edit self, piece_size: PieceSize) -> (Label, Span) {
  require not @queue.is_empty()
  claim identical(@reported, old @reported)
  claim @reported.has_none_of(result.0, result.1)
  claim if (old self).has_urgent() { result.0.priority is :urgent }
  claim result.1.size() <= piece_size
  claim @has_the_rest(old self, result.0, result.1)

  edit transfer = @queue[@queue.size - 1]
  label = transfer.label
  span = next_span(transfer.unsent, transfer.resume_at, piece_size)
  transfer.unsent = transfer.unsent.without(Ranges.of(span))
  transfer.resume_at = span.end
  if transfer.unsent.is_empty() { _ = @queue.pop() }
  (label, span)
}

// Starts with the first unsent byte at or after `resume_at`, or failing that, the first of all.
fn next_span(unsent: Ranges, resume_at: Size, piece_size: PieceSize) -> Span {
  require not unsent.is_empty()
  claim result.size() <= piece_size
  claim every at in result.start..result.end { unsent.has(at) }

  run = if unsent.spans.first_where(span => span.end > resume_at) is some(span) {
    Span { start: max(span.start, resume_at), end: span.end }
  } else {
    unsent.spans[0]
  }

  Span { start: run.start, end: run.start + min(run.size(), piece_size) }
}

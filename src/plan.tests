import ./message { Priority }
import ./samples { sample }

fn part(start: Size, end: Size) -> Ranges { Ranges.of(Span { start, end }) }

fn whole(label: Label) -> Stock { Stock { label, ranges: label.every_byte() } }

// Lists every piece of the plan, at ten bytes a piece.
fn pieces(stocks: [Stock], reported: [(Label, Ranges)] = []) -> Text {
  var plan = Plan.new(stocks, Holdings { by_label: Map.of_pairs(reported) }), sent = List<Text>()
  while not plan.is_done() {
    (label, span) = plan.take_next(:by_rank, 10)
    sent.push("{label.name} {span}")
  }

  sent.join(", ")
}

test "reported ranges are skipped" {
  label = sample("a", 30).label
  expect pieces([whole(label)], [(label, part(4, 15))]) == "a 0-3, a 15-24, a 25-29"
  expect pieces([whole(label)], [(label, part(0, 30))]) == ""
}

test "a transfer resumes where it's told to, and then wraps around" {
  stock = whole(sample("a", 30).label)
  expect pieces([Stock { ..stock, resume_at: 15 }]) == "a 15-24, a 25-29, a 0-9, a 10-14"
}

test "a long urgent message goes before a short routine one, even if it can't be finished" {
  urgent = Stock { label: sample("b", 99, :urgent).label, ranges: part(0, 20) }
  expect pieces([whole(sample("a", 1).label), urgent]) == "b 0-9, b 10-19, a 0"
}

test "among equals, what can be finished goes first, and then what's nearest to done" {
  (long, short, partial) =
    (sample("long", 99).label, sample("short", 9).label, sample("p", 9).label)
  stocks = [Stock { label: partial, ranges: part(0, 1) }, whole(short), whole(long)]
  expect pieces(stocks, [(long, part(0, 95))]) == "long 95-98, short 0-8, p 0"
}

test "a message can be finished if the receiver has the part that the sender lacks" {
  (rest, scrap) = (sample("rest", 30).label, sample("scrap", 30).label)
  stocks = [Stock { label: scrap, ranges: part(0, 1) }, Stock { label: rest, ranges: part(20, 30) }]
  expect pieces(stocks, [(rest, part(0, 20))]) == "rest 20-29, scrap 0"
  expect pieces(stocks, [(rest, part(0, 19))]) == "scrap 0, rest 20-29"
}

test "a long express message goes before a short unmarked one, even if it can't be finished" {
  priority = each(Priority.all)
  short = sample("a", 1, priority).label
  long = sample("b", 99, priority, is_express: true).label
  expect pieces([whole(short), Stock { label: long, ranges: part(0, 20) }]) == "b 0-9, b 10-19, a 0"
}

test "a routine express message waits for an unmarked urgent one" {
  (marked, urgent) = (sample("a", 1, is_express: true).label, sample("b", 20, :urgent).label)
  expect pieces([whole(marked), whole(urgent)]) == "b 0-9, b 10-19, a 0"
}

test "a tie goes to the older message, and then by name" {
  later = Label { ..sample("a", 5).label, day: 2 }
  stocks = [whole(later), whole(sample("c", 5).label), whole(sample("b", 5).label)]
  expect pieces(stocks) == "b 0-4, c 0-4, a 0-4"
}

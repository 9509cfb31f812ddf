// Plays a scenario in a simulated valley, and puts the outcome into words.
import random
import ./diary
import ./message { Label, Message }
import ./scenario { Content, Scenario }
import ./valley { Delivery, Shortfall, Valley }

pub fn play(scenario: Scenario, with_diary: Bool = false) -> Text {
  Scenario { farms, carriers, depots, rate, .. } = scenario
  var valley = Valley.new(farms.keys(), carriers.keys(), depots.keys(), rate)
  var text_messages = Set<Text>(), out = ""
  for index, event in scenario.events {
    match event {
      :send(envelope, content) => {
        if content is :text(_) { text_messages.add(envelope.name) }
        valley.post(Message.seal(envelope, body_of(content, seed: index)))
      }
      :serve(carrier, served) => valley.serve(carrier, served)
      :pass(pass) => {
        transcript = match pass.kind {
          :farm => valley.pass_farm(pass.day, pass.carrier, pass.stop, pass.window)
          :depot => valley.pass_depot(pass.day, pass.carrier, pass.stop, pass.window)
        }

        if with_diary { out.add(diary.entry(pass, transcript)) }
      }
    }
  }

  out + summary(valley, text_messages)
}

// Filler is random, so that a byte in the wrong place changes the digest.
fn body_of(content: Content, seed: Int) -> List<u8> {
  match content {
    :text(text) => text.bytes
    :filler(size) => {
      var rng = random.new(seed)
      rng.bytes(size)
    }
  }
}

fn summary(valley: Valley, text_messages: Set<Text>) -> Text {
  (deliveries, shortfalls) = (valley.deliveries(), valley.shortfalls())
  var out = "Delivered: {deliveries.size}\n"
  for delivery in deliveries {
    out.add(delivery_lines(delivery, is_text: text_messages.has(delivery.message.label.name)))
  }

  out.add("\nNot delivered: {shortfalls.size}\n")
  for shortfall in shortfalls { out.add(shortfall_lines(shortfall)) }
  out
}

fn heading(label: Label) -> Text {
  size = label.size.with_noun("byte", "bytes")
  route = "{label.from} to {label.to}"
  mark = if label.is_express { " express" } else { "" }
  "  {label.name}: {route}, {label.priority.name}{mark}, {size}, posted on day {label.day}\n"
}

fn delivery_lines(delivery: Delivery, is_text: Bool) -> Text {
  label = delivery.message.label
  receipt = match delivery.receipt {
    :returned(day) => "the receipt returned on day {day}"
    :carried(by) => "{label.from} keeps it, as the receipt is with {in_words(by)}"
    :at_destination => "{label.from} keeps it, as the receipt is waiting at {label.to}"
  }

  var out = heading(label) + "    arrived on day {delivery.day}; {receipt}\n"
  if is_text {
    out.add("    > {safe_to_show(delivery.message.body.utf8_lossy())}\n")
  }

  out
}

// A tab and the three plain direction marks are ordinary text. Unlike an override, an embedding or
// an isolate, a mark only acts as an invisible letter would.
fn safe_to_show(text: Str) -> Text {
  var out = ""
  for c in text.chars {
    is_ordinary = not c.is_unsafe_to_print() or c is '\t' | '\u{200e}' | '\u{200f}' | '\u{61c}'
    out.push_char(if is_ordinary { c } else { '\u{fffd}' })
  }

  out
}

fn in_words(names: [Text]) -> Text {
  last = names.size - 1
  if last == 0 { names[0] } else { "{names[..last].join(", ")} and {names[last]}" }
}

expect in_words(["rosa"]) == "rosa"
expect in_words(["rosa", "ben", "ida"]) == "rosa, ben and ida"

fn shortfall_lines(shortfall: Shortfall) -> Text {
  missing = shortfall.gaps.byte_count().with_noun("byte", "bytes")
  var out = heading(shortfall.label) + "    missing {missing}: {shortfall.gaps}\n"
  for (carrier, ranges) in shortfall.carried { out.add("    {carrier} is carrying {ranges}\n") }
  for (depot, ranges) in shortfall.held { out.add("    {depot} is holding {ranges}\n") }
  out
}

import ./audit { Audit }
import ./contact { Window }
import ./message { Envelope, Priority }

const farms: List<Text> = ["alp", "village"]
const carriers: List<Text> = ["rosa", "ben", "ida"]

// A scenario's text, and the auditor's books for the same events in a valley of their own.
type Rehearsal { text: Text, valley: Valley, books: Audit }

fn Rehearsal.new(rate: Int, depots: [Text] = []) -> Rehearsal {
  var text = "farms {farms.join(" ")}\ncarriers {carriers.join(" ")}\nrate {rate}\n"
  for depot in depots { text.add("depots {depot}\n") }

  Rehearsal {
    text,
    valley: Valley.new(farms, carriers, rate, depots),
    books: Audit.new(carriers, rate, depots),
  }
}

fn Rehearsal.send(edit self, envelope: Envelope, size: Size) {
  Envelope { name, from, to, priority, is_express, .. } = envelope
  mark = if is_express { "express" } else { "" }
  @text.add("send {name} from {from} to {to} {priority.name} {mark} size {size}\n")
  note = Message.seal(envelope, List.filled(size, u8(1)))
  @valley.post(note)
  @books.post(note)
}

fn Rehearsal.serve(edit self, carrier: Str, served: [Text]) {
  @text.add("serves {carrier} {served.join(" ")}\n")
  @valley.serve(carrier, served)
  @books.serve(carrier, served)
}

fn Rehearsal.pass(edit self, day: Int, carrier: Str, stop: Str, window: Window) {
  drop = if window.drop_at is some(at) { " drop {at}s" } else { "" }
  @text.add("round {carrier}\npass {stop} {window.seconds}s{drop}\n")
  transcript = if farms.has(stop) {
    @valley.pass(day, carrier, stop, window)
  } else {
    @valley.pass_depot(day, carrier, stop, window)
  }

  @books.hear(transcript, day, carrier, stop, window)
}

fn Rehearsal.check(self) { expect play(scenario.parse(@text)) == @books.summary() }

test "each day's summary says what the auditor's books say" {
  depots = each(List<Text>(), ["office", "hut"])
  stops = farms + depots
  var rng = random.new(each(0..30)), rehearsal = Rehearsal.new(1 + rng.below(4), depots)
  for day in 1..=12 {
    rehearsal.text.add("day {day}\n")
    if rng.chance(0.4) {
      from = rng.below(2)
      priority = if rng.chance(0.3) { Priority.urgent } else { Priority.routine }
      envelope = Envelope { name: "m{day}", from: farms[from], to: farms[1 - from], priority, day }
      rehearsal.send(Envelope { ..envelope, is_express: rng.chance(0.3) }, 1 + rng.below(30))
    }

    if not depots.is_empty() {
      rehearsal.serve(carriers[rng.below(3)], [farms[rng.below(2)]])
    }

    for _ in 0..2 * stops.size {
      seconds = 1 + rng.below(8)
      window = Window { seconds, drop_at: if rng.chance(0.3) { rng.below(seconds) } else { none } }
      rehearsal.pass(day, carriers[rng.below(3)], stops[rng.below(stops.size)], window)
    }

    rehearsal.check()
  }
}

test "a rate above the usual one is used in full" {
  var rehearsal = Rehearsal.new(250)
  rehearsal.text.add("day 1\n")
  rehearsal.send(Envelope { name: "m", from: "alp", to: "village", priority: :urgent, day: 1 }, 600)
  rehearsal.pass(1, "rosa", "alp", Window { seconds: 4 })
  rehearsal.check()
  expect rehearsal.books.summary().ends_with("    rosa is carrying 0-499\n")
}

fn shown(text: Str) -> Text {
  input = "farms a b\ncarriers c\nrate {text.size}\nday 1\nsend m from a to b urgent text {text}\n"
    + "round c\npass a 9s\npass b 9s\n"
  play(scenario.parse(input)).lines()[3].trim_prefix("    > ")
}

table could_control_a_terminal(code: u32) -> Bool {
  0..=0x8 or 0xa..=0x1f or 0x7f..=0x9f => true  // control characters other than a tab
  0x2028..=0x2029                      => true  // separators of lines and paragraphs
  0x202a..=0x202e                      => true  // embeddings and overrides
  0x2066..=0x2069                      => true  // isolates
  0x10fe80..=0x10feff                  => true  // Stet's stand-ins for bytes that aren't UTF-8
  else                                 => false
}

test "a text is shown as it was written, but for what could control a terminal" {
  first = 0x1000 * each(0..0x110)
  var written = "x", expected = "x"
  for code in u32(first)..u32(first + 0x1000) {
    c = Char.of(code) else continue
    if c is '\n' | '\r' { continue }  // These end the scenario's line.

    written.add("{c}{c} y")
    expected.add(if could_control_a_terminal(code) { "\u{fffd}\u{fffd} y" } else { "{c}{c} y" })
  }

  expect shown(written) == expected
}

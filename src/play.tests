import ./message { Envelope }
import ./radio { Window }
import ./rehearsal { Rehearsal }
import ./samples { sample }

const farms: List<Text> = ["alp", "village"]
const carriers: List<Text> = ["rosa", "ben", "ida"]

fn expect_audited_summary(rehearsal: Rehearsal) {
  expect play(scenario.parse(rehearsal.scenario_text)) == rehearsal.books.summary()
}

test "each day's summary says what the auditor's books say" {
  depots = each(List<Text>(), ["office", "hut"])
  stops = farms + depots
  var rng = random.new(each(0..30))
  var rehearsal = Rehearsal.new(farms, carriers, depots, rate: 1 + rng.below(4))
  for day in 1..=12 {
    rehearsal.start_day(day)
    if rng.chance(0.4) {
      from = rng.below(2)
      envelope = Envelope {
        name: "m{day}",
        from: farms[from],
        to: farms[1 - from],
        priority: if rng.chance(0.3) { :urgent } else { :routine },
        is_express: rng.chance(0.3),
        day,
      }

      rehearsal.post(Message.seal(envelope, List.filled(1 + rng.below(30), u8(1))))
    }

    if not depots.is_empty() {
      rehearsal.serve(carriers[rng.below(3)], [farms[rng.below(2)]])
    }

    for _ in 0..2 * stops.size {
      seconds = 1 + rng.below(8)
      window = Window { seconds, drop_at: if rng.chance(0.3) { rng.below(seconds) } else { none } }

      rehearsal.pass(carriers[rng.below(3)], stops[rng.below(stops.size)], window)
    }

    expect_audited_summary(rehearsal)
  }
}

test "a rate above the usual one is used in full" {
  var rehearsal = Rehearsal.new(farms, carriers, depots: [], rate: 250)
  rehearsal.start_day(1)
  rehearsal.post(sample("m", 600, :urgent))
  rehearsal.pass("rosa", "alp", Window { seconds: 4 })
  expect_audited_summary(rehearsal)
  expect rehearsal.books.summary().ends_with("    rosa is carrying 0-499\n")
}

fn shown(text: Str) -> Text {
  input = "farms a b\ncarriers c\nrate {text.size}\nday 1\nsend m from a to b urgent text {text}\n"
    + "round c\npass a 9s\npass b 9s\n"
  play(scenario.parse(input)).lines()[3].trim_prefix("    > ")
}

table could_control_a_terminal(code: u32) -> Bool {
  0..=0x8 or 0xa..=0x1f or 0x7f..=0x9f => true  // control characters other than a tab
  0x2028..=0x2029                      => true  // separators of lines and paragraphs
  0x202a..=0x202e                      => true  // embeddings and overrides
  0x2066..=0x2069                      => true  // isolates
  0x10fe80..=0x10feff                  => true  // Stet's stand-ins for bytes that aren't UTF-8
  else                                 => false
}

test "a text is shown as it was written, but for what could control a terminal" {
  first = 0x1000 * each(0..0x110)
  var written = "x", expected = "x"
  for code in u32(first)..u32(first + 0x1000) {
    c = Char.of(code) else continue
    if c is '\n' | '\r' { continue }  // These end the scenario's line.

    written.add("{c}{c} y")
    expected.add(if could_control_a_terminal(code) { "\u{fffd}\u{fffd} y" } else { "{c}{c} y" })
  }

  expect shown(written) == expected
}

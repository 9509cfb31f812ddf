const opening = "farms alp village\ncarriers rosa\nday 2\n"

// Returns why the last of these lines is refused, when they follow the opening.
fn reason_for(lines: Str) -> Text {
  _ = parse(opening + lines) catch Mistake(e) {
    expect e.line_number == 3 + lines.lines().size
    return e.reason
  }

  "accepted"
}

test "every kind of line is read" {
  scenario = parse("""
    # A comment
    farms alp
    farms village
    carriers rosa ben
    rate 25

    day 3
      send vet from alp to village urgent text Cow  #4 is calving
      round ben
        pass alp 90s drop 0s
        send map from village to alp routine size 700
        pass village 60s
    """)

  vet = Envelope { name: "vet", from: "alp", to: "village", priority: :urgent, day: 3 }
  map = Envelope { name: "map", from: "village", to: "alp", priority: :routine, day: 3 }
  (cut_off, clear) = (Window { seconds: 90, drop_at: 0 }, Window { seconds: 60 })
  expect scenario.farms.keys() == ["alp", "village"] and scenario.carriers.keys() == ["rosa", "ben"]
  expect scenario.rate == 25
  expect scenario.events == [
    :send(vet, :text("Cow  #4 is calving")),
    :pass(Pass { day: 3, carrier: "ben", stop: "alp", kind: :farm, window: cut_off }),
    :send(map, :filler(700)),
    :pass(Pass { day: 3, carrier: "ben", stop: "village", kind: :farm, window: clear }),
  ]
}

test "a list of served farms may come before the first day, or inside a round" {
  scenario = parse("""
    farms alp village
    carriers rosa ben
    depots office hut
    serves rosa alp village
    rate 25
    day 3
    round rosa
    serves ben alp
    pass hut 90s drop 5s
    """)

  window = Window { seconds: 90, drop_at: 5 }
  expect scenario.depots.keys() == ["office", "hut"]
  expect scenario.events == [
    :serve("rosa", ["alp", "village"]),
    :serve("ben", ["alp"]),
    :pass(Pass { day: 3, carrier: "rosa", stop: "hut", kind: :depot, window }),
  ]
}

test "a byte-order mark, tabs and CR LF are ignored" {
  scenario = parse("\u{feff}farms a\tb\r\nday 1\r\n\tsend m from a to b urgent\ttext\thi \r\n")
  expect scenario.events is [:send(_, :text("hi"))]
}

table LineEnd | text: Str {
  lf          | "\n"
  cr_lf       | "\r\n"
  cr          | "\r"
}

test "any mix of line endings gives the same lines, with the same numbers" (ends: [LineEnd; 6]) {
  lines = ["# A", "farms a b", "day 1", "# B", "send m from a to b urgent text hi", "day 2"]
  var text = ""
  for index, line in lines { text.add(line + ends[index].text) }

  expect parse(text) == parse(lines.join("\n"))
  expect parse(text + "day 2") fails Mistake { line_number: 7, .. }
}

test "mistakes in names are refused" {
  send = "send m from alp to village urgent size 1"
  expect reason_for("farms rosa") == "there's already a farm or a carrier named rosa"
  expect reason_for("carriers a\u{1b}") == "a name can't have control characters"
  expect reason_for("round ben") == "there's no carrier named ben"
  expect reason_for("round rosa\npass rosa 9s") == "there's no farm named rosa"
  expect reason_for(send.replace("village", "town")) == "there's no farm named town"
  expect reason_for(send.replace("village", "alp")) == "a farm can't send a message to itself"
  expect reason_for(send.replace("urgent", "soon")) == "expected urgent or routine, not soon"
  expect reason_for("{send}\n{send}") == "there's already a message named m"
}

fn reason_with_depot(lines: Str) -> Text { reason_for("depots office\n{lines}") }

test "a depot's name is its own, and a name of the wrong kind is refused" {
  for keyword in ["farms", "carriers", "depots"] {
    expect reason_with_depot("{keyword} office") == "there's already a depot named office"
  }

  for name in ["alp", "rosa"] {
    expect reason_for("depots {name}") == "there's already a farm or a carrier named {name}"
  }

  for name in ["office", "rosa", "town"] {
    no_farm = "there's no farm named {name}"
    expect reason_with_depot("send m from alp to {name} urgent size 1") == no_farm
    expect reason_with_depot("send m from {name} to alp urgent size 1") == no_farm
    expect reason_with_depot("serves rosa alp {name}") == no_farm
  }

  for name in ["office", "alp", "ben"] {
    expect reason_with_depot("serves {name} alp") == "there's no carrier named {name}"
    expect reason_with_depot("round {name}") == "there's no carrier named {name}"
  }

  expect reason_with_depot("round rosa\npass rosa 9s") == "there's no farm or depot named rosa"
  expect reason_for("depots a\u{1b}") == "a name can't have control characters"
}

test "a name can't have a direction mark, though a text can" {
  name = "a{each("\u{200e}", "\u{200f}", "\u{61c}")}"
  line = each("farms {name}", "carriers {name}", "send {name} from alp to village urgent size 1")
  expect reason_for(line) == "a name can't have control characters"
}

type Word = Text
  where not it.is_empty() and it.chars.all(c => c != ' ' and not c.is_unsafe_to_print())

test "wherever a name goes, it may have a # anywhere but at its start" (word: Word) {
  (earlier, line) = each(
    ("", "farms NAME"),
    ("", "carriers ben NAME"),
    ("", "depots NAME hut"),
    ("", "send NAME from alp to village urgent text # 4"),
    ("farms NAME", "send m from NAME to alp urgent size 1"),
    ("farms NAME", "send m from alp to NAME urgent size 1"),
    ("farms NAME", "serves rosa alp NAME"),
    ("carriers NAME", "serves NAME alp"),
    ("carriers NAME", "round NAME"),
    ("depots NAME\nround rosa", "pass NAME 9s"),
  )

  setup = earlier.replace("NAME", "a{word}#") + "\n"
  expect reason_for(setup + line.replace("NAME", "a{word}#")) == "accepted"
  expect reason_for(setup + line.replace("NAME", "#{word}"))
    == "a name can't begin with #, and a comment needs a line of its own"
}

test "a remark is refused after any line that has no text" (remark: List<Word>) {
  lines = [
    "farms a b",
    "carriers c",
    "depots d",
    "serves c a",
    "rate 5",
    "day 1",
    "send m from a to b urgent size 1",
    "round c",
    "pass a 9s",
    "pass d 9s drop 1s",
  ]

  line_number = each(1..=lines.size)
  input = "{lines[..line_number].join("\n")} #{each("", " ")}{remark.join(" ")}"
  expect parse(input) fails Mistake(mistake) and mistake.line_number == line_number
}

test "mistakes in numbers are refused" {
  for size in ["0", "-1", "1.5", "99999999999999999999"] {
    expect reason_for("send m from alp to village urgent size {size}")
      == "a size has to be a whole number from 1 to 1,000,000,000, not {size}"
  }

  expect reason_for("round rosa\npass alp 90") == "expected whole seconds, such as 90s, not 90"
  expect reason_for("round rosa\npass alp 9s drop 9s")
    == "the drop has to come before the pass ends"
}

type Few = Int where 1 <= it <= 9
type Load = letters(Few) | bytes(Few) | nearly_all(short_by: Few) | any_size(u64)

// Each letter takes two bytes, and the spaces around a text aren't part of it.
fn Load.words_and_size(self) -> (Text, i128) {
  match self {
    :letters(count) => ("text  {"é".repeat(count)} ", 2 * count)
    :bytes(size) => ("size {size}", size)
    :nearly_all(short_by) => ("size {1_000_000_000 - short_by}", 1_000_000_000 - short_by)
    :any_size(less_one) => ("size {i128(less_one) + 1}", i128(less_one) + 1)
  }
}

test "the first send that passes a billion bytes in all is refused, and no other" (
  loads: List<Load>,
) {
  var lines = List<Text>(), total: i128 = 0
  for index, load in loads {
    (words, size) = load.words_and_size()
    route = if index % 2 == 0 {
      "from alp to village urgent"
    } else {
      "from village to alp routine"
    }

    lines.push("day {3 + index}\nsend m{index} {route} {words}")
    total += size

    reason = reason_for(lines.join("\n"))
    if total > 1_000_000_000 {
      expect reason.contains(" 1,000,000,000") and not reason.contains("2^56")
      return
    }

    expect reason == "accepted"
  }
}

test "one message may have all of the billion bytes, and days and rates aren't sizes" {
  send = "send m from alp to village urgent size"
  expect reason_for("{send} 1000000000") == "accepted"
  expect reason_for("{send} 1000000001").contains("from 1 to 1,000,000,000")
  expect parse("farms alp\nrate 1000000001\nday 1000000001").rate == 1_000_000_001
}

test "lines that are out of place or incomplete are refused" {
  expect reason_for("day 2") == "day 2 can't follow day 2"
  expect reason_for("rate 5") == "the rate has to come before the first day"
  expect reason_for("round rosa\nday 3\npass alp 9s") == "a pass has to be part of that day's round"
  expect reason_for("farms") == "expected farms NAME..."
  expect reason_for("carriers") == "expected carriers NAME..."
  expect reason_for("depots") == "expected depots NAME..."
  expect reason_for("serves rosa") == "expected serves CARRIER FARM..."
  expect reason_for("rate") == "expected rate BYTES"
  expect reason_for("round rosa\npass alp") == "expected pass FARM 90s, or pass FARM 90s drop 30s"
  expect reason_for("round") == "expected round CARRIER"
  expect reason_for("send m from alp to village urgent text").starts_with("expected send NAME")
  expect reason_for("walk")
    == "expected farms, carriers, depots, serves, rate, day, send, round or pass"
  expect parse("carriers rosa\nround rosa") fails Mistake { line_number: 2, .. }
}

test "a scenario needs a farm, though any other mistake is told first" {
  input = each("", "\u{feff}\n", "# farms alp", "carriers c\ndepots d\nday 1\nround c\npass d 9s")
  expect parse(input) fails NoFarms {}
  expect parse("{input}\nwalk") fails Mistake { .. }
  expect parse("{input}\nfarms alp").farms.keys() == ["alp"]
}

test "express is a mark only once, and just after the urgency" {
  (ending, content) = each(("size 5", Content.filler(5)), ("text a  b", Content.text("a  b")))
  var words = List<Text>()
  for _ in 0..each(0..4) { words.push(each("urgent", "routine", "express")) }

  kind = words.join(" ")
  input = "{opening}send m from alp to village {kind} {ending}"
  if kind is "urgent" | "routine" | "urgent express" | "routine express" {
    [:send(envelope, sent)] = parse(input).events else panic("one message was sent")
    expect envelope.priority.name == words[0] and envelope.is_express == (words.size == 2)
    expect sent == content
  } else {
    expect parse(input) fails Mistake { line_number: 4, .. }
  }
}

test "a refusal says where express belongs" {
  send = "send m from alp to village"
  expect reason_for("{send} express size 5") == "expected urgent or routine, not express"
  for rest in [
    "express urgent size 5",
    "urgent size 5 express",
    "urgent express",
    "urgent express text",
  ] {
    expect reason_for("{send} {rest}").contains("urgent|routine [express], and then size")
  }
}

test "express is an ordinary name, and an ordinary word of a text" {
  mark = each("", "express")
  input = "farms express b\nday 1\nsend express from express to b urgent {mark} text express text"
  [:send(envelope, content)] = parse(input).events else panic("one message was sent")
  expect envelope.name == "express" and envelope.from == "express"
  expect envelope.is_express == (mark == "express") and content == :text("express text")
}

// Reads a scenario: the farms, carriers and depots, and each day's messages and rounds. README.md
// has the format.
import ./message { Envelope, MessageSize, Priority }
import ./plan { PieceSize }
import ./radio { Window }

const max_total_bytes = 1_000_000_000  // in all of a scenario's messages

pub type Content = text(Text) | filler(MessageSize)
pub type StopKind = farm | depot
pub data Pass { day: Int, carrier: Text, stop: Text, kind: StopKind, window: Window }
pub type Event = send(Envelope, Content) | pass(Pass) | serve(carrier: Text, farms: List<Text>)

fn Content.size(self) -> Size {
  match self {
    :text(text) => text.size
    :filler(size) => size
  }
}

pub data Scenario {
  farms: Set<Text> = Set(),
  carriers: Set<Text> = Set(),
  depots: Set<Text> = Set(),
  rate: PieceSize = 100,
  events: List<Event> = [],
}

pub data Mistake { line_number: Int, reason: Text }
pub data NoFarms {}
type Refusal { reason: Text }

fn refuse(reason: Str) -> never { fail Refusal { reason } }

type Reader {
  scenario: Scenario = Scenario {},
  messages: Set<Text> = Set(),
  total_bytes: Size = 0,
  day: Int? = none,
  carrier: Text? = none,  // whose round it is
}

pub fn parse(text: Str) -> Scenario {
  claim if succeeds { not result.farms.is_empty() }

  with_line_feeds = text.replace("\r\n", "\n").replace("\r", "\n")
  var reader = Reader {}
  for index, line in with_line_feeds.trim_prefix("\u{feff}").lines() {
    if line.is_blank() or line.trim_start().starts_with("#") { continue }
    reader.read_line(line) catch e { fail Mistake { line_number: index + 1, reason: e.reason } }
  }

  if reader.scenario.farms.is_empty() { fail NoFarms {} }
  reader.scenario
}

fn Reader.read_line(edit self, line: Str) {
  words = line.words().list()
  match words {
    ["farms", _, ..] => for name in words[1..] { @scenario.farms.add(@unused_name(name)) }
    ["carriers", _, ..] => for name in words[1..] { @scenario.carriers.add(@unused_name(name)) }
    ["depots", _, ..] => for name in words[1..] { @scenario.depots.add(@unused_name(name)) }
    ["serves", carrier, _, ..] => @serve(carrier, words[2..])
    ["rate", rate] => {
      if @day is not none { refuse("the rate has to come before the first day") }
      @scenario.rate = positive_number(rate, "the rate")
    }
    ["day", day] => @start_day(positive_number(day, "a day"))
    ["send", name, "from", from, "to", to, priority, next, ..] => {
      is_express = next == "express"
      @send(name, from, to, priority, is_express, content_of(line, words, is_express))
    }
    ["round", carrier] => @start_round(carrier)
    ["pass", stop, time] => @pass(stop, Window { seconds: seconds(time) })
    ["pass", stop, time, "drop", drop_at] => {
      @pass(stop, Window { seconds: seconds(time), drop_at: seconds(drop_at) })
    }
    else => refuse("expected {usage(words[0])}")
  }
}

table usage(keyword: Str) -> Text {
  "farms"    => "farms NAME..."
  "carriers" => "carriers NAME..."
  "depots"   => "depots NAME..."
  "serves"   => "serves CARRIER FARM..."
  "rate"     => "rate BYTES"
  "day"      => "day NUMBER"
  "send"     => "send NAME from FARM to FARM urgent|routine [express], "
    + "and then size BYTES or text WORDS..."
  "round"    => "round CARRIER"
  "pass"     => "pass FARM 90s, or pass FARM 90s drop 30s"
  else       => "farms, carriers, depots, serves, rate, day, send, round or pass"
}

// No two nodes share a name, even if they're of different kinds.
fn Reader.unused_name(self, name: Str) -> Text {
  if @owner_of(name) is some(owner) { refuse("there's already {owner} named {name}") }
  valid_name(name)
}

// What has this name so far, in the words of a refusal.
fn Reader.owner_of(self, name: Str) -> Text? {
  if @scenario.farms.has(name) or @scenario.carriers.has(name) { return "a farm or a carrier" }
  if @scenario.depots.has(name) { return "a depot" }
  none
}

fn Reader.known_farm(self, name: Str) -> Text {
  if not @scenario.farms.has(name) { refuse_unknown("farm", name) }
  name
}

fn Reader.known_carrier(self, name: Str) -> Text {
  if not @scenario.carriers.has(name) { refuse_unknown("carrier", name) }
  name
}

fn Reader.kind_of(self, stop: Str) -> StopKind {
  if @scenario.farms.has(stop) { return :farm }
  if @scenario.depots.has(stop) { return :depot }
  kinds = if @scenario.depots.is_empty() { "farm" } else { "farm or depot" }
  refuse_unknown(kinds, stop)
}

fn Reader.today(self) -> Int { @day else refuse("a day has to come first, such as day 1") }

fn Reader.start_day(edit self, day: Int) {
  if @day is some(last) and day <= last { refuse("day {day} can't follow day {last}") }
  @day = day
  @carrier = none
}

fn Reader.send(
  edit self,
  name: Str,
  from: Str,
  to: Str,
  priority: Str,
  is_express: Bool,
  take content: Content,
) {
  envelope = Envelope {
    name: valid_name(name),
    from: @known_farm(from),
    to: @known_farm(to),
    priority: Priority.from_name(priority)
      else refuse("expected urgent or routine, not {priority}"),
    is_express,
    day: @today(),
  }

  if from == to { refuse("a farm can't send a message to itself") }
  if not @messages.add(name) { refuse("there's already a message named {name}") }
  if content.size() > max_total_bytes - @total_bytes {
    refuse(
      "a scenario's messages can't have more than {max_total_bytes.with_commas()} bytes in all"
    )
  }

  @total_bytes += content.size()
  @scenario.events.push(:send(envelope, content))
}

fn Reader.serve(edit self, carrier: Str, farms: [Str]) {
  @scenario.events.push(:serve(@known_carrier(carrier), farms.map(name => @known_farm(name))))
}

fn Reader.start_round(edit self, carrier: Str) {
  _ = @today()
  @carrier = @known_carrier(carrier)
}

fn Reader.pass(edit self, stop: Str, window: Window) {
  carrier = @carrier else refuse("a pass has to be part of that day's round")
  if window.drop_at is some(drop_at) and drop_at >= window.seconds {
    refuse("the drop has to come before the pass ends")
  }

  @scenario.events.push(:pass(Pass { day: @today(), carrier, stop, kind: @kind_of(stop), window }))
}

fn check_no_remark(name: Str) {
  if name.starts_with("#") {
    refuse("a name can't begin with #, and a comment needs a line of its own")
  }
}

fn refuse_unknown(kind: Str, name: Str) -> never {
  check_no_remark(name)
  refuse("there's no {kind} named {name}")
}

fn valid_name(name: Str) -> Text {
  check_no_remark(name)
  if name.chars.any(c => c.is_unsafe_to_print()) { refuse("a name can't have control characters") }
  name
}

type Positive = Size where it > 0

fn number(word: Str) -> Size? { Size.of(try word.parse_digits(10)) }

fn positive_number(word: Str, what: Str) -> Positive {
  if number(word) is some(n) and n > 0 { return n }
  refuse("{what} has to be a whole number from 1 to 2^56, not {word}")
}

const words_before_mark = "send NAME from FARM to FARM PRIORITY".words().count()

// Reads the size or the text that ends a `send`, after the express mark if there is one.
fn content_of(line: Str, words: [Str], is_express: Bool) -> Content {
  start = if is_express { words_before_mark + 1 } else { words_before_mark }
  match words[start..] {
    ["size", size] => :filler(filler_size(size))
    ["text", _, ..] => :text(after_words(line, words[..start + 1]))
    else => refuse("expected {usage("send")}")
  }
}

fn filler_size(word: Str) -> MessageSize {
  if number(word) is some(n) and 1 <= n <= max_total_bytes { return n }
  refuse("a size has to be a whole number from 1 to {max_total_bytes.with_commas()}, not {word}")
}

fn seconds(word: Str) -> Size {
  if word.strip_suffix("s") is some(digits) and number(digits) is some(n) { return n }
  refuse("expected whole seconds, such as 90s, not {word}")
}

// Returns what follows the line's first words, with the spacing inside it as it was.
fn after_words(line: Str, first_words: [Str]) -> Text {
  var rest = line.trim()
  for word in first_words { rest = rest.trim_prefix(word).trim_start() }
  rest
}

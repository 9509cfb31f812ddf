// Makes up a scenario, as the text that a person would write, so that it can be read and edited.
import cli
import random

const max_size = 5_000_000  // Recipe's message repeats this, since it can't name a constant.

type FarmCount = Int where 2 <= it
type Percent = Int where 0 <= it <= 100

pub data Recipe {
  seed: Int = 1,         // the same seed gives the same scenario
  farms: FarmCount = 5,  // how many farms are on the round
  days: Size = 7,        // how many days to make up
  messages: Size = 2,    // how many messages are posted each day
  drops: Percent = 25,   // the percentage of connections that drop
}
  where i128(days + 1) * (i128(farms) + messages) <= max_size,
    "(days + 1) * (farms + messages) can't be over 5,000,000"

pub Recipe is cli.Cli

// A count that's too large for its type is refused before Recipe's limit is tested, and in other
// words. This turns that error into the limit's own, and leaves any other as it is.
pub fn with_limit_explained(e: cli.Error, args: [Setting]) -> cli.Error {
  if refused_count(e, args) is some(count) and is_over_limit(count) { limit_error() } else { e }
}

// What was typed for a count, if that's what the error is about.
fn refused_count(e: cli.Error, args: [Setting]) -> Text? {
  if e.reason is not :invalid | :bad_number { return none }
  if e.name.unquoted() is not "--farms" | "--days" | "--messages" { return none }

  // The error has only the argument's position. That's the value alone, or else all of --days=N.
  args[try e.position].trim_prefix("{e.name}=")
}

fn is_over_limit(count: Str) -> Bool {
  // A number may have a plus sign. A negative one, or one with a letter, is a different mistake.
  digits = count.trim_prefix("+")
  if digits.is_empty() or not digits.bytes.all(byte => byte.is_digit()) { return false }

  number = digits.to_int() else return true  // It's too long even for an Int.
  number > max_size
}

// The limit's sentence can only be written in Recipe's `where`, so this gets it by breaking that.
fn limit_error() -> cli.Error {
  _ = cli.parse<Recipe>("postround", ["--days", "{max_size + 1}"]) catch e { return e }
  panic("that many days are over the limit")
}

pub fn scenario_text(recipe: Recipe) -> Text {
  var rng = random.new(recipe.seed)
  farms = List.filled_by(recipe.farms, index => "farm{index + 1}")
  var out = "farms {farms.join(" ")}\ncarriers rosa ben ida\n"
  for day in 1..=recipe.days {
    out.add("\nday {day}\n")
    for number in 1..=recipe.messages { out.add(send_line(edit rng, "m{day}.{number}", farms)) }

    // Rosa has the round on two days in three, and one of her substitutes on the third.
    carrier = match rng.below(6) {
      0 => "ben"
      1 => "ida"
      else => "rosa"
    }

    out.add("  round {carrier}\n")
    for farm in farms { out.add(pass_line(edit rng, farm, recipe.drops)) }
  }

  out
}

fn send_line(edit rng: random.Rng, name: Str, farms: [Text]) -> Text {
  from = rng.below(farms.size)
  to = (from + 1 + rng.below(farms.size - 1)) % farms.size
  kind = if rng.below(4) == 0 {
    "urgent size {rng.between(20, 2000)}"
  } else {
    "routine size {rng.between(500, 20_000)}"
  }

  "  send {name} from {farms[from]} to {farms[to]} {kind}\n"
}

// The carrier passes each farm for a minute or two.
fn pass_line(edit rng: random.Rng, farm: Str, drops: Percent) -> Text {
  seconds = rng.between(60, 120)
  drop = if rng.below(100) < drops { " drop {rng.below(seconds)}s" } else { "" }
  "    pass {farm} {seconds}s{drop}\n"
}

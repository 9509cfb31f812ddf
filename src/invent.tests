import ./play
import ./scenario

type Few = Int where 0 <= it <= 4

test "an invented scenario can be played, and accounts for every message" (
  seed: Int,
  more_farms: Few,
  days: Few,
  messages: Few,
  drops: Percent,
) {
  recipe = Recipe { seed, farms: 2 + more_farms, days, messages, drops }
  parsed = scenario.parse(scenario_text(recipe))
  expect parsed.events.count(event => event is :pass(_)) == days * recipe.farms
  expect play.play(parsed).count("posted on day") == days * messages
}

test "the seed decides the scenario" {
  expect scenario_text(Recipe { seed: 7 }) == scenario_text(Recipe { seed: 7 })
  expect scenario_text(Recipe { seed: 7 }) != scenario_text(Recipe { seed: 8 })
}

test "no connection drops at 0 percent, and every one at 100" {
  expect scenario_text(Recipe { drops: 0 }).count(" drop ") == 0
  expect scenario_text(Recipe { farms: 5, days: 7, drops: 100 }).count(" drop ") == 35
}

type Days = Int where 0 <= it < 2_500_000

// This only reads the options, so it's quick even at the limit.
test "a recipe is accepted up to its limit, and no further" (days: Days, split: Size) {
  most = 5_000_000 / (days + 1)
  messages = split % (most - 1)
  farms = most - messages
  expect read_recipe(days, farms, messages) == Recipe { days, farms, messages }
  expect read_recipe(days, farms + 1, messages) fails cli.Error { .. }
  expect read_recipe(days, farms, messages + 1) fails cli.Error { .. }
  expect read_recipe(5_000_000 / most, farms, messages) fails cli.Error { .. }
}

fn read_recipe(days: Int, farms: Int, messages: Int) -> Recipe {
  options = "--days {days} --farms {farms} --messages {messages}"
  cli.parse<Recipe>("invent", options.words().list())
}

// Scenarios and files that `run` refuses. src/scenario.tests tries each reason in more ways.
import server/scenarios { CommandResult, run_command }
import /src/main { expect_refusal, expect_result, with_tool }

with scenarios

test "a mistake exits with 1, and is told with its line" {
  expect_refusal("day 1\n\nround x", "line 3: there's no carrier named x")
}

test "a mistake in the last line leaves no diary of the passes before it" {
  input = "farms alp mill\ncarriers rosa\nday 1\nround rosa\n"
    + "pass alp 60s drop 59s\npass mill 60s drop 60s\n"
  stderr = "postround: line 6: the drop has to come before the pass ends\n"
  expect_result("run - --diary", input, CommandResult { exit_code: 1, stderr })
}

test "a missing file exits with 2, and one that isn't UTF-8 with 1" {
  missing = each("x", "missing.txt")
  with_tool(() => {
    expect run_command("run {missing}") == CommandResult {
      exit_code: 2,
      stderr: "postround: \"{missing}\": no such file or folder\n",
    }

    scenarios.write_file("binary", [u8(255)])
    expect run_command("run binary")
      == CommandResult { exit_code: 1, stderr: "postround: the scenario isn't UTF-8\n" }
  })
}

test "an empty scenario is refused" { expect_refusal("", "the scenario names no farms") }

test "a remark after # isn't taken for names" {
  remark = "# The upper valley\nfarms alp mill # larch is shut\ncarriers rosa\nday 1\n"
    + "send vet from alp to larch urgent size 10\n"
  numbered = "farms alp mill\ncarriers rosa\nday 1\nsend #12 from alp to mill urgent size 10\n"
  reason = "a name can't begin with #, and a comment needs a line of its own"
  expect_refusal(remark, "line 2: {reason}")
  expect_refusal(numbered, "line 4: {reason}")
}

test "a carrier can't have a depot's name" {
  input = "farms alp mill\ndepots office\ncarriers rosa office\n"
  expect_refusal(input, "line 3: there's already a depot named office")
}

test "a depot can't be sent a message, or be served" {
  opening = "farms alp larch mill\ncarriers rosa ida ben\ndepots office\n"
    + "serves rosa alp larch\nserves ida mill\n"
  send = "day 1\nsend vet from alp to office urgent size 10\n"
  expect_refusal(opening + send, "line 7: there's no farm named office")
  expect_refusal(opening + "serves ben alp office\n", "line 6: there's no farm named office")
}

test "express in place of the urgency, or twice, is refused with its line" {
  input = """
    farms alp village
    carriers rosa
    day 1
    send map from alp to village routine express size 700
    send claim from alp to village {each("express", "routine express express")} size 500
    """
  with_tool(() => {
    refused = run_command("run -", input: input)
    expect refused.exit_code == 1 and refused.stdout == "" and refused.stderr.contains("line 5")
  })
}

test "a mistyped size is refused like any other mistake" {
  input = "farms alp larch village\ncarriers rosa ben\nday 1\n"
    + "send film from alp to village routine size 1000000000000\n"
  reason = "a size has to be a whole number from 1 to 1,000,000,000, not 1000000000000"
  expect_refusal(input, "line 4: {reason}")
}

test "a text counts toward the limit, and nothing is played once it's passed" {
  input = """
    farms alp larch village
    carriers rosa ben
    day 1
    send film from alp to village routine size 999999998
    send ok from alp to larch urgent text ok
    day 2
    send more from larch to alp urgent text x
    """
  reason = "a scenario's messages can't have more than 1,000,000,000 bytes in all"
  expect_refusal(input, "line 7: {reason}")
}

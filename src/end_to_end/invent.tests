// The `invent` command, its options and its limit.
import server/scenarios { CommandResult, run_command }
import /src/main { with_tool }

with scenarios

const too_much_to_invent = CommandResult {
  exit_code: 2,
  stderr: "postround: (days + 1) * (farms + messages) can't be over 5,000,000 (see --help)\n",
}

test "a seed always gives the same scenario" {
  command = "invent --seed 7 --farms 3 --days 2 --messages 1 --drops 50"
  expected = """
    farms farm1 farm2 farm3
    carriers rosa ben ida

    day 1
      send m1.1 from farm3 to farm1 routine size 19632
      round rosa
        pass farm1 113s drop 11s
        pass farm2 84s drop 45s
        pass farm3 104s

    day 2
      send m2.1 from farm3 to farm1 routine size 5505
      round rosa
        pass farm1 69s drop 11s
        pass farm2 99s
        pass farm3 77s

    """
  with_tool(() => expect run_command(command) == CommandResult { stdout: expected })
}

test "run plays what invent prints, and invent needs two farms" {
  with_tool(() => {
    invented = run_command("invent --seed 3 --farms 4 --days 2 --messages 3 --drops 50").stdout
    expect run_command("run -", input: invented).stdout.count("posted on day") == 6
    expect run_command("invent --farms 1").exit_code == 2
  })
}

test "a huge invent is refused" {
  with_tool(() => {
    expect run_command("invent --farms 1000000000000 --days 1000000000000") == too_much_to_invent
    expect run_command("invent --messages=+999999999999999999999999999999") == too_much_to_invent
  })
}

// The longer numbers don't fit in a Size, an Int or an i128.
test "invent gives its limit, however far over it a count is" {
  option = "--{each("farms", "days", "messages")}{each(" ", "=", " +", " 00")}"
  with_tool(() => {
    for digits in [6000, 40, 20, 19, 18, 17, 16, 12, 7] {
      expect run_command("invent --seed 2 {option}{"9".repeat(digits)}") == too_much_to_invent
    }
  })
}

test "other wrong options aren't put down to invent's limit" {
  long = "9".repeat(30)
  option = each("--seed {long}", "--drops {long}", "--days -{long}", "--days {long}x", "--farms 1")
  with_tool(() => {
    refusal = run_command("invent {option}")
    expect refusal.exit_code == 2 and refusal.stdout == ""
    expect refusal.stderr.starts_with("postround: {option.cut(' ').0} ")
    expect run_command("run - --days={long}").stderr.contains("unknown option --days")
  })
}

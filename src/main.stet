// The postround command. This is the only module that reads or prints.
import cli
import io
import system
import ./invent
import ./play
import ./scenario

// Simulates farm relays that pass messages by way of the post round.
data Options { command: Command }

type Command =
  | run(file: cli.FileOrDash, Run)  // play a scenario, and list the deliveries and the gaps
  | invent(invent.Recipe)           // print a random scenario

data Run {
  diary: Bool,  // first list what was sent in each contact
}

Options is cli.Cli { command as "COMMAND" }
Run is cli.Cli

fn run(file: cli.FileOrDash, options: Run) -> u8 {
  input = io.reader_or_stdin(file.path()).read_all() catch e { return report_error(2, "{e}") }
  text = input.utf8() else return report_error(1, "the scenario isn't UTF-8")
  parsed = scenario.parse(text) catch e {
    return match e {
      scenario.Mistake(mistake) => report_error(1, "line {mistake.line_number}: {mistake.reason}")
      scenario.NoFarms(_) => report_error(1, "the scenario names no farms")
    }
  }

  print(play.play(parsed, with_diary: options.diary))
}

fn print(output: Str) -> u8 {
  io.with_stdout(add => add(output)) catch e {
    return report_error(3, "the output is incomplete: {e}")
  }

  0
}

fn report_error(exit_code: u8, message: Str) -> u8 {
  io.report(exit_code, "postround: {system.unquoted_line(message)}")
}

fn main() -> u8 {
  options = cli.read<Options>("postround") catch e {
    return cli.report(invent.with_limit_explained(e, Env.args()))
  }

  match options.command {
    :run(file, run_options) => run(file, run_options)
    :invent(recipe) => print(invent.scenario_text(recipe))
  }
}

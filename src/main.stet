// The command: reads the files, and prints the plan. Only this module touches the outside world.
import cli
import io
import system
import ./group_file { Mistake }
import ./report
import ./tally { Tally }
import ./week

// Plans a week of carpools, and prints each person's trips and a running tally of rides.
data Options {
  group: cli.File,  // the travel times, and each person's home, hours and car
}

Options is cli.Cli { group as "GROUP" }

// Each case holds the message for the user.
type Failure = bad_input(Text) | lost_output(Text)

// Reads and parses a file, and names it in any failure.
fn load<T: Owned>(file: cli.File, parse: fn(Str) -> T fails Mistake) -> T {
  text = io.read_text(file.path()) catch e { fail Failure.bad_input(e.unquoted()) }
  parse(text) catch mistake {
    place = if mistake.line is some(line) { "{file}:{line}" } else { "{file}" }
    fail Failure.bad_input("{place}: {mistake.message}")
  }
}

fn run(options: Options) {
  group = load(options.group, text => group_file.read_group(text))
  plan = week.plan_week(group, Tally(group))
  io.with_stdout(add => add(report.report(group, plan))) catch e {
    fail Failure.lost_output("the output is incomplete: {e.text()}")
  }
}

fn report_error(exit_code: u8, message: Str) -> u8 {
  io.report(exit_code, "carpool: {system.unquoted_line(message)}")
}

fn main() -> u8 {
  options = cli.read<Options>("carpool") catch e { return cli.report(e) }
  run(options) catch failure {
    return match failure {
      :bad_input(message) => report_error(2, message)
      :lost_output(message) => report_error(3, message)
    }
  }

  0
}

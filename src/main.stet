// The command: reads the files, prints the plan and saves the tally. No other module uses files.
import cli
import io
import system
import ./breaks
import ./group_file
import ./mistake { Mistake }
import ./report
import ./tally { Tally }
import ./tally_file
import ./week

// Plans a week of carpools, and prints each person's trips and a running tally of rides.
data Options {
  group: cli.File,        // the travel times, and each person's home, hours and car
  tally: cli.File?,       // start from the rides in this CSV file, and not from zero
  save_tally: cli.File?,  // save the tally at the end of the week, for the next week's --tally
}

Options is cli.Cli { group as "GROUP" }

// Each case holds the message for the user.
type Failure = bad_input(Text) | lost_output(Text)

// Reads and parses a file, and names it in any failure.
fn load<T: Owned>(file: cli.File, parse: fn(Str) -> T fails Mistake) -> T {
  text = io.read_text(file.path()) catch e { fail Failure.bad_input(e.unquoted()) }
  parse(text) catch mistake {
    place = if mistake.line is some(line) { "{file}:{line}" } else { "{file}" }
    fail Failure.bad_input("{place}: {mistake.message}")
  }
}

// Saving over --tally would count the week twice if it were planned again after a change of hours.
fn check_output(options: Options) {
  output = options.save_tally else return
  for input in [some(options.group), options.tally] {
    file = input else continue
    is_input = io.is_same_file(file.path(), output.path()) catch e {
      fail Failure.bad_input(e.unquoted())
    }

    if is_input {
      fail Failure.bad_input("{output} is an input, so save the tally under a new name")
    }
  }
}

fn run(options: Options) {
  claim before report.report(group, plan) {
    plan.keeps_every_rule(group)
      and every person in 0..group.people.size { plan.leaves_time_to_get_home(group, person) }
  }

  // A week that's refused adds nothing to the saved tally.
  claim before io.save(_, _, _) { breaks.find_clash returned none }

  check_output(options)
  group = load(options.group, text => group_file.read_group(text))
  opening = match options.tally {
    some(file) => load(file, text => tally_file.read_tally(group, text))
    none => Tally(group)
  }

  if breaks.find_clash(group) is some(clash) {
    days = "{clash.first.title} and {clash.second.title}"
    name = group.people[clash.person].name
    fail Failure.bad_input("{options.group}: {name} has no time to get home between {days}")
  }

  plan = week.plan_week(group, opening)

  // This comes first, so that a reader who stops early, as `head` does, can't prevent it.
  if options.save_tally is some(file) {
    io.save(file.path(), tally_file.tally_text(plan.closing)) catch e {
      fail Failure.lost_output("the tally wasn't saved: {e.unquoted()}")
    }
  }

  io.with_stdout(add => add(report.report(group, plan))) catch e {
    fail Failure.lost_output("the output is incomplete: {e.text()}")
  }
}

fn report_error(exit_code: u8, message: Str) -> u8 {
  io.report(exit_code, "carpool: {system.unquoted_line(message)}")
}

fn main() -> u8 {
  options = cli.read<Options>("carpool") catch e { return cli.report(e) }
  run(options) catch failure {
    return match failure {
      :bad_input(message) => report_error(2, message)
      :lost_output(message) => report_error(3, message)
    }
  }

  0
}

// These tests run the real main on a simulated machine. This file has those of the command itself,
// and command/ has the rest, in a file for each subject.
import server/scenarios { CommandResult, read_file, run_command, write_file }
import ./command/printout { refusal }

// Runs a test's commands on a machine that has this text in the file `group`.
pub fn with_group(text: Str, scene: fn()) {
  scenarios.run(main, autostart: false, files: [("group", text)], scene)
}

test "bad input is refused with its file and line" with scenarios {
  with_group("person Ann\nhome Elm", () => {
    expect run_command("group") == refusal("group:2: no travel times lead from Elm to work")
    expect run_command("missing") == refusal("missing: no such file or folder")
    write_file("empty", "")
    expect run_command("empty") == refusal("empty: there's no `person` line")
    write_file("double", "person Ann\nhome work\nhours mon 22:00-6:00\nhours tue 5:00-9:00")
    expect run_command("double")
      == refusal("double: Ann has no time to get home between Mon and Tue")
    expect run_command("").exit_code == 2
  })
}

const readme: Str = embed "../README.md"
const neighbors: Str = embed "../examples/neighbors.txt"

// Whether README.md has all of this text as one indented block.
fn is_shown(text: Str) -> Bool {
  block = text.lines().map(line => if line.is_empty() { "" } else { "    {line}" }).join("\n")
  readme.contains("\n\n{block}\n\n")
}

test "the two weeks in README.md run as shown" with scenarios {
  expect is_shown(neighbors)
  with_group(neighbors, () => {
    expect is_shown(run_command("group --save-tally week1.csv").stdout)
    expect read_file("week1.csv") is some(saved) and is_shown(saved)

    second = run_command("group --tally week1.csv --save-tally week2.csv").stdout
    expect second.split_text("\n\n").last() is some(totals) and is_shown(totals)
  })
}

const example_group: Str = embed "../examples/group.txt"
const example_tally: Str = embed "../examples/tally.csv"
const example_plan: Str = embed "../examples/plan.txt"

test "the larger example prints examples/plan.txt" with scenarios {
  with_group(example_group, () => {
    write_file("tally", example_tally)
    expect run_command("group --tally tally") == CommandResult { stdout: example_plan }
  })
}

// The CSV file that carries a tally from one week to the next.
import csv
import unicode
import ./group { Group }
import ./group_file { Mistake, is_printable }
import ./tally { Row, Tally }

// Far more than anyone can give, and small enough that no total overflows.
type Rides = Int where 0 <= it <= 1_000_000_000

data Record { name: Text, given: Rides, taken: Rides }

Record is csv.Csv { is_saved = true }

pub fn read_tally(group: Group, text: Str) -> Tally {
  claim if succeeds { result.rows.size >= group.people.size }

  options = csv.RecordOptions { trim_cells: true, unescape_formulas: true }
  records = csv.decode<Record>(text, ',', options) catch e {
    fail Mistake { line: none, message: "{e}" }
  }

  var history = List<Row>(), seen = Set<Text>()
  for record in records {
    name = unicode.words(record.name).join(" ")
    if not is_printable(name) {
      fail Mistake { line: none, message: "a name is blank, or has a control character" }
    }

    if not seen.add(unicode.name_key(name)) {
      fail Mistake { line: none, message: "{name} has more than one row" }
    }

    history.push(Row { name, given: record.given, taken: record.taken })
  }

  Tally.resume(group, history) catch totals {
    fail Mistake {
      line: none,
      message: "rides given add up to {totals.given}, but rides taken to {totals.taken}",
    }
  }
}

pub fn tally_text(counts: Tally) -> Text {
  var writer = csv.Writer.for_people(',', [:words], line_ending: :lf)
  writer.write_header<Record>()
  for row in counts.rows { writer.write_row([row.name, "{row.given}", "{row.taken}"]) }
  writer.take_text()
}

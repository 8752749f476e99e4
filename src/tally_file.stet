// The CSV file that carries a tally from one week to the next.
import csv
import ./group { Group }
import ./mistake { Mistake }
import ./spelling { heading_key, is_printable, name_key, single_spaced }
import ./tally { Row, Tally }

// Far more than anyone can give, and small enough that no total overflows.
type Rides = Int where 0 <= it <= 1_000_000_000

data Record { name: Text, given: Rides, taken: Rides, bought: Rides = 0, sold: Rides = 0 }

Record is csv.Csv { is_saved = true }

type BadHeader = repeated(name: Text) | unread_trades(heading: Text)

BadHeader is Shown {
  fn text(self) -> Text {
    match self {
      :repeated(name) => "more than one column is named `{name}`"
      :unread_trades(heading) => "there's a column `{heading}`, but none named `bought` or `sold`"
    }
  }
}

pub fn read_tally(group: Group, text: Str) -> Tally {
  claim if succeeds { result.rows.size >= group.people.size }

  records = read_records(text) catch e { fail Mistake { line: none, message: "{e}" } }

  members = Set.of(group.people.map(person => name_key(person.name)))
  var history = List<Row>(), seen = Set<Text>()
  for record in records {
    name = read_name(members, record.name)
    if not is_printable(name) {
      fail Mistake { line: none, message: "a name is blank, or has a control character" }
    }

    if not seen.add(name_key(name)) {
      fail Mistake { line: none, message: "{name} has more than one row" }
    }

    Record { given, taken, bought, sold, .. } = record
    history.push(Row { name, given, taken, bought, sold })
  }

  Tally.resume(group, history) catch totals {
    message = match totals {
      :rides(given, taken) => "rides given add up to {given}, but rides taken to {taken}"
      :trades(bought, sold) => "rides bought add up to {bought}, but rides sold to {sold}"
    }

    fail Mistake { line: none, message }
  }
}

// A name such as True is saved with a ' before it, for spreadsheets. An invisible character can
// stop `csv.decode` from taking that off again, so it's tried here too. `members` has name keys.
fn read_name(members: Set<Text>, cell: Str) -> Text {
  if cell.char_list().any(spelling.is_invisible) and not members.has(name_key(cell)) {
    unescaped = csv.unescape_formula(spelling.plain_name(cell))
    if members.has(name_key(unescaped)) { return unescaped }
  }

  single_spaced(cell)
}

// This rewrites the header, since `csv.Reader.rename_columns` can't be used with `csv.decode`, and
// only that skips a spreadsheet's blank rows and checks the header of a file with no rows.
fn read_records(text: Str) -> List<Record> {
  options = csv.RecordOptions { trim_cells: true, unescape_formulas: true }
  var header = csv.reader(text, ',')
  if not header.next() { return csv.decode<Record>(text, ',', options) }

  check_trade_columns(header.row)
  check_repeated_columns(header.row)
  changes = respell_headings(header.row, header.row_number)
  if changes.is_empty() { return csv.decode<Record>(text, ',', options) }

  rewritten = csv.with_changes(text, csv.Writer.for_programs(','), changes)
  csv.decode<Record>(rewritten, ',', options)
}

// A missing column means zeros, so ignoring one such as `Bought/sold` would charge its rides again.
// If just one of the two is missing, the totals show it.
fn check_trade_columns(headings: [Text]) {
  words = ["bought", "sold"]
  if headings.any(heading => words.has(heading_key(heading))) { return }

  for heading in headings {
    key = heading_key(heading)
    if words.any(word => key.contains(word)) { fail BadHeader.unread_trades(heading) }
  }
}

fn check_repeated_columns(headings: [Text]) {
  columns = csv.column_names<Record>()
  var seen = Set<Text>()
  for heading in headings {
    name = heading_key(heading)
    if columns.has(name) and not seen.add(name) { fail BadHeader.repeated(name) }
  }
}

// Spells the headings of Record's columns as it does. Any other heading is blanked if it's a
// repeat, so that `note,note` is ignored just as `note,Note` is.
fn respell_headings(headings: [Text], row_number: Int) -> List<csv.Change> {
  columns = csv.column_names<Record>()
  var seen = Set<Text>(), changes = List<csv.Change>()
  for at, heading in headings {
    name = heading_key(heading)
    if columns.has(name) {
      if name != heading { changes.push(:set(row_number, at, name)) }
    } else if not seen.add(name) and not heading.is_empty() {
      changes.push(:set(row_number, at, ""))
    }
  }

  changes
}

// Leaves out the last two columns until someone has bought or sold.
pub fn tally_text(counts: Tally) -> Text {
  var writer = csv.Writer.for_people(',', [:words], line_ending: :lf)
  width = if counts.has_trades() { 5 } else { 3 }
  writer.write_row(csv.column_names<Record>()[..width])
  for row in counts.rows {
    cells: [Text; 5] = [row.name, "{row.given}", "{row.taken}", "{row.bought}", "{row.sold}"]
    writer.write_row(cells[..width])
  }

  writer.take_text()
}

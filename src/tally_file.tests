import random
import ./group_file { read_group }
import ./typing { invisibles, spaces, strays, with_invisibles }

const two = "person Ann Lee\nhome work\nperson Bob\nhome work"

test "rows are matched by name, newcomers start at zero, and leavers are kept" {
  counts = read_tally(read_group(two), "taken, name, given\r\n1, Zed, 5\r\n6, ann  lee, 2\r\n")
  expect counts.rows == [
    Row { name: "Ann Lee", given: 2, taken: 6 },
    Row { name: "Bob" },
    Row { name: "Zed", given: 5, taken: 1 },
  ]
}

test "a name matches whatever kind of space is in it" {
  pasted = "Ann{each("\t", "\u{a0}", " \u{202f}", "\u{3000}")}Lee"
  (in_group, in_tally) = each((pasted[..], "Ann Lee"), ("Ann Lee", pasted[..]))
  group = read_group("person {in_group}\nhome work")
  expect read_tally(group, "name,given,taken\n{in_tally},7,7").rows
    == [Row { name: "Ann Lee", given: 7, taken: 7 }]
}

test "a saved tally reads back, whatever the names" {
  name = each("Lee, Ann", `Ann "Al" Lee`, "=1+1", "'=1", "'tis", "007", "-", "Zoë")
  group = read_group("person {name}\nhome work\nperson Bob\nhome work")
  counts =
    Tally.resume(group, [Row { name, given: 999_999_999 }, Row { name: "Bob", taken: 999_999_999 }])
  expect read_tally(group, tally_text(counts)).rows == counts.rows
}

test "rides bought and sold are matched by name too, and saved in two more columns" {
  counts = read_tally(read_group(two), "sold,name,given,taken,bought\n4,Zed,5,0,1\n0,bob,0,5,3\n")
  expect counts.rows.map(row => row.balance()) == [0, -2, 2]
  expect tally_text(counts)
    == "name,given,taken,bought,sold\nAnn Lee,0,0,0,0\nBob,0,5,3,0\nZed,5,0,1,4\n"
}

test "the two columns aren't saved if nobody has bought or sold" {
  header = each("bought,sold", "bought,note", "note,sold")
  counts = read_tally(read_group(two), "name,given,taken,{header}\nBob,2,2,0,0\n")
  expect tally_text(counts) == "name,given,taken\nAnn Lee,0,0\nBob,2,2\n"
}

fn mistake_in(text: Str) -> Text {
  _ = read_tally(read_group(two), text) catch mistake { return mistake.message }
  "nothing"
}

test mistake_in {
  "name,given,taken"                   => "nothing"
  "name,given,taken\nBob,3,1"          => "rides given add up to 3, but rides taken to 1"
  "name,given,taken\nBob,1,0\nBOB,0,1" => "BOB has more than one row"
  "name,given,taken\n,1,1"             => "a name is blank, or has a control character"
  "name,given,taken\nBob,-1,-1"        => "given: must be 0 to 1000000000, on line 2"
  "name,given,taken\nBob,1000000001,1000000001" => "given: must be 0 to 1000000000, on line 2"
  "name,given,taken\nBob,1"            => "a row has a different number of cells than the header, on line 2"
  "name,given\nBob,0"                  => "taken: there's no column with this name, on line 1"
  "Name,Given"                         => "taken: there's no column with this name, on line 1"
  "\nNAME,Given,taken\nBob,-1,-1"      => "given: must be 0 to 1000000000, on line 3"
  "travel Elm work 20"                 => "name: there's no column with this name (no field matches 'travel Elm work 20'), on line 1"
  ""                                   => "name: there's no column with this name, on line 1"
}

fn mistake_in_trades(columns: Str, cells: Str) -> Text {
  mistake_in("name,given,taken,{columns}\nBob,0,0,{cells}")
}

test mistake_in_trades {
  "bought,sold", "1000000000,1000000000" => "nothing"
  "bought,sold", "1000000001,1000000001" => "bought: must be 0 to 1000000000, on line 2"
  "sold,bought", "-1,0"                  => "sold: must be 0 to 1000000000, on line 2"
  "bought,sold", "4,3"                   => "rides bought add up to 4, but rides sold to 3"
  "bought", "4"                          => "rides bought add up to 4, but rides sold to 0"
  "sold", "3"                            => "rides bought add up to 0, but rides sold to 3"
}

// Puts some or all of a heading's letters in capitals, or none, and sometimes spaces around it
// and invisible characters in it.
fn retyped(heading: Str, edit rng: random.Rng) -> Text {
  share = rng.below(3)
  var text = ""
  for letter in heading.chars {
    text.add(if rng.below(2) < share { "{letter}".upper_ascii() } else { "{letter}" })
  }

  padded = strays(spaces, edit rng) + text + strays(spaces, edit rng)
  with_invisibles(padded, edit rng)
}

// Each column has its heading, and then Bob's cell and Zed's. Only the first five count.
const sheet_columns: List<[Text; 3]> = [
  ["name", "Bob", "Zed"],
  ["given", "1", "9"],
  ["taken", "8", "2"],
  ["bought", "7", "4"],
  ["sold", "5", "6"],
  ["note", `"paid, in ""cash"""`, ""],
  ["note", "3", "3"],
  ["unsold", "3", "3"],
]

// Writes the columns in any order, as a person or a spreadsheet might.
fn sheet(take chosen: List<[Text; 3]>, seed: u32) -> Text {
  var rng = random.new(seed)
  rng.shuffle(edit chosen)
  start = ["", "\u{feff}", "\n"][rng.below(3)]
  quote = ["", `"`][rng.below(2)]
  lines: List<Text> = [
    chosen.map(column => "{quote}{retyped(column[0], edit rng)}{quote}").join(","),
    chosen.map(column => column[1]).join(","),
    ",".repeat(chosen.size - 1),
    chosen.map(column => column[2]).join(","),
  ]
  start + lines.join(["\n", "\r\n"][rng.below(2)])
}

type Width = Int where 5 <= it <= 8

test "every count is read and saved, however the headings are typed" (seed: u32, width: Width) {
  counts = read_tally(read_group(two), sheet(sheet_columns[..width], seed))
  expect tally_text(counts)
    == "name,given,taken,bought,sold\nAnn Lee,0,0,0,0\nBob,1,8,7,5\nZed,9,2,4,6\n"
}

test "any of the five columns is refused if it's there twice, however it's typed" (seed: u32) {
  for again in sheet_columns[..5] {
    expect mistake_in(sheet(sheet_columns + [again], seed))
      == "more than one column is named `{again[0]}`"
  }
}

test "a column that may hold rides bought or sold is never taken for none" (seed: u32) {
  var rng = random.new(seed)
  others = ["", "rides ", "un", "/", "_total", " (2026)", "é"]
  (before, after) = (others[rng.below(others.size)], others[rng.between(1, others.size - 1)])
  for word in ["bought", "sold"] {
    for words in ["{before}{word}{after}", "{after}{word}{before}"] {
      heading = retyped(words, edit rng)
      expect mistake_in_trades("note,{heading}", "0,4")
        == "there's a column `{heading}`, but none named `bought` or `sold`"

      // Beside either real column, it's just another one to ignore.
      for real in ["bought", "sold"] {
        expect mistake_in_trades("{heading},{retyped(real, edit rng)}", "4,0") == "nothing"
      }
    }
  }
}

test "other columns are ignored in a tally with no `bought` or `sold`" {
  expect mistake_in_trades("note,Balance,so ld", "1,2,3") == "nothing"
}

test "invisible characters never change whose rides are whose" (seed: u32) {
  var rng = random.new(seed)

  // Each name is given with the cell that it's saved as.
  for (plain, cell) in [
    ("Ann Lee", " ann  lee "),
    ("Zoë", "Zoe\u{308}"),
    ("True", "'True"),
    ("007", "'007"),
    ("'tis", "'tis"),
  ] {
    name = with_invisibles(plain, edit rng)
    group = read_group("person {name}\nhome work")
    text = "name,given,taken\n{with_invisibles(cell, edit rng)},7,7\n"
    counts = read_tally(group, text)
    expect counts.rows == [Row { name, given: 7, taken: 7 }]
    expect read_tally(group, tally_text(counts)).rows == counts.rows
    expect read_tally(group, "{text}{with_invisibles(cell, edit rng)},0,0") fails Mistake { .. }
  }
}

test "a name that can't be seen is blank, and someone who has left has one row too" {
  mark = each(invisibles.char_list())
  expect mistake_in("name,given,taken\n{mark}{each("", " {mark}")},1,1")
    == "a name is blank, or has a control character"
  expect mistake_in("name,given,taken\nZed,1,1\nZ{mark}ed,1,1") == "Z{mark}ed has more than one row"
}

test "direction marks in a name, and invisible characters in a count, are still refused" {
  expect mistake_in("name,given,taken\nBob{each("\u{200e}", "\u{200f}", "\u{202e}")},1,1")
    == "a name is blank, or has a control character"
  expect mistake_in("name,given,taken\nBob,1\u{200b},1")
    == "given: must be a whole number, on line 2"
}

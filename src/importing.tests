import random
import ./archive_file
import ./folder { Folder }
import ./samples { contents, day, held, kept, sample, shelved }

const headings = "Box,capacity_mm,folder,title,thickness_mm,retention,event,event_date,hold\n"

fn imported(rows: Str) -> Archive {
  with_rows(shelved(["A"], [kept("1", "A", 7)]), headings + rows)
}

fn problem(rows: Str) -> Text {
  _ = imported(rows) catch e { return e.message }
  "nothing"
}

test "rows go in old boxes and new ones" {
  records = imported(
    "A,,2,,5,7,,,\nB,50,3,\"Loans, L-Z\",50,25m,repaid,2020-02-29,audit\n,,,,,,,,\nC,9,,,,,,,\n"
  )
  expect contents(records) == "A: 1 2; B: 3; C:"
  expect records.handling_fees() == 0
  expect records.boxes[1].folders[0] == Folder {
    id: "3",
    title: "Loans, L-Z",
    thickness: 50,
    retention: 25,
    event: "repaid",
    event_date: day("2020-02-29"),
    hold: "audit",
    home: "B",
  }
}

test "semicolons, tabs, a byte-order mark and CRLF make no difference to what's saved" {
  text = each(
    sample.replace(",", ";"),
    sample.replace(",", "\t"),
    "\u{feff}" + sample.replace("\n", "\r\n"),
  )
  expect archive_file.encode(with_rows(Archive.empty(), text))
    == archive_file.encode(with_rows(Archive.empty(), sample))
}

test "a bad row is reported" {
  expect problem("A,,2,,5,7,,,\nB,,3,,5,7,,,\n")
    == "Line 3: The capacity has to be a whole number of mm, from 1 to 99,999."
  expect problem("A,90,2,,5,7,,,\n") == "Line 2: A already has a capacity of 100 mm."
  expect problem(",90,2,,5,7,,,\n") == "Line 2: The box is missing."
  expect problem("A,,,,5,7,,,\n") == "Line 2: The folder's id is missing."
  expect problem("A,,1,,5,7,,,\n") == "There's already a folder 1."
  expect problem("A,,2,,91,7,,,\n") == "That's 1 mm more than fits in A."
  expect problem("A,,2\n").contains("line 2")
}

test "a misspelled heading doesn't lose the holds" {
  expect with_rows(shelved([], []), headings.replace("hold", "hodl")) fails Invalid {
    message: "There's no column hold.",
  }
}

test "a second hold column doesn't hide a hold" {
  text = headings.replace("hold", each("hold,hold", "hold, Hold"))
    + "A,9,1,,5,7,,,"
    + each("audit,", ",audit")
  expect with_rows(shelved([], []), text) fails Invalid { .. }
}

test "an import keeps the plan, the holds and the rates, and needs room now" {
  var records = shelved(["A", "B"], [held(kept("1", "A", 7, 60))])
  records.rates.wait_years = 9
  samples.shuffle(edit records, [(0, 0, 1)])
  expect with_rows(records, headings + "A,,2,,41,7,,2020-01-15,") fails Invalid {
    message: "That's 1 mm more than fits in A until it's repacked.",
  }

  after = with_rows(records, headings + "A,,2,,40,7,,2020-01-15,")
  records.add_folder(kept("2", "A", 7, 40))
  expect after == records
}

test "an import leaves the slips out" {
  var records = shelved(["A", "B"], [kept("1", "A", 7)])
  samples.shuffle(edit records, [(0, 0, 1)])
  records.mark_printed(samples.today)
  expect with_rows(records, headings + "A,,2,,40,7,,,").slips_out_since == samples.today
}

test "a box that an older file has overfilled doesn't stop an import into another" {
  listings = [
    Listing { label: "A", capacity: 100, folders: [kept("1", "A", 8, 60)] },
    Listing { label: "B", capacity: 100, folders: [kept("2", "A", 8, 60)] },
  ]
  records = Archive.new(listings, Archive.empty().rates)
  expect contents(with_rows(records, headings + "B,,3,,5,7,,,")) == "A: 1; B: 2 3"
}

test "no text makes it panic" (rows: Text) { _ = problem(rows) }

test "a row with no folder adds its box, even with a space after each comma" {
  expect contents(imported("B, 50, , , , , , , \n")) == "A: 1; B:"
}

test "spaces around any one cell make no difference" {
  row = each("B,50,2,Loans,5,7,repaid,2020-01-15,audit", "A,,2,,5,7,,,", "B,50,,,,,,,", ",,,,,,,,")
  var cells: List<Text> = row.split(',').map(text => "{text}")
  (at, space) = (each(0..9), each(" ", "\t", "\u{a0}"))
  cells[at] = "{space}{cells[at]}{space}"
  expect imported(cells.join(",")) == imported(row)
}

test "a placeholder for no date refuses the spreadsheet, and the first day of 1920 doesn't" {
  expect problem(
    "A,,2,,5,7,,1920-01-01,\nA,,3,,5,7,,{each("1900-01-01", "0024-03-31", "1919-12-31")},\n"
  )
    == "Line 3: The event's date can't be before 1920-01-01. If the event is awaited, leave its date blank."
  expect contents(imported("A,,2,,5,7,,1920-01-01,\n")) == "A: 1 2"
}

const line_break = "A cell has a line break. If there's a ditto mark (\"), write it out in full."
const no_heading = "There's text under a blank heading."

// Imports into a new archive, with `more` at the end of the headings.
fn imported_with(more: Str, rows: Str) -> Archive {
  with_rows(shelved([], []), headings.replace("\n", "{more}\n") + rows)
}

fn due_labels(records: Archive) -> List<Text> {
  records.due_boxes(day("2027-01-07")).map(box => box.label)
}

test "ditto marks under a hold don't swallow a held folder" {
  rows = """
    A,300,F1,Loans,30,7,repaid,2010-01-01,Harlow v. Bank
    A,,F2,Loans,30,7,repaid,2010-01-01,"
    B,300,F3,Loans,30,7,repaid,2010-01-01,"
    B,300,F4,Loans,30,7,repaid,2010-01-01,
    """
  expect imported_with("", rows) fails Invalid { message: "Line 3: {line_break}" }
  records = imported_with("", rows.replace(`"`, "Harlow v. Bank"))
  expect contents(records) == "A: F1 F2; B: F3 F4" and due_labels(records).is_empty()
}

test "ditto marks in an extra column don't swallow a held folder" {
  rows = """
    A,300,F1,Loans,30,7,repaid,2010-01-01,,"
    B,300,F2,Loans,30,7,repaid,2010-01-01,Harlow v. Bank,"
    B,300,F3,Loans,30,7,repaid,2010-01-01,,
    """
  expect imported_with(",notes", rows) fails Invalid { message: "Line 2: {line_break}" }
  records = imported_with(",notes", rows.replace(`"`, `"top shelf, ""left"""`))
  expect contents(records) == "A: F1; B: F2 F3" and due_labels(records) == ["A"]
}

test "a hold under a blank heading isn't dropped" {
  row = "A,300,F1,Loans,30,7,repaid,2010-01-01,,"
  expect imported_with(",", row + "Harlow v. Bank") fails Invalid {
    message: "Line 2: {no_heading}",
  }

  expect contents(imported_with(",", row)) == "A: F1"
}

test "whatever is typed in the cells, an import has each line's folder and hold, or is refused" {
  var rng = random.new(4), accepted = 0
  extras: [Str] = ["", ",notes", ",", ",notes, ", ",,notes", `,"`]
  marks: [Str] = [`"`, `"`, ` "`, `"top shelf`, `12"`, `"Loans, L-Z"`, "audit"]
  for _ in 0..5000 {
    more = extras[rng.below(extras.size)]
    names = "{headings.trim()}{more}".split(',').map(name => copy name.trim())
    var rows = List.filled_by(
      rng.between(1, 4),
      at => "B{at},300,F{at},Loans,30,7,repaid,2010-01-01,{",".repeat(more.count(","))}".split(',')
        .map(text => "{text}"),
    )

    // Marks go down one column, as dittos do. It's the title, the event, the hold or an extra one.
    column = [3, 6, 8, names.size - 1, rng.between(8, names.size - 1)][rng.below(5)]
    for edit row in rows {
      if rng.below(2) == 0 { row[column] = marks[rng.below(marks.size)] }
    }

    records = imported_with(more, rows.map(row => row.join(",")).join("\n")) catch _ { continue }
    accepted += 1
    expect records.boxes.flat_map(box => box.folders.map(item => (item.id, item.hold is none)))
      == rows.map(row => (row[2], row[8].is_empty()))
    if names[column].is_empty() { expect rows.all(row => row[column].is_empty()) }
  }

  expect accepted > 1000
}

test "a line break in any cell or heading is refused, at the line where its row begins" {
  lines = ["{headings.trim()},notes,", "A,,2,,5,7,,,,,", ",,,,,,,,,,"]
  (at, column) = (each(0..3), each(0..11))
  mark = each("\n", "\r\n", "\r", "\u{2028}")
  var rows = lines.map(line => line.split(',').map(text => "{text}"))
  rows[at][column] = "\"{rows[at][column]}{mark}\""
  text = rows.map(row => "\n{row.join(",")}\n").join("")
  expect with_rows(shelved(["A"], []), text) fails Invalid {
    message: "Line {2 * at + 2}: {line_break}",
  }
}

test "a ditto mark that runs into a later quoted cell is reported at its own row" {
  expect problem("A,,2,,5,7,,,\"\nA,,3,,5,7,,,\nA,,4,\"Loans, L-Z\",5,7,,,\n")
    == "Line 2: {line_break}"
}

test "a heading of spaces is blank, and spaces under it aren't text" {
  more = ",notes,{each("", " ", "\u{a0}")}"
  expect imported_with(more, "A,9,,,,,,,,,\n,,,,,,,,,,audit") fails Invalid {
    message: "Line 3: {no_heading}",
  }

  expect contents(imported_with(more, "A,9,,,,,,,,top shelf, \u{a0}")) == "A:"
}

test "a label in another case doesn't split a box" {
  row = "b-104,{each("380", "")},F9,Loans,30,7,repaid,2010-01-01,Harlow v. Bank"
  clash = "There's already a box B-104, and b-104 differs from it only in case."
  expect with_rows(with_rows(shelved([], []), sample), headings + row) fails Invalid {
    message: "Line 2: {clash}",
  }

  expect with_rows(shelved([], []), sample + row) fails Invalid { message: "Line 28: {clash}" }
}

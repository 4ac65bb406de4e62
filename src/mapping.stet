// The mapping file, which staff edit in a spreadsheet. It has a row for each question of each
// version, and one for each of its choices. plan.stet checks what the rows say.
import csv

pub data Row {
  version: Text,
  question: Text,
  choice: Text = "",  // blank in the question's own row
  label: Text = "",   // only there to help the reader
  table_name: Text = "",
  column: Text = "",
  room: Text = "",     // which room a question outside any repeating group is about
  becomes: Text = "",  // the choice's name in the tables, or its successors with | between them
  review: Text = "",   // why someone has to look at this row
  note: Text = "",
  number: Size = 0,  // as a spreadsheet shows it, or 0 if the row isn't saved yet
}

Row is csv.Csv {
  table_name as "table"
  skip number
}

pub data InvalidMapping { reason: Text }

// What staff write under review to confirm a choice that only looks as if it was split.
pub const not_split = "not split"

pub fn Row.is_choice(self) -> Bool { @choice != "" }

pub fn Row.is_confirmed_whole(self) -> Bool { @review.lower_ascii() == not_split }

pub fn Row.needs_review(self) -> Bool { @review != "" and not @is_confirmed_whole() }

pub fn Row.successors(self) -> List<Text> { @becomes.split('|').map(name => Text(name.trim())) }

// Spreadsheets save with commas or semicolons, and staff may add columns or move them.
pub fn read_mapping(text: Str) -> List<Row> {
  options = csv.RecordOptions { trim_cells: true, unescape_formulas: true }
  var rows = List<Row>()
  {
    var reader = csv.named_reader(text, csv.guess_separator(text))
    while reader.next() {
      if reader.row.all(cell => cell.is_blank()) { continue }
      rows.push(Row { ..reader.decode<Row>(options), number: reader.row_number })
    }
  } catch e {
    fail InvalidMapping { reason: "{e}" }
  }

  rows
}

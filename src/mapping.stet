// The mapping file, which staff edit in a spreadsheet. It has a row for each question of each
// version, and one for each of its choices. row_checks.stet checks what the rows say.
import csv
import ./column { UncheckedColumn }

pub data Row {
  version: Text,
  question: Text,
  choice: Text = "",  // blank in the question's own row
  label: Text = "",   // helps the reader, and shows if the form's choices were renumbered
  table_name: Text = "",
  column: Text = "",
  room: Text = "",     // which room a question outside any repeating group is about
  becomes: Text = "",  // the choice's name in the tables, or its successors with | between them
  review: Text = "",   // why someone has to look at this row
  note: Text = "",
  number: Size = 0,  // as a spreadsheet shows it, or 0 if the row isn't saved yet
}

Row is csv.Csv {
  table_name as "table"
  skip number
}

pub data InvalidMapping { reason: Text }

// What's wrong with the rows of a mapping that could be read.
pub data Mistakes { messages: List<Text> }

pub fn at_row(row: Row, reason: Str) -> Text { "row {row.number}: {reason}" }

// What staff write under table to leave a question out.
pub const omit = "omit"

// What staff write under review to confirm a choice that only looks as if it was split.
pub const not_split = "not split"

pub fn Row.is_choice(self) -> Bool { @choice != "" }

pub fn Row.table_column(self) -> UncheckedColumn {
  UncheckedColumn { table_name: @table_name, name: @column }
}

pub fn Row.is_confirmed_whole(self) -> Bool { @review.lower_ascii() == not_split }

pub fn Row.needs_review(self) -> Bool {
  claim result == not @is_reviewed()

  @review != "" and not @is_confirmed_whole()
}

pub spec fn Row.is_reviewed(self) -> Bool {
  @review == "" or @review.bytes.lower_ascii() == "not split"
}

pub fn Row.successors(self) -> List<Text> {
  claim @lists(result)

  @becomes.split('|').map(name => Text(name.trim()))
}

// Whether these are the names under becomes, in their order.
pub spec fn Row.lists(self, names: [Text]) -> Bool {
  opaque
  parts = @becomes.bytes.parts('|')
  names.size == parts.size and every at, part in parts { names[at] == part.trim() }
}

// The choice is blank for the question's own row.
pub spec fn Row.is_for(self, version: Text, question: Text, choice: Text) -> Bool {
  @version == version and @question == question and @choice == choice
}

// Rows by their version, question and choice.
pub type RowIndex = Map<(Text, Text, Text), Row>

pub spec fn has_only(index: RowIndex, rows: [Row]) -> Bool {
  every key, row in index { rows.has(row) and row.is_for(key.0, key.1, key.2) }
}

// Spreadsheets save with commas or semicolons, and staff may add columns or move them.
pub fn read_mapping(text: Str) -> List<Row> {
  options = csv.RecordOptions { trim_cells: true, unescape_formulas: true }
  var rows = List<Row>()
  {
    var reader = csv.named_reader(text, separator_of(text))
    if csv.column_names<Row>().first_where(name => not reader.names.has(name)) is some(name) {
      fail InvalidMapping { reason: "it has no column named {name}" }
    }

    while reader.next() {
      if reader.row.all(cell => cell.is_blank()) { continue }
      rows.push(Row { ..reader.decode<Row>(options), number: reader.row_number })
    }
  } catch e {
    fail if e is InvalidMapping(invalid) { invalid } else { InvalidMapping { reason: "{e}" } }
  }

  rows
}

const separators: List<csv.Separator> = [',', ';', '\t', '|']

// The header decides, since the cells may have any punctuation. If it's damaged, a guess gives the
// most useful message.
fn separator_of(text: Str) -> csv.Separator {
  for separator in separators {
    reader = csv.named_reader(text, separator) catch csv.ParseError(_) { continue }
    if reader.names.has("version") { return separator }
  }

  csv.guess_separator(text)
}

// All that a draft can do to the mapping: add rows, and add reasons to review saved ones.
pub data Additions { rows: List<Row> = [], reviews: List<(Row, Text)> = [] }

// Whether no new row competes with a saved one, and each review is for a saved row.
pub spec fn Additions.respects(self, saved: [Row]) -> Bool {
  (every row in @rows { row.is_missing_from(saved) })
    and every review in @reviews { saved.has(review.0) }
}

pub spec fn Row.is_missing_from(self, saved: [Row]) -> Bool {
  every other in saved { not other.is_for(@version, @question, @choice) }
}

pub fn empty_mapping() -> Text { "\u{feff}{csv.column_names<Row>().join(",")}\r\n" }

// `text` has to be one that read_mapping accepts. The rest of it is kept byte for byte.
pub fn with_additions(text: Str, additions: Additions) -> Text {
  // The only cell that it changes is a row's review, which keeps what it said and gains a reason.
  claim before csv.with_changes(original, _, changes) {
    original == text and every change in changes {
      change is :append(_)
        or (change is :set(number, column, review)
          and column_names(text).get(column) == "review"
          and any each in additions.reviews {
            each.0.number == number
              and review.starts_with(each.0.review)
              and review.ends_with(each.1)
          })
    }
  }

  separator = separator_of(text)
  {
    header = column_names(text)
    review_column = header.find("review") else panic("a mapping has a review column")
    var changes = additions.reviews.map(((row, reason)) => {
      review = if row.review == "" { reason } else { "{row.review}; {reason}" }
      csv.Change.set(row.number, review_column, review)
    })

    for row in additions.rows { changes.push(:append(header.map(name => row.cell(name)))) }

    // Without :words, a spreadsheet would turn the code 01 into 1.
    writer = csv.Writer.for_people(separator, List.filled(header.size, csv.ColumnFormat.words))
    csv.with_changes(text, writer, changes)
  } catch e {
    panic("the mapping was read before: {e}")
  }
}

fn column_names(text: Str) -> List<Text> { csv.named_reader(text, separator_of(text)).names }

fn Row.cell(self, heading: Str) -> Text {
  match heading {
    "version" => @version
    "question" => @question
    "choice" => @choice
    "label" => @label
    "table" => @table_name
    "column" => @column
    "room" => @room
    "becomes" => @becomes
    "review" => @review
    "note" => @note
    else => ""
  }
}

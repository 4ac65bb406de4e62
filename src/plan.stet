// Checks the mapping against the forms, and works out where each question's answers go.
import ./form { Choice, Form, Question, is_below }
import ./mapping { Row, not_split }
import ./repeated_splits { unlisted_successors }
import ./splits { overlooked_splits }

pub type Table = houses | rooms

// What a question is about: the house, each row of a repeating group, or one room that an older
// form asked about by name.
pub type Subject = house | each_row(repeat: Text) | named_room(Text)

pub data Column { table: Table, name: Text }

// The names that a choice has in the tables. With more than one, the choice was split, and an
// answer could be any of them.
pub type Meaning = List<Text> where it.size > 0 and it.all(name => is_name(name))

// A question of one version, and the column that it fills.
pub data Placement {
  version: Text,
  question: Question,
  subject: Subject,
  column: Text,
  meanings: Map<Text, Meaning> = Map(),  // by the choice's code
  notes: List<Text> = [],
}

pub data Plan { forms: List<Form>, placements: List<Placement> }

pub data Mistakes { messages: List<Text> }

type Mistake { reason: Text }

pub const omit = "omit"
pub const status_suffix = "__status"

// The columns that the program fills in itself.
pub const link_columns: List<Text> = ["submission_id", "form_version", "source_file"]
pub const room_position_column = "room_position"
pub const room_count_column = "rooms_listed"

// In the tables, spaces and bars separate choices. Slashes and brackets are in rooms' positions.
pub const not_in_names = ascii_set(" \t\r\n|/[]")

pub fn is_name(text: Str) -> Bool {
  claim if result { not text.bytes.has(' ') and not text.bytes.has('|') }

  text != "" and text.find_in(not_in_names) is none
}

pub fn is_column_name(name: Str) -> Bool {
  is_name(name)
    and not name.ends_with(status_suffix)
    and not link_columns.has(name)
    and name != room_position_column
    and name != room_count_column
}

pub fn Placement.target(self) -> Column {
  Column { table: if @subject is :house { :houses } else { :rooms }, name: @column }
}

pub fn Placement.names_of(self, choice: Choice) -> [Text] { @meanings.get(choice.code) else [] }

// Every name that an answer to this question could have.
pub fn Placement.names(self) -> Set<Text> { Set.of(@meanings.values().flat_map(names => names)) }

pub fn Plan.placements_in(self, column: Column) -> List<Placement> {
  @placements.filter(placement => placement.target() == column)
}

pub fn Plan.columns(self) -> List<Column> {
  Set.of(@placements.map(placement => placement.target())).keys()
}

pub fn Plan.column_names(self, table: Table) -> List<Text> {
  @columns().filter(column => column.table == table).map(column => column.name)
}

// Every question and choice has to have a row. One that was left out by accident would look as if
// its version had never asked it.
pub fn make_plan(forms: [Form], rows: [Row]) -> Plan {
  var mistakes = List<Text>()
  index = index_rows(forms, rows, edit mistakes)

  var placements = List<Placement>()
  for form in forms {
    for question in form.questions {
      row = index.get((form.version, question.path, "")) else {
        mistakes.push("{form.version} {question.path} has no row, so run draft again")
        continue
      }

      if row.table_name == omit { continue }
      var placement = place(question, row, placements) catch e {
        mistakes.push(at_row(row, e.reason))
        continue
      }

      add_meanings(edit placement, index, rows, edit mistakes)
      placements.push(placement)
    }
  }

  if not mistakes.is_empty() { fail Mistakes { messages: mistakes } }

  plan = Plan { forms: copy forms, placements }
  check_splits(plan, index)
  plan
}

fn check_splits(plan: Plan, index: RowIndex) {
  var mistakes = List<Text>()
  for column in plan.columns() {
    placements = plan.placements_in(column)
    for placement in placements {
      for split in overlooked_splits(placement, placements) {
        row = index[(placement.version, placement.question.path, split.code)]
        if row.is_confirmed_whole() { continue }
        advice = "add that to becomes, or write \"{not_split}\" under review"
        mistakes.push(
          at_row(row, "{row.choice} may include {split.name} of {split.version}, so {advice}")
        )
      }
    }

    for unlisted in unlisted_successors(placements) {
      row = index[(unlisted.version, unlisted.question, unlisted.code)]
      if row.is_confirmed_whole() { continue }
      reason = "{row.choice} becomes {unlisted.name}, which another version splits"
      advice =
        "add {unlisted.successors.join("|")} to becomes, or write \"{not_split}\" under review"
      mistakes.push(at_row(row, "{reason}, so {advice}"))
    }
  }

  if not mistakes.is_empty() { fail Mistakes { messages: mistakes } }
}

// Rows by their version, question and choice.
type RowIndex = Map<(Text, Text, Text), Row>

fn index_rows(forms: [Form], rows: [Row], edit mistakes: List<Text>) -> RowIndex {
  var index = RowIndex()
  for row in rows {
    key = (row.version, row.question, row.choice)
    if index.get(key) is some(first) {
      mistakes.push(at_row(row, "it repeats row {first.number}"))
      continue
    }

    check_exists(row, forms) catch e { mistakes.push(at_row(row, e.reason)) }
    index[key] = row
  }

  // Nobody has to review the choices of a question that is omitted.
  for _, row in index {
    is_unused = row.is_choice() and index.get((row.version, row.question, ""))?.table_name == omit
    if row.needs_review() and not is_unused {
      mistakes.push(at_row(row, "check it, and then clear its review cell: {row.review}"))
    }
  }

  index
}

fn check_exists(row: Row, forms: [Form]) {
  form = forms.first_where(each => each.version == row.version)
    else fail Mistake { reason: "there's no form for version {row.version}" }
  question = form.question(row.question)
    else fail Mistake { reason: "{row.version} has no question {row.question}" }
  if row.is_choice()
      and not question.has_outside_choices
      and not question.choices.any(choice => choice.code == row.choice) {
    fail Mistake { reason: "{row.question} has no choice {row.choice} in {row.version}" }
  }
}

fn place(question: Question, row: Row, earlier: [Placement]) -> Placement {
  if row.becomes != "" {
    fail Mistake { reason: "only a choice's row can have becomes" }
  }

  subject = subject_of(question, row)
  if not is_column_name(row.column) {
    fail Mistake { reason: "\"{row.column}\" can't be a column's name" }
  }

  for other in earlier {
    if other.version != row.version { continue }
    if other.subject == subject and other.column == row.column {
      fail Mistake { reason: "{other.question.path} already fills the column {row.column}" }
    }

    if subject is :each_row(own)
        and other.subject is :each_row(others)
        and (is_below(own, others) or is_below(others, own)) {
      fail Mistake { reason: "{own} and {others} can't both be rooms, as one is inside the other" }
    }
  }

  notes = if row.note == "" { List<Text>() } else { [row.note] }
  Placement { version: row.version, question, subject, column: row.column, notes }
}

// An answer about the whole house is never copied to rooms, nor one room's to the house.
fn subject_of(question: Question, row: Row) -> Subject {
  table_kind = Table.from_name(row.table_name)
    else fail Mistake { reason: "its table has to be houses, rooms or omit" }
  match (table_kind, question.repeat, row.room) {
    (:houses, none, "") => :house
    (:houses, none, _) => fail Mistake { reason: "it names a room, so its table has to be rooms" }
    (:houses, some(_), _) => fail Mistake { reason: "a repeated question can't go in houses" }
    (:rooms, some(repeat), "") => :each_row(repeat)
    (:rooms, some(_), _) => fail Mistake { reason: "it's repeated, so it can't name one room" }
    (:rooms, none, name) if is_name(name) => :named_room(name)
    (:rooms, none, _) => fail Mistake { reason: "it isn't repeated, so name its room in one word" }
  }
}

fn add_meanings(
  edit placement: Placement,
  index: RowIndex,
  rows: [Row],
  edit mistakes: List<Text>,
) {
  for choice in placement.question.choices {
    if not index.has((placement.version, placement.question.path, choice.code)) {
      mistakes.push(
        "{placement.version} {placement.question.path} has no row for {choice.code}, so run draft again"
      )
    }
  }

  for row in rows {
    if row.question != placement.question.path or row.version != placement.version { continue }
    if not row.is_choice() { continue }
    placement.meanings[row.choice] = meaning_of(row) catch e {
      mistakes.push(at_row(row, e.reason))
      continue
    }

    if row.note != "" { placement.notes.push("{row.choice}: {row.note}") }
  }
}

fn meaning_of(row: Row) -> Meaning {
  if row.table_name != "" or row.column != "" or row.room != "" {
    fail Mistake {
      reason: "a choice goes where its question does, so clear table, column and room",
    }
  }

  names = row.successors()
  if not names.all(name => is_name(name)) or Set.of(names).size != names.size {
    fail Mistake { reason: "becomes needs a name, or different names with | between them" }
  }

  names
}

fn at_row(row: Row, reason: Str) -> Text { "row {row.number}: {reason}" }

// Checks the mapping against the forms, and works out where each question's answers go.
import ./column { Column, Table, is_column_name, is_free_heading }
import ./form { Form, Question, are_well_formed, is_below }
import ./mapping { Mistakes, Row, RowIndex, at_row, has_only, omit }
import ./moved_labels { moved_labels }
import ./names { is_name }
import ./placement { Meaning, Placement, Subject, is_offered }
import ./splits { is_split_fully, split_mistakes }
import ./splits/unlisted as repeated_splits { stops_short, unlisted_successors }
import ./splits/unknown as unknown_successors { unknown_successors }

// Only make_plan creates one, from a mapping that passed its checks.
pub type Plan {
  pub readonly forms: List<Form>,
  pub readonly placements: List<Placement>,
  pub readonly house_columns: List<Text>,
  pub readonly room_columns: List<Text>,
  pub readonly notes: Map<(Text, Text), List<Text>>,  // by version and question, even if omitted
}
  // No two questions compete for a cell.
  claim @placements.all_distinct(each => (each.version, each.subject, each.column))

  // No column has one of the program's own headings, and each choice has its names.
  claim every each in @placements { is_free_heading(each.column) and each.names_its_choices() }

  // Each table has one column for each name that the mapping gives it, and no others.
  claim are_columns_of(@house_columns, :houses, @placements)
  claim are_columns_of(@room_columns, :rooms, @placements)

spec fn are_columns_of(names: [Text], table: Table, placements: [Placement]) -> Bool {
  names.all_distinct(name => name)
    and (every name in names {
      any each in placements { each.is_in(table, name) }
    })
    and every each in placements { each.table() != table or names.has(each.column) }
}

type Mistake { reason: Text }

// Whether a choice's row is for a choice that its question has.
spec fn is_in_forms(row: Row, forms: [Form]) -> Bool {
  opaque
  row.choice == "" or every form in forms {
    every question in form.questions {
      if form.version == row.version and question.path == row.question {
        is_offered(question, row.choice)
      }
    }
  }
}

proof fn mapped_names_its_choices(placement: Placement, forms: [Form], rows: [Row]) {
  require are_well_formed(forms),
    is_mapped_by(placement, forms, rows),
    every row in rows { is_in_forms(row, forms) }
  claim placement.names_its_choices()
}

pub fn Plan.placements_in(self, column: Column) -> List<Placement> {
  claim identical(result, @placements.filter(each => each.is_in(column.table, column.name)))

  @placements.filter(placement => placement.target() == column)
}

pub fn Plan.columns(self) -> List<Column> {
  Set.of(@placements.map(placement => placement.target())).keys()
}

pub fn Plan.column_names(self, table: Table) -> [Text] {
  if table == :houses { @house_columns } else { @room_columns }
}

fn columns_of(table: Table, placements: [Placement]) -> List<Text> {
  claim are_columns_of(result, table, placements)

  Set.of(placements.filter(each => each.target().table == table).map(each => each.column)).keys()
}

// Whether it's one of these forms' questions, goes where its row says, and has the names that its
// choices' rows give.
spec fn is_mapped_by(placement: Placement, forms: [Form], rows: [Row]) -> Bool {
  opaque
  (any form in forms {
    form.version == placement.version and form.questions.has(placement.question)
  })
    and (any row in rows {
      row.is_for(placement.version, placement.question.path, "")
        and goes_to(row, placement.question, placement.subject, placement.column)
    })
    and is_named_by(placement, rows)
    and every choice in placement.question.choices {
      choice.code == "" or placement.meanings.has(choice.code)
    }
}

spec fn goes_to(row: Row, question: Question, subject: Subject, column: Text) -> Bool {
  row.column == column and match subject {
    :house => row.table_name == "houses" and question.repeat is none
    :each_row(repeat) => row.table_name == "rooms" and question.repeat == repeat
    :named_room(name) => row.table_name == "rooms" and question.repeat is none and row.room == name
  }
}

spec fn is_named_by(placement: Placement, rows: [Row]) -> Bool {
  (every code, names in placement.meanings {
    code != "" and any row in rows {
      row.is_for(placement.version, placement.question.path, code) and row.lists(names)
    }
  })
    and every row in rows {
      if row.choice != "" and row.is_for(placement.version, placement.question.path, row.choice) {
        placement.meanings.has(row.choice)
      }
    }
}

spec fn is_omitted(version: Text, question: Text, rows: [Row]) -> Bool {
  any row in rows {
    row.is_for(version, question, "") and row.table_name == "omit"
  }
}

spec fn is_placed(version: Text, question: Question, placements: [Placement]) -> Bool {
  any placement in placements {
    placement.version == version and placement.question == question
  }
}

// Nobody has to review the choices of a question that is omitted.
spec fn is_cleared(row: Row, rows: [Row]) -> Bool {
  row.is_reviewed() or (row.choice != "" and is_omitted(row.version, row.question, rows))
}

// Every question and choice has to have a row. One that was left out by accident would look as if
// its version had never asked it.
pub fn make_plan(forms: [Form], rows: [Row]) -> Plan {
  proved require are_well_formed(forms)

  // The plan says what the rows say, and they can't contradict each other.
  claim if succeeds {
    every placement in result.placements { is_mapped_by(placement, forms, rows) }
  }

  claim if succeeds {
    rows.all_distinct(row => (row.version, row.question, row.choice))
  }

  // Only staff can leave a question out.
  claim if succeeds {
    every form in forms {
      every question in form.questions {
        is_placed(form.version, question, result.placements)
          or is_omitted(form.version, question.path, rows)
      }
    }
  }

  claim if succeeds { identical(result.forms, forms) }

  // No choice stops at a successor that was split again, unless staff confirmed it.
  claim if succeeds {
    every own in result.placements { is_split_fully(own, result.placements, rows) }
  }

  // No guess is used until staff have checked it.
  claim if succeeds {
    every row in rows { is_cleared(row, rows) }
  }

  var mistakes = List<Text>()
  index = index_rows(forms, rows, edit mistakes)

  var placements = List<Placement>()
  for form_at, form in forms {
    invariant placements.all_distinct(each => (each.version, each.subject, each.column))
    invariant every each in placements { is_free_heading(each.column) }
    invariant mistakes.size > 0 or every done in forms[..form_at] {
      every question in done.questions {
        is_placed(done.version, question, placements)
          or is_omitted(done.version, question.path, rows)
      }
    }

    for at, question in form.questions {
      invariant mistakes.size > 0
        or every placement in placements { is_mapped_by(placement, forms, rows) }
      invariant mistakes.size > 0 or every done in forms[..form_at] {
        every each in done.questions {
          is_placed(done.version, each, placements) or is_omitted(done.version, each.path, rows)
        }
      }

      invariant mistakes.size > 0 or every each in form.questions[..at] {
        is_placed(form.version, each, placements) or is_omitted(form.version, each.path, rows)
      }

      row = index.get((form.version, question.path, "")) else {
        mistakes.push("{form.version} {question.path} has no row, so run draft again")
        continue
      }

      if row.table_name == omit { continue }
      var placement = place(question, row, placements) catch e {
        mistakes.push(at_row(row, e.reason))
        continue
      }

      add_meanings(edit placement, index, rows, edit mistakes)
      mistakes.append(label_mistakes(placement, index))
      placements.push(placement)
    }
  }

  if not mistakes.is_empty() { fail Mistakes { messages: mistakes } }

  prove every each in placements { each.names_its_choices() } by {
    mapped_names_its_choices(each, forms, rows)
  }

  plan = Plan {
    forms: copy forms,
    house_columns: columns_of(:houses, placements),
    room_columns: columns_of(:rooms, placements),
    placements,
    notes: notes_in(rows),
  }

  check_splits(plan, index, proof_only(rows))
  plan
}

// A question's own note comes before those of its choices.
fn notes_in(rows: [Row]) -> Map<(Text, Text), List<Text>> {
  var notes = Map<(Text, Text), List<Text>>()
  for row in rows.filter(each => each.note != "").sorted_by(each => each.is_choice()) {
    note = if row.is_choice() { "{row.choice}: {row.note}" } else { row.note }
    notes.get_or_insert((row.version, row.question), []).push(note)
  }

  notes
}

fn check_splits(plan: Plan, index: RowIndex, rows: ProofOnly<List<Row>>) {
  proved require has_only(index, rows)
  claim if succeeds {
    every own in plan.placements { is_split_fully(own, plan.placements, rows) }
  }

  var mistakes = List<Text>()
  columns = plan.columns()
  for at, column in columns {
    invariant mistakes.size > 0 or every own in plan.placements {
      if (any done in columns[..at] { own.is_in(done.table, done.name) }) {
        is_split_fully(own, plan.placements, rows)
      }
    }

    mistakes.append(split_mistakes(plan.placements_in(column), index, rows))
  }

  if not mistakes.is_empty() { fail Mistakes { messages: mistakes } }
}

fn index_rows(forms: [Form], rows: [Row], edit mistakes: List<Text>) -> RowIndex {
  proved require are_well_formed(forms)
  claim has_only(result, rows)
  claim mistakes.size > 0 or every row in rows { is_in_forms(row, forms) }
  claim mistakes.size > 0
    or ((every row in rows { is_cleared(row, rows) })
      and rows.all_distinct(row => (row.version, row.question, row.choice)))

  var index = RowIndex()
  for at, row in rows {
    invariant has_only(index, rows)
    invariant mistakes.size > 0 or every done in rows[..at] { is_in_forms(done, forms) }
    invariant mistakes.size > 0 or every done in rows[..at] {
      index.get((done.version, done.question, done.choice)) == done
    }

    invariant mistakes.size > 0
      or rows[..at].all_distinct(done => (done.version, done.question, done.choice))

    key = (row.version, row.question, row.choice)
    if index.get(key) is some(first) {
      mistakes.push(at_row(row, "it repeats row {first.number}"))
      continue
    }

    check_exists(row, forms) catch e { mistakes.push(at_row(row, e.reason)) }
    index[key] = row
  }

  spec has_all_rows = mistakes.is_empty()
  for _, row in index {
    invariant mistakes.size > 0
      or (has_all_rows and every key, done in index { _rest.has(key) or is_cleared(done, rows) })

    is_unused = row.is_choice() and index.get((row.version, row.question, ""))?.table_name == omit
    if row.needs_review() and not is_unused {
      mistakes.push(at_row(row, "check it, and then clear its review cell: {row.review}"))
    }
  }

  index
}

fn check_exists(row: Row, forms: [Form]) {
  proved require are_well_formed(forms)
  claim if succeeds { is_in_forms(row, forms) }

  form = forms.first_where(each => each.version == row.version)
    else fail Mistake { reason: "there's no form for version {row.version}" }
  question = form.question(row.question)
    else fail Mistake { reason: "{row.version} has no question {row.question}" }
  if row.is_choice()
      and not question.has_outside_choices
      and not question.choices.any(choice => choice.code == row.choice) {
    fail Mistake { reason: "{row.question} has no choice {row.choice} in {row.version}" }
  }
}

fn place(question: Question, row: Row, earlier: [Placement]) -> Placement {
  claim if succeeds {
    result.version == row.version
      and identical(result.question, question)
      and result.meanings.size == 0
      and goes_to(row, question, result.subject, result.column)
      and is_free_heading(result.column)
      and every other in earlier {
        other.version != row.version
          or other.subject != result.subject
          or other.column != result.column
      }
  }

  if row.becomes != "" {
    fail Mistake { reason: "only a choice's row can have becomes" }
  }

  subject = subject_of(question, row)
  if not is_column_name(row.column) {
    fail Mistake { reason: "\"{row.column}\" can't be a column's name" }
  }

  for other in earlier {
    if other.version != row.version { continue }
    if other.subject == subject and other.column == row.column {
      fail Mistake { reason: "{other.question.path} already fills the column {row.column}" }
    }

    if subject is :each_row(own)
        and other.subject is :each_row(others)
        and (is_below(own, others) or is_below(others, own)) {
      fail Mistake { reason: "{own} and {others} can't both be rooms, as one is inside the other" }
    }
  }

  Placement { version: row.version, question, subject, column: row.column }
}

// An answer about the whole house is never copied to rooms, nor one room's to the house.
fn subject_of(question: Question, row: Row) -> Subject {
  table_kind = Table.from_name(row.table_name)
    else fail Mistake { reason: "its table has to be houses, rooms or omit" }
  match (table_kind, question.repeat, row.room) {
    (:houses, none, "") => :house
    (:houses, none, _) => fail Mistake { reason: "it names a room, so its table has to be rooms" }
    (:houses, some(_), _) => fail Mistake { reason: "a repeated question can't go in houses" }
    (:rooms, some(repeat), "") => :each_row(repeat)
    (:rooms, some(_), _) => fail Mistake { reason: "it's repeated, so it can't name one room" }
    (:rooms, none, name) if is_name(name) => :named_room(name)
    (:rooms, none, _) => fail Mistake { reason: "it isn't repeated, so name its room in one word" }
  }
}

fn add_meanings(
  edit placement: Placement,
  index: RowIndex,
  rows: [Row],
  edit mistakes: List<Text>,
) {
  proved require has_only(index, rows) and placement.meanings.size == 0
  claim identical(placement, Placement { ..old placement, meanings: placement.meanings })

  claim mistakes.size >= old mistakes.size
  claim mistakes.size > 0 or is_named_by(placement, rows)
  claim mistakes.size > 0 or every choice in placement.question.choices {
    choice.code == "" or placement.meanings.has(choice.code)
  }

  for at, choice in placement.question.choices {
    invariant mistakes.size > 0 or every done in placement.question.choices[..at] {
      any row in rows {
        row.is_for(placement.version, placement.question.path, done.code)
      }
    }

    if not index.has((placement.version, placement.question.path, choice.code)) {
      mistakes.push(
        "{placement.version} {placement.question.path} has no row for {choice.code}, so run draft again"
      )
    }
  }

  for at, row in rows {
    invariant mistakes.size > 0 or is_named_by(placement, rows[..at])

    if row.question != placement.question.path or row.version != placement.version { continue }
    if not row.is_choice() { continue }
    placement.meanings[row.choice] = meaning_of(row) catch e {
      mistakes.push(at_row(row, e.reason))
      continue
    }
  }
}

fn label_mistakes(placement: Placement, index: RowIndex) -> List<Text> {
  rows = placement.meanings.map((code, _) => {
    index[(placement.version, placement.question.path, code)]
  })

  advice = "put the old form back and give the changed one a new version, "
    + "or if no phone used the old one, delete this row and draft again"
  moved_labels(placement.question, rows).map(moved => {
    reason = "the form now gives \"{moved.label}\" to {moved.code} and not to {moved.row.choice}"
    at_row(moved.row, "{reason}, so {advice}")
  })
}

fn meaning_of(row: Row) -> Meaning {
  claim if succeeds { row.lists(result) }

  if row.table_name != "" or row.column != "" or row.room != "" {
    fail Mistake {
      reason: "a choice goes where its question does, so clear table, column and room",
    }
  }

  names = row.successors()
  if not names.all(name => is_name(name)) or Set.of(names).size != names.size {
    fail Mistake { reason: "becomes needs a name, or different names with | between them" }
  }

  names
}

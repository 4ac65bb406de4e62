// Checks each row of the mapping against the forms, and reads what it says. plan.stet puts the
// results together.
import ./column { Table, is_column_name, is_free_heading }
import ./form { Form, Question, are_well_formed, is_below }
import ./mapping { Row, RowIndex, at_row, has_only, omit }
import ./names { is_name }
import ./placement { Meaning, Placement, Subject, is_offered }

// What's wrong with one row.
pub data Mistake { reason: Text }

// Whether a choice's row is for a choice that its question has.
pub spec fn is_in_forms(row: Row, forms: [Form]) -> Bool {
  opaque
  row.choice == "" or every form in forms {
    every question in form.questions {
      if form.version == row.version and question.path == row.question {
        is_offered(question, row.choice)
      }
    }
  }
}

pub spec fn goes_to(row: Row, question: Question, subject: Subject, column: Text) -> Bool {
  row.column == column and match subject {
    :house => row.table_name == "houses" and question.repeat is none
    :each_row(repeat) => row.table_name == "rooms" and question.repeat == repeat
    :named_room(name) => row.table_name == "rooms" and question.repeat is none and row.room == name
  }
}

pub spec fn is_named_by(placement: Placement, rows: [Row]) -> Bool {
  (every code, names in placement.meanings {
    code != "" and any row in rows {
      row.is_for(placement.version, placement.question.path, code) and row.lists(names)
    }
  })
    and every row in rows {
      if row.choice != "" and row.is_for(placement.version, placement.question.path, row.choice) {
        placement.meanings.has(row.choice)
      }
    }
}

pub spec fn is_omitted(version: Text, question: Text, rows: [Row]) -> Bool {
  any row in rows {
    row.is_for(version, question, "") and row.table_name == "omit"
  }
}

// Nobody has to review the choices of a question that is omitted.
pub spec fn is_cleared(row: Row, rows: [Row]) -> Bool {
  row.is_reviewed() or (row.choice != "" and is_omitted(row.version, row.question, rows))
}

pub fn index_rows(forms: [Form], rows: [Row], edit mistakes: List<Text>) -> RowIndex {
  proved require are_well_formed(forms)
  claim has_only(result, rows)
  claim mistakes.size > 0 or every row in rows { is_in_forms(row, forms) }
  claim mistakes.size > 0
    or ((every row in rows { is_cleared(row, rows) })
      and rows.all_distinct(row => (row.version, row.question, row.choice)))

  var index = RowIndex()
  for at, row in rows {
    invariant has_only(index, rows)
    invariant mistakes.size > 0 or every done in rows[..at] { is_in_forms(done, forms) }
    invariant mistakes.size > 0 or every done in rows[..at] {
      index.get((done.version, done.question, done.choice)) == done
    }

    invariant mistakes.size > 0
      or rows[..at].all_distinct(done => (done.version, done.question, done.choice))

    key = (row.version, row.question, row.choice)
    if index.get(key) is some(first) {
      mistakes.push(at_row(row, "it repeats row {first.number}"))
      continue
    }

    check_exists(row, forms) catch e { mistakes.push(at_row(row, e.reason)) }
    index[key] = row
  }

  spec has_all_rows = mistakes.is_empty()
  for _, row in index {
    invariant mistakes.size > 0
      or (has_all_rows and every key, done in index { _rest.has(key) or is_cleared(done, rows) })

    is_unused = row.is_choice() and index.get((row.version, row.question, ""))?.table_name == omit
    if row.needs_review() and not is_unused {
      mistakes.push(at_row(row, "check it, and then clear its review cell: {row.review}"))
    }
  }

  index
}

pub fn form_of(row: Row, forms: [Form]) -> read Form {
  forms.first_where(form => form.version == row.version)
    else fail Mistake { reason: "there's no form for version {row.version}" }
}

fn check_exists(row: Row, forms: [Form]) {
  proved require are_well_formed(forms)
  claim if succeeds { is_in_forms(row, forms) }

  form = form_of(row, forms)
  question = form.question(row.question)
    else fail Mistake { reason: "{row.version} has no question {row.question}" }
  if row.is_choice()
      and not question.has_outside_choices
      and not question.choices.any(choice => choice.code == row.choice) {
    fail Mistake { reason: "{row.question} has no choice {row.choice} in {row.version}" }
  }
}

pub fn place(question: Question, row: Row, earlier: [Placement]) -> Placement {
  claim if succeeds {
    result.version == row.version
      and identical(result.question, question)
      and result.meanings.size == 0
      and goes_to(row, question, result.subject, result.column)
      and is_free_heading(result.column)
      and every other in earlier {
        other.version != row.version
          or other.subject != result.subject
          or other.column != result.column
      }
  }

  if row.becomes != "" {
    fail Mistake { reason: "only a choice's row can have becomes" }
  }

  subject = subject_of(question, row)
  if not is_column_name(row.column) {
    fail Mistake { reason: "\"{row.column}\" can't be a column's name" }
  }

  for other in earlier {
    if other.version != row.version { continue }
    if other.subject == subject and other.column == row.column {
      fail Mistake { reason: "{other.question.path} already fills the column {row.column}" }
    }

    if subject is :each_row(own)
        and other.subject is :each_row(others)
        and (is_below(own, others) or is_below(others, own)) {
      fail Mistake { reason: "{own} and {others} can't both be rooms, as one is inside the other" }
    }
  }

  Placement { version: row.version, question, subject, column: row.column }
}

// An answer about the whole house is never copied to rooms, nor one room's to the house.
fn subject_of(question: Question, row: Row) -> Subject {
  table_kind = Table.from_name(row.table_name)
    else fail Mistake { reason: "its table has to be houses, rooms or omit" }
  match (table_kind, question.repeat, row.room) {
    (:houses, none, "") => :house
    (:houses, none, _) => fail Mistake { reason: "it names a room, so its table has to be rooms" }
    (:houses, some(_), _) => fail Mistake { reason: "a repeated question can't go in houses" }
    (:rooms, some(repeat), "") => :each_row(repeat)
    (:rooms, some(_), _) => fail Mistake { reason: "it's repeated, so it can't name one room" }
    (:rooms, none, name) if is_name(name) => :named_room(name)
    (:rooms, none, _) => fail Mistake { reason: "it isn't repeated, so name its room in one word" }
  }
}

pub fn add_meanings(
  edit placement: Placement,
  index: RowIndex,
  rows: [Row],
  edit mistakes: List<Text>,
) {
  proved require has_only(index, rows) and placement.meanings.size == 0
  claim identical(placement, Placement { ..old placement, meanings: placement.meanings })

  claim mistakes.size >= old mistakes.size
  claim mistakes.size > 0 or is_named_by(placement, rows)
  claim mistakes.size > 0 or every choice in placement.question.choices {
    choice.code == "" or placement.meanings.has(choice.code)
  }

  for at, choice in placement.question.choices {
    invariant mistakes.size > 0 or every done in placement.question.choices[..at] {
      any row in rows {
        row.is_for(placement.version, placement.question.path, done.code)
      }
    }

    if not index.has((placement.version, placement.question.path, choice.code)) {
      mistakes.push(
        "{placement.version} {placement.question.path} has no row for {choice.code}, so run draft again"
      )
    }
  }

  for at, row in rows {
    invariant mistakes.size > 0 or is_named_by(placement, rows[..at])

    if row.question != placement.question.path or row.version != placement.version { continue }
    if not row.is_choice() { continue }
    placement.meanings[row.choice] = read_meaning(row) catch e {
      mistakes.push(at_row(row, e.reason))
      continue
    }
  }
}

fn read_meaning(row: Row) -> Meaning {
  claim if succeeds { row.lists(result) }

  if row.table_name != "" or row.column != "" or row.room != "" {
    fail Mistake {
      reason: "a choice goes where its question does, so clear table, column and room",
    }
  }

  names = row.successors()
  if not names.all(name => is_name(name)) or Set.of(names).size != names.size {
    fail Mistake { reason: "becomes needs a name, or different names with | between them" }
  }

  names
}

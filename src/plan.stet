// Works out where each question's answers go, from a mapping that passes the checks of
// row_checks.stet, moved_labels.stet and splits.stet.
import ./column { Column, Table, is_free_heading }
import ./form { Form, Question, are_well_formed }
import ./mapping { Mistakes, Row, RowIndex, at_row, has_only, omit }
import ./moved_labels { label_mistakes }
import ./placement { Placement }
import ./row_checks {
  add_meanings, goes_to, index_rows, is_cleared, is_in_forms, is_named_by, is_omitted, place,
}
import ./splits { is_split_fully, split_mistakes }

// Only make_plan creates one, from a mapping that passed its checks.
pub type Plan {
  pub readonly forms: List<Form>,
  pub readonly placements: List<Placement>,
  pub readonly house_columns: List<Text>,
  pub readonly room_columns: List<Text>,
  pub readonly notes: Map<(Text, Text), List<Text>>,  // by version and question, even if omitted
}
  // No two questions compete for a cell.
  claim @placements.all_distinct(each => (each.version, each.subject, each.column))

  // No column has one of the program's own headings, and each choice has its names.
  claim every each in @placements { is_free_heading(each.column) and each.names_its_choices() }

  // Each table has one column for each name that the mapping gives it, and no others.
  claim are_columns_of(@house_columns, :houses, @placements)
  claim are_columns_of(@room_columns, :rooms, @placements)

spec fn are_columns_of(names: [Text], table: Table, placements: [Placement]) -> Bool {
  names.all_distinct(name => name)
    and (every name in names {
      any each in placements { each.is_in(table, name) }
    })
    and every each in placements { each.table() != table or names.has(each.column) }
}

pub fn Plan.placements_in(self, column: Column) -> List<Placement> {
  claim identical(result, @placements.filter(each => each.is_in(column.table, column.name)))

  @placements.filter(placement => placement.table_column() == column)
}

pub fn Plan.columns(self) -> List<Column> {
  Set.of(@placements.map(placement => placement.table_column())).keys()
}

pub fn Plan.column_names(self, table: Table) -> [Text] {
  if table == :houses { @house_columns } else { @room_columns }
}

fn columns_of(table: Table, placements: [Placement]) -> List<Text> {
  claim are_columns_of(result, table, placements)

  Set.of(placements.filter(each => each.table_column().table == table).map(each => each.column))
    .keys()
}

// Whether it's one of these forms' questions, goes where its row says, and has the names that its
// choices' rows give.
spec fn is_mapped_by(placement: Placement, forms: [Form], rows: [Row]) -> Bool {
  opaque
  (any form in forms {
    form.version == placement.version and form.questions.has(placement.question)
  })
    and (any row in rows {
      row.is_for(placement.version, placement.question.path, "")
        and goes_to(row, placement.question, placement.subject, placement.column)
    })
    and is_named_by(placement, rows)
    and every choice in placement.question.choices {
      choice.code == "" or placement.meanings.has(choice.code)
    }
}

proof fn mapped_names_its_choices(placement: Placement, forms: [Form], rows: [Row]) {
  require are_well_formed(forms),
    is_mapped_by(placement, forms, rows),
    every row in rows { is_in_forms(row, forms) }
  claim placement.names_its_choices()
}

spec fn is_placed(version: Text, question: Question, placements: [Placement]) -> Bool {
  any placement in placements {
    placement.version == version and placement.question == question
  }
}

// Every question and choice has to have a row. One that was left out by accident would look as if
// its version had never asked it.
pub fn make_plan(forms: [Form], rows: [Row]) -> Plan {
  proved require are_well_formed(forms)

  // The plan says what the rows say, and they can't contradict each other.
  claim if succeeds {
    every placement in result.placements { is_mapped_by(placement, forms, rows) }
  }

  claim if succeeds {
    rows.all_distinct(row => (row.version, row.question, row.choice))
  }

  // Only staff can leave a question out.
  claim if succeeds {
    every form in forms {
      every question in form.questions {
        is_placed(form.version, question, result.placements)
          or is_omitted(form.version, question.path, rows)
      }
    }
  }

  claim if succeeds { identical(result.forms, forms) }

  // No choice stops at a successor that was split again, unless staff confirmed it.
  claim if succeeds {
    every own in result.placements { is_split_fully(own, result.placements, rows) }
  }

  // No guess is used until staff have checked it.
  claim if succeeds {
    every row in rows { is_cleared(row, rows) }
  }

  var mistakes = List<Text>()
  index = index_rows(forms, rows, edit mistakes)

  var placements = List<Placement>()
  for form_at, form in forms {
    invariant placements.all_distinct(each => (each.version, each.subject, each.column))
    invariant every each in placements { is_free_heading(each.column) }
    invariant mistakes.size > 0 or every done in forms[..form_at] {
      every question in done.questions {
        is_placed(done.version, question, placements)
          or is_omitted(done.version, question.path, rows)
      }
    }

    for at, question in form.questions {
      invariant mistakes.size > 0
        or every placement in placements { is_mapped_by(placement, forms, rows) }
      invariant mistakes.size > 0 or every done in forms[..form_at] {
        every each in done.questions {
          is_placed(done.version, each, placements) or is_omitted(done.version, each.path, rows)
        }
      }

      invariant mistakes.size > 0 or every each in form.questions[..at] {
        is_placed(form.version, each, placements) or is_omitted(form.version, each.path, rows)
      }

      row = index.get((form.version, question.path, "")) else {
        mistakes.push("{form.version} {question.path} has no row, so run draft again")
        continue
      }

      if row.table_name == omit { continue }
      var placement = place(question, row, placements) catch e {
        mistakes.push(at_row(row, e.reason))
        continue
      }

      add_meanings(edit placement, index, rows, edit mistakes)
      mistakes.append(label_mistakes(placement, index))
      placements.push(placement)
    }
  }

  if not mistakes.is_empty() { fail Mistakes { messages: mistakes } }

  prove every each in placements { each.names_its_choices() } by {
    mapped_names_its_choices(each, forms, rows)
  }

  plan = Plan {
    forms: copy forms,
    house_columns: columns_of(:houses, placements),
    room_columns: columns_of(:rooms, placements),
    placements,
    notes: notes_in(rows),
  }

  check_splits(plan, index, proof_only(rows))
  plan
}

// A question's own note comes before those of its choices.
fn notes_in(rows: [Row]) -> Map<(Text, Text), List<Text>> {
  var notes = Map<(Text, Text), List<Text>>()
  for row in rows.filter(each => each.note != "").sorted_by(each => each.is_choice()) {
    note = if row.is_choice() { "{row.choice}: {row.note}" } else { row.note }
    notes.get_or_insert((row.version, row.question), []).push(note)
  }

  notes
}

fn check_splits(plan: Plan, index: RowIndex, rows: ProofOnly<List<Row>>) {
  proved require has_only(index, rows)
  claim if succeeds {
    every own in plan.placements { is_split_fully(own, plan.placements, rows) }
  }

  var mistakes = List<Text>()
  columns = plan.columns()
  for at, column in columns {
    invariant mistakes.size > 0 or every own in plan.placements {
      if (any done in columns[..at] { own.is_in(done.table, done.name) }) {
        is_split_fully(own, plan.placements, rows)
      }
    }

    mistakes.append(split_mistakes(plan.placements_in(column), index, rows))
  }

  if not mistakes.is_empty() { fail Mistakes { messages: mistakes } }
}

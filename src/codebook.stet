// Writes codebook.md, which explains the tables and says which answers can be compared.
import ./cell { Cell, Status }
import ./column {
  Column, Table, link_columns, room_count_column, room_position_column, status_suffix,
}
import ./comparison { Comparison, compare }
import ./form { Wording }
import ./placement { Placement }
import ./plan { Plan }
import ./survey { Survey }

pub fn codebook(plan: Plan, survey: Survey) -> Text {
  var summary = "", sections = ""
  for table in Table.all {
    counts = count_statuses(plan, survey, table)
    for at, name in plan.column_names(table) {
      column = Column { table, name }
      placements = plan.placements_in(column)
      comparison = compare(placements)
      asked_in = Set.of(placements.map(placement => placement.version)).keys()
      summary.add(table_row([column.full_name(), asked_in.join(", "), comparison.verdict.text]))
      sections.add("\n## {escaped(column.full_name())}\n\n")
      sections.add(findings(plan, column, asked_in, comparison))
      sections.add(status_table(counts.map((version, columns) => (version, columns[at]))))
      for placement in placements {
        sections.add(source_of(placement))
        sections.add(notes_on(plan, placement.version, placement.question.path))
      }
    }
  }

  "# Codebook\n\n## Which answers can be compared\n\n"
    + table_head(["Column", "Asked in", "Verdict"])
    + summary
    + how_to_read()
    + sections
    + omitted(plan)
}

fn how_to_read() -> Text {
  statuses = Status.all.map(status => table_row([status.name, status.explanation])).join("")
  """

    ## How to read the tables

    Rows of both tables begin with {link_columns.join(", ")}. Join them on submission_id.
    In rooms.csv, {room_position_column} is where the room is in its submission.
    In houses.csv, {room_count_column} is the number of its rows in rooms.csv.

    Each question has a column for its value, and one ending in {status_suffix} that says what the
    value, or its absence, means. Several choices have spaces between them.

    {table_head(["Status", "Meaning"])}{statuses}
    """
}

fn findings(plan: Plan, column: Column, asked_in: [Text], comparison: Comparison) -> Text {
  var points = comparison.differences.map(difference => Text(difference.explanation))
  for group in comparison.choice_groups { points.push("Count these together: {group.join(", ")}.") }
  if not comparison.differences.is_empty() {
    for versions in comparison.alike_versions {
      points.push("These can be compared with each other as they are: {versions.join(", ")}.")
    }
  }

  unasked_in = plan.forms.map(form => form.version).filter(version => not asked_in.has(version))
  if not unasked_in.is_empty() {
    points.push("Unasked in {unasked_in.join(", ")}. Leave those rows out of any rate.")
  }

  twin = Column { ..column, table: if column.table == :houses { :rooms } else { :houses } }
  if plan.columns().has(twin) {
    points.push(
      "See also {twin.full_name()}, but an answer about a house and one about a room can't be compared."
    )
  }

  bullets = points.map(point => "- {escaped(point)}\n").join("")
  "**{comparison.verdict.text}.**\n\n" + if bullets == "" { "" } else { "{bullets}\n" }
}

// How many cells have each status, in the order of Status.all.
type StatusCounts = List<Int>

// Returns each version's counts for each of the table's columns.
fn count_statuses(plan: Plan, survey: Survey, table: Table) -> Map<Text, List<StatusCounts>> {
  zeros = List.filled(plan.column_names(table).size, List.filled(Status.all.size, 0))
  var counts = Map.of(plan.forms, form => (form.version, zeros))
  for visit in survey.visits {
    edit columns = counts[visit.version]
    match table {
      :houses => count_row(edit columns, visit.house.cells)
      :rooms => for room in visit.house.rooms { count_row(edit columns, room.cells) }
    }
  }

  counts
}

fn count_row(edit columns: List<StatusCounts>, cells: [Cell]) {
  for at, cell in cells { columns[at][Int(cell.status)] += 1 }
}

fn status_table(versions: [(Text, StatusCounts)]) -> Text {
  var text = table_head([Text("Version")] + Status.all.map(status => Text(status.name)))
  for (version, counts) in versions {
    text.add(table_row([version] + counts.map(count => "{count}")))
  }

  text + "\n"
}

fn source_of(placement: Placement) -> Text {
  question = placement.question
  room = if placement.subject is :named_room(name) { ", for the room {name}" } else { "" }
  label = if question.wording.translations.is_empty() { "" } else { ": {quoted(question.wording)}" }
  heading = "{placement.version}, {question.path}{room}{label} ({question.kind.description})"

  var details = question.titles.map(group => "In the group {quoted(group)}")
  for (name, hint) in [("Hint", question.hint), ("Guidance", question.guidance)] {
    if not hint.translations.is_empty() { details.push("{name}: {quoted(hint)}") }
  }

  for condition in question.conditions { details.push("Shown if {condition}") }
  if question.formula is some(formula) { details.push("Calculated as {formula}") }
  for limit in question.limits { details.push("Limited by {limit}") }
  wordings = Map.of(question.choices, choice => {
    (choice.code, "\"{choice.display()}\"{inserting(choice.wordings)}")
  })

  for code, names in placement.meanings {
    choice = if wordings.get(code) is some(text) { "{code} {text}" } else { code }
    details.push(
      if names.size > 1 {
        "{choice} was split, and could be {names.join(" or ")}"
      } else if names[0] != code {
        "{choice} is written as {names[0]}"
      } else {
        choice
      }
    )
  }

  "- {escaped(heading)}\n" + details.map(detail => "  - {escaped(detail)}\n").join("")
}

fn notes_on(plan: Plan, version: Str, path: Str) -> Text {
  notes = plan.notes.get((version, path)) else return ""
  notes.map(note => "  - Note: {escaped(note)}\n").join("")
}

fn quoted(wording: Wording) -> Text { "\"{wording.display()}\"{inserting([wording])}" }

fn inserting(wordings: [Wording]) -> Text {
  lists = wordings.flat_map(wording => wording.inserts()).map(inserts => inserts.join(" and "))
  if lists.is_empty() { "" } else { ", inserting {lists.join(" / ")}" }
}

fn omitted(plan: Plan) -> Text {
  placed = Set.of(plan.placements.map(placement => (placement.version, placement.question.path)))
  var list = ""
  for form in plan.forms {
    for question in form.questions {
      if placed.has((form.version, question.path)) { continue }
      list.add("- {escaped("{form.version}, {question.path}")}\n")
      list.add(notes_on(plan, form.version, question.path))
    }
  }

  if list == "" { "" } else { "\n## Questions that the mapping omits\n\n{list}" }
}

fn table_head(names: [Text]) -> Text { table_row(names) + "|-".repeat(names.size) + "|\n" }

fn table_row(cells: [Text]) -> Text { "| {cells.map(cell => escaped(cell)).join(" | ")} |\n" }

// Keeps a label or a note from being read as Markdown or HTML, or from ending its line.
fn escaped(text: Str) -> Text {
  var safe = ""
  for character in text.chars {
    if character is '\\' | '|' | '*' | '`' | '<' | '[' { safe.push('\\') }
    safe.push_char(if character is '\r' | '\n' { ' ' } else { character })
  }

  safe
}

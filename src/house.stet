// Turns one submission into a house and its rooms.
import ./cell { Cell, cell_for }
import ./form { Form, is_below }
import ./plan { Placement, Plan, Subject }
import ./submission { Answers, Submission }

// A house owns its rooms, so a room has no link of its own that could go wrong.
pub data House {
  cells: List<Cell>,  // in the order of the table's columns
  rooms: List<Room>,
  could_list_rooms: Bool,  // whether its version asked about rooms at all
  warnings: List<Text>,
}

pub data Room { position: Text, cells: List<Cell> }

// For each column of a table, the question that fills it, if there is one.
type Sources = List<Placement?>

// How to read the submissions of one version.
pub type Layout {
  pub readonly repeats: List<Text>,
  questions: Set<Text>,
  selects: Map<Text, Placement?>,  // the questions with choices that aren't omitted, by path
  house: Sources,
  named_rooms: Map<Text, Sources> = Map(),
  room_repeats: Map<Text, Sources> = Map(),
}

pub fn Layout.new(plan: Plan, form: Form) -> Layout {
  placements = plan.placements.filter(placement => placement.version == form.version)
  selects = placements.filter(placement => placement.question.kind.has_choices)
  var layout = Layout {
    repeats: form.repeats,
    questions: Set.of(form.questions.map(question => question.path)),
    selects: Map.of(selects, select => (select.question.path, some(select))),
    house: sources_for(placements, form.version, :house, plan.column_names(:houses)),
  }

  room_columns = plan.column_names(:rooms)
  for subject in Set.of(placements.map(placement => placement.subject)) {
    sources = sources_for(placements, form.version, subject, room_columns)
    match subject {
      :house => {}
      :named_room(name) => layout.named_rooms[name] = sources
      :each_row(repeat) => layout.room_repeats[repeat] = sources
    }
  }

  layout
}

fn sources_for(
  placements: [Placement],
  version: Str,
  subject: Subject,
  columns: [Text],
) -> Sources {
  // A column has no source exactly when no question of this version is mapped to it.
  claim result.size == columns.size
  claim every at, column in columns {
    (result[at] is none) == every placement in placements {
      placement.version != version or placement.subject != subject or placement.column != column
    }
  }

  columns.map(column => source_for(placements, version, subject, column))
}

fn source_for(placements: [Placement], version: Str, subject: Subject, column: Str) -> Placement? {
  placements.first_where(placement => {
    placement.column == column and placement.version == version and placement.subject == subject
  })
}

pub fn Layout.house_of(self, submission: Submission) -> House {
  // A house's cell is unasked exactly when its version has no question for that column.
  claim result.cells.size == @house.size
  claim every at, source in @house { (result.cells[at].status == :unasked) == (source is none) }

  // No row of a repeating group of rooms is lost, or counted twice.
  claim result.rooms.size
    == @rooms_by_name(submission).size + submission.rows.count(row => @room_repeats.has(row.repeat))

  var warnings = @warnings(submission.answers, "")
  for row in submission.rows {
    warnings.append(@warnings(row.answers, " in {row.position}"))
  }

  House {
    cells: cells_for(@house, submission.answers),
    rooms: @rooms_by_name(submission) + @repeated_rooms(submission),
    could_list_rooms: not @named_rooms.is_empty() or not @room_repeats.is_empty(),
    warnings,
  }
}

// A form with space for three rooms doesn't mean that the house has three, so one that was left
// wholly blank isn't a room.
fn Layout.rooms_by_name(self, submission: Submission) -> List<Room> {
  @named_rooms
    .map((name, sources) => Room { position: name, cells: cells_for(sources, submission.answers) })
    .filter(room => room.cells.any(cell => cell.status is :answered | :split | :invalid))
}

// A row that the surveyor added is a room even if it's blank.
fn Layout.repeated_rooms(self, submission: Submission) -> List<Room> {
  claim result.size == submission.rows.count(row => @room_repeats.has(row.repeat))

  var rooms = List<Room>()
  for row in submission.rows {
    sources = @room_repeats.get(row.repeat) else continue
    rooms.push(Room { position: row.position, cells: cells_for(sources, row.answers) })
  }

  rooms
}

fn cells_for(sources: [Placement?], answers: Answers) -> List<Cell> {
  claim result.size == sources.size
  claim every at, source in sources { (result[at].status == :unasked) == (source is none) }

  sources.map(source => cell_for(source, answer_to(source, answers)))
}

fn answer_to(source: Placement?, answers: Answers) -> Str? {
  placement = try source
  answers.get(placement.question.path)
}

// Names the answers that won't reach the tables, although staff didn't omit them.
fn Layout.warnings(self, answers: Answers, place: Str) -> List<Text> {
  var warnings = List<Text>()
  for path, answer in answers {
    if answer == "" or is_below(path, "meta") { continue }
    if not @questions.has(path) {
      warnings.push("{path}{place} has an answer, but isn't a question in this version")
    } else if @selects.get(path) is some(select) and cell_for(select, answer).status == :invalid {
      warnings.push("{path}{place} has a choice that this version doesn't offer: {answer}")
    }
  }

  warnings
}

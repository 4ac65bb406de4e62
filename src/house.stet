// Turns one submission into a house and its rooms.
import ./cell { Cell, Status, cell_for }
import ./form { Form, is_below }
import ./placement { Placement, Subject }
import ./plan { Plan }
import ./submission { Answers, RepeatRow, Submission }

// A house owns its rooms, so a room has no link of its own that could go wrong.
pub data House {
  cells: List<Cell>,  // in the order of the table's columns
  rooms: List<Room>,
  room_count_status: Status,  // the number of its rooms only says something if this is answered
  warnings: List<Text>,
  missing_questions: List<Text>,  // those with a cell that's unanswered because it has no element
  has_blank_answer: Bool,
  source: ProofOnly<Submission>,  // what it was made from
}

pub data Room { subject: Subject, position: Text, cells: List<Cell> }

// Whether the house and its rooms are what the plan makes of their submission, for this version.
pub spec fn House.follows(self, plan: Plan, version: Text) -> Bool {
  opaque
  rows = @source.rows.filter(row => has_subject(plan, version, :each_row(row.repeat)))
  named_count = @rooms.size - rows.size
  named_count >= 0
    and are_cells_of(@cells, plan, version, :house, @source.answers)
    and are_named_rooms(@rooms[..named_count], plan, version, @source.answers)
    and are_repeated_rooms(@rooms[named_count..], plan, version, rows)
    and @room_count_status == count_status_of(plan, version, @source)
}

// Rule 9 of NOTES.md.
spec fn count_status_of(plan: Plan, version: Text, submission: Submission) -> Status {
  if every each in plan.placements { each.version != version or each.subject == :house } {
    :unasked
  } else if are_rooms_hidden(plan, version, submission) {
    :not_shown
  } else {
    :answered
  }
}

spec fn are_rooms_hidden(plan: Plan, version: Text, submission: Submission) -> Bool {
  every each in plan.placements {
    each.version != version or each.subject == :house or was_hidden(each, submission)
  }
}

spec fn was_hidden(placement: Placement, submission: Submission) -> Bool {
  question = placement.question
  if placement.subject is :each_row(repeat) {
    question.is_repeat_conditional and every row in submission.rows { row.repeat != repeat }
  } else {
    question.conditions.size > 0 and not submission.answers.has(question.path)
  }
}

spec fn is_hidden(subject: Subject, plan: Plan, version: Text, submission: Submission) -> Bool {
  every each in plan.placements {
    if each.version == version and each.subject == subject { was_hidden(each, submission) }
  }
}

spec fn has_subject(plan: Plan, version: Text, subject: Subject) -> Bool {
  any each in plan.placements { each.version == version and each.subject == subject }
}

// A room that's asked about by name is there once if any of its questions has an answer, other than
// a calculated zero.
spec fn are_named_rooms(rooms: [Room], plan: Plan, version: Text, answers: Answers) -> Bool {
  rooms.all_distinct(room => room.position)
    and (every room in rooms {
      room.subject == :named_room(room.position)
        and are_cells_of(room.cells, plan, version, :named_room(room.position), answers)
    })
    and every name: Text {
      (any room in rooms { room.position == name })
        == has_answer(plan, version, :named_room(name), answers)
    }
}

spec fn has_answer(plan: Plan, version: Text, subject: Subject, answers: Answers) -> Bool {
  any each in plan.placements {
    each.version == version
      and each.subject == subject
      and answers.get(each.question.path) is some(answer)
      and answer != ""
      and not (each.question.is_calculated and is_zero_or_nan(answer))
  }
}

// Rule 10 of NOTES.md: whatever a surveyor could have typed keeps its room.
pub proof fn answered_room_is_kept(house: House, plan: Plan, at: Size, name: Text) {
  require plan.placements.get(at) is some(placement)
    and house.follows(plan, placement.version)
    and placement.subject == :named_room(name)
    and not placement.question.is_calculated
    and (house.source.answers.get(placement.question.path) else "") != ""
  claim any room in house.rooms { room.position == name }

  prove has_answer(plan, plan.placements[at].version, :named_room(name), house.source.answers)
}

// No row of a repeating group of rooms is lost, or counted twice.
spec fn are_repeated_rooms(rooms: [Room], plan: Plan, version: Text, rows: [RepeatRow]) -> Bool {
  rooms.size == rows.size and every at, row in rows {
    rooms[at].subject == :each_row(row.repeat)
      and rooms[at].position == row.position
      and are_cells_of(rooms[at].cells, plan, version, :each_row(row.repeat), row.answers)
  }
}

pub spec fn columns_for(plan: Plan, subject: Subject) -> [Text] {
  if subject is :house { plan.house_columns } else { plan.room_columns }
}

pub spec fn are_cells_of(
  cells: [Cell],
  plan: Plan,
  version: Text,
  subject: Subject,
  answers: Answers,
) -> Bool {
  columns = columns_for(plan, subject)
  cells.size == columns.size and every at, column in columns {
    is_cell_of(cells[at], plan, version, subject, column, answers)
  }
}

// A cell is unasked exactly when its version has no question for it. Otherwise, it has the answer
// to that question.
pub spec fn is_cell_of(
  cell: Cell,
  plan: Plan,
  version: Text,
  subject: Subject,
  column: Text,
  answers: Answers,
) -> Bool {
  opaque
  is_asked = any each in plan.placements { each.fills(version, subject, column) }
  if not is_asked { return cell.status == :unasked and cell.value == "" }
  cell.status != :unasked and every each in plan.placements {
    if each.fills(version, subject, column) { cell.records(each, answers.get(each.question.path)) }
  }
}

spec fn are_sources(sources: [Placement?], plan: Plan, version: Text, subject: Subject) -> Bool {
  opaque
  columns = columns_for(plan, subject)
  sources.size == columns.size and every at, column in columns {
    match sources[at] {
      some(source) => source.fills(version, subject, column)
        and any each in plan.placements { identical(each, source) }
      none => every each in plan.placements { not each.fills(version, subject, column) }
    }
  }
}

// For each column of a table, the question that fills it, if there is one.
type Sources = List<Placement?>

// How to read the submissions of one version.
pub type Layout {
  pub readonly repeats: List<Text>,
  questions: Set<Text>,
  selects: Map<Text, Placement?>,  // the questions with choices that aren't omitted, by path
  house: Sources,
  named_rooms: Map<Text, Sources>,
  room_repeats: Map<Text, Sources>,
  pub readonly plan: ProofOnly<Plan>,
  pub readonly version: ProofOnly<Text>,
}
  // It has the plan's sources for the house, and for just those rooms that its version asks about.
  claim are_sources(@house, @plan, @version, :house)
  claim every name, sources in @named_rooms {
    are_sources(sources, @plan, @version, :named_room(name))
  }
  claim every repeat, sources in @room_repeats {
    are_sources(sources, @plan, @version, :each_row(repeat))
  }
  claim every name: Text {
    @named_rooms.has(name) == has_subject(@plan, @version, :named_room(name))
  }
  claim every repeat: Text {
    @room_repeats.has(repeat) == has_subject(@plan, @version, :each_row(repeat))
  }

pub fn Layout.new(plan: Plan, form: Form) -> Layout {
  claim identical(result.plan, plan)
    and result.version == form.version
    and result.repeats == form.repeats

  placements = plan.placements.filter(placement => placement.version == form.version)
  var named_rooms = Map<Text, Sources>(), room_repeats = Map<Text, Sources>()
  subjects = Set.of(placements.map(placement => placement.subject))
  prove every subject: Subject {
    subjects.has(subject) == has_subject(plan, form.version, subject)
  }

  for subject in subjects {
    invariant every name, sources in named_rooms {
      are_sources(sources, plan, form.version, :named_room(name))
    }

    invariant every repeat, sources in room_repeats {
      are_sources(sources, plan, form.version, :each_row(repeat))
    }

    invariant every name: Text {
      named_rooms.has(name)
        == (subjects.has(:named_room(name)) and not _rest.has(:named_room(name)))
    }

    invariant every repeat: Text {
      room_repeats.has(repeat)
        == (subjects.has(:each_row(repeat)) and not _rest.has(:each_row(repeat)))
    }

    match subject {
      :house => {}
      :named_room(name) => named_rooms[name] = sources_for(plan, form.version, subject)
      :each_row(repeat) => room_repeats[repeat] = sources_for(plan, form.version, subject)
    }
  }

  selects = placements.filter(placement => placement.question.kind.has_choices)
  Layout {
    repeats: form.repeats,
    questions: Set.of(form.questions.map(question => question.path)),
    selects: Map.of(selects, select => (select.question.path, some(select))),
    house: sources_for(plan, form.version, :house),
    named_rooms,
    room_repeats,
    plan: proof_only(plan),
    version: proof_only(form.version),
  }
}

fn sources_for(plan: Plan, version: Str, subject: Subject) -> Sources {
  claim are_sources(result, plan, version, subject)

  columns = plan.column_names(if subject is :house { :houses } else { :rooms })
  columns.map(column => source_for(plan.placements, version, subject, column))
}

fn source_for(placements: [Placement], version: Str, subject: Subject, column: Str) -> Placement? {
  placements.first_where(placement => {
    placement.column == column and placement.version == version and placement.subject == subject
  })
}

pub fn Layout.house_of(self, submission: Submission) -> House {
  // This carries rules 1, 3, 9 and 10 of NOTES.md for one submission.
  claim result.follows(@plan, @version) and identical(result.source, submission)

  // Whatever counts as hidden, a house that has a room always has a count.
  claim result.rooms.size == 0 or result.room_count_status == :answered

  var warnings = @warnings(submission.answers, "")
  for row in submission.rows {
    warnings.append(@warnings(row.answers, " in {row.position}"))
  }

  named_rooms = @rooms_by_name(submission)
  prove if named_rooms.size > 0 {
    has_answer(@plan, @version, :named_room(named_rooms[0].position), submission.answers)
  }

  missing_questions = @missing_questions(submission, named_rooms)
  House {
    cells: @cells_for(@house, submission.answers),
    rooms: named_rooms + @repeated_rooms(submission),
    room_count_status: @room_count_status(submission),
    warnings,
    missing_questions,
    has_blank_answer: @has_blank_answer(submission.answers)
      or submission.rows.any(row => @has_blank_answer(row.answers)),
    source: proof_only(submission),
  }
}

fn Layout.room_count_status(self, submission: Submission) -> Status {
  claim result == count_status_of(@plan, @version, submission)

  prove every each in @plan.placements {
    if each.version == @version {
      match each.subject {
        :house => true
        :named_room(name) => @named_rooms.has(name)
        :each_row(repeat) => @room_repeats.has(repeat)
      }
    }
  }

  if @named_rooms.is_empty() and @room_repeats.is_empty() { return :unasked }
  are_hidden = @room_repeats.all((repeat, _) => @hides_repeat(repeat, submission))
    and @named_rooms.all((name, _) => @hides_named_room(name, submission))
  if are_hidden { :not_shown } else { :answered }
}

fn Layout.hides_repeat(self, repeat: Text, submission: Submission) -> Bool {
  require @room_repeats.has(repeat)
  claim result == is_hidden(:each_row(repeat), @plan, @version, submission)

  not submission.rows.any(row => row.repeat == repeat)
    and @room_repeats[repeat].all(source => source?.question.is_repeat_conditional != false)
}

fn Layout.hides_named_room(self, name: Text, submission: Submission) -> Bool {
  require @named_rooms.has(name)
  claim result == is_hidden(:named_room(name), @plan, @version, submission)

  cells = @cells_for(@named_rooms[name], submission.answers)
  cells.all(cell => cell.status is :not_shown | :unasked)
}

// A form with space for three rooms doesn't mean that the house has three, so one that was left
// wholly blank isn't a room.
fn Layout.rooms_by_name(self, submission: Submission) -> List<Room> {
  claim are_named_rooms(result, @plan, @version, submission.answers)

  var rooms = List<Room>()
  for name, sources in @named_rooms {
    invariant every done: Text {
      (any room in rooms { room.position == done })
        == (not _rest.has(done)
          and has_answer(@plan, @version, :named_room(done), submission.answers))
    }

    if @is_touched(name, submission.answers) {
      rooms.push(Room {
        subject: :named_room(name),
        position: name,
        cells: @cells_for(sources, submission.answers),
      })
    }
  }

  rooms
}

fn Layout.is_touched(self, name: Text, answers: Answers) -> Bool {
  require @named_rooms.has(name)
  claim result == has_answer(@plan, @version, :named_room(name), answers)

  @named_rooms[name].any(source => {
    answer = answer_to(source, answers) else ""
    answer != "" and not (source?.question.is_calculated == true and is_zero_or_nan(answer))
  })
}

// What a formula gives when the answers that it uses are blank.
fn is_zero_or_nan(value: Str) -> Bool {
  // has_answer calls this, so it has to return.
  claim never panics
  claim terminates

  value == "NaN" or value.to_float() == 0.0
}

// A row that the surveyor added is a room even if it's blank.
fn Layout.repeated_rooms(self, submission: Submission) -> List<Room> {
  claim are_repeated_rooms(
    result,
    @plan,
    @version,
    submission.rows.filter(row => has_subject(@plan, @version, :each_row(row.repeat))),
  )

  var rooms = List<Room>()
  for at, row in submission.rows {
    invariant are_repeated_rooms(
      rooms,
      @plan,
      @version,
      submission.rows[..at].filter(done => has_subject(@plan, @version, :each_row(done.repeat))),
    )

    sources = @room_repeats.get(row.repeat) else continue
    rooms.push(Room {
      subject: :each_row(row.repeat),
      position: row.position,
      cells: @cells_for(sources, row.answers),
    })
  }

  rooms
}

fn Layout.cells_for(self, sources: [Placement?], answers: Answers) -> List<Cell> {
  proved require any subject: Subject { are_sources(sources, @plan, @version, subject) }
  claim every subject: Subject {
    if are_sources(sources, @plan, @version, subject) {
      are_cells_of(result, @plan, @version, subject, answers)
    }
  }

  sources.map(source => cell_for(source, answer_to(source, answers)))
}

fn answer_to(source: Placement?, answers: Answers) -> Str? {
  placement = try source
  answers.get(placement.question.path)
}

// Only the named rooms that exist have cells.
fn Layout.missing_questions(self, submission: Submission, named_rooms: [Room]) -> List<Text> {
  var paths = Set<Text>()
  add_missing(edit paths, @house, submission.answers)
  for room in named_rooms {
    add_missing(edit paths, @named_rooms[room.position], submission.answers)
  }

  for row in submission.rows {
    if @room_repeats.get(row.repeat) is some(sources) {
      add_missing(edit paths, sources, row.answers)
    }
  }

  paths.keys()
}

fn add_missing(edit paths: Set<Text>, sources: [Placement?], answers: Answers) {
  for source in sources {
    placement = source else continue
    path = placement.question.path
    if not answers.has(path) and cell_for(source, none).status == :unanswered { paths.add(path) }
  }
}

// A group's element has no text either, and nor has a note's.
fn Layout.has_blank_answer(self, answers: Answers) -> Bool {
  answers.any((path, answer) => answer == "" and @questions.has(path))
}

// Names the answers that won't reach the tables, although staff didn't omit them.
fn Layout.warnings(self, answers: Answers, place: Str) -> List<Text> {
  var warnings = List<Text>()
  for path, answer in answers {
    if answer == "" or is_below(path, "meta") { continue }
    if not @questions.has(path) {
      warnings.push("{path}{place} has an answer, but isn't a question in this version")
    } else if @selects.get(path) is some(select) and cell_for(select, answer).status == :invalid {
      warnings.push("{path}{place} has a choice that this version doesn't offer: {answer}")
    }
  }

  warnings
}

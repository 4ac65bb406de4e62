// Lays out houses.csv, rooms.csv and problems.csv.
import csv
import ./cell { Cell }
import ./column { link_columns, room_count_column, room_position_column, status_suffix }
import ./house { Room, are_cells_of, columns_for, is_cell_of }
import ./placement { Subject }
import ./plan { Plan }
import ./submission { Answers }
import ./survey { Survey, Visit }

pub fn write_houses<E>(plan: Plan, survey: Survey, add: fn([u8]) fails E) {
  proved require survey.follows(plan) and survey.has_distinct_ids()

  // The writer is given the header, and then one row for each house, in order.
  claim before csv.Writer.write_row(_, row) {
    done = csv.Writer.write_row.calls.size
    if done == 0 {
      is_house_header(row, plan)
    } else {
      survey.visits.get(done - 1) is some(visit) and is_house_row(row, visit)
    }
  } except [add]

  claim if succeeds { csv.Writer.write_row.calls.size == 1 + survey.visits.size } except [add]

  var sheet = start_sheet(house_header(plan), add)
  for visit in survey.visits {
    sheet.write_row(house_row(visit))
    add(sheet.take_text())
  }
}

pub fn write_rooms<E>(plan: Plan, survey: Survey, add: fn([u8]) fails E) {
  proved require survey.follows(plan) and survey.has_distinct_ids()

  // The writer is given the header, and then one row for each room of each house, in order.
  claim before csv.Writer.write_row(_, row) {
    done = csv.Writer.write_row.calls.size
    if done == 0 {
      is_room_header(row, plan)
    } else {
      any at, visit in survey.visits {
        visit.house.rooms.get(done - 1 - rooms_in(survey.visits[..at])) is some(room)
          and is_room_row(row, visit, room)
      }
    }
  } except [add]

  claim if succeeds {
    csv.Writer.write_row.calls.size == 1 + rooms_in(survey.visits)
  } except [add]

  var sheet = start_sheet(room_header(plan), add)
  for at, visit in survey.visits {
    invariant csv.Writer.write_row.calls.size == 1 + rooms_in(survey.visits[..at])

    for number, row in room_rows(visit) {
      invariant csv.Writer.write_row.calls.size == 1 + rooms_in(survey.visits[..at]) + number

      sheet.write_row(row)
    }

    add(sheet.take_text())
  }
}

spec fn rooms_in(visits: [Visit]) -> Int { visits.sum(visit => visit.house.rooms.size) }

pub fn write_problems<E>(survey: Survey, add: fn([u8]) fails E) {
  // After the header, the writer is given one row for each problem, with its file and its reason.
  claim before csv.Writer.write_row(_, row) {
    done = csv.Writer.write_row.calls.size
    done == 0
      or (survey.problems.get(done - 1) is some(problem)
        and row == [problem.file, problem.id, problem.kind.name, problem.detail])
  } except [add]

  claim if succeeds { csv.Writer.write_row.calls.size == 1 + survey.problems.size } except [add]

  var sheet = start_sheet(["source_file", "submission_id", "problem", "detail"], add)
  for problem in survey.problems {
    sheet.write_row([problem.file, problem.id, problem.kind.name, problem.detail])
    add(sheet.take_text())
  }
}

// Without the byte-order mark, Excel garbles Nepali.
fn start_sheet<E>(header: [Text], add: fn([u8]) fails E) -> csv.Writer {
  var sheet = csv.Writer.for_people(',')
  sheet.write_row(header)
  add("\u{feff}{sheet.take_text()}")
  sheet
}

spec fn is_house_header(header: [Text], plan: Plan) -> Bool {
  opaque
  header.size >= 5
    and has_link_headings(header)
    and header[3] == "rooms_listed"
    and header[4] == "rooms_listed__status"
    and are_headings_of(header[5..], plan.house_columns)
}

spec fn is_house_row(row: [Text], visit: Visit) -> Bool {
  opaque
  row.size >= 5
    and is_linked_to(row, visit)
    and are_texts_of(row[5..], visit.house.cells)
    and row[4] == visit.house.room_count_status.name
    and if row[4] == "answered" {
      row[3] == signed_decimal(visit.house.rooms.size)
    } else {
      row[3] == ""
    }
}

spec fn is_room_header(header: [Text], plan: Plan) -> Bool {
  opaque
  header.size >= 4
    and has_link_headings(header)
    and header[3] == "room_position"
    and are_headings_of(header[4..], plan.room_columns)
}

spec fn is_room_row(row: [Text], visit: Visit, room: Room) -> Bool {
  opaque
  row.size >= 4
    and is_linked_to(row, visit)
    and row[3] == room.position
    and are_texts_of(row[4..], room.cells)
}

spec fn has_link_headings(header: [Text]) -> Bool {
  header.size >= 3
    and header[0] == "submission_id"
    and header[1] == "form_version"
    and header[2] == "source_file"
}

spec fn is_linked_to(row: [Text], visit: Visit) -> Bool {
  row.size >= 3 and row[0] == visit.id and row[1] == visit.version and row[2] == visit.file
}

spec fn are_headings_of(names: [Text], columns: [Text]) -> Bool {
  names.size == 2 * columns.size and every at, column in columns {
    names[2 * at] == column and names[2 * at + 1] == column + "__status"
  }
}

spec fn are_texts_of(row: [Text], cells: [Cell]) -> Bool {
  row.size == 2 * cells.size and every at, cell in cells {
    row[2 * at] == cell.value and row[2 * at + 1] == cell.status.name
  }
}

// Under a column's two headings, the row says unasked exactly when the version has no question for
// it, and otherwise has the answer to that question.
spec fn reads_as(
  header: [Text],
  row: [Text],
  plan: Plan,
  version: Text,
  subject: Subject,
  answers: Answers,
) -> Bool {
  row.size == header.size and every column in columns_for(plan, subject) {
    any at in 0..header.size - 1 {
      header[at] == column
        and header[at + 1] == column + "__status"
        and (row[at + 1] == "unasked")
          == (every each in plan.placements { not each.fills(version, subject, column) })
        and any cell: Cell {
          row[at] == cell.value
            and row[at + 1] == cell.status.name
            and is_cell_of(cell, plan, version, subject, column, answers)
        }
    }
  }
}

// Rule 1 of NOTES.md, for the rows that write_houses and write_rooms write.
pub proof fn house_row_follows_plan(header: [Text], row: [Text], plan: Plan, visit: Visit) {
  require visit.house.follows(plan, visit.version),
    is_house_header(header, plan),
    is_house_row(row, visit)
  claim reads_as(header, row, plan, visit.version, :house, visit.house.source.answers)
}

pub proof fn room_row_follows_plan(
  header: [Text],
  row: [Text],
  plan: Plan,
  visit: Visit,
  at: Size,
) {
  require visit.house.follows(plan, visit.version), is_room_header(header, plan)
  require at < visit.house.rooms.size, is_room_row(row, visit, visit.house.rooms[at])
  claim row.size >= 4
    and (reads_as(header, row, plan, visit.version, :named_room(row[3]), visit.house.source.answers)
      or any each in visit.house.source.rows {
        each.position == row[3]
          and reads_as(header, row, plan, visit.version, :each_row(each.repeat), each.answers)
      })

  room = visit.house.rooms[at]
  prove every subject: Subject {
    every answers: Answers {
      if subject != :house and are_cells_of(room.cells, plan, visit.version, subject, answers) {
        reads_as(header, row, plan, visit.version, subject, answers)
      }
    }
  }
}

fn house_header(plan: Plan) -> List<Text> {
  claim is_house_header(result, plan) and result.all_distinct(name => name)

  link_columns + headings([room_count_column]) + headings(plan.house_columns)
}

fn room_header(plan: Plan) -> List<Text> {
  claim is_room_header(result, plan) and result.all_distinct(name => name)

  link_columns + [room_position_column] + headings(plan.room_columns)
}

fn headings(columns: [Text]) -> List<Text> {
  claim are_headings_of(result, columns)

  var names = List<Text>()
  for name in columns { names.extend([name, "{name}{status_suffix}"]) }

  names
}

fn house_row(visit: Visit) -> List<Text> {
  claim is_house_row(result, visit)

  status = visit.house.room_count_status
  room_count = Cell {
    status,
    value: if status == :answered { "{visit.house.rooms.size}" } else { "" },
  }

  link(visit) + texts([room_count]) + texts(visit.house.cells)
}

fn room_rows(visit: Visit) -> List<List<Text>> {
  // Each room has one row, which names its submission as the house's row does, and its place in it.
  claim result.size == visit.house.rooms.size
  claim every at, room in visit.house.rooms { is_room_row(result[at], visit, room) }

  visit.house.rooms.map(room => link(visit) + [room.position] + texts(room.cells))
}

fn link(visit: Visit) -> List<Text> { [visit.id, visit.version, visit.file] }

fn texts(cells: [Cell]) -> List<Text> {
  claim are_texts_of(result, cells)

  var row = List<Text>()
  for cell in cells {
    row.push(cell.value)
    row.push(cell.status.name)
  }

  row
}

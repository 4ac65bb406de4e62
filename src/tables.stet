// Lays out houses.csv, rooms.csv and problems.csv.
import csv
import ./cell { Cell }
import ./plan { Plan, link_columns, room_count_column, room_position_column, status_suffix }
import ./survey { Survey, Visit }

pub fn write_houses<E>(plan: Plan, survey: Survey, add: fn([u8]) fails E) {
  var sheet = start_sheet(
    link_columns + headings([Text(room_count_column)] + plan.column_names(:houses)),
    add,
  )
  for visit in survey.visits {
    sheet.write_row(house_row(visit))
    add(sheet.take_text())
  }
}

pub fn write_rooms<E>(plan: Plan, survey: Survey, add: fn([u8]) fails E) {
  var sheet =
    start_sheet(link_columns + [room_position_column] + headings(plan.column_names(:rooms)), add)
  for visit in survey.visits {
    for row in room_rows(visit) { sheet.write_row(row) }
    add(sheet.take_text())
  }
}

pub fn write_problems<E>(survey: Survey, add: fn([u8]) fails E) {
  var sheet = start_sheet(["source_file", "submission_id", "problem", "detail"], add)
  for problem in survey.problems {
    sheet.write_row([problem.file, problem.id, problem.kind.name, problem.detail])
    add(sheet.take_text())
  }
}

// Without the byte-order mark, Excel garbles Nepali.
fn start_sheet<E>(header: [Text], add: fn([u8]) fails E) -> csv.Writer {
  var sheet = csv.Writer.for_people(',')
  sheet.write_row(header)
  add("\u{feff}{sheet.take_text()}")
  sheet
}

fn headings(columns: [Text]) -> List<Text> {
  var names = List<Text>()
  for name in columns { names.extend([name, "{name}{status_suffix}"]) }
  names
}

spec fn is_linked_to(row: [Text], visit: Visit) -> Bool {
  row.size >= 3 and row[0] == visit.id and row[1] == visit.version and row[2] == visit.file
}

fn house_row(visit: Visit) -> List<Text> {
  claim is_linked_to(result, visit)

  room_count = if visit.house.could_list_rooms {
    Cell { status: :answered, value: "{visit.house.rooms.size}" }
  } else {
    Cell { status: :unasked }
  }

  link(visit) + texts([room_count]) + texts(visit.house.cells)
}

fn room_rows(visit: Visit) -> List<List<Text>> {
  // Each room has one row, which names its submission as the house's row does, and its place in it.
  claim result.size == visit.house.rooms.size
  claim every at, room in visit.house.rooms {
    is_linked_to(result[at], visit) and result[at].get(3) == room.position
  }

  visit.house.rooms.map(room => link(visit) + [room.position] + texts(room.cells))
}

fn link(visit: Visit) -> List<Text> { [visit.id, visit.version, visit.file] }

fn texts(cells: [Cell]) -> List<Text> {
  var row = List<Text>()
  for cell in cells {
    row.push(cell.value)
    row.push(cell.status.name)
  }

  row
}

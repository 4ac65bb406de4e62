// Lays out a tally of one column's choices. counts.stet does the counting.
import csv
import ./cell { Cell }
import ./column { status_suffix }
import ./counts {
  Answer, Counts, Line, Outcome, Pick, are_counts_of, bounds_of, count_lines, counts_add_up,
  percentage,
}
import ./house { Room }
import ./names { natural_order }
import ./placement { Placement, Subject }
import ./request { Breakdown, Request, version_heading }
import ./survey { Survey, Visit }

// What a house or a room has for each breakdown.
type Combination = List<Cell>

// The answers of each combination's houses or rooms.
type Groups = Map<Combination, List<Answer>>

// How many of the rows that a merge writes to the tallied column's table have this combination.
spec fn rows_with(combination: Combination, request: Request, visits: [Visit]) -> Int {
  if request.tallied.column.table == :houses {
    visits.count(
      visit => combination_of(request.breakdowns, visit, visit.house.cells) == combination
    )
  } else {
    visits.sum(visit => rooms_with(combination, request, visit, visit.house.rooms))
  }
}

spec fn rooms_with(combination: Combination, request: Request, visit: Visit, rooms: [Room]) -> Int {
  rooms.count(room => combination_of(request.breakdowns, visit, room.cells) == combination)
}

spec fn size_of(groups: Groups, combination: Combination) -> Int {
  if groups.get(combination) is some(answers) { answers.size } else { 0 }
}

pub fn write_tally<E>(request: Request, survey: Survey, add: fn([u8]) fails E) {
  // After the header, the writer is only given what row_of made.
  claim before csv.Writer.write_row(_, row) {
    csv.Writer.write_row.calls.size == 0 or (last row_of returned made and row == made)
  } except [add]

  // Rule 11 of NOTES.md.
  claim before row_of(_, combination, _, counts) {
    counts.sum() == rows_with(combination, request, survey.visits)
  } except [add]

  // A row has the counts of its own line and combination, as rule 12 needs.
  claim before row_of(_, combination, line, counts) {
    last gather returned gathered
      and gathered.get(combination) is some(answers)
      and are_counts_of(counts, answers, line)
  } except [add]

  // Every line treats blanks as it was asked to, as rule 13 needs.
  claim before row_of(_, _, line, _) { line.blank_is_none == request.blank_is_none } except [add]

  groups = gather(request, survey)
  lines = lines_of(request, groups)
  var sheet = csv.Writer.for_people(',', line_ending: :lf)
  sheet.write_row(header(request.breakdowns))
  add(sheet.take_text())
  for combination in groups.keys().sorted_by(each => combination_order(each)) {
    for at, counts in count_lines(groups[combination], lines) {
      proof counts_add_up(counts, groups[combination], lines[at])
      sheet.write_row(row_of(request.breakdowns, combination, lines[at], counts))
    }

    add(sheet.take_text())
  }
}

// Values come first, and then blanks in the order of their statuses.
fn combination_order(combination: [Cell]) -> List<(Bool, List<(Int, List<u8>)>, Int)> {
  combination.map(cell => {
    (cell.status is not :answered | :split, natural_order(cell.value), Int(cell.status))
  })
}

fn header(breakdowns: [Breakdown]) -> List<Text> {
  var names = List<Text>()
  for breakdown in breakdowns {
    match breakdown {
      :form_version => names.push(version_heading)
      :column(field) => {
        name = field.column.full_name()
        names.extend([name, name + status_suffix])
      }
    }
  }

  names + ["choice"] + Outcome.all.map(outcome => Text(outcome.name)) + ["low", "high"]
}

fn texts_of(combination: [Cell], breakdowns: [Breakdown]) -> List<Text> {
  var texts = List<Text>()
  for at, cell in combination {
    texts.push(cell.value)
    if breakdowns[at] is :column(_) { texts.push(cell.status.name) }
  }

  texts
}

fn row_of(breakdowns: [Breakdown], combination: [Cell], line: Line, counts: Counts) -> List<Text> {
  // It ends with the eight counts, and then the lower and the upper bound.
  claim result.size >= 10
    and every at in 0..8 { result[result.size - 10 + at] == signed_decimal(counts[at]) }
  claim result[result.size - 2] == percentage(bounds_of(counts).low, bounds_of(counts).total)
  claim result[result.size - 1] == percentage(bounds_of(counts).high, bounds_of(counts).total)

  bounds = bounds_of(counts)
  texts_of(combination, breakdowns)
    + [line.names.keys().join("|")]
    + counts.map(count => "{count}")
    + [percentage(bounds.low, bounds.total), percentage(bounds.high, bounds.total)]
}

fn gather(request: Request, survey: Survey) -> Groups {
  claim every combination: Combination {
    size_of(result, combination) == rows_with(combination, request, survey.visits)
  }

  reader = Reader(request.tallied.placements)
  var groups = Groups()
  if request.breakdowns.is_empty() { groups[[]] = [] }
  for at, visit in survey.visits {
    invariant every combination: Combination {
      size_of(groups, combination) == rows_with(combination, request, survey.visits[..at])
    }

    match request.tallied.column.table {
      :houses => add_row(edit groups, request, reader, visit, :house, visit.house.cells)
      :rooms => for number, room in visit.house.rooms {
        invariant every combination: Combination {
          size_of(groups, combination)
            == rows_with(combination, request, survey.visits[..at])
              + rooms_with(combination, request, visit, visit.house.rooms[..number])
        }

        add_row(edit groups, request, reader, visit, room.subject, room.cells)
      }
    }
  }

  groups
}

// `cells` are those of the house or the room that's counted.
fn add_row(
  edit groups: Groups,
  request: Request,
  reader: Reader,
  visit: Visit,
  subject: Subject,
  cells: [Cell],
) {
  answer = reader.answer(visit.version, subject, cells[request.tallied.at])
  groups.get_or_insert(combination_of(request.breakdowns, visit, cells), []).push(answer)
}

fn combination_of(breakdowns: [Breakdown], visit: Visit, cells: [Cell]) -> Combination {
  breakdowns.map(breakdown => {
    :column(field) = breakdown else return Cell { status: :answered, value: visit.version }
    cell = if field.column.table == :houses { visit.house.cells[field.at] } else { cells[field.at] }
    if cell.status != :split { return cell }

    // Two versions' rows may list the same successors in different orders.
    Cell { ..cell, value: in_order(cell.value.split('|').map(name => Text(name))).join("|") }
  })
}

// Reads the choices back from one column's cells.
type Reader {
  placements: [Placement],
  splits: List<Map<Text, Pick>>,  // each question's split choices, by how a cell has them
}

fn Reader.new(placements: [Placement]) -> Reader {
  splits = placements.map(placement => {
    Map.of(placement.meanings.values().filter(names => names.size > 1), names => {
      (names.join("|"), Pick(names))
    })
  })

  Reader { placements, splits }
}

// A code from an attached file may have a bar in it, or a space if the question takes one choice.
fn Reader.answer(self, version: Str, subject: Subject, cell: Cell) -> Answer {
  question = @placements.find_where(each => each.version == version and each.subject == subject)
  if cell.value == "" { return Answer { status: cell.status, question } }

  own = question else panic("only a question that was asked has an answer")
  takes_one = @placements[own].question.kind == :one_choice
  choices: List<Str> = if takes_one { [cell.value] } else { cell.value.split(' ').list() }
  picks: List<Pick> = choices.map(choice => {
    if cell.status == :split and @splits[own].get(choice) is some(names) { return names }
    [Text(choice)]
  })

  Answer { status: cell.status, question, picks }
}

fn lines_of(request: Request, groups: Groups) -> List<Line> {
  claim every line in result { line.blank_is_none == request.blank_is_none }

  offers = request.tallied.placements.map(placement => placement.names())
  var names = Set<Text>()
  for offered in offers { names.add_all(offered) }
  for _, answers in groups {
    for answer in answers {
      for pick in answer.picks { names.extend(pick) }
    }
  }

  sets = request.tallied.comparison.choice_groups
    .map(group => in_order(group))
    .sorted_by(set => natural_order(set.join("|")))
  singles: List<List<Text>> = in_order(names.keys()).map(name => [name])
  (singles + sets).map(set => line_for(set, request, offers))
}

// `offers` has the names of each question's choices.
fn line_for(names: [Text], request: Request, offers: [Set<Text>]) -> Line {
  var offered_by = Set<Size>()
  for at, placement in request.tallied.placements {
    if placement.question.has_outside_choices or names.any(name => offers[at].has(name)) {
      offered_by.add(at)
    }
  }

  Line { names: Set.of(names), offered_by, blank_is_none: request.blank_is_none }
}

fn in_order(names: [Text]) -> List<Text> { names.sorted_by(name => natural_order(name)) }

// Lays out a tally of one column's choices. counts.stet does the counting.
import csv
import ./cell { Cell }
import ./counts { Answer, Counts, Line, Outcome, Pick, bounds_of, count_lines, percentage }
import ./form { version_order }
import ./plan { Placement, Subject }
import ./request { Field, Request }
import ./survey { Survey }

pub fn write_tally<E>(request: Request, survey: Survey, add: fn([u8]) fails E) {
  answers = gather(request, survey)
  lines = lines_of(request.tallied, answers)
  var sheet = csv.Writer.for_people(',', line_ending: :lf)
  sheet.write_row(header())
  for at, counts in count_lines(answers, lines) { sheet.write_row(row_of(lines[at], counts)) }
  add(sheet.take_text())
}

fn header() -> List<Text> {
  [Text("choice")] + Outcome.all.map(outcome => Text(outcome.name)) + ["low", "high"]
}

fn row_of(line: Line, counts: Counts) -> List<Text> {
  bounds = bounds_of(counts)
  [line.names.keys().join("|")]
    + counts.map(count => "{count}")
    + [percentage(bounds.low, bounds.total), percentage(bounds.high, bounds.total)]
}

// Returns an answer for each row of the tallied column's table.
fn gather(request: Request, survey: Survey) -> List<Answer> {
  reader = Reader(request.tallied.placements)
  at = request.tallied.at
  var answers = List<Answer>()
  for visit in survey.visits {
    match request.tallied.column.table {
      :houses => answers.push(reader.answer(visit.version, :house, visit.house.cells[at]))
      :rooms => for room in visit.house.rooms {
        answers.push(reader.answer(visit.version, room.subject, room.cells[at]))
      }
    }
  }

  answers
}

// Reads the choices back from one column's cells.
type Reader {
  placements: [Placement],
  splits: List<Map<Text, Pick>>,  // each question's split choices, by how a cell has them
}

fn Reader.new(placements: [Placement]) -> Reader {
  splits = placements.map(placement => {
    Map.of(placement.meanings.values().filter(names => names.size > 1), names => {
      (names.join("|"), Pick(names))
    })
  })

  Reader { placements, splits }
}

// A code from an attached file may have a bar in it, or a space if the question takes one choice.
fn Reader.answer(self, version: Str, subject: Subject, cell: Cell) -> Answer {
  question = @placements.find_where(each => each.version == version and each.subject == subject)
  if cell.value == "" { return Answer { status: cell.status, question } }

  own = question else panic("only a question that was asked has an answer")
  takes_one = @placements[own].question.kind == :one_choice
  choices: List<Str> = if takes_one { [cell.value] } else { cell.value.split(' ').list() }
  picks: List<Pick> = choices.map(choice => {
    if cell.status == :split and @splits[own].get(choice) is some(names) { return names }
    [Text(choice)]
  })

  Answer { status: cell.status, question, picks }
}

fn lines_of(tallied: Field, answers: [Answer]) -> List<Line> {
  offers = tallied.placements.map(placement => placement.names())
  var names = Set<Text>()
  for offered in offers { names.add_all(offered) }
  for answer in answers {
    for pick in answer.picks { names.extend(pick) }
  }

  sets = tallied.comparison.choice_groups
    .map(group => in_order(group))
    .sorted_by(set => version_order(set.join("|")))
  singles: List<List<Text>> = in_order(names.keys()).map(name => [name])
  (singles + sets).map(set => line_for(set, tallied.placements, offers))
}

// `offers` has the names of each question's choices.
fn line_for(names: [Text], placements: [Placement], offers: [Set<Text>]) -> Line {
  var offered_by = Set<Size>()
  for at, placement in placements {
    if placement.question.has_outside_choices or names.any(name => offers[at].has(name)) {
      offered_by.add(at)
    }
  }

  Line { names: Set.of(names), offered_by }
}

fn in_order(names: [Text]) -> List<Text> { names.sorted_by(name => version_order(name)) }

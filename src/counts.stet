// Counts the answers to one column under each line of a tally, and works out their shares.
import ./cell { Status }

// In the order of the tally's headings.
pub type Outcome = yes | maybe | no | not_offered | unanswered | not_shown | unasked | invalid

// One choice, as the names that it becomes. It was split if it has more than one.
pub type Pick = List<Text> where it.size > 0

// What one house or room has in the tallied column. Questions go by their place among the column's.
pub data Answer { status: Status, question: Size?, picks: List<Pick> = [] }

// One name or a set of them, and the questions that offer any of those.
pub data Line { names: Set<Text>, offered_by: Set<Size> }

// How many houses or rooms have each outcome, in the order of Outcome.all.
pub type Counts = [Int; 8]

pub fn outcome_of(answer: Answer, line: Line) -> Outcome {
  match answer.status {
    :unanswered => :unanswered
    :not_shown => :not_shown
    :unasked => :unasked
    :invalid => :invalid
    :answered | :split => {
      if answer.picks.any(pick => pick.all(name => line.names.has(name))) { return :yes }
      if answer.picks.any(pick => pick.any(name => line.names.has(name))) { return :maybe }
      if answer.question is some(own) and line.offered_by.has(own) { :no } else { :not_offered }
    }
  }
}

// An attached file may have a name for every house, so holding each answer against each line would
// be too slow. A line first counts everyone as if they had picked nothing, a whole batch at a time,
// and then corrects that for the few who picked one of its names.
pub fn count_lines(answers: [Answer], lines: [Line]) -> List<Counts> {
  batches = batches_of(answers)
  pickers = pickers_by_name(answers)
  lines.map(line => {
    var counts = count_unpicked(batches, line)
    for at in pickers_in(line, pickers) {
      counts[Int(outcome_of(answers[at].unpicked(), line))] -= 1
      counts[Int(outcome_of(answers[at], line))] += 1
    }

    counts
  })
}

fn Answer.unpicked(self) -> Answer { Answer { status: @status, question: @question } }

// How many answers are alike but for their picks.
type Batches = Map<Answer, Int>

fn batches_of(answers: [Answer]) -> Batches {
  var batches = Batches()
  for answer in answers { batches.increment(answer.unpicked()) }
  batches
}

fn count_unpicked(batches: Batches, line: Line) -> Counts {
  var counts: Counts = [0; 8]
  for answer, size in batches { counts[Int(outcome_of(answer, line))] += size }
  counts
}

// For each name, the positions of the answers that picked a choice with that name.
type Pickers = Map<Text, List<Size>>

fn pickers_by_name(answers: [Answer]) -> Pickers {
  var pickers = Pickers()
  for at, answer in answers {
    for pick in answer.picks {
      for name in pick { pickers.get_or_insert(name, []).push(at) }
    }
  }

  pickers
}

fn pickers_in(line: Line, pickers: Pickers) -> Set<Size> {
  var found = Set<Size>()
  for name in line.names { found.extend(pickers.get(name) else []) }
  found
}

// A share lies between low / total and high / total.
pub data Bounds { low: Int, high: Int, total: Int }

pub fn bounds_of(counts: Counts) -> Bounds {
  yes = counts[Int(Outcome.yes)]
  maybe = counts[Int(Outcome.maybe)]
  Bounds { low: yes, high: yes + maybe, total: yes + maybe + counts[Int(Outcome.no)] }
}

pub fn percentage(part: Int, total: Int) -> Text {
  if total == 0 { return "" }
  tenths = tenths_of_percent(part, total)
  "{tenths / 10}.{tenths % 10}"
}

// In whole numbers, since a float would round some exact halves down.
fn tenths_of_percent(part: Int, total: Int) -> Int { (2000 * part + total) / (2 * total) }

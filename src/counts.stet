// Counts the answers to one column under each line of a tally, and works out their shares.
import ./cell { Status }

part proofs/counts

// In the order of the tally's headings.
pub type Outcome = yes | maybe | no | not_offered | unanswered | not_shown | unasked | invalid

// One choice, as the names that it becomes. It was split if it has more than one.
pub type Pick = List<Text> where it.size > 0

// What one house or room has in the tallied column. Questions go by their place among the column's.
pub data Answer { status: Status, question: Size?, picks: List<Pick> = [] }

// One name or a set of them, and the questions that offer any of those.
pub data Line {
  names: Set<Text>,
  offered_by: Set<Size>,
  blank_is_none: Bool = false,  // whether nothing ticked counts as picking none of them
}

// How many houses or rooms have each outcome, in the order of Outcome.all.
pub type Counts = [Int; 8]

// Each answer is counted under its outcome, and so just once.
pub spec fn are_counts_of(counts: Counts, answers: [Answer], line: Line) -> Bool {
  every outcome: Outcome {
    counts[Int(outcome)] == answers.count(answer => outcome_of(answer, line) == outcome)
  }
}

pub fn outcome_of(answer: Answer, line: Line) -> Outcome {
  // Rule 2 of NOTES.md: a split choice never makes a yes for just one of its successors.
  claim if result == :yes and line.names.size == 1 {
    any pick in answer.picks {
      every name in pick { name == pick[0] }
    }
  }

  // Rule 1: a question that wasn't asked is never taken for a blank, and nor is an invalid answer.
  claim (result == :unasked) == (answer.status == :unasked)
  claim (result == :invalid) == (answer.status == :invalid)

  match answer.status {
    :unanswered | :not_shown if line.blank_is_none => no_or_not_offered(answer, line)
    :unanswered => :unanswered
    :not_shown => :not_shown
    :unasked => :unasked
    :invalid => :invalid
    :answered | :split => {
      if answer.picks.any(pick => pick.all(name => line.names.has(name))) { return :yes }
      if answer.picks.any(pick => pick.any(name => line.names.has(name))) { return :maybe }
      no_or_not_offered(answer, line)
    }
  }
}

fn no_or_not_offered(answer: Answer, line: Line) -> Outcome {
  if answer.question is some(own) and line.offered_by.has(own) { :no } else { :not_offered }
}

// An attached file may have a name for every house, so holding each answer against each line would
// be too slow. A line first counts everyone as if they had picked nothing, a whole batch at a time,
// and then corrects that for the few who picked one of its names.
pub fn count_lines(answers: [Answer], lines: [Line]) -> List<Counts> {
  claim result.size == lines.size
  claim every at, line in lines { are_counts_of(result[at], answers, line) }

  batches = batches_of(answers)
  pickers = pickers_by_name(answers)
  lines.map(line => count_line(answers, batches, pickers, line))
}

fn count_line(answers: [Answer], batches: Batches, pickers: Pickers, line: Line) -> Counts {
  proved require are_batches_of(batches, answers) and are_pickers_of(pickers, answers)
  claim are_counts_of(result, answers, line)

  var counts = count_unpicked(batches, line)
  spec var counted = answers.map(answer => answer.unpicked())
  found = pickers_in(line, pickers)
  prove every at, answer in answers { found.has(at) or picks_nothing_in(answer, line) }
  for at in found {
    invariant are_counts_of(counts, counted, line)
    invariant counted.size == answers.size and every each, answer in answers {
      counted[each]
        == if found.has(each) and not _rest.has(each) { answer } else { answer.unpicked() }
    }

    counts[Int(outcome_of(answers[at].unpicked(), line))] -= 1
    counts[Int(outcome_of(answers[at], line))] += 1
    spec counted[at] = answers[at]
  }

  // Whoever wasn't corrected picked none of the line's names.
  prove every at, answer in answers {
    outcome_of(counted[at], line) == outcome_of(answer, line)
  } by {
    if not found.has(at) { picks_elsewhere_change_nothing(answer, line) }
  }

  proof same_outcomes_count_alike(counted, answers, line)
  counts
}

fn Answer.unpicked(self) -> Answer { Answer { status: @status, question: @question } }

// How many answers are alike but for their picks.
type Batches = Map<Answer, Int>

fn batches_of(answers: [Answer]) -> Batches {
  claim are_batches_of(result, answers)

  var batches = Batches()
  for at, answer in answers {
    invariant are_batches_of(batches, answers[..at])

    batches.increment(answer.unpicked())
  }

  batches
}

fn count_unpicked(batches: Batches, line: Line) -> Counts {
  claim every outcome: Outcome {
    result[Int(outcome)] == batched(batches.entry_list(), line, outcome)
  }

  var counts: Counts = [0; 8]
  for answer, size in batches { counts[Int(outcome_of(answer, line))] += size }
  counts
}

// For each name, the positions of the answers that picked a choice with that name.
type Pickers = Map<Text, List<Size>>

fn pickers_by_name(answers: [Answer]) -> Pickers {
  claim are_pickers_of(result, answers)

  var pickers = Pickers()
  for at, answer in answers {
    for pick in answer.picks {
      for name in pick { pickers.get_or_insert(name, []).push(at) }
    }
  }

  pickers
}

fn pickers_in(line: Line, pickers: Pickers) -> Set<Size> {
  claim every at: Size {
    result.has(at) == any name in line.names { (pickers.get(name) else []).has(at) }
  }

  var found = Set<Size>()
  for name in line.names { found.extend(pickers.get(name) else []) }
  found
}

// A share lies between low / total and high / total.
pub data Bounds { low: Int, high: Int, total: Int }

pub fn bounds_of(counts: Counts) -> Bounds {
  claim result.low == counts[0] and result.high == counts[..2].sum()
  claim result.total == counts[..3].sum()

  yes = counts[Int(Outcome.yes)]
  maybe = counts[Int(Outcome.maybe)]
  Bounds { low: yes, high: yes + maybe, total: yes + maybe + counts[Int(Outcome.no)] }
}

// Whether a house that gave this answer could really have these names: at least one successor of
// each choice that it picked, and nothing else.
spec fn Answer.could_mean(self, names: [Text]) -> Bool {
  if @status is not :answered | :split { return names.size == 0 }
  (every pick in @picks {
    any name in pick { names.has(name) }
  })
    and every name in names {
      any pick in @picks { pick.has(name) }
    }
}

spec fn Line.has_any(self, names: [Text]) -> Bool {
  any name in names { @names.has(name) }
}

// Rule 12 of NOTES.md. `truths` has what each answer really was.
pub proof fn true_share_is_within_bounds(
  counts: Counts,
  answers: [Answer],
  line: Line,
  truths: [List<Text>],
) {
  require are_counts_of(counts, answers, line), truths.size == answers.size
  require every at, answer in answers { answer.could_mean(truths[at]) }
  claim bounds_of(counts).low
    <= truths.count(names => line.has_any(names))
    <= bounds_of(counts).high
    <= bounds_of(counts).total

  truths_are_yes_or_maybe(answers, line, truths)
}

// Rule 11 of NOTES.md, for one combination's answers.
pub proof fn counts_add_up(counts: Counts, answers: [Answer], line: Line) {
  require are_counts_of(counts, answers, line)
  claim counts.sum() == answers.size
}

spec fn Answer.is_blank(self) -> Bool { @status is :unanswered | :not_shown }

spec fn Answer.was_offered(self, line: Line) -> Bool {
  @question is some(own) and line.offered_by.has(own)
}

// `usual` and `counts` are one line's, without --blank-is-none and with it.
pub proof fn blank_is_none_only_moves_blanks(
  usual: Counts,
  counts: Counts,
  answers: [Answer],
  line: Line,
) {
  require are_counts_of(usual, answers, Line { ..line, blank_is_none: false })
  require are_counts_of(counts, answers, Line { ..line, blank_is_none: true })

  // Rule 13 of NOTES.md: the total gains each blank that was offered the line, and nothing else.
  claim bounds_of(counts).total
    == bounds_of(usual).total + answers.count(each => each.is_blank() and each.was_offered(line))

  // Rule 14.
  claim counts[Int(Outcome.yes)] == usual[Int(Outcome.yes)]
  claim counts[Int(Outcome.maybe)] == usual[Int(Outcome.maybe)]
  claim counts.sum() == usual.sum()

  counts_add_up(usual, answers, Line { ..line, blank_is_none: false })
  counts_add_up(counts, answers, Line { ..line, blank_is_none: true })
}

pub fn percentage(part: Int, total: Int) -> Text {
  if total == 0 { return "" }
  tenths = tenths_of_percent(part, total)
  "{tenths / 10}.{tenths % 10}"
}

// In whole numbers, since a float would round some exact halves down.
fn tenths_of_percent(part: Int, total: Int) -> Int {
  // It's the nearest tenth, or the higher of two that are as near.
  claim if part >= 0 and total > 0 {
    (2 * result - 1) * total <= 2000 * part < (2 * result + 1) * total
  }

  (2000 * part + total) / (2 * total)
}

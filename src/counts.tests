// `names` is as in "mud|cement". Only the first question offers the line.
fn line_of(names: Str) -> Line {
  Line { names: Set.of(names.split('|').map(name => Text(name))), offered_by: Set.of([Size(0)]) }
}

// `choices` is as in "mud|cement brick".
fn picking(choices: Str, question: Size = 0) -> Answer {
  picks = List<Pick>() + choices.words().map(choice => choice.split('|').map(name => Text(name)))
  Answer { status: if choices.has('|') { :split } else { :answered }, question, picks }
}

test "a split choice is only a yes if the line has all of its names" {
  expect outcome_of(picking("mud|cement"), line_of(each("mud", "mud|brick"))) == :maybe
  expect outcome_of(picking("mud|cement"), line_of(each("cement|mud", "brick|cement|mud"))) == :yes
  expect outcome_of(picking("mud|cement"), line_of("brick")) == :no
  expect outcome_of(picking("mud|cement mud"), line_of("mud")) == :yes
}

test "a choice that wasn't offered wasn't turned down" {
  expect outcome_of(picking("mud", question: 1), line_of("brick")) == :not_offered
}

test "a blank is counted under its status, even if the choice wasn't offered" {
  status = each(Status.unanswered, Status.not_shown, Status.unasked, Status.invalid)
  expect outcome_of(Answer { status, question: 1 }, line_of("brick")).name == status.name
}

test "a line that takes a blank for none counts it as if it had picked something else" {
  status = each(Status.unanswered, Status.not_shown)
  line = Line { ..line_of("brick"), blank_is_none: true }
  expect outcome_of(Answer { status, question: 0 }, line) == :no
  expect outcome_of(Answer { status, question: 1 }, line) == :not_offered
}

test "an invalid answer or an unasked question is never taken for none" {
  line = Line { ..line_of("brick"), blank_is_none: true }
  expect outcome_of(Answer { status: :invalid, question: 0 }, line) == :invalid
  expect outcome_of(Answer { status: :unasked, question: none }, line) == :unasked
}

test "an answer with several of a line's names is counted once" {
  expect count_lines([picking("mud cement mud|cement"), picking("brick")], [line_of("cement|mud")])
    == [[1, 0, 1, 0, 0, 0, 0, 0]]
}

table Drawn | names: Str {
  mud       | "mud"
  cement    | "cement"
  brick     | "brick"
  stone     | "mud|cement"
  fired     | "cement|brick"
  masonry   | "mud|cement|brick"
}

test "counting in batches is the same as holding each answer against each line" (
  drawn: List<(Status, Bool, List<Drawn>)>,
  blank_is_none: Bool,
) {
  answers = drawn.map(((status, is_offered, choices)) => {
    Answer { ..picking(choices.map(choice => choice.names).join(" "), Int(not is_offered)), status }
  })

  lines = Drawn.all.map(choice => Line { ..line_of(choice.names), blank_is_none })
  for at, counts in count_lines(answers, lines) {
    for outcome in Outcome.all {
      expect counts[Int(outcome)] == answers.count(each => outcome_of(each, lines[at]) == outcome)
    }
  }
}

expect bounds_of([1, 2, 4, 8, 16, 32, 64, 128]) == Bounds { low: 1, high: 3, total: 7 }

test "a percentage has one decimal, and exact halves are rounded up" {
  expect percentage(1, 16) == "6.3" and percentage(15, 16) == "93.8"
  expect percentage(1, 2000) == "0.1" and percentage(1, 2001) == "0.0"
  expect percentage(23, 80) == "28.8" and percentage(1999, 2000) == "100.0"
  expect percentage(1, 3) == "33.3" and percentage(2, 3) == "66.7"
  expect percentage(0, 0) == ""
}

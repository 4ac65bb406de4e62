// Why counting in batches, and then correcting for the pickers, counts each answer once.
part of counts

spec fn batched(batches: [MapEntry<Answer, Int>], line: Line, outcome: Outcome) -> Int {
  batches.sum(batch => if outcome_of(batch.key, line) == outcome { batch.value } else { 0 })
}

spec fn are_batches_of(batches: Batches, answers: [Answer]) -> Bool {
  every line: Line {
    every outcome: Outcome {
      batched(batches.entry_list(), line, outcome)
        == answers.count(answer => outcome_of(answer.unpicked(), line) == outcome)
    }
  }
}

spec fn are_pickers_of(pickers: Pickers, answers: [Answer]) -> Bool {
  (every _, positions in pickers {
    every at in positions { at < answers.size }
  })
    and every at, answer in answers {
      every pick in answer.picks {
        every name in pick { (pickers.get(name) else []).has(at) }
      }
    }
}

proof fn same_outcomes_count_alike(first: [Answer], second: [Answer], line: Line) {
  require first.size == second.size
  require every at, answer in second { outcome_of(first[at], line) == outcome_of(answer, line) }
  claim every outcome: Outcome {
    first.count(answer => outcome_of(answer, line) == outcome)
      == second.count(answer => outcome_of(answer, line) == outcome)
  }

  if first.size > 0 {
    same_outcomes_count_alike(first[..first.size - 1], second[..second.size - 1], line)
  }
}

proof fn truths_are_yes_or_maybe(answers: [Answer], line: Line, truths: [List<Text>]) {
  require truths.size == answers.size
  require every at, answer in answers { answer.could_mean(truths[at]) }
  claim answers.count(answer => outcome_of(answer, line) == :yes)
    <= truths.count(names => line.has_any(names))
    <= answers.count(answer => outcome_of(answer, line) == :yes)
      + answers.count(answer => outcome_of(answer, line) == :maybe)

  if answers.size > 0 {
    last = answers.size - 1
    truths_are_yes_or_maybe(answers[..last], line, truths[..last])

    // A yes really has one of the line's names.
    prove if outcome_of(answers[last], line) == :yes { line.has_any(truths[last]) }

    // Whoever really has one is a yes or a maybe.
    prove if line.has_any(truths[last]) { outcome_of(answers[last], line) is :yes | :maybe }
  }
}

spec fn picks_nothing_in(answer: Answer, line: Line) -> Bool {
  every pick in answer.picks {
    every name in pick { not line.names.has(name) }
  }
}

proof fn picks_elsewhere_change_nothing(answer: Answer, line: Line) {
  require picks_nothing_in(answer, line)
  claim outcome_of(answer.unpicked(), line) == outcome_of(answer, line)
}

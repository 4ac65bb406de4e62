// Flags a new question that staff have mapped in several ways in other versions.
import ../form { Question }
import ../mapping { Row, omit }
import ./mapped { Mapped, Target, is_same_question, target_of }
import ./reviews { dispute_review }

// Whether it's a decision for the same question, wherever that sent the answers.
spec fn is_precedent(earlier: Mapped, question: Question) -> Bool {
  opaque
  before = earlier.question
  earlier.row.is_reviewed()
    and (question.path, question.repeat, question.kind) == (before.path, before.repeat, before.kind)
    and before.has_captions_of(question)
}

spec fn agree(a: Row, b: Row) -> Bool {
  a.table_name == b.table_name
    and (a.table_name == "omit" or (a.column == b.column and a.room == b.room))
}

pub spec fn is_undisputed(question: Question, mapped: [Mapped]) -> Bool {
  opaque
  every a in mapped {
    every b in mapped {
      if is_precedent(a, question) and is_precedent(b, question) { agree(a.row, b.row) }
    }
  }
}

// Every new row goes through this, however it got its target.
pub fn with_dispute(row: Row, question: Question, mapped: [Mapped]) -> Row {
  decisions = decisions_on(question, mapped)
  if decisions.size <= 1 { return row }
  reason = dispute_review(decisions.map((target, version) => (target.display(), version)))
  Row { ..row, review: if row.review == "" { reason } else { "{row.review}; {reason}" } }
}

// Where the reviewed rows for this very question send it, each with the first version that does.
fn decisions_on(question: Question, mapped: [Mapped]) -> Map<Target, Text> {
  claim if result.size <= 1 { is_undisputed(question, mapped) }

  var decisions = Map<Target, Text>()
  for at, earlier in mapped {
    invariant every done in mapped[..at] {
      if is_precedent(done, question) { decisions.has(decision_in(done.row)) }
    }

    if not is_same_question(earlier.question, question) or earlier.row.needs_review() { continue }
    _ = decisions.get_or_insert(decision_in(earlier.row), earlier.row.version)
  }

  decisions
}

// Staff may leave an omitted question's column as it was drafted.
fn decision_in(row: Row) -> Target {
  if row.table_name == omit { Target.in_table(omit) } else { target_of(row) }
}

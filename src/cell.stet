// Decides what one question of one submission is in the tables. Rules 1 and 2 of NOTES.md are here.
import ./plan { Meaning, Placement }

pub table Status | explanation: Str {
  answered       | "It was answered, and the value is the answer."
  split          | "It was answered with a choice that other versions divide. The value has every choice that it could be, with | between them, and must not be counted as any one of them."
  unanswered     | "It was in the form, and was left blank."
  not_shown      | "It was in the form under a condition, and the phone left it out, as it does when earlier answers rule a question out."
  unasked        | "This version of the form didn't have the question."
  invalid        | "The answer isn't one of this version's choices. It is in problems.csv."
}

pub data Cell { status: Status, value: Text = "" }

// `source` is the question that fills this column in the submission's version, if any does.
// `answer` is none if the submission has no element for it.
pub fn cell_for(source: Placement?, answer: Str?) -> Cell {
  // A question is unasked exactly when the version lacks it, whatever the submission has.
  claim (result.status == :unasked) == (source is none)

  // Only a question that the version has can look skipped, and only if it's blank.
  claim (result.status is :unanswered | :not_shown)
    == (source is not none and (answer else "") == "")
  claim if result.status is not :answered | :split { result.value == "" }

  // A split choice is written with all of its successors, so a filter for one doesn't match it.
  claim if source is some(placement)
      and answer is some(code)
      and code != ""
      and placement.question.kind == :one_choice
      and placement.meanings.get(code) is some(successors)
      and successors.size > 1 {
    result.status == :split
      and result.value == successors.join("|")
      and every successor in successors { result.value != successor }
  }

  // An answer that includes a split choice is never passed off as exact.
  claim if source is some(placement)
      and answer is some(text)
      and placement.question.kind.has_choices
      and result.status == :answered {
    every code in codes_in(placement, text) {
      if placement.meanings.get(code) is some(successors) { successors.size == 1 }
    }
  }

  placement = source else return Cell { status: :unasked }
  text = answer else return Cell {
    status: if placement.question.conditions.is_empty() { :unanswered } else { :not_shown },
  }

  if text == "" { return Cell { status: :unanswered } }
  if not placement.question.kind.has_choices { return Cell { status: :answered, value: text } }
  if placement.question.kind == :one_choice {
    meaning = meaning_of(placement, text) else return Cell { status: :invalid }
    proof joined_is_longer(meaning)
    return Cell {
      status: if meaning.size > 1 { :split } else { :answered },
      value: meaning.join("|"),
    }
  }

  choices_cell(placement, codes_in(placement, text))
}

proof fn joined_is_longer(names: [Text]) {
  claim every name in names { names.join("|").size >= name.size + names.size - 1 }

  if names.size > 1 { joined_is_longer(names[..names.size - 1]) }
}

// Only a question with one answer can have a code with a space in it.
fn codes_in(placement: Placement, answer: Str) -> List<Str> {
  if placement.question.kind == :one_choice { [answer] } else { answer.words().list() }
}

// Two choices that were merged into one are written once.
fn choices_cell(placement: Placement, codes: [Str]) -> Cell {
  var status = Status.answered, values = List<Text>()
  for code in codes {
    meaning = meaning_of(placement, code) else return Cell { status: :invalid }
    if meaning.size > 1 { status = :split }
    values.push_unique(meaning.join("|"))
  }

  Cell { status, value: values.join(" ") }
}

// The choices of an outside list aren't known, so those that staff haven't mapped stay as they are.
fn meaning_of(placement: Placement, code: Str) -> Meaning? {
  if placement.meanings.get(code) is some(meaning) { return meaning }
  if placement.question.has_outside_choices { [Text(code)] } else { none }
}

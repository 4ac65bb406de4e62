// Decides what one question of one submission is in the tables. Rules 1 and 2 of NOTES.md are here.
import ./placement { Meaning, Placement }

pub table Status | explanation: Str {
  answered       | "It was answered, and the value is the answer."
  split          | "It was answered with a choice that other versions divide. The value has every choice that it could be, with | between them, and must not be counted as any one of them."
  unanswered     | "It was in the form, and was left blank."
  not_shown      | "It was in the form under a condition, and the phone left it out, as it does when earlier answers rule a question out."
  unasked        | "This version of the form didn't have the question."
  invalid        | "The answer isn't one of this version's choices. It is in problems.csv."
}

pub data Cell { status: Status, value: Text = "" }

// Whether this cell says what was answered, in the names that the mapping gives.
pub spec fn Cell.records(self, placement: Placement, answer: Str?) -> Bool {
  opaque
  text = answer else ""
  if text == "" {
    is_hidden = answer is none and placement.question.conditions.size > 0
    return @value == "" and @status == if is_hidden { :not_shown } else { :unanswered }
  }

  match placement.question.kind {
    :one_choice => @has_status_of(placement, [text.bytes])
      and (@status == :invalid or @value == written_as(placement, text))
    :many_choices | :ranking => @has_status_of(placement, text.bytes.word_list())
      and (@status == :invalid or lists_exactly(@value, placement, text.bytes.word_list()))
    else => @status == :answered and @value == text
  }
}

spec fn Cell.has_status_of(self, placement: Placement, codes: [[u8]]) -> Bool {
  is_offered = every code in codes {
    placement.question.has_outside_choices or names_for(placement, code) is not none
  }

  is_split = any code in codes { names_for(placement, code) is some(names) and names.size > 1 }

  if not is_offered {
    @status == :invalid and @value == ""
  } else if is_split {
    @status == :split
  } else {
    @status == :answered
  }
}

// A choice is written as all of its names, or as its code if it has no row in the mapping.
spec fn written_as(placement: Placement, code: [u8]) -> [u8] {
  if names_for(placement, code) is some(names) { names.join("|") } else { code }
}

spec fn names_for(placement: Placement, code: [u8]) -> Meaning? {
  if is_utf8(code) and code.size <= Size.max_items() { placement.meanings.get(code) } else { none }
}

// The value's words are these choices, and no others.
spec fn lists_exactly(value: [u8], placement: Placement, codes: [[u8]]) -> Bool {
  if codes.size == 0 { return value == "" }
  (every code in codes { value.parts(' ').has(written_as(placement, code)) })
    and every word in value.parts(' ') {
      any code in codes { word == written_as(placement, code) }
    }
}

// What is written for a split choice reads back as all of its successors, and isn't any one of
// them.
pub proof fn split_keeps_its_successors(successors: Meaning) {
  claim successors.join("|").parts('|') == successors
  claim if successors.size > 1 {
    every successor in successors { successors.join("|") != successor }
  }

  // No name has a bar in it.
  join_reads_back(successors, '|')
}

proof fn join_reads_back(items: [[u8]], separator: u8) {
  require items.size > 0, every item in items { not item.has(separator) }
  claim items.join([separator]).parts(separator) == items

  if items.size > 1 { join_reads_back(items[..items.size - 1], separator) }
}

proof fn join_has_no_space(names: [[u8]]) {
  require every name in names { not name.has(' ') }
  claim not names.join("|").has(' ')
}

// `source` is the question that fills this column in the submission's version, if any does.
// `answer` is none if the submission has no element for it.
pub fn cell_for(source: Placement?, answer: Str?) -> Cell {
  // A question is unasked exactly when the version lacks it, whatever the submission has.
  claim (result.status == :unasked) == (source is none)

  // Any other cell says what was answered. With split_keeps_its_successors, this carries rule 2.
  claim if source is some(placement) {
    result.records(placement, answer)
  } else {
    result.value == ""
  }

  placement = source else return Cell { status: :unasked }
  text = answer else return Cell {
    status: if placement.question.conditions.is_empty() { :unanswered } else { :not_shown },
  }

  if text == "" { return Cell { status: :unanswered } }
  if not placement.question.kind.has_choices { return Cell { status: :answered, value: text } }

  // Only a question with one answer can have a code with a space in it.
  if placement.question.kind == :one_choice {
    meaning = meaning_of(placement, text) else return Cell { status: :invalid }
    return Cell {
      status: if meaning.size > 1 { :split } else { :answered },
      value: meaning.join("|"),
    }
  }

  choices_cell(placement, text.words().list())
}

// Two choices that were merged into one are written once.
fn choices_cell(placement: Placement, codes: [Str]) -> Cell {
  proved require every code in codes { not code.bytes.has(' ') }
  claim result.has_status_of(placement, codes)
  claim result.status == :invalid or lists_exactly(result.value, placement, codes)

  var status = Status.answered, values = List<Text>()
  for at, code in codes {
    invariant status is :answered | :split and Cell { status }.has_status_of(placement, codes[..at])
    invariant every done in codes[..at] {
      any value in values { value == written_as(placement, done) }
    }

    invariant every value in values {
      not value.bytes.has(' ') and any done in codes[..at] { value == written_as(placement, done) }
    }

    meaning = meaning_of(placement, code) else return Cell { status: :invalid }
    proof join_has_no_space(meaning)
    if meaning.size > 1 { status = :split }
    values.push_unique(meaning.join("|"))
  }

  proof if values.size > 0 { join_reads_back(values, ' ') }
  Cell { status, value: values.join(" ") }
}

// The choices of an outside list aren't known, so those that staff haven't mapped stay as they are.
fn meaning_of(placement: Placement, code: Str) -> List<Text>? {
  if placement.meanings.get(code) is some(meaning) { return meaning }
  if placement.question.has_outside_choices { [Text(code)] } else { none }
}

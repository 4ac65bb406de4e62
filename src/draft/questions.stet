// Proposes a column for each question that the mapping doesn't have yet. Whatever is a guess gets a
// reason under review, which stops a merge until staff clear it.
import ../column { UncheckedColumn, is_column_name }
import ../form { Form, Question, is_below }
import ../mapping { Row, omit }
import ../names { words_of }
import ./disputed_questions { is_undisputed, with_dispute }
import ./mapped { Mapped, Target, changes_between, target_of }
import ./reviews { copied_guess_review }

// Signs that two questions are the same, from the strongest. Wording outranks the path, since a
// form that names its questions q1, q2 and so on renumbers them.
table Clue         | reason: Str {
  path_and_wording | "same as"
  name_and_wording | "moved from"
  wording          | "worded like"
  path             | "reworded from"
  name             | "named like"
}

// Returns the new rows, in the order of the forms' questions.
pub fn draft_questions(forms: [Form], saved: [Row]) -> List<Row> {
  claim every row in result { row.is_missing_from(saved) }

  var mapped = List<Mapped>(), added = List<Row>()
  for form in forms {
    for question in form.questions {
      if question_row(saved, form.version, question.path) is some(row) {
        mapped.push(Mapped { row, question, key: key_of(question) })
      }
    }
  }

  for form in forms {
    invariant every row in added { row.is_missing_from(saved) }

    missing = form.questions.filter(each => question_row(saved, form.version, each.path) is none)
    rows = draft_form(form, missing, edit mapped)
    for question in missing { added.push(rows[question.path]) }
  }

  added
}

fn question_row(rows: [Row], version: Str, path: Str) -> read Row? {
  rows.first_where(row => not row.is_choice() and row.question == path and row.version == version)
}

// Whether the row repeats a decision for the same question, which isn't in doubt itself.
spec fn repeats(row: Row, question: Question, earlier: Mapped) -> Bool {
  opaque
  before = earlier.question
  earlier.row.is_reviewed()
    and (row.table_name, row.column, row.room)
      == (earlier.row.table_name, earlier.row.column, earlier.row.room)
    and (question.path, question.repeat, question.kind) == (before.path, before.repeat, before.kind)
    and before.wording.says_same(question.wording)
    and (earlier.row.version == row.version or before.has_captions_of(question))
}

// Whether the row has a column of its own, and is about the whole house.
spec fn is_plainly_new(row: Row, mapped: [Mapped]) -> Bool {
  row.table_name == "houses" and row.room == "" and every each in mapped {
    each.row.table_name != row.table_name or each.row.column != row.column
  }
}

// Any other row is a guess, and has to have a review. So is any row at all for a question that
// staff have mapped in several ways.
spec fn flags_any_guess(row: Row, question: Question, mapped: [Mapped]) -> Bool {
  opaque
  row.review != ""
    or (is_undisputed(question, mapped)
      and (is_plainly_new(row, mapped)
        or any earlier in mapped { repeats(row, question, earlier) }))
}

// The first `known` of `mapped` were there before this form was drafted.
spec fn are_drafted(
  rows: Map<Text, Row>,
  form: Form,
  missing: [Question],
  mapped: [Mapped],
  known: Int,
) -> Bool {
  0 <= known <= mapped.size
    and (every at in known..mapped.size {
      flags_any_guess(mapped[at].row, mapped[at].question, mapped[..at])
    })
    and every path, row in rows {
      row.is_for(form.version, path, "") and any at in known..mapped.size {
        mapped[at].row == row
          and missing.has(mapped[at].question)
          and mapped[at].question.path == path
      }
    }
}

fn draft_form(form: Form, missing: [Question], edit mapped: List<Mapped>) -> Map<Text, Row> {
  claim are_drafted(result, form, missing, mapped, (old mapped).size)

  spec known = mapped.size
  var rows = Map<Text, Row>()
  for clue in Clue.all {
    invariant are_drafted(rows, form, missing, mapped, known)

    for question in missing {
      invariant are_drafted(rows, form, missing, mapped, known)

      if rows.has(question.path) { continue }
      row = follow(clue, form, question, mapped) else continue
      rows[question.path] = row
      mapped.push(Mapped { row, question, key: key_of(question) })
    }
  }

  unfilled = unfilled_columns(form.version, mapped)
  for question in missing {
    if rows.has(question.path) { continue }

    // The name is tried again, so that room2_area joins the column that room1_area has just begun.
    row = follow(:name, form, question, mapped) else new_column(form, question, mapped, unfilled)
    rows[question.path] = row
    mapped.push(Mapped { row, question, key: key_of(question) })
  }

  rows
}

// Gives the question the column of the latest one that the clue points to, if that is free.
fn follow(clue: Clue, form: Form, question: Question, mapped: [Mapped]) -> Row? {
  claim if result is some(row) {
    row.is_for(form.version, question.path, "") and flags_any_guess(row, question, mapped)
  }

  key = key_of(question)
  for earlier in reverse mapped {
    if not points_to(clue, question, key, earlier) { continue }
    target = shared_target(form, question, earlier, mapped) else continue
    if is_taken(target, form.version, question, mapped) { continue }

    source = "{clue.reason} {earlier.row.version} {earlier.question.path}"
    changes = changes_from(earlier, form.version, question)
    doubt = if not changes.is_empty() {
      "{source}, but {changes.join(" and ")}"
    } else if clue != :path_and_wording {
      source
    } else if earlier.row.needs_review() {
      copied_guess_review(source)
    } else {
      ""
    }

    return with_dispute(row_for(form, question, target, doubt), question, mapped)
  }

  none
}

// Two rooms of one version have their own titles and hints, so there only the kind counts.
fn changes_from(earlier: Mapped, version: Str, question: Question) -> List<Text> {
  claim if result.is_empty() {
    earlier.question.kind == question.kind
      and (earlier.row.version == version
        or not earlier.question.wording.says_same(question.wording)
        or earlier.question.has_captions_of(question))
  }

  before = earlier.question
  changes_between(before, question)
    .filter(change => change == :kind or earlier.row.version != version)
    .map(change => match change {
      :kind => "that was {before.kind.description}"
      :hint => "its hint differs"
      :titles => "its groups' titles differ"
      :inserts => "it inserts other answers"
    })
}

fn points_to(clue: Clue, question: Question, key: Str, earlier: Mapped) -> Bool {
  is_same_path = earlier.question.path == question.path
  is_same_wording = earlier.question.wording.has_same_words(question.wording)
  match clue {
    :path_and_wording =>
      is_same_path and is_same_wording and earlier.question.repeat == question.repeat
    :name_and_wording => earlier.key == key and is_same_wording
    :wording => is_same_wording and question.wording.has_words()
    :path => is_same_path
    :name => earlier.key == key
  }
}

// Returns none if one question is about the house and the other about a room.
fn shared_target(form: Form, question: Question, earlier: Mapped, mapped: [Mapped]) -> Target? {
  theirs = target_of(earlier.row)
  if earlier.question.path == question.path and earlier.question.repeat == question.repeat {
    return theirs
  }

  own = own_target(form, question, mapped)
  match own.column.table_name {
    "rooms" if theirs.column.table_name == "rooms" => Target { ..own, column: theirs.column }
    "houses" if own_target(form, earlier.question, mapped) == own => theirs
    else => none
  }
}

fn is_taken(target: Target, version: Str, question: Question, mapped: [Mapped]) -> Bool {
  not target.is_omitted() and mapped.any(other => {
    other.row.column == target.column.name
      and other.row.version == version
      and other.question.repeat == question.repeat
      and target_of(other.row) == target
  })
}

// Where a question would go, judging only by its path. The column isn't chosen yet.
fn own_target(form: Form, question: Question, mapped: [Mapped]) -> Target {
  if question.repeat is some(repeat) {
    is_rooms = is_mapped_as_rooms(repeat, mapped)
      or (is_named_for_rooms(repeat)
        and not form.repeats.any(outer => is_below(repeat, outer) and is_named_for_rooms(outer)))
    return Target.in_table(if is_rooms { "rooms" } else { omit })
  }

  match split_off_room(words_of(question.path)).1 {
    some(room) => Target.in_table("rooms", room)
    none => Target.in_table("houses")
  }
}

fn new_column(
  form: Form,
  question: Question,
  mapped: [Mapped],
  unfilled: [UncheckedColumn],
) -> Row {
  claim result.is_for(form.version, question.path, "") and flags_any_guess(result, question, mapped)

  own = own_target(form, question, mapped)
  if own.is_omitted() {
    advice = "if its repeating group is rooms, set table and column"
    return with_dispute(row_for(form, question, own, advice), question, mapped)
  }

  var doubts = List<Text>()
  if own.room != "" { doubts.push("taken to be about {own.room}") }
  if question.repeat is some(repeat) { doubts.push("each row of {repeat} is taken to be a room") }

  if not unfilled.is_empty() {
    names = unfilled.map(column => column.full_name()).join(", ")
    doubts.push("new, unless it replaces one of {names}")
  }

  name = if own.room == "" { leaf_of(question.path) } else { key_of(question) }
  column = UncheckedColumn {
    ..own.column,
    name: free_column(own.column.table_name, name, question.path, mapped),
  }

  row = row_for(form, question, Target { ..own, column }, doubts.join("; "))
  with_dispute(row, question, mapped)
}

// The columns that other versions fill and this one doesn't, which a new question may replace.
fn unfilled_columns(version: Str, mapped: [Mapped]) -> List<UncheckedColumn> {
  var all = Set<UncheckedColumn>(), filled = Set<UncheckedColumn>()
  for each in mapped {
    if each.row.table_name == omit { continue }
    column = each.row.table_column()
    all.add(column)
    if each.row.version == version { filled.add(column) }
  }

  all.difference(filled).keys()
}

fn free_column(table_name: Str, name: Str, path: Str, mapped: [Mapped]) -> Text {
  claim every each in mapped {
    each.row.table_name != table_name or each.row.column != result
  }

  used =
    Set.of(mapped.filter(each => each.row.table_name == table_name).map(each => each.row.column))
  if is_column_name(name) and not used.has(name) { return name }
  whole_path = path.replace("/", "_")
  var column = whole_path, number = 1
  while not is_column_name(column) or used.has(column) {
    number += 1
    column = "{whole_path}_{number}"
  }

  column
}

fn is_mapped_as_rooms(repeat: Str, mapped: [Mapped]) -> Bool {
  mapped.any(each => each.question.repeat == repeat and each.row.table_name == "rooms")
}

const room_words: List<Text> = ["room", "rooms", "kotha"]

fn is_named_for_rooms(repeat: Str) -> Bool {
  words_of(leaf_of(repeat)).any(word => room_words.has(word))
}

// Returns the words other than room, room2 or room 2, and the room if it has a number.
fn split_off_room(words: [Text]) -> (List<Text>, Text?) {
  // A blank room would go unflagged.
  claim result.1 != ""

  var rest = List<Text>(), room: Text? = none
  for at, word in words {
    stem = word.trim_chars(digits)
    if room_words.has(stem) {
      if stem != word { room = word }
    } else if stem == "" and at > 0 and room_words.has(words[at - 1]) {
      room = "{words[at - 1]}{word}"
    } else {
      rest.push(word)
    }
  }

  (rest, room)
}

const digits = ascii_set("0123456789")

fn key_of(question: Question) -> Text {
  split_off_room(words_of(leaf_of(question.path))).0.join("_")
}

fn leaf_of(path: Str) -> Text { path.cut_last('/').1 else path }

fn row_for(form: Form, question: Question, target: Target, review: Str) -> Row {
  Row {
    version: form.version,
    question: question.path,
    label: question.wording.display(),
    table_name: target.column.table_name,
    column: target.column.name,
    room: target.room,
    review,
  }
}

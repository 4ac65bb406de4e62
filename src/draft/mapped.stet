// A question that has a row, where that sends its answers, and how another question differs from
// it.
import ../column { UncheckedColumn }
import ../form { Question }
import ../mapping { Row, omit }

// A question that has a row. Its key is its name without the room, so room2_area has area.
pub data Mapped { row: Row, question: Question, key: Text }

// Where a question's answers go, in the mapping's words.
pub data Target { column: UncheckedColumn, room: Text }

// Its column has no name yet.
pub fn Target.in_table(table_name: Str, room: Str = "") -> Target {
  Target { column: UncheckedColumn { table_name, name: "" }, room }
}

pub fn target_of(row: Row) -> Target { Target { column: row.table_column(), room: row.room } }

pub fn Target.is_omitted(self) -> Bool { @column.table_name == omit }

pub fn Target.display(self) -> Text {
  if @is_omitted() { return omit }
  if @room == "" { @column.full_name() } else { "{@column.full_name()} for {@room}" }
}

// What no clue looks at, though it may change what the answers mean.
pub type Change = kind | hint | titles | inserts

pub fn changes_between(before: Question, question: Question) -> List<Change> {
  Change.all.filter(change => match change {
    :kind => before.kind != question.kind
    :hint => not before.has_same_hint(question)
    :titles => not before.has_same_titles(question)
    :inserts => not before.has_same_inserts(question)
  })
}

// Labels that match may only differ in what an added translation inserts, which doesn't count.
pub fn is_same_question(before: Question, question: Question) -> Bool {
  before.path == question.path
    and before.repeat == question.repeat
    and before.wording.matches(question.wording)
    and changes_between(before, question).all(change => change == :inserts)
}

// Where one question of one version goes in the tables, and what its choices are called there.
import ./column { Column, Table }
import ./form { Choice, Question }
import ./names { is_name }

// What a question is about: the house, each row of a repeating group, or one room that an older
// form asked about by name.
pub type Subject = house | each_row(repeat: Text) | named_room(Text)

// The names that a choice has in the tables. With more than one, the choice was split, and an
// answer could be any of them.
pub type Meaning = List<Text> where it.size > 0 and it.all(name => is_name(name))

// A question of one version, and the column that it fills.
pub data Placement {
  version: Text,
  question: Question,
  subject: Subject,
  column: Text,
  meanings: Map<Text, Meaning> = Map(),  // by the choice's code
}

// Each of its choices has names, and nothing else has unless its choices come from outside.
pub spec fn Placement.names_its_choices(self) -> Bool {
  opaque
  (every choice in @question.choices { @meanings.has(choice.code) })
    and every code, _ in @meanings { is_offered(@question, code) }
}

pub spec fn is_offered(question: Question, code: Text) -> Bool {
  question.has_outside_choices or any choice in question.choices { choice.code == code }
}

pub spec fn Placement.table(self) -> Table {
  if @subject is :house { :houses } else { :rooms }
}

pub spec fn Placement.is_in(self, table: Table, column: Text) -> Bool {
  @table() == table and @column == column
}

pub spec fn Placement.fills(self, version: Text, subject: Subject, column: Text) -> Bool {
  @version == version and @subject == subject and @column == column
}

pub fn Placement.table_column(self) -> Column {
  Column { table: if @subject is :house { :houses } else { :rooms }, name: @column }
}

pub fn Placement.names_of(self, choice: Choice) -> [Text] { @meanings.get(choice.code) else [] }

// Every name that an answer to this question could have.
pub fn Placement.names(self) -> Set<Text> {
  claim every name: Text {
    result.has(name) == any _, names in @meanings { names.has(name) }
  }

  Set.of(@meanings.values().flat_map(names => names))
}

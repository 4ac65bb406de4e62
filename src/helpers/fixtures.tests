// Short ways to write forms and mappings in tests.
import ../form { Choice, Form, Question, Translation, Wording }
import ../mapping { Mistakes, Row, read_mapping }
import ../plan { make_plan }

pub fn worded(text: Str) -> Wording { Wording { translations: [Translation { text }] } }

// A question below room/ is in that repeating group. Its label is its name.
pub fn asks(path: Str) -> Question {
  Question {
    path,
    repeat: if path.starts_with("room/") { "room" } else { none },
    wording: worded(path.cut_last('/').1 else path),
  }
}

// `choices` is as in "stone brick" or "1=Stone 2=Brick", and a shared code as in "1=Barpak;Jiri".
pub fn offers(path: Str, choices: Str) -> Question {
  listed = choices.words().map(word => {
    (code, label) = word.cut('=')
    Choice { code, wordings: (label else code).split(';').map(text => worded(text)) }
  })

  Question { ..asks(path), kind: :one_choice, choices: listed }
}

pub fn form_with(version: Str, questions: [Question]) -> Form {
  repeats = Set.of(questions.filter_map(question => question.repeat)).keys()
  Form { version, questions: copy questions, repeats }
}

// Each line is version,question,choice,table,column,room,becomes,review,note, and can stop early.
pub fn rows_of(lines: Str) -> List<Row> {
  padded = lines.lines().map(line => line + ",".repeat(9 - line.count(",")) + "\n").join("")
  read_mapping("version,question,choice,table,column,room,becomes,review,note,label\n{padded}")
}

// Returns a question's lines for rows_of. `place` is as in "rooms,damage,room1", and `choices` as
// in "1=Stone>mud|cement brick", where a choice with no > becomes its own code.
pub fn mapped(version: Str, path: Str, place: Str, choices: Str = "") -> Text {
  choice_lines = choices.words().map(word => {
    (choice, becomes) = word.cut('>')
    code = choice.cut('=').0
    "{version},{path},{code},,,,{becomes else code}\n"
  })

  "{version},{path},,{place}\n{choice_lines.join("")}"
}

// Leaves out what each of `mapped`'s choices becomes, which gives them as a form has them.
pub fn as_offered(choices: Str) -> Text { choices.words().map(word => word.cut('>').0).join(" ") }

// Returns the forms v1, v2 and so on, which each ask about the wall, and their mapping. A version
// is its choices, as for `mapped`.
pub fn one_question(versions: [Str]) -> (List<Form>, List<Row>) {
  var forms = List<Form>(), lines = ""
  for at, choices in versions {
    version = "v{at + 1}"
    forms.push(form_with(version, [offers("wall", as_offered(choices))]))
    lines.add(mapped(version, "wall", "houses,wall", choices))
  }

  (forms, rows_of(lines))
}

// Returns why a merge would refuse the mapping, which is nothing if it passes.
pub fn mistakes_in(forms: [Form], rows: [Row]) -> List<Text> {
  _ = make_plan(forms, rows) catch Mistakes(found) { return found.messages }
  []
}

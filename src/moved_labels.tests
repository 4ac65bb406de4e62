// Choices that were renumbered in a form's file after the mapping was drafted.
import server/scenarios { CommandResult }
import ./draft { draft }
import ./form { Choice, Form, Question, Translation, Wording }
import ./helpers/commands { in_empty_folder, run_draft, run_merge }
import ./helpers/fixtures { asks, form_with, mistakes_in, one_question }
import ./helpers/xml_files { write_house, write_one_question }
import ./mapping { Row }

test "a merge is refused once two choices have swapped their labels" with scenarios {
  in_empty_folder(() => {
    write_one_question(1, "wall", "1=Mud 2=Brick")
    expect run_draft().exit_code == 0
    write_one_question(1, "wall", "1=Brick 2=Mud")
    write_house("a", 1, "<wall>1</wall>")

    advice = "so put the old form back and give the changed one a new version, or if no phone used the old one, delete this row and draft again"
    expect run_merge() == CommandResult {
      exit_code: 2,
      stderr: """
        consolidate: mapping.csv: row 3: the form now gives "Mud" to 2 and not to 1, {advice}
        consolidate: mapping.csv: row 4: the form now gives "Brick" to 1 and not to 2, {advice}

        """,
    }
  })
}

fn refused_rows(forms: [Form], rows: [Row]) -> List<Text> {
  mistakes_in(forms, rows).map(message => Text(message.cut(':').0))
}

test "a label that staff edited or cleared passes, and so does that of an omitted question" {
  var (forms, rows) = one_question(["1=Mud 2=Brick 3=Mixed", "1=Stone"])
  rows[3].label = each("", "Mud walls", "Mud / Brick", "Stone")
  expect refused_rows(forms, rows).is_empty()

  rows[0].table_name = "omit"
  rows[1].label = "Brick"
  expect refused_rows(forms, rows).is_empty()
}

table Wall | nepali: Str {
  mud      | "माटो"
  brick    | "ईंटा"
  stone    | "ढुंगा"
  timber   | "काठ"
}

// The walls that each of three codes stands for. A code with two is shared.
data Listing { codes: [Walls; 3], is_translated: Bool }
type Walls = List<Wall> where 1 <= it.size <= 2

fn Listing.form(self) -> Form {
  var choices = List<Choice>()
  for code, walls in @codes {
    wordings = Set.of(walls).map(wall => {
      texts = if @is_translated { [wall.name, wall.nepali][..] } else { [wall.name][..] }
      Wording { translations: texts.map(text => Translation { text }) }
    })

    choices.push(Choice { code: "{code}", wordings })
  }

  form_with("v1", [Question { ..asks("wall"), kind: :one_choice, choices }])
}

test "a merge refuses just the rows with a wall that has gone to another code" (
  before: Listing,
  codes: [Walls?; 3],
  gains_translation: Bool,
) {
  var after = Listing { ..before, is_translated: before.is_translated or gains_translation }
  for code, walls in codes { after.codes[code] = walls else before.codes[code] }

  var rows = draft([before.form()], []).rows, expected = List<Text>()
  for at, edit row in rows { row = Row { ..row, number: at, review: "" } }
  for code, walls in before.codes {
    gone = walls.filter(wall => not after.codes[code].has(wall))
    if gone.any(wall => after.codes.any(now => now.has(wall))) { expected.push("row {code + 1}") }
  }

  expect refused_rows([after.form()], rows) == expected
}

// Slips in the names of a split choice's successors.
import server/scenarios { CommandResult }
import ../draft { draft }
import ../form { Form }
import ../helpers/commands { in_empty_folder, run_merge, write_mapping }
import ../helpers/fixtures { form_with, mistakes_in, offers, one_question, rows_of }
import ../helpers/xml_files { write_house, write_one_question }
import ../mapping { Row }

test "a mistyped successor is refused, even if it was copied to another version" with scenarios {
  in_empty_folder(() => {
    for at, choices in ["masonry timber", "masonry timber", "stone brick timber"] {
      write_one_question(at + 1, "wall", choices)
    }

    write_mapping(rows_of("""
      house:1,wall,,houses,wall
      house:1,wall,masonry,,,,stone|brik
      house:1,wall,timber,,,,timber
      house:2,wall,,houses,wall
      house:2,wall,masonry,,,,stone|brik
      house:2,wall,timber,,,,timber
      house:3,wall,,houses,wall
      house:3,wall,stone,,,,stone
      house:3,wall,brick,,,,brick
      house:3,wall,timber,,,,timber
      """))

    write_house("a", 1, "<wall>masonry</wall>")
    write_house("b", 3, "<wall>brick</wall>")
    reason = "brik is nowhere else in its column, so correct it, add the form that offers it, or write masonry in its place if it means the rest of this choice"
    expect run_merge() == CommandResult {
      exit_code: 2,
      stderr: "consolidate: mapping.csv: row 3: {reason}\nconsolidate: mapping.csv: row 6: {reason}\n",
    }
  })
}

// Returns the row and the name of each successor that's refused.
fn unknown_in(forms: [Form], rows: [Row]) -> List<Text> {
  mistakes_in(forms, rows).filter_map(message => {
    (start, rest) = message.cut_text(" is nowhere else")
    if rest is none { none } else { Text(start) }
  })
}

// What staff may write, in a column whose last version has 1 Stone and brick.
table Name | text: Str | is_in_forms: Bool {
  code     | "1"       | true
  drafted  | "1_stone" | true
  word     | "brick"   | true
  own_code | "masonry" | true
  label    | "Stone"   | false
  invented | "rock"    | false
  mistyped | "brik"    | false
  numbered | "brick_2" | false
}

type Becomes = List<Name> where 1 <= it.size <= 3
type Older = List<Becomes> where 1 <= it.size <= 3

test "a successor is refused just if no form and no different row has its name" (
  older: Older,
  stone: Name,
) {
  has_attached_file = each(false, true)
  sets = older.map(names => Set.of(names))
  versions = sets.map(names => "masonry>{names.map(name => name.text).join("|")}")
    + ["1=Stone>{stone.text} brick>fired"]
  var (forms, rows) = one_question(versions.map(version => version[..]))
  forms[0].questions[0].has_outside_choices = has_attached_file

  var expected = List<Text>()
  for at, names in sets {
    if names.size == 1 or has_attached_file { continue }
    for name in names {
      is_elsewhere = name == stone or sets.any(other => other != names and other.has(name))

      // If staff call another choice brick, the draft has to number the real one.
      is_drafted = name == :numbered and (stone == :word or sets.has(Set.of([Name.word])))
      if not name.is_in_forms and not is_drafted and not is_elsewhere {
        expected.push("row {2 * at + 3}: {name.text}")
      }
    }
  }

  expect unknown_in(forms, rows) == expected
}

test "a choice may keep the number that the draft gave it, but can't have just any" {
  versions = ["1>rock", "rock=Other>rock_2|rock", "rock=Brick>rock_N|fired", "fired"]
  (number, refused) = each(("3", false), ("4", true))
  numbered = versions.map(version => version.replace("N", number))
  (forms, rows) = one_question(numbered.map(version => version[..]))
  expect unknown_in(forms, rows).join("") == if refused { "row 7: rock_4" } else { "" }
}

test "a drafted name passes after staff have renamed its choice" {
  (forms, rows) = one_question(["1>stone", "stone=Rock", "other>other|stone_2"])
  expect unknown_in(forms, rows).is_empty()
}

type Code = stone | rock | other | one

table Label | text: Str {
  stone     | "Stone"
  muddy     | "Stone-mud"
  dry       | "Stone-mud-dry"
  brick     | "Brick"
  fired     | "Brick-fired"
  other     | "Other"
}

// Staff may then give its first choice a name of their own, which another may have as its code.
data Arrival { choices: Choices, is_older: Bool, is_drafted_at_once: Bool, renamed: Code? }
type Choices = List<(Code, Label)> where 1 <= it.size <= 3
type Arrivals = List<Arrival> where 1 <= it.size <= 4

test "no successor that a draft proposes is refused" (arrivals: Arrivals) {
  var forms = List<Form>(), rows = List<Row>()
  for at, arrival in arrivals {
    choices = Map.of_pairs(arrival.choices)
      .map((code, label) => { "{if code == :one { "1" } else { code.name }}={label.text}" })

    form = form_with("v{at}", [offers("wall", choices.join(" "))])
    forms.insert(if arrival.is_older { 0 } else { forms.size }, form)
    if not arrival.is_drafted_at_once and at < arrivals.size - 1 { continue }

    rows.append(draft(forms, rows).rows.map(row => Row { ..row, review: "" }))
    expect unknown_in(forms, rows).is_empty()
    if arrival.renamed is some(name)
        and edit rows.first_where(row => row.version == "v{at}" and row.is_choice()) is some(first)
        and first.successors().size == 1 {
      first.becomes = name.name
    }
  }
}

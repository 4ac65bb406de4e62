// A question that was renamed and reworded, which the draft gives a column of its own, and which
// staff then move to the old one.
import server/scenarios
import ./helpers/commands {
  added, in_empty_folder, last_answers, mapping_rows, reviews, run_draft, run_merge, write_mapping,
}
import ./helpers/xml_files { write_house, write_one_question }
import ./mapping { Row }

const renamed = "house:2 material > material: new, unless it replaces one of houses.wall"

fn warning(code: Str) -> Text {
  advice = "so if you move this question there, delete its choices' rows and draft again"
  "house:2 material {code}: houses.wall also has {code}, but its choices differ, {advice}"
}

test "a name that means something else in the column that it may join is flagged" with scenarios {
  in_empty_folder(() => {
    write_one_question(1, "wall", "a=Mud b=Brick c=Timber")
    write_one_question(2, "material", "a=Brick b=Mud c=Timber")
    expect run_draft() == added(8, to_review: 3)
    expect reviews() == [Text(renamed), warning("a"), warning("b")]
  })
}

test "a name that may have been split in the column that it may join is flagged" with scenarios {
  in_empty_folder(() => {
    write_one_question(1, "wall", "stone brick")
    write_one_question(2, "material", "stone rubble brick")
    expect run_draft() == added(7, to_review: 2)
    expect reviews() == [Text(renamed), warning("stone")]
  })
}

type Code = a | b | c | one
type Roof = thatch | slate | tile
type Choices = List<(Code, Roof)> where it.size >= 1
data Version { is_renamed: Bool, choices: Choices }
type Versions = List<Version> where 2 <= it.size <= 3

fn Code.text(self) -> Str {
  if self == :one { "1" } else { @name }
}

// They move each question to the first one's column, and do what its choices' reviews say.
fn join_columns() {
  rows = mapping_rows()
  warned = Set.of(rows.filter(row => row.review.contains("draft again")).map(row => row.version))
  write_mapping(rows.filter(row => not (row.is_choice() and warned.has(row.version))).map(row => {
    if row.is_choice() { row } else { Row { ..row, column: rows[0].column, review: "" } }
  }))

  expect run_draft().exit_code == 0
  write_mapping(mapping_rows().map(row => {
    Row {
      ..row,
      becomes: if row.needs_review() { "is_{row.label}" } else { row.becomes },
      review: "",
    }
  }))
}

test "if staff join columns and heed the reviews, no name stands for two roofs" (
  versions: Versions,
  is_drafted_in_turn: Bool,
) with scenarios {
  in_empty_folder(() => {
    var name = "q", roofs = List<Roof>()
    for number, version in versions {
      if version.is_renamed { name = "q{number}" }
      choices = Map.of_pairs(version.choices)
      write_one_question(
        number,
        name,
        choices.map((code, roof) => "{code.text()}={roof.name}").join(" "),
      )
      for code, roof in choices {
        write_house("{roofs.size.zero_pad(2)}", number, "<{name}>{code.text()}</{name}>")
        roofs.push(roof)
      }

      if is_drafted_in_turn or number == versions.size - 1 {
        expect run_draft().exit_code == 0
        join_columns()
      }
    }

    expect run_merge().exit_code == 0
    var meanings = Map<Text, Roof>()
    for at, answer in last_answers() {
      expect meanings.get_or_insert(answer, roofs[at]) == roofs[at]
    }
  })
}

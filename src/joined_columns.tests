// A question that was renamed and reworded, which the draft gives a column of its own, and which
// staff then move to the old one.
import server/scenarios
import ./mapping { Row }
import ./xlsform {
  added, in_empty_folder, items, last_answers, mapping_rows, run_draft, run_merge, write_form,
  write_house, write_mapping,
}

fn write_question(version: Int, name: Str, choices: Str) {
  select = "<select1 ref='/data/{name}'><label>{name}</label>{items(choices)}</select1>"
  write_form(version, "<{name}/>", select)
}

fn flagged_choices() -> List<Text> {
  mapping_rows()
    .filter(row => row.is_choice() and row.needs_review())
    .map(row => "{row.version} {row.choice}: {row.review}")
}

fn warning(code: Str) -> Text {
  advice = "so if you move this question there, delete its choices' rows and draft again"
  "house:2 {code}: houses.wall also has {code}, but its choices differ, {advice}"
}

test "a name that means something else in the column that it may join is flagged" with scenarios {
  in_empty_folder(() => {
    write_question(1, "wall", "a=Mud b=Brick c=Timber")
    write_question(2, "material", "a=Brick b=Mud c=Timber")
    expect run_draft() == added(8, to_review: 3)
    expect flagged_choices() == [warning("a"), warning("b")]
  })
}

test "so is one that may have been split there" with scenarios {
  in_empty_folder(() => {
    write_question(1, "wall", "stone brick")
    write_question(2, "material", "stone rubble brick")
    expect run_draft() == added(7, to_review: 2)
    expect flagged_choices() == [warning("stone")]
  })
}

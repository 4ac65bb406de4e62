// Choices that were renumbered in a form's file after the mapping was drafted.
import server/scenarios { CommandResult }
import ./xlsform { in_empty_folder, items, run_draft, run_merge, write_form, write_house }

fn write_walls(choices: Str) {
  write_form(1, "<wall/>", "<select1 ref='/data/wall'>{items(choices)}</select1>")
}

test "a merge is refused once two choices have swapped their labels" with scenarios {
  in_empty_folder(() => {
    write_walls("1=Mud 2=Brick")
    expect run_draft().exit_code == 0
    write_walls("1=Brick 2=Mud")
    write_house("a", 1, "<wall>1</wall>")

    advice = "so put the old form back and give the changed one a new version, or if no phone used the old one, delete this row and draft again"
    expect run_merge() == CommandResult {
      exit_code: 2,
      stderr: """
        consolidate: mapping.csv: row 3: the form now gives "Mud" to 2 and not to 1, {advice}
        consolidate: mapping.csv: row 4: the form now gives "Brick" to 1 and not to 2, {advice}

        """,
    }
  })
}

// A question whose appearance is search(…), which takes its choices from an attached file.
import server/scenarios { CommandResult }
import ./xlsform {
  added, in_empty_folder, items, last_answers, mapping_rows, run_draft, run_merge, write_form,
  write_house, write_mapping,
}
import ./mapping { Row }

fn write_search() {
  write_form(
    1,
    "<vdc/>",
    """
      <select1 appearance="search('villages')" ref="/data/vdc">
        <label>Village</label>
        <item><label>vdc_label</label><value>vdc_key</value></item>
        <item><label>Not listed</label><value>99</value></item>
      </select1>
      """,
  )
  write_house("1", 1, "<vdc>barpak</vdc>")
  write_house("2", 1, "<vdc>99</vdc>")
}

test "a village from a searched list is answered" with scenarios {
  in_empty_folder(() => {
    write_search()
    expect run_draft() == added(2, to_review: 0)
    expect run_merge()
      == CommandResult { stdout: "Wrote 2 houses and 0 rooms to out, and left out 0 files.\n" }
    expect last_answers() == ["barpak,answered", "99_not_listed,answered"]
  })
}

test "its mapping may have a row for a village, or one for the file's columns" with scenarios {
  in_empty_folder(() => {
    write_search()
    expect run_draft().exit_code == 0
    row = Row { version: "house:1", question: "vdc", choice: "barpak", becomes: "barpak_gorkha" }
    write_mapping(mapping_rows() + [row, Row { ..row, choice: "vdc_key", becomes: "vdc_key" }])
    expect run_merge().exit_code == 0
    expect last_answers() == ["barpak_gorkha,answered", "99_not_listed,answered"]
  })
}

// Versions that aren't drafted from the oldest to the newest, as when an old phone turns up.
import server/scenarios
import ./mapping { Row }
import ./xlsform {
  accept_draft, added, in_empty_folder, items, mapping_rows, run_draft, write_form, write_mapping,
}

fn write_walls(version: Int, choices: Str) {
  select = "<select1 ref='/data/wall'><label>Wall</label>{items(choices)}</select1>"
  write_form(version, "<wall/>", select)
}

fn reviews() -> List<Text> {
  mapping_rows()
    .filter(row => row.needs_review())
    .map(row => "{row.version} {row.choice}: {row.review}")
}

test "staff are asked about a choice that an older form lacks" with scenarios {
  in_empty_folder(() => {
    write_walls(2, "stone rubble brick")
    expect run_draft() == added(4, to_review: 0)
    write_walls(1, "stone brick")
    expect run_draft() == added(3, to_review: 1)
    expect reviews() == [
      "house:1 stone: this version lacks rubble, so add that to becomes for any of its choices that includes it",
    ]
  })
}

test "and about a split that's copied to a version which offers the successor" with scenarios {
  in_empty_folder(() => {
    write_walls(1, "stone rubble")
    write_walls(2, "stone")
    expect run_draft().exit_code == 0
    accept_draft()
    write_mapping(mapping_rows().map(row => {
      is_coarse = row.version == "house:2" and row.choice == "stone"
      if is_coarse { Row { ..row, becomes: "stone|rubble" } } else { row }
    }))

    write_walls(3, "stone rubble")
    expect run_draft() == added(3, to_review: 1)
    expect reviews() == [
      "house:3 stone: this version offers rubble by itself, so take that out of becomes unless this includes it too",
    ]
  })
}

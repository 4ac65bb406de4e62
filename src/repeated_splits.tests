// A choice that was split, and one of whose successors was split again.
import server/scenarios { CommandResult }
import ./fixtures { rows_of }
import ./xlsform {
  codebook_on, in_empty_folder, items, last_answers, run_merge, write_form, write_house,
  write_mapping,
}

fn merge_with_masonry_as(becomes: Str) -> CommandResult {
  versions = [
    (1, "masonry", "masonry=Masonry timber=Timber"),
    (2, "stone", "stone=Stone brick=Brick timber=Timber"),
    (3, "rubble", "rubble=Rubble ashlar=Ashlar brick=Brick timber=Timber"),
  ]

  for (version, answer, choices) in versions {
    select = "<select1 ref='/data/wall'><label>Wall</label>{items(choices)}</select1>"
    write_form(version, "<wall/>", select)
    write_house("{version}", version, "<wall>{answer}</wall>")
  }

  write_mapping(rows_of("""
    house:1,wall,,houses,wall
    house:1,wall,masonry,,,,{becomes}
    house:1,wall,timber,,,,timber
    house:2,wall,,houses,wall
    house:2,wall,stone,,,,rubble|ashlar
    house:2,wall,brick,,,,brick
    house:2,wall,timber,,,,timber
    house:3,wall,,houses,wall
    house:3,wall,rubble,,,,rubble
    house:3,wall,ashlar,,,,ashlar
    house:3,wall,brick,,,,brick
    house:3,wall,timber,,,,timber
    """))

  run_merge()
}

test "a choice can't stop at a successor that was split again" with scenarios {
  in_empty_folder(() => {
    expect merge_with_masonry_as("stone|brick") == CommandResult {
      exit_code: 2,
      stderr: "consolidate: mapping.csv: row 3: masonry becomes stone, which another version splits, so add rubble|ashlar to becomes, or write \"not split\" under review\n",
    }
  })
}

test "with its last successors, it's grouped with them all" with scenarios {
  in_empty_folder(() => {
    expect merge_with_masonry_as("rubble|ashlar|brick")
      == CommandResult { stdout: "Wrote 3 houses and 0 rooms to out, and left out 0 files.\n" }
    expect last_answers() == ["rubble|ashlar|brick,split", "rubble|ashlar,split", "rubble,answered"]
    expect codebook_on("houses.wall").filter(line => line.starts_with("- Count"))
      == ["- Count these together: ashlar, brick, rubble."]
  })
}

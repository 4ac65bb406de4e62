// Slips in the names of a split choice's successors.
import server/scenarios { CommandResult }
import ./fixtures { rows_of }
import ./xlsform { in_empty_folder, items, run_merge, write_form, write_house, write_mapping }

test "a mistyped successor is refused, even if it was copied to another version" with scenarios {
  in_empty_folder(() => {
    for at, choices in ["masonry timber", "masonry timber", "stone brick timber"] {
      write_form(at + 1, "<wall/>", "<select1 ref='/data/wall'>{items(choices)}</select1>")
    }

    write_mapping(rows_of("""
      house:1,wall,,houses,wall
      house:1,wall,masonry,,,,stone|brik
      house:1,wall,timber,,,,timber
      house:2,wall,,houses,wall
      house:2,wall,masonry,,,,stone|brik
      house:2,wall,timber,,,,timber
      house:3,wall,,houses,wall
      house:3,wall,stone,,,,stone
      house:3,wall,brick,,,,brick
      house:3,wall,timber,,,,timber
      """))

    write_house("a", 1, "<wall>masonry</wall>")
    write_house("b", 3, "<wall>brick</wall>")
    reason = "brik is nowhere else in its column, so correct it, add the form that offers it, or write masonry in its place if it means the rest of this choice"
    expect run_merge() == CommandResult {
      exit_code: 2,
      stderr: "consolidate: mapping.csv: row 3: {reason}\nconsolidate: mapping.csv: row 6: {reason}\n",
    }
  })
}

// The phone calculates a named room's values even if the surveyor never came to that room.
import server/scenarios { CommandResult }
import ./fixtures { rows_of }
import ./xlsform { in_empty_folder, run_merge, table_rows, write_form, write_house, write_mapping }

fn rooms_written() -> List<Text> {
  table_rows("rooms").map(row => Text(row.trim_prefix("uuid:a,house:1,a.xml,")))
}

test "a calculated area of 0 doesn't make a room, but a typed length of 0 does" with scenarios {
  var nodes = "", body = "", binds = "", rows = "", answers = ""
  for (room, length, width, area) in [
    ("room1", "4", "3", "12"),
    ("room2", "", "", "0"),
    ("room3", "0", "", "0"),
  ] {
    for (column, answer) in [("length", length), ("width", width), ("area", area)] {
      name = "{room}_{column}"
      nodes.add("<{name}/>")
      if column != "area" { body.add("<input ref='/data/{name}'/>") }
      rows.add("house:1,{name},,rooms,{column},{room}\n")
      answers.add("<{name}>{answer}</{name}>")
    }

    formula = "coalesce(/data/{room}_length, 0) * coalesce(/data/{room}_width, 0)"
    binds.add("<bind nodeset='/data/{room}_area' calculate='{formula}'/>")
  }

  in_empty_folder(() => {
    write_form(1, nodes, body, binds)
    write_mapping(rows_of(rows))
    write_house("a", 1, answers)
    expect run_merge()
      == CommandResult { stdout: "Wrote 1 house and 2 rooms to out, and left out 0 files.\n" }
    expect table_rows("houses") == ["uuid:a,house:1,a.xml,2,answered"]
    expect rooms_written()
      == ["room1,4,answered,3,answered,12,answered", "room3,0,answered,,unanswered,0,answered"]
  })
}

// A house whose rooms were hidden by a condition isn't a house without rooms.
import server/scenarios { CommandResult }
import ./fixtures { rows_of }
import ./xlsform {
  in_empty_folder, items, run_merge, table_rows, write_form, write_house, write_mapping,
}

// Returns each house's rooms_listed and its status.
fn room_counts() -> List<Text> {
  table_rows("houses").map(row => row.split(',').list()[3..5].join(","))
}

test "a house that was unsafe to enter has no count of rooms" with scenarios {
  in_empty_folder(() => {
    write_form(
      1,
      "<safe/><room jr:template=''><area/></room><room><area/></room>",
      "<select1 ref='/data/safe'>{items("yes no")}</select1>"
        + "<repeat nodeset='/data/room'><input ref='area'/></repeat>",
      `<bind nodeset="/data/room" relevant="/data/safe = 'yes'"/>`,
    )

    write_mapping(rows_of("""
      house:1,safe,,houses,safe
      house:1,safe,yes,,,,yes
      house:1,safe,no,,,,no
      house:1,room/area,,rooms,area
      """))

    write_house("a", 1, "<safe>no</safe>")
    write_house("b", 1, "<safe>yes</safe><room><area>12</area></room>")
    expect run_merge()
      == CommandResult { stdout: "Wrote 2 houses and 1 room to out, and left out 0 files.\n" }
    expect room_counts() == [",not_shown", "1,answered"]
  })
}

// A house whose rooms were hidden by a condition isn't a house without rooms.
import server/scenarios { CommandResult }
import ./helpers/commands { in_empty_folder, run_merge, table_rows, write_mapping }
import ./helpers/fixtures { rows_of }
import ./helpers/xml_files { select, write_form, write_house }

// Returns each house's rooms_listed and its status.
fn room_counts() -> List<Text> {
  table_rows("houses").map(row => row.split(',').list()[3..5].join(","))
}

test "a house that was unsafe to enter has no count of rooms" with scenarios {
  in_empty_folder(() => {
    write_form(
      1,
      "<safe/><room jr:template=''><area/></room><room><area/></room>",
      select("select1", "safe", "yes no")
        + "<repeat nodeset='/data/room'><input ref='area'/></repeat>",
      `<bind nodeset="/data/room" relevant="/data/safe = 'yes'"/>`,
    )

    write_mapping(rows_of("""
      house:1,safe,,houses,safe
      house:1,safe,yes,,,,yes
      house:1,safe,no,,,,no
      house:1,room/area,,rooms,area
      """))

    write_house("a", 1, "<safe>no</safe>")
    write_house("b", 1, "<safe>yes</safe><room><area>12</area></room>")
    expect run_merge()
      == CommandResult { stdout: "Wrote 2 houses and 1 room to out, and left out 0 files.\n" }
    expect room_counts() == [",not_shown", "1,answered"]
  })
}

// One way of asking about rooms, as in g0/room/area. The inner element is a repeating group, or
// else the group of a room that's asked about by name.
data Section { is_repeated: Bool, condition: Place, sent: Sent, is_omitted: Bool }
type Sections = List<Section> where it.size <= 3
type Sent = left_out | blank | filled

table Place | path: Str {
  nowhere   | "/elsewhere"
  around    | ""
  room      | "/room"
  question  | "/room/area"
}

fn Section.has_room(self) -> Bool { @sent == :filled or (@sent == :blank and @is_repeated) }

// A condition on the questions in a row doesn't stop the surveyor from adding rows.
fn Section.was_hidden(self) -> Bool {
  @sent == :left_out and @condition != :nowhere and not (@is_repeated and @condition == :question)
}

test "the count is not_shown just if every way to list a room was hidden" (sections: Sections)
    with scenarios {
  var nodes = "", body = "", binds = "", rows = "", answers = ""
  for at, section in sections {
    group = "g{at}"
    nodes.add("<{group}><room><area/></room></{group}>")
    body.add("<input ref='/data/{group}/room/area'/>")
    if section.is_repeated { body.add("<repeat nodeset='/data/{group}/room'/>") }
    binds.add("<bind nodeset='/data/{group}{section.condition.path}' relevant='/data/safe'/>")

    room = if section.is_repeated { "" } else { group[..] }
    target = if section.is_omitted { Text("omit") } else { "rooms,area,{room}" }
    rows.add("house:1,{group}/room/area,,{target}\n")
    if section.sent == :left_out { continue }
    area = if section.sent == :filled { "9" } else { "" }
    answers.add("<{group}><room><area>{area}</area></room></{group}>")
  }

  mapped = sections.filter(section => not section.is_omitted)
  expected: Text = if mapped.is_empty() {
    ",unasked"
  } else if mapped.all(section => section.was_hidden()) {
    ",not_shown"
  } else {
    "{mapped.count(section => section.has_room())},answered"
  }

  in_empty_folder(() => {
    write_form(1, nodes, body, binds)
    write_mapping(rows_of(rows))
    write_house("a", 1, answers)
    expect run_merge().exit_code == 0 and room_counts() == [expected]
  })
}

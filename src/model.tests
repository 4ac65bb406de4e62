// Makes up surveys, writes them as XML, and compares the tables with what SPEC.md says of each
// house. The expected rows come from the made-up facts, and use none of the program's code.
import server/scenarios { read_file, run_command, write_file }
import ./main

type OwnerQuestion = absent | original | renamed
type WallQuestion = absent | coarse | fine
type RoomQuestion = absent | numbered | repeated
data Version { owner: OwnerQuestion, wall: WallQuestion, rooms: RoomQuestion }

// What is true of a house. A none is a question that the surveyor skips.
type Wall = stone_mud | stone_cement | brick
type Areas = List<u8?> where it.size <= 3
data Facts { version: Pick, owner: u8?, wall: Wall?, areas: Areas, is_sent_twice: Bool }
type Pick = Int where 0 <= it < 3
type Houses = List<Facts> where 1 <= it.size <= 6

fn Version.owner_path(self) -> Str {
  if @owner == :renamed { "head" } else { "owner" }
}

fn Version.wall_codes(self) -> List<Text> {
  if @wall == :coarse { ["stone", "brick"] } else { ["stone_mud", "stone_cement", "brick"] }
}

// Returns the form's XML and its rows of the mapping.
fn Version.files(self, number: Int) -> (Text, Text) {
  var instance = "", body = "", rows = ""
  if @owner != :absent {
    instance.add("<{@owner_path()}/>")
    body.add("<input ref='/d/{@owner_path()}'/>")
    rows.add("h:{number},{@owner_path()},,houses,owner,,,,,\n")
  }

  if @wall != :absent {
    items = @wall_codes().map(code => "<item><value>{code}</value></item>").join("")
    instance.add("<wall/>")
    body.add("<select1 ref='/d/wall'>{items}</select1>")
    rows.add("h:{number},wall,,houses,wall,,,,,\n")
    for code in @wall_codes() {
      becomes = if code == "stone" { "stone_mud|stone_cement" } else { code }
      rows.add("h:{number},wall,{code},,,,{becomes},,,\n")
    }
  }

  match @rooms {
    :absent => {}
    :numbered => for room in 1..=2 {
      instance.add("<area{room}/>")
      body.add("<input ref='/d/area{room}'/>")
      rows.add("h:{number},area{room},,rooms,area,r{room},,,,\n")
    }
    :repeated => {
      instance.add("<room><area/></room>")
      body.add("<repeat nodeset='/d/room'><input ref='area'/></repeat>")
      rows.add("h:{number},room/area,,rooms,area,,,,,\n")
    }
  }

  model = "<model><instance><d id='h' version='{number}'>{instance}</d></instance></model>"
  ("<html><head>{model}</head><body>{body}</body></html>", rows)
}

fn entered(number: u8?) -> Text {
  if number is some(value) { "{value}" } else { "" }
}

fn submission_of(facts: Facts, version: Version, id: Str) -> Text {
  var answers = ""
  if version.owner != :absent {
    answers.add("<{version.owner_path()}>{entered(facts.owner)}</{version.owner_path()}>")
  }

  if version.wall != :absent {
    code = facts.wall?.name else ""
    answers.add("<wall>{if version.wall == :coarse { code.cut('_').0 } else { code }}</wall>")
  }

  for at, area in facts.areas {
    match version.rooms {
      :numbered if at < 2 => answers.add("<area{at + 1}>{entered(area)}</area{at + 1}>")
      :repeated => answers.add("<room><area>{entered(area)}</area></room>")
      else => {}
    }
  }

  "<d id='h' version='{facts.version}'>{answers}<meta><instanceID>{id}</instanceID></meta></d>"
}

fn expected_cell(is_asked: Bool, value: Str) -> Text {
  if not is_asked { ",unasked" } else if value == "" { ",unanswered" } else { "{value},answered" }
}

fn expected_wall(facts: Facts, version: Version) -> Text {
  if version.wall == :coarse and facts.wall is some(:stone_mud) | some(:stone_cement) {
    return "stone_mud|stone_cement,split"
  }

  expected_cell(version.wall != :absent, facts.wall?.name else "")
}

fn expected_rooms(facts: Facts, version: Version) -> List<Text> {
  var rooms = List<Text>()
  for at, area in facts.areas {
    cell = expected_cell(true, entered(area))
    match version.rooms {
      :numbered if at < 2 and area is not none => rooms.push("r{at + 1},{cell}")
      :repeated => rooms.push("room[{at + 1}],{cell}")
      else => {}
    }
  }

  rooms
}

test "the tables say what was asked and answered in each house" (
  first: Version,
  second: Version,
  houses: Houses,
) with scenarios {
  // The first form asks everything, so that the columns are always the same.
  versions = [Version { owner: :original, wall: :fine, rooms: :repeated }, first, second]
  scenarios.run(main.main, autostart: false, () => {
    var mapping = "version,question,choice,table,column,room,becomes,review,note,label\n"
    for number, version in versions {
      (form, rows) = version.files(number)
      write_file("forms/{number}.xml", form)
      mapping.add(rows)
    }

    write_file("mapping.csv", mapping)

    var house_rows = List<Text>(), room_rows = List<Text>()
    for number, facts in houses {
      version = versions[facts.version]
      document = submission_of(facts, version, "id{number}")
      write_file("sent/{number}.xml", document)
      if facts.is_sent_twice { write_file("sent/again/{number}.xml", document) }

      link = "id{number},h:{facts.version},{number}.xml"
      rooms = expected_rooms(facts, version)
      room_count = expected_cell(version.rooms != :absent, "{rooms.size}")
      owner = expected_cell(version.owner != :absent, entered(facts.owner))
      house_rows.push("{link},{room_count},{owner},{expected_wall(facts, version)}")
      for room in rooms { room_rows.push("{link},{room}") }
    }

    expect run_command(
      "merge --forms forms --mapping mapping.csv --submissions sent --out out"
    ).exit_code == 0
    expect rows_in("out/houses.csv") == house_rows and rows_in("out/rooms.csv") == room_rows
    expect rows_in("out/problems.csv").size == houses.count(facts => facts.is_sent_twice)
  })
}

fn rows_in(path: Str) -> List<Text> {
  text = read_file(path) else panic("{path} is missing")
  text.lines()[1..].map(line => Text(line))
}

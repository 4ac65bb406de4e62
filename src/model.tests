// Makes up surveys, writes them as XML, and compares the tables and the codebook with what SPEC.md
// says of them. What's expected comes from the made-up facts, and uses none of the
// program's code.
import server/scenarios { run_command, write_file }
import ./helpers/commands { codebook_on, text_of }
import ./main

type OwnerQuestion = absent | original | renamed
type WallQuestion = absent | coarse | fine
type RoomQuestion = absent | numbered | repeated | on_floors

data Version {
  owner: OwnerQuestion,
  wall: WallQuestion,
  rooms: RoomQuestion,
  room_walls: WallQuestion,
}

// What is true of a house. A none is a question that the surveyor skips.
type Wall = stone_mud | stone_cement | brick
type Walls = List<Wall> where it.size <= 3
data RoomFacts { area: u8?, walls: Walls }
type Rooms = List<RoomFacts> where it.size <= 3
data Facts { version: Pick, owner: u8?, wall: Wall?, rooms: Rooms, delivery: Delivery }
type Delivery = once | twice | edited | with_rival | damaged
type Pick = Int where 0 <= it < 3
type Houses = List<Facts> where 1 <= it.size <= 6

fn Version.owner_path(self) -> Str {
  if @owner == :renamed { "head" } else { "owner" }
}

fn Version.asks_room_walls(self) -> Bool { @rooms != :absent and @room_walls != :absent }

fn WallQuestion.code_of(self, wall: Wall) -> Text {
  if self == :coarse { wall.name.cut('_').0 } else { wall.name }
}

fn WallQuestion.codes(self) -> List<Text> { Set.of(Wall.all.map(wall => @code_of(wall))).keys() }

fn WallQuestion.items(self) -> Text {
  @codes().map(code => "<item><value>{code}</value></item>").join("")
}

fn WallQuestion.choice_rows(self, number: Int, path: Str) -> Text {
  @codes().map(code => "h:{number},{path},{code},,,,{written(code)},,,\n").join("")
}

fn written(code: Str) -> Text {
  if code == "stone" { "stone_mud|stone_cement" } else { code }
}

// Returns the form's XML and its rows of the mapping.
fn Version.files(self, number: Int) -> (Text, Text) {
  var instance = "", body = "", rows = ""
  if @owner != :absent {
    instance.add("<{@owner_path()}/>")
    body.add("<input ref='/d/{@owner_path()}'/>")
    rows.add("h:{number},{@owner_path()},,houses,owner,,,,,\n")
  }

  if @wall != :absent {
    instance.add("<wall/>")
    body.add("<select1 ref='/d/wall'>{@wall.items()}</select1>")
    rows.add("h:{number},wall,,houses,wall,,,,,\n{@wall.choice_rows(number, "wall")}")
  }

  // Each set of questions about a room has the path of its group, and the room that it names.
  sets: List<(Text, Text)> = match @rooms {
    :absent => []
    :numbered => [("first", "r1"), ("second", "r2")]
    :repeated => [("room", "")]
    :on_floors => [("floor/room/inside", "")]
  }

  for (group, room) in sets {
    instance.add(nested(group, "<area/>" + if @asks_room_walls() { "<walls/>" } else { "" }))
    body.add("<input ref='/d/{group}/area'/>")
    rows.add("h:{number},{group}/area,,rooms,area,{room},,,,\n")
    if not @asks_room_walls() { continue }
    body.add("<select ref='/d/{group}/walls'>{@room_walls.items()}</select>")
    rows.add("h:{number},{group}/walls,,rooms,walls,{room},,,,\n")
    rows.add(@room_walls.choice_rows(number, "{group}/walls"))
  }

  if @rooms == :repeated { body.add("<repeat nodeset='/d/room'/>") }
  if @rooms == :on_floors {
    body.add("<repeat nodeset='/d/floor'><repeat nodeset='room'/></repeat>")
  }

  model = "<model><instance><d id='h' version='{number}'>{instance}</d></instance></model>"
  ("<html><head>{model}</head><body>{body}</body></html>", rows)
}

fn nested(path: Str, content: Str) -> Text {
  (name, rest) = path.cut('/')
  "<{name}>{if rest is some(inner) { nested(inner, content) } else { Text(content) }}</{name}>"
}

fn entered(number: u8?) -> Text {
  if number is some(value) { "{value}" } else { "" }
}

fn submission_of(facts: Facts, version: Version, meta: Str) -> Text {
  var answers = ""
  if version.owner != :absent {
    answers.add("<{version.owner_path()}>{entered(facts.owner)}</{version.owner_path()}>")
  }

  if version.wall != :absent {
    answers.add("<wall>{facts.wall.map(wall => version.wall.code_of(wall)) else ""}</wall>")
  }

  rooms = facts.rooms.map(room => {
    walls = if version.asks_room_walls() {
      nested("walls", ticked(room, version).join(" "))
    } else {
      ""
    }

    nested("area", entered(room.area)) + walls
  })

  match version.rooms {
    :absent => {}
    :numbered => for at, room in rooms.first_items(2) {
      answers.add(nested(["first", "second"][at], room))
    }
    :repeated => for room in rooms { answers.add(nested("room", room)) }
    :on_floors => for floor in rooms.chunks(2) {
      answers.add(nested("floor", floor.map(room => nested("room/inside", room)).join("")))
    }
  }

  "<d id='h' version='{facts.version}'>{answers}<meta>{meta}</meta></d>"
}

fn ticked(room: RoomFacts, version: Version) -> List<Text> {
  if not version.asks_room_walls() { return [] }
  Set.of(room.walls.map(wall => version.room_walls.code_of(wall))).keys()
}

fn expected_cell(is_asked: Bool, value: Str) -> Text {
  if not is_asked { ",unasked" } else if value == "" { ",unanswered" } else { "{value},answered" }
}

fn expected_wall(facts: Facts, version: Version) -> Text {
  if version.wall == :coarse and facts.wall is some(:stone_mud) | some(:stone_cement) {
    return "stone_mud|stone_cement,split"
  }

  expected_cell(version.wall != :absent, facts.wall?.name else "")
}

fn expected_rooms(facts: Facts, version: Version) -> List<Text> {
  var rooms = List<Text>()
  for at, room in facts.rooms {
    codes = ticked(room, version)
    value = codes.map(code => written(code)).join(" ")
    walls = if codes.has("stone") {
      "{value},split"
    } else {
      expected_cell(version.asks_room_walls(), value)
    }

    cells = "{expected_cell(true, entered(room.area))},{walls}"
    is_blank = room.area is none and codes.is_empty()
    match version.rooms {
      :numbered if at < 2 and not is_blank => rooms.push("r{at + 1},{cells}")
      :repeated => rooms.push("room[{at + 1}],{cells}")
      :on_floors => rooms.push("floor[{at / 2 + 1}]/room[{at % 2 + 1}],{cells}")
      else => {}
    }
  }

  rooms
}

test "the tables and the codebook say what was asked and answered in each house" (
  first: Version,
  second: Version,
  houses: Houses,
) with scenarios {
  // The first form asks everything, so that the columns are always the same.
  versions = [
    Version { owner: :original, wall: :fine, rooms: :repeated, room_walls: :fine },
    first,
    second,
  ]
  scenarios.run(main.main, autostart: false, () => {
    var mapping = "version,question,choice,table,column,room,becomes,review,note,label\n"
    for number, version in versions {
      (form, rows) = version.files(number)
      write_file("forms/{number}.xml", form)
      mapping.add(rows)
    }

    write_file("mapping.csv", mapping)

    var house_rows = List<Text>(), room_rows = List<Text>(), left_out = List<Text>()
    for number, facts in houses {
      version = versions[facts.version]
      left_out.append(deliver(number, facts, version))
      if facts.delivery is :with_rival | :damaged { continue }

      link = "id{number},h:{facts.version},{number}.xml"
      rooms = expected_rooms(facts, version)
      room_count = expected_cell(version.rooms != :absent, "{rooms.size}")
      owner = expected_cell(version.owner != :absent, entered(facts.owner))
      house_rows.push("{link},{room_count},{owner},{expected_wall(facts, version)}")
      for room in rooms { room_rows.push("{link},{room}") }
    }

    needs_attention = houses.any(facts => facts.delivery is :with_rival | :damaged)
    expect run_command(
      "merge --forms forms --mapping mapping.csv --submissions sent --out out"
    ).exit_code == if needs_attention { 1 } else { 0 }
    expect rows_in("out/houses.csv") == house_rows and rows_in("out/rooms.csv") == room_rows
    expect rows_in("out/problems.csv").map(row => "{field(row, 0)} {field(row, 2)}")
      == left_out.sorted()

    expect_column("houses.owner", versions.map(version => version.owner != :absent), "Comparable")
    expect_column(
      "houses.wall",
      versions.map(version => version.wall != :absent),
      if versions.any(version => version.wall == :coarse) {
        "Compare only after grouping choices"
      } else {
        "Comparable"
      },
    )
    expect_column(
      "rooms.area",
      versions.map(version => version.rooms != :absent),
      if versions.any(version => version.rooms == :numbered) {
        "Compare with care"
      } else {
        "Comparable"
      },
    )

    expect_column(
      "rooms.walls",
      versions.map(version => version.asks_room_walls()),
      if versions.any(version => version.asks_room_walls() and version.room_walls == :coarse) {
        "Compare only after grouping choices"
      } else if versions.any(version => version.asks_room_walls() and version.rooms == :numbered) {
        "Compare with care"
      } else {
        "Comparable"
      },
    )

    expect codebook_on("houses.wall").has("- Count these together: stone_cement, stone_mud.")
      == versions.any(version => version.wall == :coarse)
    expect counts_of("houses.owner") == expected_counts(house_rows, status_at: 6)
    expect counts_of("houses.wall") == expected_counts(house_rows, status_at: 8)
    expect counts_of("rooms.area") == expected_counts(room_rows, status_at: 5)
    expect counts_of("rooms.walls") == expected_counts(room_rows, status_at: 7)
  })
}

// Writes a house's files. Returns those that have to be left out, each with its reason.
fn deliver(number: Int, facts: Facts, version: Version) -> List<Text> {
  (file, other) = ("{number}.xml", "again/{number}.xml")
  id = "<instanceID>id{number}</instanceID>"
  document = submission_of(facts, version, id)
  write_file("sent/{file}", document)
  match facts.delivery {
    :once => []
    :twice => {
      write_file("sent/{other}", document)
      ["{other} duplicate"]
    }
    :edited => {
      original = Facts { ..facts, wall: :brick, rooms: [RoomFacts { area: 1, walls: [] }] }
      write_file(
        "sent/{other}",
        submission_of(original, version, "<instanceID>was{number}</instanceID>"),
      )
      write_file(
        "sent/{file}",
        submission_of(facts, version, "{id}<deprecatedID>was{number}</deprecatedID>"),
      )
      ["{other} replaced"]
    }
    :with_rival => {
      write_file("sent/{other}", submission_of(facts, version, "{id}<userID>Maya</userID>"))
      ["{file} conflict", "{other} conflict"]
    }
    :damaged => {
      write_file("sent/{file}", document.trim_suffix("</d>"))
      ["{file} unreadable"]
    }
  }
}

// `is_asked` says which versions have the column. `verdict` is for when more than one does.
fn expect_column(column: Str, is_asked: [Bool], verdict: Str) {
  var asked = List<Text>(), unasked = List<Text>()
  for number, has_column in is_asked {
    if has_column { asked.push("h:{number}") } else { unasked.push("h:{number}") }
  }

  expected = if asked.size == 1 { "Only one version asked it" } else { verdict }
  expect text_of("out/codebook.md").lines().has("| {column} | {asked.join(", ")} | {expected} |")

  section = codebook_on(column)
  expect section[0] == "**{expected}.**"
  expect section.filter(line => line.starts_with("- Unasked in")).join("")
    == if unasked.is_empty() {
      ""
    } else {
      "- Unasked in {unasked.join(", ")}. Leave those rows out of any rate."
    }
}

fn counts_of(column: Str) -> List<Text> {
  codebook_on(column).filter(line => line.starts_with("| "))
}

fn expected_counts(rows: [Text], status_at: Int) -> List<Text> {
  statuses = ["answered", "split", "unanswered", "not_shown", "unasked", "invalid"]
  var lines: List<Text> = ["| Version | {statuses.join(" | ")} |"]
  for number in 0..3 {
    own = rows.filter(row => field(row, 1) == "h:{number}")
    counts = statuses.map(status => "{own.count(row => field(row, status_at) == status)}")
    lines.push("| h:{number} | {counts.join(" | ")} |")
  }

  lines
}

fn field(row: Str, at: Int) -> Str { row.split(',').get(at) else panic("{row} is too short") }

fn rows_in(path: Str) -> List<Text> { text_of(path).lines()[1..].map(line => Text(line)) }

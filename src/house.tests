import ./helpers/fixtures { asks, form_with, offers, rows_of }
import ./plan { make_plan }
import ./submission { read_submission }
import ./xml { Xml }

// Version 1 has no rooms, version 2 has space for two, and version 3 repeats them.
fn house_in(version: Int, content: Str) -> House {
  forms = [
    form_with("v1", [offers("wall", "stone"), offers("phone", "yes")]),
    form_with("v2", [asks("area1"), asks("use1"), asks("area2")]),
    form_with("v3", [asks("room/area"), offers("room/use", "sleep")]),
  ]

  plan = make_plan(forms, rows_of("""
    v1,wall,,houses,wall
    v1,wall,stone,,,,stone
    v1,phone,,omit
    v2,area1,,rooms,area,first
    v2,use1,,rooms,use,first
    v2,area2,,rooms,area,second
    v3,room/area,,rooms,area
    v3,room/use,,rooms,use
    v3,room/use,sleep,,,,sleep
    """))

  layout = Layout(plan, forms[version - 1])
  layout.house_of(read_submission(Xml.parse("<data>{content}</data>"), layout.repeats))
}

fn House.room_lines(self) -> List<Text> {
  @rooms.map(room => {
    cells = room.cells.map(cell => "{cell.status.name}:{cell.value}")
    "{room.position} {cells.join(" ")}"
  })
}

test "a version without rooms isn't a house without rooms" {
  expect house_in(1, "").room_count_status == :unasked
  expect house_in(each(2, 3), "").room_count_status == :answered
}

test "a named room exists if any of its questions was answered" {
  expect house_in(2, "<area1/><use1>cook</use1><area2/>").room_lines()
    == ["first unanswered: answered:cook"]
  expect house_in(2, "<area1/><use1/><area2>7</area2>").room_lines()
    == ["second answered:7 unasked:"]
}

test "every row of the repeating group is a room, even a blank one" {
  expect house_in(3, "<room><area>9</area><use>sleep</use></room><room/>").room_lines()
    == ["room[1] answered:9 answered:sleep", "room[2] unanswered: unanswered:"]
}

test "a room knows which of its version's questions were about it" {
  expect house_in(2, "<area2>7</area2>").rooms[0].subject == :named_room("second")
  expect house_in(3, "<room/>").rooms[0].subject == :each_row("room")
}

test "an answer to a question that the version lacks is reported, and the cell stays unasked" {
  house = house_in(3, "<wall>stone</wall><meta><audit>a.csv</audit></meta>")
  expect house.cells == [Cell { status: :unasked }]
  expect house.warnings == ["wall has an answer, but isn't a question in this version"]
}

test "a choice that wasn't offered is reported, unless its question is omitted" {
  expect house_in(3, "<room><use>cook</use></room>").warnings
    == ["room/use in room[1] has a choice that this version doesn't offer: cook"]
  expect house_in(1, "<phone>9841</phone>").warnings.is_empty()
}

test "text directly in a repeating group's row is reported" {
  expect house_in(3, "<room>kitchen</room>").warnings
    == ["room in room[1] has an answer, but isn't a question in this version"]
}

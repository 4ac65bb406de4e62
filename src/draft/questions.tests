import ../form { Translation, Wording }
import ../helpers/fixtures { asks, form_with, rows_of, worded }

fn labeled(path: Str, label: Str) -> Question { Question { ..asks(path), wording: worded(label) } }

fn age_of(path: Str, person: Str) -> Question {
  translation = Translation { text: "Age of", inserts: [person] }
  Question { path, wording: Wording { translations: [translation] } }
}

// The versions are v1, v2 and so on.
fn drafted(versions: [List<Question>], saved: Str = "") -> List<Text> {
  var forms = List<Form>()
  for at, questions in versions { forms.push(form_with("v{at + 1}", questions)) }
  draft_questions(forms, rows_of(saved)).map(row => {
    room = if row.room == "" { "" } else { " in {row.room}" }
    review = if row.review == "" { "" } else { " ({row.review})" }
    "{row.version} {row.question} > {row.table_name}.{row.column}{room}{review}"
  })
}

test "a question that didn't change, or is plainly new, needs no review" {
  expect drafted([[asks("wall")], [asks("wall"), asks("roof")]])
    == ["v1 wall > houses.wall", "v2 wall > houses.wall", "v2 roof > houses.roof"]
}

test "a question that was moved, renamed or changed needs review" {
  (changed, line) = each(
    (asks("g/wall"), "v2 g/wall > houses.wall (moved from v1 wall)"),
    (labeled("walls", "wall"), "v2 walls > houses.wall (worded like v1 wall)"),
    (labeled("wall", "Outer wall"), "v2 wall > houses.wall (reworded from v1 wall)"),
    (labeled("g/Wall", "Outer wall"), "v2 g/Wall > houses.wall (named like v1 wall)"),
    (asks("muur"), "v2 muur > houses.muur (new, unless it replaces one of houses.wall)"),
    (
      Question { ..asks("wall"), kind: :number },
      "v2 wall > houses.wall (same as v1 wall, but that was text)",
    ),
    (
      Question { ..asks("g/wall"), hint: worded("Outside"), titles: [worded("Before")] },
      "v2 g/wall > houses.wall (moved from v1 wall, but its hint differs and its groups' titles differ)",
    ),
  )

  expect drafted([[asks("wall")], [changed]])[1] == line
}

test "a row that rests on a guess needs review" {
  expect drafted([[asks("wall")], [asks("g/wall")], [asks("g/wall")]])[2]
    == "v3 g/wall > houses.wall (same as v2 g/wall, so make any correction here too)"
}

test "renumbered questions are followed by their wording" {
  expect drafted([[labeled("q1", "Wall")], [labeled("q1", "Owner"), labeled("q2", "Wall")]])[1..]
    == ["v2 q1 > houses.q1_2", "v2 q2 > houses.q1 (worded like v1 q1)"]
}

test "a question is followed by its words, whatever answers they insert" {
  expect drafted([[age_of("q1", "/data/owner")], [age_of("q2", "/data/head")]])[1]
    == "v2 q2 > houses.q1 (worded like v1 q1, but it inserts other answers)"
}

test "numbered rooms join the repeating group that replaced them" {
  numbered: List<Question> = [asks("room1_area"), asks("area_room_2"), asks("room3/area")]
  expect drafted([numbered, [asks("room/room_area")]]) == [
    "v1 room1_area > rooms.area in room1 (taken to be about room1)",
    "v1 area_room_2 > rooms.area in room2 (named like v1 room1_area)",
    "v1 room3/area > rooms.area in room3 (named like v1 area_room_2)",
    "v2 room/room_area > rooms.area (named like v1 room3/area)",
  ]
}

test "an answer about the whole house isn't taken for a room's" {
  expect drafted([[asks("room1_area")], [asks("area")]])[1]
    == "v2 area > houses.area (new, unless it replaces one of rooms.area)"
  expect drafted([[asks("damage")], [asks("room/damage")]]) == [
    "v1 damage > houses.damage",
    "v2 room/damage > rooms.damage (each row of room is taken to be a room; new, unless it replaces one of houses.damage)",
  ]
}

test "repeating groups that aren't rooms are omitted" {
  age = Question { path: "member/age", repeat: "member" }
  photo = Question { path: "room/room_photo/file", repeat: "room/room_photo" }
  review = "(if its repeating group is rooms, set table and column)"
  expect drafted([[age, photo, asks("room/area")]])[..2]
    == ["v1 member/age > omit. {review}", "v1 room/room_photo/file > omit. {review}"]
}

test "what staff decided is carried into a new version" {
  questions: List<Question> = [asks("phone"), asks("kitchen")]
  expect drafted([questions, questions], "v1,phone,,omit\nv1,kitchen,,rooms,area,kitchen")
    == ["v2 phone > omit.", "v2 kitchen > rooms.area in kitchen"]
}

test "a table that staff misspelled is carried along, and left for a merge to refuse" {
  expect drafted([[asks("wall")], [asks("wall")], [asks("roof")]], "v1,wall,,house,wall")
    == ["v2 wall > house.wall", "v3 roof > houses.roof (new, unless it replaces one of house.wall)"]
}

test "a column's name is free and valid" {
  expect drafted([[asks("a/other"), asks("b/other"), asks("form_version"), asks("a__status")]]) == [
    "v1 a/other > houses.other",
    "v1 b/other > houses.b_other",
    "v1 form_version > houses.form_version_2",
    "v1 a__status > houses.a__status_2",
  ]
}

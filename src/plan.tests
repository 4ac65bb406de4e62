import ./helpers/fixtures { asks, form_with, mistakes_in, offers, rows_of }

fn mistakes_with(questions: [Question], lines: Str) -> List<Text> {
  mistakes_in([form_with("v1", questions)], rows_of(lines))
}

test "renamed and moved questions share a column" {
  forms = [
    form_with("v1", [offers("wall", "stone"), asks("kitchen_area"), asks("phone")]),
    form_with("v2", [offers("walls", "mud cement"), asks("room/area")]),
  ]

  plan = make_plan(forms, rows_of("""
    v1,wall,,houses,wall,,,,seen from outside
    v1,wall,stone,,,,mud|cement,,see the manual
    v1,kitchen_area,,rooms,area,kitchen
    v1,phone,,omit
    v2,walls,,houses,wall
    v2,walls,mud,,,,mud
    v2,walls,cement,,,,cement
    v2,room/area,,rooms,area
    """))

  expect plan.columns()
    == [Column { table: :houses, name: "wall" }, Column { table: :rooms, name: "area" }]
  expect plan.placements.map(each => each.subject)
    == [:house, :named_room("kitchen"), :house, :each_row("room")]
  expect plan.placements[0].meanings["stone"] == ["mud", "cement"]
  expect plan.notes[("v1", "wall")] == ["seen from outside", "stone: see the manual"]
}

test "every question and choice has exactly one row" {
  expect mistakes_with([offers("wall", "stone brick"), asks("roof")], """
    v1,wall,,houses,wall
    v1,wall,stone,,,,stone
    v1,wall,stone,,,,stone
    v1,wall,straw,,,,straw
    v1,door,,houses,door
    v9,wall,,houses,wall
    """)
    == [
      "row 4: it repeats row 3",
      "row 5: wall has no choice straw in v1",
      "row 6: v1 has no question door",
      "row 7: there's no form for version v9",
      "v1 wall has no row for brick, so run draft again",
      "v1 roof has no row, so run draft again",
    ]
}

test "a guess isn't used until someone has reviewed it" {
  wall = offers("wall", "stone")
  expect mistakes_with([wall], "v1,wall,,houses,wall\nv1,wall,stone,,,,a|b,split?")
    == ["row 3: check it, and then clear its review cell: split?"]
  expect mistakes_with([wall], "v1,wall,,omit,,,,rooms?")
    == ["row 2: check it, and then clear its review cell: rooms?"]
  expect mistakes_with([wall], "v1,wall,,omit\nv1,wall,stone,,,,a|b,split?").is_empty()
}

test "a question can only go where its answers belong" {
  (path, cells, reason) = each(
    ("a", "house,a", "its table has to be houses, rooms or omit"),
    ("a", "houses,a,kitchen", "it names a room, so its table has to be rooms"),
    ("a", "rooms,a", "it isn't repeated, so name its room in one word"),
    ("a", "rooms,a,room[1]", "it isn't repeated, so name its room in one word"),
    ("room/a", "houses,a", "a repeated question can't go in houses"),
    ("room/a", "rooms,a,kitchen", "it's repeated, so it can't name one room"),
    ("a", "houses,a,,b", "only a choice's row can have becomes"),
    ("a", "houses,", `"" can't be a column's name`),
    ("a", "houses,submission_id", `"submission_id" can't be a column's name`),
    ("a", "houses,b__status", `"b__status" can't be a column's name`),
  )

  expect mistakes_with([asks(path)], "v1,{path},,{cells}") == ["row 2: {reason}"]
}

test "two questions can't fill one cell, and rooms can't be inside rooms" {
  expect mistakes_with([asks("a"), asks("b")], "v1,a,,houses,x\nv1,b,,houses,x")
    == ["row 3: a already fills the column x"]
  expect mistakes_with([asks("a"), asks("b")], "v1,a,,rooms,x,1\nv1,b,,rooms,x,2").is_empty()

  width = Question { path: "room/crack/width", repeat: "room/crack" }
  expect mistakes_with([asks("room/a"), width], "v1,room/a,,rooms,a\nv1,room/crack/width,,rooms,w")
    == ["row 3: room/crack and room can't both be rooms, as one is inside the other"]
}

test "a choice becomes one or more different names" {
  wall = offers("wall", "stone")
  expect mistakes_with(
    [wall],
    "v1,wall,,houses,wall\nv1,wall,stone,,,,{each("", "a b", "a|", "a|a")}",
  ) == ["row 3: becomes needs a name, or different names with | between them"]
  expect mistakes_with([wall], "v1,wall,,houses,wall\nv1,wall,stone,,roof,,a")
    == ["row 3: a choice goes where its question does, so clear table, column and room"]
}

// Repeating groups that a draft takes for rooms, though they may list people.
import server/scenarios
import ./helpers/commands { added, in_empty_folder, reviews, run_draft, write_mapping }
import ./helpers/fixtures { rows_of }
import ./helpers/xml_files { write_form }

// Each group has its name, and the names of its questions with spaces between them.
fn write_groups(version: Int, groups: [(Str, Str)]) {
  var nodes = "", body = ""
  for (group, names) in groups {
    nodes.add("<{group}>{names.words().map(name => "<{name}/>").join("")}</{group}>")
    inputs = names.words().map(name => "<input ref='{name}'><label>{name}</label></input>")
    body.add("<repeat nodeset='/data/{group}'>{inputs.join("")}</repeat>")
  }

  write_form(version, nodes, body)
}

test "each question of a group that's taken for rooms is flagged" with scenarios {
  in_empty_folder(() => {
    write_groups(1, [("room", "area"), ("room_users", "name age")])
    expect run_draft() == added(3, to_review: 3)
    expect reviews() == [
      "house:1 room/area > area: each row of room is taken to be a room",
      "house:1 room_users/name > name: each row of room_users is taken to be a room",
      "house:1 room_users/age > age: each row of room_users is taken to be a room",
    ]
  })
}

test "a new question is flagged in a group whose name once stood for rooms" with scenarios {
  in_empty_folder(() => {
    for version in [1, 2] { write_groups(version, [("details", "area")]) }
    write_groups(3, [("rooms", "area"), ("details", "name")])
    write_mapping(rows_of("house:1,details/area,,rooms,area"))
    expect run_draft() == added(3, to_review: 2)
    expect reviews() == [
      "house:3 rooms/area > area: moved from house:2 details/area",
      "house:3 details/name > name: each row of details is taken to be a room",
    ]
  })
}

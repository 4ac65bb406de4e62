import ./form { Kind, Question }
import ./helpers/fixtures { asks, offers }

fn placed(question: Question) -> Placement {
  var meanings = Map<Text, Meaning>()
  meanings["stone"] = ["stone_mud", "stone_cement"]
  meanings["fired brick"] = ["brick"]
  meanings["cgi"] = ["metal"]
  meanings["tin"] = ["metal"]
  Placement { version: "v1", question, subject: :house, column: "wall", meanings }
}

test "unasked, unanswered and not shown are kept apart" {
  always_shown = placed(asks("owner"))
  conditional = placed(Question { ..asks("owner"), conditions: ["../x = 1"] })
  expect cell_for(none, each(none, "", "Sita")) == Cell { status: :unasked }
  expect cell_for(always_shown, each(none, "")) == Cell { status: :unanswered }
  expect cell_for(conditional, "") == Cell { status: :unanswered }
  expect cell_for(conditional, none) == Cell { status: :not_shown }
  expect cell_for(conditional, "stone") == Cell { status: :answered, value: "stone" }
}

test "one choice is renamed, split or invalid" {
  wall = placed(offers("wall", ""))
  expect cell_for(wall, "fired brick") == Cell { status: :answered, value: "brick" }
  expect cell_for(wall, "stone") == Cell { status: :split, value: "stone_mud|stone_cement" }

  // This version didn't offer it, even though a later one does.
  expect cell_for(wall, "stone_mud") == Cell { status: :invalid }
}

test "several choices are mapped one by one" {
  wall = placed(Question { ..asks("wall"), kind: each(Kind.many_choices, Kind.ranking) })
  expect cell_for(wall, "cgi  tin") == Cell { status: :answered, value: "metal" }
  expect cell_for(wall, "stone tin")
    == Cell { status: :split, value: "stone_mud|stone_cement metal" }
  expect cell_for(wall, "tin straw") == Cell { status: :invalid }
}

test "a choice from an outside list is kept unless it's mapped" {
  ward = placed(Question { ..offers("ward", ""), has_outside_choices: true })
  expect cell_for(ward, "7") == Cell { status: :answered, value: "7" }
  expect cell_for(ward, "stone").status == :split
}

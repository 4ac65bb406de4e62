import ./form { Question }
import ./helpers/fixtures { asks, one_question, worded }
import ./placement { Subject }
import ./plan { make_plan }

// A later version, which isn't compared, offers any `successors` that these don't.
fn compare_choices(versions: [Str], successors: Str = "") -> Comparison {
  (forms, rows) = one_question(versions + [successors])
  compare(make_plan(forms, rows).placements[..versions.size])
}

fn placed(version: Str, question: Question = asks("a"), subject: Subject = :house) -> Placement {
  Placement { version, question, subject, column: "a" }
}

test "choices that only have new codes are comparable" {
  expect compare_choices(["mud=Mud brick=Brick", "1=Brick>brick 2=Mud>mud"]) == Comparison {
    verdict: :comparable,
    differences: [],
    alike_versions: [["v1", "v2"]],
    choice_groups: [],
  }

  expect compare_choices(["stone>a|b"], "a b").verdict == :one_version
  expect compare_choices(["stone>a|b", "stone>b|a"], "a b").verdict == :comparable
}

test "split choices are compared in groups" {
  expect compare_choices(["x>a|b y>c|d z>e|f", "a w>b|c d e f", "a b c d e f", "a b c d e f"])
    == Comparison {
      verdict: :by_groups,
      differences: [:split],
      alike_versions: [["v3", "v4"]],
      choice_groups: [["e", "f"], ["a", "b", "c", "d"]],
    }
}

test "a split choice isn't comparable with a list that also offers its successors" {
  coarse = "stone>rubble|ashlar"
  fine = each("stone>rubble|ashlar rubble", "stone>rubble|ashlar rubble ashlar")
  comparison = compare_choices(each([coarse, fine], [fine, coarse]), "ashlar")
  expect comparison.verdict == :by_groups and comparison.choice_groups == [["ashlar", "rubble"]]
  expect compare_choices([fine, fine], "ashlar").verdict == :comparable
}

test "choices that were added, reworded or merged call for care" {
  expect compare_choices(["a", "a b"]).differences == [:choices]
  expect compare_choices(["a=Mud", "a=Earth"]).differences == [:choice_wording]
  expect compare_choices(["cgi>metal tin>metal", "metal"]).differences == [:choice_wording]
}

test "a shared code is reworded if any of its labels is" {
  expect compare_choices(["1=Barpak;Jiri", "1=Jiri;Barpak"]).verdict == :comparable
  expect compare_choices(["1=Barpak;Jiri", "1=Barpak;Jiri;Gati"]).differences == [:choice_wording]
  expect compare_choices(["1=Barpak>1_barpak", "1=Barpak;Jiri"]).differences
    == [:choices, :choice_wording]
}

test "a change of kind, words, condition, formula or list is named, in either order" {
  original = asks("a")
  (changed, difference, verdict) = each(
    (Question { ..original, kind: :number }, Difference.kind, Verdict.not_comparable),
    (Question { ..original, wording: worded("b") }, Difference.wording, Verdict.with_care),
    (Question { ..original, conditions: ["x"] }, Difference.conditions, Verdict.with_care),
    (Question { ..original, formula: "x" }, Difference.formula, Verdict.with_care),
    (
      Question { ..original, has_outside_choices: true },
      Difference.outside_choices,
      Verdict.with_care,
    ),
  )

  placements: List<Placement> = [placed("v1"), placed("v2", changed)]
  expect compare(each(placements, placements.reversed()))
    == Comparison { verdict, differences: [difference], alike_versions: [], choice_groups: [] }
}

test "each room's title is compared with that room's in the other version" {
  rooms = [("v1", "1"), ("v1", "2"), ("v2", "1"), ("v2", "2")].map(((version, room)) => {
    placed(version, Question { ..asks("a"), titles: [worded("Room {room}")] }, :named_room(room))
  })

  expect compare(rooms[..2]).verdict == :one_version
  expect compare(rooms).verdict == :comparable
  expect compare(rooms[..3] + [placed("v2", subject: :named_room("2"))]).differences == [:titles]
  expect compare(rooms[..2] + [placed("v2", subject: :each_row("room"))]).differences
    == [:titles, :room_limit]
}

test "space for fewer rooms calls for care" {
  first = placed("v1", subject: :named_room("1"))
  again = placed("v2", subject: :named_room("1"))
  more = placed("v2", subject: each(Subject.named_room("2"), Subject.each_row("room")))
  expect compare([first, again]).verdict == :comparable
  expect compare([first, again, more]).differences == [:room_limit]
  expect compare([first, more]).differences == [:room_limit]
}

test "a version that asks in fewer repeating groups calls for care" {
  both = ["downstairs", "upstairs"].map(repeat => placed("v1", subject: :each_row(repeat)))
  expect compare(both + [placed("v2", subject: :each_row("downstairs"))]).differences
    == [:room_limit]
}

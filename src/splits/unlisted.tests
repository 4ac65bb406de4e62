// A choice that was split, and one of whose successors was split again.
import server/scenarios { CommandResult }
import ../comparison { compare }
import ../helpers/commands {
  codebook_on, in_empty_folder, last_answers, refusal, run_merge, write_mapping,
}
import ../helpers/fixtures { mistakes_in, one_question, rows_of }
import ../helpers/xml_files { write_house, write_one_question }
import ../plan { make_plan }

fn merge_with_masonry_as(becomes: Str) -> CommandResult {
  versions = [
    (1, "masonry", "masonry=Masonry timber=Timber"),
    (2, "stone", "stone=Stone brick=Brick timber=Timber"),
    (3, "rubble", "rubble=Rubble ashlar=Ashlar brick=Brick timber=Timber"),
  ]

  for (version, answer, choices) in versions {
    write_one_question(version, "wall", choices)
    write_house("{version}", version, "<wall>{answer}</wall>")
  }

  write_mapping(rows_of("""
    house:1,wall,,houses,wall
    house:1,wall,masonry,,,,{becomes}
    house:1,wall,timber,,,,timber
    house:2,wall,,houses,wall
    house:2,wall,stone,,,,rubble|ashlar
    house:2,wall,brick,,,,brick
    house:2,wall,timber,,,,timber
    house:3,wall,,houses,wall
    house:3,wall,rubble,,,,rubble
    house:3,wall,ashlar,,,,ashlar
    house:3,wall,brick,,,,brick
    house:3,wall,timber,,,,timber
    """))

  run_merge()
}

test "a choice can't stop at a successor that was split again" with scenarios {
  in_empty_folder(() => {
    expect merge_with_masonry_as("stone|brick") == refusal(
      "mapping.csv: row 3: masonry becomes stone, which another version splits, so add rubble|ashlar to becomes, or write \"not split\" under review"
    )
  })
}

test "a choice that lists its last successors is grouped with them all" with scenarios {
  in_empty_folder(() => {
    expect merge_with_masonry_as("rubble|ashlar|brick")
      == CommandResult { stdout: "Wrote 3 houses and 0 rooms to out, and left out 0 files.\n" }
    expect last_answers() == ["rubble|ashlar|brick,split", "rubble|ashlar,split", "rubble,answered"]
    expect codebook_on("houses.wall").filter(line => line.starts_with("- Count"))
      == ["- Count these together: ashlar, brick, rubble."]
  })
}

// Returns what each refusal says before its advice on review.
fn refusals(versions: [Str], first_review: Str = "") -> List<Text> {
  var (forms, rows) = one_question(versions)
  rows[1].review = first_review
  mistakes_in(forms, rows).map(message => Text(message.cut_text(" to becomes").0))
}

fn stops_at(name: Str, missing: Str) -> Text {
  "row 3: masonry becomes {name}, which another version splits, so add {missing}"
}

test "a split successor is known by its code, or by the draft's name for it" {
  (name, choice) = each(("1", "1=Stone"), ("1_stone", "1=Stone"), ("masonry_2", "masonry=Stone"))
  expect refusals(["masonry>{name}|brick", "{choice}>rubble|ashlar brick", "rubble ashlar brick"])
    == [stops_at(name, "rubble|ashlar")]
}

test "a number that was reused for a split choice doesn't name it" {
  expect refusals(["1=Mud>1_mud", "1=Stone>rubble|ashlar", "rubble ashlar"]).is_empty()
}

test "a choice only has to list the successors that its version lacks, and other offers none" {
  (first, missing) = each(
    ("masonry>stone|brick rubble", "ashlar"),
    ("masonry>stone|brick|ashlar", "rubble"),
    ("masonry>stone|brick other>other|rubble|ashlar", "rubble|ashlar"),
  )

  later = "stone>rubble|ashlar brick"
  expect refusals([first, later, later, "rubble ashlar brick"]) == [stops_at("stone", missing)]
  expect refusals(["masonry>stone|brick rubble ashlar", later]).is_empty()
}

test "staff can confirm that a choice doesn't include its successor's successors" {
  versions = ["masonry>stone|brick", "stone>rubble|ashlar brick", "rubble ashlar brick"]
  expect refusals(versions, "not split").is_empty()
}

// Each of four versions divides the walls further. These are the names that each has for a wall.
table Wall | first: Str | second: Str | third: Str | fourth: Str {
  dry      | "masonry"  | "stone"     | "rubble"   | "dry"
  bonded   | "masonry"  | "stone"     | "rubble"   | "bonded"
  ashlar   | "masonry"  | "stone"     | "ashlar"   | "ashlar"
  fired    | "masonry"  | "brick"     | "brick"    | "fired"
  adobe    | "masonry"  | "brick"     | "brick"    | "adobe"
  plank    | "timber"   | "timber"    | "plank"    | "plank"
  bamboo   | "timber"   | "timber"    | "bamboo"   | "bamboo"
}

fn Wall.label_in(self, version: Int) -> Text { [@first, @second, @third, @fourth][version] }

// Whether the codes are words or numbers, and how staff write a successor that was split again.
type Style = words | drafted_names | bare_numbers

fn code_of(label: Str, style: Style) -> Text {
  if style == :words { label } else { "{label.bytes.sum(byte => Int(byte))}" }
}

fn name_of(label: Str, style: Style) -> Text {
  is_last = Wall.all.any(wall => wall.fourth == label)
  code = code_of(label, style)
  if style == :words or (style == :bare_numbers and not is_last) { code } else { "{code}_{label}" }
}

// `neglected` has the rows that staff last corrected for the next version, and not the last one.
test "a merge only runs if the codebook keeps each wall's answers together" (
  neglected: List<(Wall, Bool)>,
  style: Style,
) {
  var versions = List<Text>(), is_up_to_date = true
  for version in 0..4 {
    var choices = List<Text>()
    for label, walls in Wall.all.group_by(wall => wall.label_in(version)) {
      is_neglected = neglected.any(((wall, is_first)) => {
        walls.has(wall) and version == if is_first { 0 } else { 1 }
      })

      successors = walls.map(wall => wall.label_in(if is_neglected { version + 1 } else { 3 }))
      if successors != walls.map(wall => wall.label_in(3)) { is_up_to_date = false }
      becomes = Set.of(successors).map(successor => name_of(successor, style)).join("|")
      choices.push("{code_of(label, style)}={label}>{becomes}")
    }

    versions.push(choices.join(" "))
  }

  (forms, rows) = one_question(versions.map(choices => choices[..]))
  plan = make_plan(forms, rows) catch _ {
    expect not is_up_to_date
    return
  }

  groups = compare(plan.placements).choice_groups
  for wall in Wall.all {
    var names = List<Text>()
    for version, placement in plan.placements {
      names.extend(placement.meanings[code_of(wall.label_in(version), style)])
    }

    expect groups.any(group => names.all(name => group.has(name)))
  }
}

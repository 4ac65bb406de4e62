// Runs the real tally command on small surveys.
import server/scenarios { CommandResult, remove_file, write_file }
import ./helpers/commands { in_empty_folder, refusal, run_merge, run_tally, text_of, write_mapping }
import ./helpers/fixtures { as_offered, mapped, rows_of }
import ./helpers/xml_files { items, select, write_form, write_house, write_one_question }

const headings = "choice,yes,maybe,no,not_offered,unanswered,not_shown,unasked,invalid,low,high"

fn write_houses(version: Int, path: Str, answers: [Str]) {
  for at, answer in answers {
    write_house("{version}-{at}", version, "<{path}>{answer}</{path}>")
  }
}

fn rooms(answers: [Str]) -> Text {
  answers.map(answer => "<room><damage>{answer}</damage></room>").join("")
}

fn repeated(control: Str) -> Text { "<repeat nodeset='/data/room'>{control}</repeat>" }

fn write_walls() {
  write_one_question(1, "wall", "stone brick")
  write_one_question(2, "wall", "stone_mud stone_cement brick concrete")
  write_mapping(
    rows_of(
      mapped("house:1", "wall", "houses,wall", "stone>stone_mud|stone_cement brick")
        + mapped("house:2", "wall", "houses,wall", "stone_mud stone_cement brick concrete")
    )
  )
  write_houses(1, "wall", ["stone", "stone", "brick", ""])
  write_houses(2, "wall", ["stone_mud", "concrete", "brick"])
}

test "a split answer is a maybe, and a choice that wasn't offered isn't a no" with scenarios {
  in_empty_folder(() => {
    write_walls()
    result = run_tally("--column houses.wall")
    expect result.exit_code == 0
    expect result.stdout == """
      {headings}
      brick,2,0,4,0,1,0,0,0,33.3,33.3
      concrete,1,0,2,3,1,0,0,0,33.3,33.3
      stone_cement,0,2,4,0,1,0,0,0,0.0,33.3
      stone_mud,1,2,3,0,1,0,0,0,16.7,50.0
      stone_cement|stone_mud,3,0,3,0,1,0,0,0,50.0,50.0

      """
  })
}

test "a house with several choices is counted once on each line" with scenarios {
  in_empty_folder(() => {
    condition = "<bind nodeset='/data/risks' relevant=\"/data/slope = 'yes'\"/>"
    later = "slide_rock slide_mud flood fire"
    write_form(1, "<risks/>", select("select", "risks", "slide flood"), condition)
    write_form(2, "<risks/>", select("select", "risks", later), condition)
    write_form(3, "", "")
    write_mapping(
      rows_of(
        mapped("house:1", "risks", "houses,risks", "slide>slide_rock|slide_mud flood")
          + mapped("house:2", "risks", "houses,risks", later)
      )
    )
    write_houses(1, "risks", ["slide flood"])
    write_houses(2, "risks", ["slide_rock slide_mud", "flood slide_rock", "flood"])
    write_house("flat", 1, "")
    write_house("late", 3, "")

    result = run_tally("--column houses.risks")
    expect result.exit_code == 0
      and result.stdout.lines() == [
        headings,
        "fire,0,0,3,1,0,1,1,0,0.0,0.0",
        "flood,3,0,1,0,0,1,1,0,75.0,75.0",
        "slide_mud,1,1,2,0,0,1,1,0,25.0,50.0",
        "slide_rock,2,1,1,0,0,1,1,0,50.0,75.0",
        "slide_mud|slide_rock,3,0,1,0,0,1,1,0,75.0,75.0",
      ]
  })
}

test "a merge's problems are counted, and its left-out houses aren't" with scenarios {
  in_empty_folder(() => {
    write_form(1, rooms([""]), repeated(select("select1", "room/damage", "minor major")))
    write_mapping(rows_of(mapped("house:1", "room/damage", "rooms,damage", "minor major")))
    write_house("a", 1, rooms(["major", "severe"]) + rooms(["minor"]).repeat(15))
    for damage in ["minor", "major"] {
      meta = "<meta><instanceID>uuid:b</instanceID></meta>"
      write_file("sent/{damage}.xml", "<data id='house' version='1'>{rooms([damage])}{meta}</data>")
    }

    expect run_tally("--column rooms.damage") == CommandResult {
      exit_code: 1,
      stdout: "{headings}\nmajor,1,0,15,0,0,0,0,1,6.3,6.3\nminor,15,0,1,0,0,0,0,1,93.8,93.8\n",
      stderr: "consolidate: 3 problems need attention, which a merge lists in problems.csv\n",
    }

    write_house("a", 1, "")
    expect run_tally("--column rooms.damage").stdout.lines()
      == [headings, "major,0,0,0,0,0,0,0,0,,", "minor,0,0,0,0,0,0,0,0,,"]
  })
}

test "a room is only offered the choices of its own question" with scenarios {
  in_empty_folder(() => {
    write_form(
      1,
      "<kitchen/><store/>{rooms([""])}",
      select("select1", "kitchen", "minor burnt")
        + select("select1", "store", "minor")
        + repeated(select("select1", "room/damage", "minor major")),
    )
    write_mapping(
      rows_of(
        mapped("house:1", "kitchen", "rooms,damage,kitchen", "minor burnt")
          + mapped("house:1", "store", "rooms,damage,store", "minor")
          + mapped("house:1", "room/damage", "rooms,damage", "minor major")
      )
    )
    write_house("a", 1, "<kitchen>minor</kitchen><store>minor</store>{rooms(["minor", "major"])}")
    expect run_tally("--column rooms.damage").stdout.lines()[1..] == [
      "burnt,0,0,1,3,0,0,0,0,0.0,0.0",
      "major,1,0,1,2,0,0,0,0,50.0,50.0",
      "minor,3,0,1,0,0,0,0,0,75.0,75.0",
    ]
  })
}

fn attached(control: Str) -> Text {
  "<{control} ref='/data/vdc' appearance=\"search('villages')\">{items("99")}</{control}>"
}

test "an attached file offers every name, and its codes are taken whole" with scenarios {
  in_empty_folder(() => {
    write_form(1, "<vdc/>", attached("select1"))
    write_form(2, "<vdc/>", select("select1", "vdc", "jiri"))
    write_mapping(
      rows_of(
        mapped("house:1", "vdc", "houses,vdc", "99>unlisted")
          + mapped("house:2", "vdc", "houses,vdc", "jiri")
      )
    )
    write_houses(1, "vdc", ["ward 10", "ward 2", "jiri|barpak", "=1+1"])
    write_houses(2, "vdc", ["jiri"])
    expect run_tally("--column houses.vdc").stdout.lines()[1..].map(line => line.replace(`"`, ""))
      == [
        "'=1+1,1,0,3,1,0,0,0,0,25.0,25.0",
        "jiri,1,0,4,0,0,0,0,0,20.0,20.0",
        "jiri|barpak,1,0,3,1,0,0,0,0,25.0,25.0",
        "unlisted,0,0,4,1,0,0,0,0,0.0,0.0",
        "ward 2,1,0,3,1,0,0,0,0,25.0,25.0",
        "ward 10,1,0,3,1,0,0,0,0,25.0,25.0",
      ]
  })
}

test "a code with a bar isn't taken for a split, even beside one" with scenarios {
  in_empty_folder(() => {
    write_form(1, "<vdc/>", attached("select"))
    write_mapping(rows_of(mapped("house:1", "vdc", "houses,vdc", "99>a|b")))
    write_houses(1, "vdc", ["99 a|c"])
    expect run_tally("--column houses.vdc").stdout.lines()[1..] == [
      "a,0,1,0,0,0,0,0,0,0.0,100.0",
      "a|c,1,0,0,0,0,0,0,0,100.0,100.0",
      "b,0,1,0,0,0,0,0,0,0.0,100.0",
    ]
  })
}

test "names come before sets, and both have 2 before 10" with scenarios {
  in_empty_folder(() => {
    write_one_question(1, "wall", "x y")
    write_one_question(2, "wall", "w11 w10 w9 w20")
    write_mapping(
      rows_of(
        mapped("house:1", "wall", "houses,wall", "x>w11|w10 y>w20|w9")
          + mapped("house:2", "wall", "houses,wall", "w11 w10 w9 w20")
      )
    )
    write_houses(1, "wall", ["x"])
    expect run_tally("--column houses.wall").stdout.lines()[1..].map(line => line.cut(',').0)
      == ["w9", "w10", "w11", "w20", "w9|w20", "w10|w11"]
  })
}

test "a tally refuses what a merge refuses, in the same words" with scenarios {
  in_empty_folder(() => {
    write_walls()
    match each(0..3) {
      0 => write_file("forms/3.xml", "<data/>")
      1 => write_mapping(rows_of(mapped("house:1", "wall", "houses,wall")))
      else => for at in 0..4 {
        for version in 1..=2 { remove_file("sent/{version}-{at}.xml") }
      }
    }

    refused = run_merge()
    expect refused.exit_code == 2 and run_tally("--column houses.wall") == refused
  })
}

test "an unknown column is refused" with scenarios {
  name = each("wall", "rooms.wall", "houses.wall__status", "houses.rooms_listed", "form_version")
  in_empty_folder(() => {
    write_walls()
    expect run_tally("--column {name}")
      == refusal("there's no column {name}, so name one as the codebook does, as in houses.wall")
  })
}

test "a column is only tallied if all of its questions take choices" with scenarios {
  (control, choices, kind) = each(("input", "", "text"), ("rank", "cgi", "a ranking"))
  in_empty_folder(() => {
    write_form(1, "<roof/>", select("select1", "roof", "cgi"))
    write_form(2, "<roof/>", select(control, "roof", choices))
    write_mapping(
      rows_of(
        mapped("house:1", "roof", "houses,roof", "cgi")
          + mapped("house:2", "roof", "houses,roof", choices)
      )
    )
    write_houses(1, "roof", ["cgi"])
    expect run_tally("--column houses.roof")
      == refusal("houses.roof can't be tallied, since house:2 roof takes {kind}")
  })
}

fn write_damaged_rooms() {
  later_walls = "stone_mud stone_cement brick"
  damage = repeated(select("select1", "room/damage", "minor major"))
  write_form(
    1,
    "<wall/><room1/><room2/>",
    select("select1", "wall", "stone brick")
      + select("select1", "room1", "minor major")
      + select("select1", "room2", "minor major"),
  )
  write_form(2, "<wall/>{rooms([""])}", select("select1", "wall", later_walls) + damage)
  write_form(3, rooms([""]), damage)
  write_mapping(
    rows_of(
      mapped("house:1", "wall", "houses,wall", "stone>stone_mud|stone_cement brick")
        + mapped("house:1", "room1", "rooms,damage,room1", "minor major")
        + mapped("house:1", "room2", "rooms,damage,room2", "minor major")
        + mapped("house:2", "wall", "houses,wall", later_walls)
        + mapped("house:2", "room/damage", "rooms,damage", "minor major")
        + mapped("house:3", "room/damage", "rooms,damage", "minor major")
    )
  )
  write_house("a", 1, "<wall>stone</wall><room1>major</room1><room2>minor</room2>")
  write_house("b", 1, "<wall/><room1>major</room1><room2/>")
  write_house("c", 2, "<wall>stone_mud</wall>{rooms(["major", "major", "minor", ""])}")
  write_house("d", 2, "<wall>brick</wall>")
  write_house("e", 3, rooms([""]))
}

test "rooms are broken down by their house's column, where a split is its own value"
    with scenarios {
  in_empty_folder(() => {
    write_damaged_rooms()
    result = run_tally("--column rooms.damage --by houses.wall")
    expect result.exit_code == 0
      and result.stdout.lines() == [
        "houses.wall,houses.wall__status,{headings}",
        "stone_cement|stone_mud,split,major,1,0,1,0,0,0,0,0,50.0,50.0",
        "stone_cement|stone_mud,split,minor,1,0,1,0,0,0,0,0,50.0,50.0",
        "stone_mud,answered,major,2,0,1,0,1,0,0,0,66.7,66.7",
        "stone_mud,answered,minor,1,0,2,0,1,0,0,0,33.3,33.3",
        ",unanswered,major,1,0,0,0,0,0,0,0,100.0,100.0",
        ",unanswered,minor,0,0,1,0,0,0,0,0,0.0,0.0",
        ",unasked,major,0,0,0,0,1,0,0,0,,",
        ",unasked,minor,0,0,0,0,1,0,0,0,,",
      ]
  })
}

test "breakdowns are ordered in turn, and a copy or an edit is counted once" with scenarios {
  in_empty_folder(() => {
    inputs = "<input ref='/data/district'/><input ref='/data/ward'/>"
    write_form(1, "<district/><ward/><grant/>", inputs + select("select1", "grant", "yes no"))
    write_mapping(
      rows_of(
        mapped("house:1", "district", "houses,district")
          + mapped("house:1", "ward", "houses,ward")
          + mapped("house:1", "grant", "houses,grant", "yes no")
      )
    )
    for (name, district, ward, grant) in [
      ("a", "Gorkha", 10, "yes"),
      ("c", "Gorkha", 2, "no"),
      ("d", "Gorkha", 2, "yes"),
      ("e", "Gorkha", 2, "no"),
      ("f", "Dolakha, north", 2, "no"),
    ] {
      write_house(
        name,
        1,
        "<district>{district}</district><ward>{ward}</ward><grant>{grant}</grant>",
      )
    }

    write_file("sent/b.xml", text_of("sent/a.xml"))
    edited = text_of("sent/d.xml").replace("</meta>", "<deprecatedID>uuid:c</deprecatedID></meta>")
    write_file("sent/d.xml", edited)
    expect run_tally("--column houses.grant --by houses.district --by houses.ward")
      == CommandResult {
        stdout: """
          houses.district,houses.district__status,houses.ward,houses.ward__status,{headings}
          "Dolakha, north",answered,2,answered,no,1,0,0,0,0,0,0,0,100.0,100.0
          "Dolakha, north",answered,2,answered,yes,0,0,1,0,0,0,0,0,0.0,0.0
          Gorkha,answered,2,answered,no,1,0,1,0,0,0,0,0,50.0,50.0
          Gorkha,answered,2,answered,yes,1,0,1,0,0,0,0,0,50.0,50.0
          Gorkha,answered,10,answered,no,0,0,1,0,0,0,0,0,0.0,0.0
          Gorkha,answered,10,answered,yes,1,0,0,0,0,0,0,0,100.0,100.0

          """,
      }
  })
}

test "a breakdown with nothing to count only has its headings" with scenarios {
  in_empty_folder(() => {
    write_damaged_rooms()
    for name in ["a", "b", "c", "e"] { remove_file("sent/{name}.xml") }
    expect run_tally("--column rooms.damage --by form_version").stdout
      == "form_version,{headings}\n"
  })
}

test "a column that's named twice, or that can't break a tally down, is refused" with scenarios {
  (options, message) = each(
    ("--by houses.wall", "houses.wall is named twice"),
    ("--column houses.wall", "--column was given twice (see --help)"),
    ("--by form_version --by form_version", "form_version is named twice"),
    ("--column rooms.damage", "--column was given twice (see --help)"),
    ("--by rooms.damage", "rooms.damage is about rooms, so it can't break down a tally of houses"),
    ("--by ward", "there's no column ward, so name one as the codebook does, as in houses.wall"),
  )
  in_empty_folder(() => {
    write_damaged_rooms()
    expect run_tally("--column houses.wall {options}") == refusal(message)
  })
}

test "a breakdown is refused if any of its questions takes more than one choice" with scenarios {
  (control, kind) = each(("select", "several choices"), ("rank", "a ranking"))
  in_empty_folder(() => {
    write_form(
      1,
      "<wall/><roof/>",
      select("select1", "wall", "mud") + select("select1", "roof", "cgi"),
    )
    write_form(2, "<roof/>", select(control, "roof", "cgi"))
    write_mapping(
      rows_of(
        mapped("house:1", "wall", "houses,wall", "mud")
          + mapped("house:1", "roof", "houses,roof", "cgi")
          + mapped("house:2", "roof", "houses,roof", "cgi")
      )
    )
    write_houses(1, "wall", ["mud"])
    expect run_tally("--column houses.wall --by form_version --by houses.roof")
      == refusal("houses.roof can't break down a tally, since house:2 roof takes {kind}")
  })
}

test "a column that can't be compared as it is gets the codebook's verdict and reasons"
    with scenarios {
  grouping = "consolidate: houses.wall: Compare only after grouping choices. "
    + "A choice in one version is several in another."
  in_empty_folder(() => {
    write_walls()
    expect run_tally("--column houses.wall").stderr
      == "{grouping} Some choices weren't offered "
        + "in every version, so not picking one says nothing there.\n"
  })
}

test "a breakdown's verdict is given, and leaves the exit code 0" with scenarios {
  in_empty_folder(() => {
    write_damaged_rooms()
    result = run_tally("--column rooms.damage --by form_version --by houses.wall")
    expect result.exit_code == 0
      and result.stderr.lines() == [
        "consolidate: rooms.damage: Compare with care. Some versions had space for only certain rooms, so they may have missed others.",
        "consolidate: houses.wall: Compare only after grouping choices. A choice in one version is several in another.",
      ]
  })
}

const roof_verdict = "houses.roof: Not comparable. The kind of answer differs."
const advice = "Add --by form_version to count each version by itself."

test "a column that's not comparable is only tallied by version" with scenarios {
  in_empty_folder(() => {
    write_form(1, "<roof/>", select("select1", "roof", "cgi thatch"))
    write_form(2, "<roof/>", select("select", "roof", "cgi thatch"))
    write_mapping(
      rows_of(
        mapped("house:1", "roof", "houses,roof", "cgi thatch")
          + mapped("house:2", "roof", "houses,roof", "cgi thatch")
      )
    )
    write_houses(1, "roof", ["cgi", "thatch"])
    write_houses(2, "roof", ["thatch cgi"])
    expect run_tally("--column houses.roof") == refusal("{roof_verdict} {advice}")
    expect run_tally("--column houses.roof --by form_version") == CommandResult {
      stdout: """
        form_version,{headings}
        house:1,cgi,1,0,1,0,0,0,0,0,50.0,50.0
        house:1,thatch,1,0,1,0,0,0,0,0,50.0,50.0
        house:2,cgi,1,0,0,0,0,0,0,0,100.0,100.0
        house:2,thatch,1,0,0,0,0,0,0,0,100.0,100.0

        """,
      stderr: "consolidate: {roof_verdict}\n",
    }
  })
}

test "a column that's not comparable only breaks a tally down beside the version" with scenarios {
  in_empty_folder(() => {
    wall = select("select1", "wall", "mud")
    write_form(9, "<wall/><roof/>", wall + "<input ref='/data/roof'/>")
    write_form(
      10,
      "<wall/><roof/>",
      wall + "<range ref='/data/roof'/>",
      "<bind nodeset='/data/roof' type='int'/>",
    )
    write_mapping(
      rows_of(
        [9, 10]
          .map(version => {
            mapped("house:{version}", "wall", "houses,wall", "mud")
              + mapped("house:{version}", "roof", "houses,roof")
          })
          .join("")
      )
    )
    for version in [9, 10] {
      write_house("{version}", version, "<wall>mud</wall><roof>2</roof>")
    }

    expect run_tally("--column houses.wall --by houses.roof") == refusal("{roof_verdict} {advice}")
    result = run_tally("--column houses.wall --by houses.roof --by form_version")
    expect result.exit_code == 0 and result.stderr == "consolidate: {roof_verdict}\n"
    expect result.stdout.lines() == [
      "houses.roof,houses.roof__status,form_version,{headings}",
      "2,answered,house:9,mud,1,0,0,0,0,0,0,0,100.0,100.0",
      "2,answered,house:10,mud,1,0,0,0,0,0,0,0,100.0,100.0",
    ]
  })
}

const hazards = "landslide flood"

// Returns the mapping's rows. `choices` is as for `mapped`.
fn write_hazards_form(version: Int, control: Str, choices: Str) -> Text {
  write_form(version, "<hazards/>", select(control, "hazards", as_offered(choices)))
  mapped("house:{version}", "hazards", "houses,hazards", choices)
}

test "nothing ticked is only in a share's total with --blank-is-none" with scenarios {
  in_empty_folder(() => {
    write_mapping(rows_of(write_hazards_form(1, "select", hazards)))
    write_houses(1, "hazards", ["landslide", "landslide flood", "", "", " "])
    expect run_tally("--column houses.hazards --blank-is-none") == CommandResult {
      stdout: "{headings}\nflood,1,0,4,0,0,0,0,0,20.0,20.0\nlandslide,2,0,3,0,0,0,0,0,40.0,40.0\n",
    }

    expect run_tally("--column houses.hazards") == CommandResult {
      stdout: "{headings}\nflood,1,0,1,0,3,0,0,0,50.0,50.0\nlandslide,2,0,0,0,3,0,0,0,100.0,100.0\n",
    }
  })
}

test "a blank is only a no for what it was offered, and an invalid answer isn't blank"
    with scenarios {
  in_empty_folder(() => {
    first = write_hazards_form(1, "select", "landslide flood>flash_flood|river_flood")
    second = write_hazards_form(2, "select", "landslide flash_flood river_flood rockfall")
    write_mapping(rows_of(first + second))
    write_houses(1, "hazards", ["flood", "", "fire", "landslide"])
    write_houses(2, "hazards", ["river_flood rockfall", "", ""])

    usual = run_tally("--column houses.hazards")
    expect usual.exit_code == 1 and usual.stderr.contains("houses.hazards")
    expect run_tally("--column houses.hazards --blank-is-none") == CommandResult {
      ..usual,
      stdout: """
        {headings}
        flash_flood,0,1,5,0,0,0,0,1,0.0,16.7
        landslide,1,0,5,0,0,0,0,1,16.7,16.7
        river_flood,1,1,4,0,0,0,0,1,16.7,33.3
        rockfall,1,0,2,3,0,0,0,1,33.3,33.3
        flash_flood|river_flood,2,0,4,0,0,0,0,1,33.3,33.3

        """,
    }
  })
}

test "a house whose version didn't ask stays unasked with --blank-is-none" with scenarios {
  in_empty_folder(() => {
    write_form(1, "", "")
    write_mapping(rows_of(write_hazards_form(2, "select", hazards)))
    write_house("early", 1, "")
    write_houses(2, "hazards", ["flood", ""])
    expect run_tally("--column houses.hazards --blank-is-none") == CommandResult {
      stdout: "{headings}\nflood,1,0,1,0,0,0,1,0,50.0,50.0\nlandslide,0,0,2,0,0,0,1,0,0.0,0.0\n",
    }
  })
}

test "a list that wasn't shown is none, but a blank in a breakdown stays blank" with scenarios {
  in_empty_folder(() => {
    write_form(
      1,
      "<district/><any_hazard/><hazards/>",
      select("select1", "district", "gorkha dolakha")
        + select("select1", "any_hazard", "yes no")
        + select("select", "hazards", hazards),
      "<bind nodeset='/data/hazards' relevant=\"/data/any_hazard = 'yes'\"/>",
    )
    write_mapping(
      rows_of(
        mapped("house:1", "district", "houses,district", "gorkha dolakha")
          + mapped("house:1", "any_hazard", "houses,any_hazard", "yes no")
          + mapped("house:1", "hazards", "houses,hazards", hazards)
      )
    )
    for (name, district, any_hazard, list) in [
      ("a", "gorkha", "yes", "<hazards>landslide</hazards>"),
      ("b", "gorkha", "no", ""),
      ("c", "gorkha", "no", "<hazards/>"),
      ("d", "dolakha", "no", ""),
      ("e", "", "yes", "<hazards>flood</hazards>"),
      ("f", "", "no", ""),
    ] {
      write_house(
        name,
        1,
        "<district>{district}</district><any_hazard>{any_hazard}</any_hazard>{list}",
      )
    }

    expect run_tally("--column houses.hazards --by houses.district --blank-is-none")
      == CommandResult {
        stdout: """
          houses.district,houses.district__status,{headings}
          dolakha,answered,flood,0,0,1,0,0,0,0,0,0.0,0.0
          dolakha,answered,landslide,0,0,1,0,0,0,0,0,0.0,0.0
          gorkha,answered,flood,0,0,3,0,0,0,0,0,0.0,0.0
          gorkha,answered,landslide,1,0,2,0,0,0,0,0,33.3,33.3
          ,unanswered,flood,1,0,1,0,0,0,0,0,50.0,50.0
          ,unanswered,landslide,0,0,2,0,0,0,0,0,0.0,0.0

          """,
      }

    expect run_tally("--column houses.any_hazard --blank-is-none")
      == one_choice_refusal(1, "any_hazard")
  })
}

test "--blank-is-none counts a blank row of rooms, but makes no room of an unused name"
    with scenarios {
  in_empty_folder(() => {
    cracks = "corner diagonal"
    var nodes = "", body = "", mapping = ""
    for room in ["room1", "room2"] {
      nodes.add("<{room}_area/><{room}/>")
      body.add("<input ref='/data/{room}_area'/>{select("select", room, cracks)}")
      mapping.add(mapped("house:1", "{room}_area", "rooms,area,{room}"))
      mapping.add(mapped("house:1", room, "rooms,damage,{room}", cracks))
    }

    write_form(1, nodes, body)
    write_form(2, rooms([""]), repeated(select("select", "room/damage", cracks)))
    write_mapping(rows_of(mapping + mapped("house:2", "room/damage", "rooms,damage", cracks)))
    write_house("a", 1, "<room1_area>12</room1_area><room1/><room2_area/><room2/>")
    write_house(
      "b",
      1,
      "<room1_area>9</room1_area><room1>corner</room1><room2_area>8</room2_area><room2/>",
    )
    write_house("c", 2, rooms(["corner diagonal", ""]))

    result = run_tally("--column rooms.damage --by form_version --blank-is-none")
    expect result.exit_code == 0
      and result.stdout.lines() == [
        "form_version,{headings}",
        "house:1,corner,1,0,2,0,0,0,0,0,33.3,33.3",
        "house:1,diagonal,0,0,3,0,0,0,0,0,0.0,0.0",
        "house:2,corner,1,0,1,0,0,0,0,0,50.0,50.0",
        "house:2,diagonal,1,0,1,0,0,0,0,0,50.0,50.0",
      ]
  })
}

test "a list that the phone didn't send is none, but a left-out file isn't counted" with scenarios {
  in_empty_folder(() => {
    write_mapping(rows_of(write_hazards_form(1, "select", hazards)))
    write_houses(1, "hazards", ["flood"])
    for name in ["a", "b"] { write_house(name, 1, "") }
    write_house("unknown", 9, "")
    expect run_tally("--column houses.hazards --blank-is-none") == CommandResult {
      exit_code: 1,
      stdout: "{headings}\nflood,1,0,2,0,0,0,0,0,33.3,33.3\nlandslide,0,0,3,0,0,0,0,0,0.0,0.0\n",
      stderr: "consolidate: 1 problem needs attention, which a merge lists in problems.csv\n",
    }
  })
}

fn one_choice_refusal(version: Int, path: Str) -> CommandResult {
  refusal(
    "houses.{path} can't be tallied with --blank-is-none, "
      + "since house:{version} {path} takes one choice"
  )
}

test "--blank-is-none is refused if any of the column's questions takes one choice" with scenarios {
  by = each("", " --by form_version")
  in_empty_folder(() => {
    first = write_hazards_form(1, "select", hazards)
    second = write_hazards_form(2, "select1", hazards)
    write_mapping(rows_of(first + second))
    write_houses(1, "hazards", [""])
    if each(true, false) { write_houses(2, "hazards", ["flood"]) }
    expect run_tally("--column houses.hazards{by} --blank-is-none")
      == one_choice_refusal(2, "hazards")
  })
}

test "--blank-is-none takes no value" with scenarios {
  value = each("=false", " false")
  in_empty_folder(() => {
    write_mapping(rows_of(write_hazards_form(1, "select", hazards)))
    write_houses(1, "hazards", [""])
    result = run_tally("--column houses.hazards --blank-is-none{value}")
    expect result.exit_code == 2 and result.stdout == ""
  })
}

test "--blank-is-none may be given twice" with scenarios {
  in_empty_folder(() => {
    write_mapping(rows_of(write_hazards_form(1, "select", hazards)))
    write_houses(1, "hazards", [""])
    once = run_tally("--column houses.hazards --blank-is-none")
    expect once.exit_code == 0
    expect run_tally("--column houses.hazards --blank-is-none --blank-is-none") == once
  })
}

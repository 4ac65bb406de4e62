// Small surveys that take each command from its files to its output and its exit code.
import server/scenarios { CommandResult, read_file, write_file }
import ./helpers/commands {
  added, in_empty_folder, refusal, run_draft, run_merge, run_tally, text_of, write_mapping,
}
import ./helpers/fixtures { mapped, rows_of }
import ./helpers/xml_files { write_form, write_house, write_one_question }

fn input(path: Str, label: Str) -> Text {
  "<input ref='/data/{path}'><label>{label}</label></input>"
}

fn whole_number(path: Str) -> Text { "<bind nodeset='/data/{path}' type='int'/>" }

fn write_owner_survey() {
  write_form(1, "<owner/>", input("owner", "Owner"))
  write_mapping(rows_of(mapped("house:1", "owner", "houses,owner")))
  write_house("a", 1, "<owner>Ram</owner>")
}

test "a merge waits for the review of a renamed question and of rooms that moved" with scenarios {
  in_empty_folder(() => {
    write_form(
      1,
      "<owner/><room1_area/><room2_area/>",
      input("owner", "Owner")
        + input("room1_area", "Area of room 1")
        + input("room2_area", "Area of room 2"),
      whole_number("room1_area") + whole_number("room2_area"),
    )
    write_form(
      2,
      "<head/><room jr:template=''><area/></room><room><area/></room>",
      input("head", "Owner") + "<repeat nodeset='/data/room'>{input("room/area", "Area")}</repeat>",
      whole_number("room/area"),
    )
    write_house("a", 1, "<owner>Ram</owner><room1_area>12</room1_area><room2_area/>")
    expect run_draft() == added(5, to_review: 4)

    refused = run_merge()
    expect refused.exit_code == 2 and refused.stdout == ""
    expect refused.stderr.count("clear its review cell") == 4
    expect read_file("out/houses.csv") is none
  })
}

test "a merge writes nothing if an old choice is given to one successor" with scenarios {
  in_empty_folder(() => {
    write_one_question(1, "wall", "stone=Stone")
    write_one_question(2, "wall", "stone_mud=Stone-with-mud stone_cement=Stone-with-cement")
    write_mapping(
      rows_of(
        mapped("house:1", "wall", "houses,wall", "stone>stone_mud")
          + mapped("house:2", "wall", "houses,wall", "stone_mud stone_cement")
      )
    )
    write_house("a", 1, "<wall>stone</wall>")

    advice = `add that to becomes, or write "not split" under review`
    expect run_merge()
      == refusal("mapping.csv: row 3: stone may include stone_cement of house:2, so {advice}")
    expect read_file("out/houses.csv") is none
  })
}

test "a tally takes a rearranged mapping, in which a choice is marked not split" with scenarios {
  in_empty_folder(() => {
    write_one_question(1, "wall", "brick=Brick")
    write_one_question(2, "wall", "brick=Brick mud_brick=Mud-brick")
    write_file(
      "mapping.csv",
      """
        checked;question;version;choice;becomes;review;table;column;room;label;note
        yes;wall;house:2;mud_brick;mud_brick;;;;;Mud-brick;
        yes;wall;house:2;brick;brick;;;;;Brick;
        yes;wall;house:2;;;;houses;wall;;Wall;
        yes;wall;house:1;brick;brick;not split;;;;Brick;fired, as the manual says
        yes;wall;house:1;;;;houses;wall;;Wall;
        """,
    )
    for at, (version, wall) in [
      (1, "brick"),
      (1, "brick"),
      (2, "brick"),
      (2, "mud_brick"),
      (2, "mud_brick"),
    ] {
      write_house("{at}", version, "<wall>{wall}</wall>")
    }

    result = run_tally("--column houses.wall")
    expect result.exit_code == 0 and result.stderr.contains("Compare with care")
    expect result.stdout.lines()[1..]
      == ["brick,3,0,2,0,0,0,0,0,60.0,60.0", "mud_brick,2,0,1,2,0,0,0,0,66.7,66.7"]
  })
}

test "a tally of a queried list has a line for each answer, with 2 before 10" with scenarios {
  in_empty_folder(() => {
    write_form(1, "<ward/>", `<input ref="/data/ward" query="instance('wards')/root/item"/>`)
    write_mapping(rows_of(mapped("house:1", "ward", "houses,ward")))
    for at, ward in ["ward_10", "ward_2", "ward_2", ""] {
      write_house("{at}", 1, "<ward>{ward}</ward>")
    }

    result = run_tally("--column houses.ward")
    expect result.exit_code == 0
    expect result.stdout.lines()[1..]
      == ["ward_2,2,0,1,0,1,0,0,0,66.7,66.7", "ward_10,1,0,2,0,1,0,0,0,33.3,33.3"]
  })
}

test "a merge leaves out a copy, a cut file and an unknown version, and keeps twins"
    with scenarios {
  in_empty_folder(() => {
    write_owner_survey()
    write_file("sent/again/a.xml", text_of("sent/a.xml"))
    for name in ["twin1", "twin2"] {
      write_file(
        "sent/{name}.xml",
        "<data id='house' version='1'><owner>Sita</owner><meta/></data>",
      )
    }

    write_file("sent/cut.xml", "<data id='house' version='1'><owner>Gita</ow")
    write_house("later", 9, "<owner>Maya</owner>")
    write_file("sent/photo.jpg", "not XML")
    expect run_merge() == CommandResult {
      exit_code: 1,
      stdout: "Wrote 3 houses and 0 rooms to out, and left out 3 files.\n",
      stderr: "consolidate: 3 problems need attention, in problems.csv\n",
    }
  })
}

test "a merge writes nothing to a folder that has someone's notes" with scenarios {
  in_empty_folder(() => {
    write_owner_survey()
    write_file("out/notes.txt", "Ward 4 still to visit\n")
    expect run_merge()
      == refusal("out can't be replaced, since it has notes.txt, which isn't from a merge")
    expect text_of("out/notes.txt") == "Ward 4 still to visit\n"
    expect read_file("out/houses.csv") is none
  })
}

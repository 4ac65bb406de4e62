// These tests run the real main, and the real Go code, on a simulated machine that has the example.
import server/scenarios {
  CommandResult, check_all_or_nothing, check_concurrent, read_file, remove_file, run_command,
  write_file,
}
import ./helpers/commands { accept_draft, refusal, text_of }

const example = embed "../example/"
const draft_command = "draft --forms forms --mapping mapping.csv"
const merge = "merge --forms forms --mapping mapping.csv --submissions submissions --out out"

const tally_command =
  "tally --forms forms --mapping mapping.csv --submissions submissions --column houses.wall"

fn with_example(scene: fn()) { scenarios.run(main, autostart: false, files: example, scene) }

test "three versions are merged into linked tables" with scenarios {
  with_example(() => {
    expect run_command(merge)
      == CommandResult { stdout: "Wrote 5 houses and 6 rooms to out, and left out 1 file.\n" }
    expect text_of("out/houses.csv").lines() == [
      "submission_id,form_version,source_file,rooms_listed,rooms_listed__status,owner,owner__status,wall,wall__status,roof,roof__status,damage,damage__status,grant,grant__status,amount,amount__status",
      "uuid:a1,house:1,phone-a/1.xml,2,answered,सीता तामाङ,answered,stone_mud|stone_cement,split,thatch,answered,major,answered,,unasked,,unasked",
      "uuid:a2,house:1,phone-a/2.xml,1,answered,Ram Shrestha,answered,brick,answered,,unanswered,minor,answered,,unasked,,unasked",
      "uuid:b1,house:2,phone-b/1.xml,2,answered,Maya Gurung,answered,stone_mud,answered,cgi,answered,major,answered,,unanswered,,unasked",
      "uuid:c1e,house:3,phone-c/1-edited.xml,1,answered,Pemba Sherpa,answered,stone_cement,answered,cgi,answered,,unasked,yes,answered,50000,answered",
      "uuid:c2,house:3,phone-c/2.xml,0,answered,Gita Magar,answered,brick,answered,thatch,answered,,unasked,no,answered,,not_shown",
    ]

    expect text_of("out/rooms.csv").lines() == [
      "submission_id,form_version,source_file,room_position,area,area__status,damage,damage__status",
      "uuid:a1,house:1,phone-a/1.xml,room1,12,answered,,unasked",
      "uuid:a1,house:1,phone-a/1.xml,room2,9.5,answered,,unasked",
      "uuid:a2,house:1,phone-a/2.xml,room1,14,answered,,unasked",
      "uuid:b1,house:2,phone-b/1.xml,room[1],11,answered,,unasked",
      "uuid:b1,house:2,phone-b/1.xml,room[2],,unanswered,,unasked",
      "uuid:c1e,house:3,phone-c/1-edited.xml,room[1],16,answered,minor,answered",
    ]

    expect text_of("out/codebook.md") == text_of("codebook.md")
    expect text_of("out/problems.csv").lines() == [
      "source_file,submission_id,problem,detail",
      "phone-c/1.xml,uuid:c1,replaced,its latest edit is phone-c/1-edited.xml",
    ]
  })
}

test "a damaged submission is reported, and the rest are merged" with scenarios {
  with_example(() => {
    write_file("submissions/phone-a/2.xml", "<data id='house' version='1'><owner>Ra")
    write_file("submissions/phone-a/photo.jpg", [0xff, 0xd8])
    expect run_command(merge) == CommandResult {
      exit_code: 1,
      stdout: "Wrote 4 houses and 5 rooms to out, and left out 2 files.\n",
      stderr: "consolidate: 1 problem needs attention, in problems.csv\n",
    }

    expect text_of("out/problems.csv").lines()[1]
      == "phone-a/2.xml,,unreadable,XML syntax error on line 1: unexpected EOF"
  })
}

test "nothing is written if the forms or the mapping can't be trusted" with scenarios {
  with_example(() => {
    mapping = text_of("mapping.csv")
    write_file("mapping.csv", mapping.replace("houses,amount", "house,amount"))
    expect run_command(merge)
      == refusal("mapping.csv: row 40: its table has to be houses, rooms or omit")
    write_file("mapping.csv", [0xb2])
    expect run_command(merge) == refusal(`mapping.csv isn't UTF-8, so save it as "CSV UTF-8"`)
    remove_file("mapping.csv")
    expect run_command(merge) == refusal("mapping.csv: no such file or folder")

    write_file("forms/v4.xml", text_of("forms/v3.xml").replace("Brick", "Block"))
    expect run_command(merge) == refusal("forms/v4.xml: a different form is also version house:3")
    write_file("forms/v4.xml", "<data/>")
    expect run_command(merge) == refusal("forms/v4.xml isn't a usable form: it has no model")
    expect read_file("out/houses.csv") is none
  })
}

test "a second copy of a form changes nothing" with scenarios {
  with_example(() => {
    write_file("forms/again/v3.xml", text_of("forms/v3.xml"))
    expect run_command(merge).exit_code == 0
    expect text_of("out/codebook.md") == text_of("codebook.md")
  })
}

test "the wrong folder doesn't give empty tables" with scenarios {
  with_example(() => {
    write_file("photos/1.jpg", [0xff, 0xd8])
    expect run_command(merge.replace(" submissions", " photos"))
      == refusal("photos has no .xml files")
  })
}

test "a second folder of submissions doesn't replace the first" with scenarios {
  with_example(() => {
    folders = "--submissions submissions/phone-a --submissions submissions/phone-b"
    expect run_command(merge.replace("--submissions submissions", folders))
      == refusal("--submissions was given twice (see --help)")
    expect read_file("out/houses.csv") is none
  })
}

// The options come from the help, so that one that's added later is tried too.
test "of the options that take a value, only --by can be repeated" with scenarios {
  command = each(draft_command, merge, tally_command)
  with_example(() => {
    if command == draft_command { remove_file("mapping.csv") }
    mapping = read_file("mapping.csv")
    words = command.words().list()
    var refused = 0
    for line in run_command("{words[0]} --help").stdout.lines() {
      expect line.contains("repeated") == line.starts_with("  --by ")
      (option, some(_)) = line.trim().cut_text("  ").0.cut(' ') else continue
      if not option.starts_with("--") or option == "--by" { continue }

      at = words.find(option) else panic("{command} lacks {option}")
      for again in ["{option} {words[at + 1]}", "{option}=other"] {
        expect run_command("{command} {again}") == refusal("{option} was given twice (see --help)")
      }

      refused += 1
    }

    expect refused == command.count("--")
    expect read_file("mapping.csv") == mapping
    for path in ["out/houses.csv", "other/houses.csv", "other"] { expect read_file(path) is none }
  })
}

test "only the results of an earlier merge are replaced" with scenarios {
  with_example(() => {
    expect run_command(merge).exit_code == 0 and run_command(merge).exit_code == 0
    write_file("out/analysis.xlsx", "a week's work")
    expect run_command(merge)
      == refusal("out can't be replaced, since it has analysis.xlsx, which isn't from a merge")
    expect text_of("out/analysis.xlsx") == "a week's work"
  })
}

test "a file isn't taken for a merge's just because of its name" with scenarios {
  with_example(() => {
    write_file("out/houses.csv", "owner,ward\nSita,4\n")
    expect run_command(merge)
      == refusal("out can't be replaced, since it has houses.csv, which isn't from a merge")
    expect text_of("out/houses.csv") == "owner,ward\nSita,4\n"
  })
}

// What became of one of an earlier merge's files.
type Leftover = kept | removed | someone_elses | emptied | folder

test "a merge runs over what is left of its own results, and never over anything else" (
  leftovers: [Leftover; 4],
) with scenarios {
  with_example(() => {
    expect run_command(merge).exit_code == 0
    var others = Map<Text, Text>()
    for at, name in ["houses.csv", "rooms.csv", "problems.csv", "codebook.md"] {
      if leftovers[at] != :kept { remove_file("out/{name}") }
      match leftovers[at] {
        :kept | :removed => {}
        :someone_elses => others["out/{name}"] = "# Codebook\nsubmission_id,owner\n"
        :emptied => others["out/{name}"] = ""
        :folder => others["out/{name}/notes.txt"] = "a week's work"
      }
    }

    for path, text in others { write_file(path, text) }
    expect run_command(merge).exit_code == if others.is_empty() { 0 } else { 2 }
    for path, text in others { expect read_file(path) == text }
  })
}

test "a draft has to be reviewed, and then gives the example's tables" with scenarios {
  with_example(() => {
    expect run_command(merge).exit_code == 0
    houses = text_of("out/houses.csv")
    rooms = text_of("out/rooms.csv")

    remove_file("mapping.csv")
    expect run_command(draft_command)
      == CommandResult { stdout: "Added 43 rows to mapping.csv, which has 17 to review.\n" }
    refused = run_command(merge)
    expect refused.exit_code == 2 and refused.stderr.lines().size == 17

    accept_draft()
    expect run_command(merge).exit_code == 0
    expect text_of("out/houses.csv") == houses and text_of("out/rooms.csv") == rooms
  })
}

test "a new version that splits a choice reopens the older rows" with scenarios {
  with_example(() => {
    reviewed = text_of("mapping.csv")
    expect run_command(draft_command).stdout
      == "Added 0 rows to mapping.csv, which has 0 to review.\n"
    expect text_of("mapping.csv") == reviewed

    brick = "<item><label>Brick</label><value>brick</value></item>"
    bricks = brick.replace("rick", "rick_fired") + brick.replace("rick", "rick_raw")
    form = text_of("forms/v3.xml").replace(brick, bricks).replace(`version="3"`, `version="10"`)
    write_file("forms/v10.xml", form)
    expect run_command(merge).stderr.contains("house:10 grant has no row, so run draft again")
    expect run_command(draft_command).stdout
      == "Added 17 rows to mapping.csv, which has 5 to review.\n"
    expect text_of("mapping.csv").lines()[4]
      == "house:1,wall,brick,Brick,,,,brick,may have been split into brick_fired|brick_raw,"
  })
}

test "whatever fails, the files are the old ones or the new ones" with scenarios {
  command = each(draft_command, merge)
  with_example(() => {
    expect run_command(merge).exit_code == 0
    remove_file("submissions/phone-a/1.xml")
    if command == draft_command {
      write_file("mapping.csv", text_of("mapping.csv").lines()[..9].join("\n"))
    }

    check_all_or_nothing(command)
  })
}

test "two commands at once act as if one ran after the other" with scenarios {
  (first, second) = each((draft_command, draft_command), (draft_command, merge), (merge, merge))
  with_example(() => {
    if first == draft_command { remove_file("mapping.csv") }

    // A merge refuses to save to a folder that another is saving to.
    check_concurrent(first, second, busy: ["couldn't save out: it's busy"])
  })
}

test "a damaged file never crashes a command" (position: u16, new_byte: u8?) with scenarios {
  path = each("mapping.csv", "forms/v3.xml", "submissions/phone-b/1.xml")
  with_example(() => {
    var contents = text_of(path).into_bytes()
    at = Int(position) % contents.size
    if new_byte is some(byte) { contents[at] = byte } else { contents.truncate(at) }
    write_file(path, contents)
    expect run_command(draft_command).exit_code is 0 | 2
    expect run_command(merge).exit_code is 0 | 1 | 2
  })
}

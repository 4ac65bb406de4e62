// A question that was added to a form without a new version isn't in the earlier submissions.
import server/scenarios { CommandResult, write_file }
import ./helpers/commands { in_empty_folder, last_answers, run_merge, table_rows, write_mapping }
import ./helpers/fixtures { rows_of }
import ./helpers/xml_files { select, write_form, write_house }

test "a house that lacks a question is listed, and one that left it blank isn't" with scenarios {
  in_empty_folder(() => {
    write_form(
      1,
      "<owner/><phone/><toilet/>",
      "<input ref='/data/owner'/><input ref='/data/phone'/>"
        + select("select1", "toilet", "yes no"),
    )

    write_mapping(rows_of("""
      house:1,owner,,houses,owner
      house:1,phone,,houses,phone
      house:1,toilet,,houses,toilet
      house:1,toilet,yes,,,,yes
      house:1,toilet,no,,,,no
      """))

    write_house("a", 1, "<owner>Ram</owner><phone>9841000000</phone>")
    write_house("b", 1, "<owner>Sita</owner><phone></phone><toilet></toilet>")
    expect run_merge() == CommandResult {
      exit_code: 1,
      stdout: "Wrote 2 houses and 0 rooms to out, and left out 0 files.\n",
      stderr: "consolidate: 1 problem needs attention, in problems.csv\n",
    }

    expect last_answers() == [",unanswered", ",unanswered"]
    expect table_rows("problems") == [
      "a.xml,uuid:a,question_missing,these are unanswered but aren't in the file, so its phone may not have asked them: toilet",
    ]
  })
}

type Entry = filled | blank | missing

// Only grant has a condition, phone is omitted, notice is a note, and the last two are about a room
// by name.
const paths: List<Text> = ["owner", "grant", "phone", "notice", "area1", "use1"]

data Sent { is_newer: Bool, entries: [Entry; 6], room_areas: Areas, is_left_out: Bool }
type Areas = List<Entry> where it.size <= 2
type Houses = List<Sent> where 1 <= it.size <= 4

fn Sent.version(self) -> Int {
  if @is_newer { 2 } else { 1 }
}

fn Sent.entry(self, path: Str) -> Entry { @entries[paths.find(path) else panic("it's a path")] }

// What an export that drops the blank answers leaves of it.
fn Sent.without_blanks(self) -> Sent {
  var sent = self
  for at, edit entry in sent.entries {
    if entry == :blank and paths[at] != "notice" { entry = :missing }
  }

  sent.room_areas = @room_areas.map(area => if area == :blank { Entry.missing } else { area })
  sent
}

fn Sent.has_blank_answer(self) -> Bool { self != @without_blanks() }

fn Sent.lacks(self) -> List<Text> {
  var written: List<Text> = ["owner"]
  if @entry("area1") == :filled or @entry("use1") == :filled { written.extend(["area1", "use1"]) }
  var lacking = written.filter(path => @entry(path) == :missing)
  if @room_areas.has(:missing) { lacking.push("room/area") }
  lacking
}

fn element(name: Str, entry: Entry) -> Text {
  match entry {
    :filled => "<{name}>1</{name}>"
    :blank => "<{name}/>"
    :missing => ""
  }
}

fn Sent.answers(self) -> Text {
  paths.map(path => element(path, @entry(path))).join("")
    + @room_areas.map(area => "<room>{element("area", area)}</room>").join("")
}

fn write_forms() {
  var rows = ""
  for version in 1..=2 {
    write_form(
      version,
      paths.map(path => "<{path}/>").join("") + "<room><area/></room>",
      paths.map(path => "<input ref='/data/{path}'/>").join("")
        + "<repeat nodeset='/data/room'><input ref='area'/></repeat>",
      "<bind nodeset='/data/grant' relevant='../owner'/>"
        + "<bind nodeset='/data/notice' readonly='true()'/>",
    )

    rows.add("""
      house:{version},owner,,houses,owner
      house:{version},grant,,houses,grant
      house:{version},phone,,omit
      house:{version},area1,,rooms,area,first
      house:{version},use1,,rooms,use,first
      house:{version},room/area,,rooms,area

      """)
  }

  write_mapping(rows_of(rows))
}

test "each house that lacks a cell's element is listed once, if its version keeps blanks" (
  drawn: Houses,
  drops_blanks: [Bool; 4],
) with scenarios {
  var files = List<Sent>()
  for at, sent in drawn {
    files.push(if drops_blanks[at] { sent.without_blanks() } else { sent })
  }

  var expected = List<Text>()
  for at, sent in files {
    keeps_blanks = files.any(other => {
      not other.is_left_out and other.is_newer == sent.is_newer and other.has_blank_answer()
    })

    if keeps_blanks and not sent.is_left_out and not sent.lacks().is_empty() {
      expected.push("{at}.xml {sent.lacks().join(", ")}")
    }
  }

  in_empty_folder(() => {
    write_forms()
    for at, sent in files {
      write_house("{at}", sent.version(), sent.answers())
      if sent.is_left_out {
        write_file("sent/rival/{at}.xml", "<data id='house' version='1' instanceID='uuid:{at}'/>")
      }
    }

    exit_code = run_merge().exit_code
    problems = table_rows("problems")
    listed = problems.filter(row => row.contains(",question_missing,"))
    expect listed.map(row => "{row.cut(',').0}{row.cut_last(':').1 else ""}") == expected
    expect exit_code == if problems.is_empty() { 0 } else { 1 }
  })
}

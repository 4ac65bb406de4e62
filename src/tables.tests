import ./helpers/fixtures { asks, form_with, rows_of }
import ./plan { make_plan }
import ./survey { Intake }
import ./xml { Xml }

test "the tables are linked, and are safe to open in a spreadsheet" {
  forms = [form_with("v1", [asks("owner")]), form_with("v2", [asks("room/area")])]
  plan = make_plan(forms, rows_of("v1,owner,,houses,owner\nv2,room/area,,rooms,area"))
  var intake = Intake(plan)
  intake.add("a.xml", Xml.parse(`<d id="v1" instanceID="a"><owner>=सीता, "x"</owner></d>`))
  intake.add("b.xml", Xml.parse(`<d id="v2" instanceID="b"><room><area>9</area></room><room/></d>`))
  intake.add("c.xml", Xml.parse(`<d id="v2" instanceID="c"/>`))
  intake.add_unreadable("d.xml", "it's empty")
  survey = intake.finish()

  var houses = List<u8>(), rooms = List<u8>(), problems = List<u8>()
  write_houses(plan, survey, bytes => houses.extend(bytes))
  write_rooms(plan, survey, bytes => rooms.extend(bytes))
  write_problems(survey, bytes => problems.extend(bytes))
  expect csv.rows(houses.utf8_lossy(), ',').map(row => row.join(",")) == [
    "submission_id,form_version,source_file,rooms_listed,rooms_listed__status,owner,owner__status",
    `a,v1,a.xml,,unasked,'=सीता, "x",answered`,
    "b,v2,b.xml,2,answered,,unasked",
    "c,v2,c.xml,0,answered,,unasked",
  ]

  expect [houses, rooms, problems].all(sheet => sheet.starts_with("\u{feff}"))
  expect rooms.utf8_lossy().lines() == [
    "submission_id,form_version,source_file,room_position,area,area__status",
    "b,v2,b.xml,room[1],9,answered",
    "b,v2,b.xml,room[2],,unanswered",
  ]

  expect problems.utf8_lossy().lines()[1..] == ["d.xml,,unreadable,it's empty"]
}

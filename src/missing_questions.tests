// A question that was added to a form without a new version isn't in the earlier submissions.
import server/scenarios { CommandResult }
import ./fixtures { rows_of }
import ./xlsform {
  in_empty_folder, items, last_answers, run_merge, table_rows, write_form, write_house,
  write_mapping,
}

test "a house that lacks a question is listed, and one that left it blank isn't" with scenarios {
  in_empty_folder(() => {
    write_form(
      1,
      "<owner/><phone/><toilet/>",
      "<input ref='/data/owner'/><input ref='/data/phone'/>"
        + "<select1 ref='/data/toilet'>{items("yes no")}</select1>",
    )

    write_mapping(rows_of("""
      house:1,owner,,houses,owner
      house:1,phone,,houses,phone
      house:1,toilet,,houses,toilet
      house:1,toilet,yes,,,,yes
      house:1,toilet,no,,,,no
      """))

    write_house("a", 1, "<owner>Ram</owner><phone>9841000000</phone>")
    write_house("b", 1, "<owner>Sita</owner><phone></phone><toilet></toilet>")
    expect run_merge() == CommandResult {
      exit_code: 1,
      stdout: "Wrote 2 houses and 0 rooms to out, and left out 0 files.\n",
      stderr: "consolidate: 1 problem needs attention, in problems.csv\n",
    }

    expect last_answers() == [",unanswered", ",unanswered"]
    expect table_rows("problems") == [
      "a.xml,uuid:a,question_missing,these are unanswered but aren't in the file, so its phone may not have asked them: toilet",
    ]
  })
}

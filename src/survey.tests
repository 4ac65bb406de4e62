import ./helpers/fixtures { asks, form_with, rows_of }
import ./plan { make_plan }
import ./xml { Xml }

fn sent(form: Str, id: Str, replaces: Str = "", content: Str = "") -> Text {
  meta = "<meta><instanceID>{id}</instanceID><deprecatedID>{replaces}</deprecatedID></meta>"
  "<data id='{form}'>{content}{meta}</data>"
}

// The files are named 0, 1 and so on.
fn survey_of(documents: [Text]) -> Survey {
  var intake =
    Intake(make_plan([form_with("v1", [asks("owner")])], rows_of("v1,owner,,houses,owner")))
  for number, document in documents { intake.add("{number}", Xml.parse(document)) }
  intake.finish()
}

fn Survey.problem_lines(self) -> List<Text> {
  @problems.map(problem => "{problem.file} {problem.kind.name}: {problem.detail}")
}

test "each file is a house, or is listed with the reason why it isn't" {
  survey = survey_of([
    sent("v1", "a"),
    sent("v1", "a"),
    sent("v9", "b"),
    "<other/>",
    sent("v1", "c", content: "<owner/><owner/>"),
    sent("v1", "d", content: "<owner>Sita</owner>"),
    sent("v1", "d", content: "<owner>Gita</owner>"),
    sent("v1", "e", content: "<age>40</age>"),
  ])

  expect survey.visits.map(visit => visit.file) == ["0", "7"] and survey.left_out_count() == 6
  expect survey.problem_lines() == [
    "1 duplicate: it's a copy of 0",
    "2 unknown_version: there's no form for version v9",
    "3 unreadable: it doesn't name a form",
    "4 unreadable: it has owner twice, which its form doesn't repeat",
    "5 conflict: it's the same visit as 6, and there's no one latest edit",
    "6 conflict: it's the same visit as 5, and there's no one latest edit",
    "7 answer_left_out: age has an answer, but isn't a question in this version",
  ]
}

test "an edit that can't be used doesn't bring back what it replaced" {
  survey = survey_of([sent("v1", "a"), sent("v9", "b", replaces: "a")])
  expect survey.visits.is_empty()
  expect survey.problem_lines()
    == ["0 replaced: its latest edit is 1", "1 unknown_version: there's no form for version v9"]
}

test "twins that have no id are both kept, and reported" {
  twin = sent("v1", "", content: "<owner>Sita</owner>")
  survey = survey_of([twin, sent("v1", ""), twin])
  expect survey.visits.map(visit => visit.id) == ["file:0", "file:1", "file:2"]
  expect survey.problem_lines()
    == ["2 possible_duplicate: it has no instanceID, and the same answers as 0"]
}

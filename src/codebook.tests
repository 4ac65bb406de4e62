import ./form { Question }
import ./helpers/fixtures { asks, form_with, offers, rows_of, worded }
import ./plan { make_plan }

test "formulas, notes and omitted questions are listed, and can't change the layout" {
  total = Question { ..asks("total"), wording: worded("<b>a|b"), formula: "2 * ../x" }
  forms = [form_with("v1", [total, asks("phone")])]
  var rows = rows_of("v1,total,,houses,total\nv1,phone,,omit")
  rows[0].note = "one\n# two"
  expect codebook(make_plan(forms, rows), Survey { visits: [], problems: [] }).lines().last_items(7)
    == [
      `- v1, total: "\<b>a\|b" (text)`,
      `  - Calculated as 2 \* ../x`,
      "  - Note: one # two",
      "",
      "## Questions that the mapping omits",
      "",
      "- v1, phone",
    ]
}

test "a note says why a question is omitted" {
  plan = make_plan([form_with("v1", [asks("phone")])], rows_of("v1,phone,,omit,,,,,private"))
  expect codebook(plan, Survey { visits: [], problems: [] }).lines().last_items(2)
    == ["- v1, phone", "  - Note: private"]
}

test "each row's note is in the codebook once" (has_note: [Bool; 4], is_omitted: [Bool; 2]) {
  forms = ["v1", "v2"].map(version => form_with(version, [offers("wall", "mud")]))
  var rows =
    rows_of("v1,wall,,houses,wall\nv1,wall,mud,,,,mud\nv2,wall,,houses,wall\nv2,wall,mud,,,,mud")
  for at, edit row in rows {
    if has_note[at] { row.note = "remark{at}" }
    if is_omitted[at / 2] and not row.is_choice() { row.table_name = "omit" }
  }

  text = codebook(make_plan(forms, rows), Survey { visits: [], problems: [] })
  for at in 0..4 { expect text.count("remark{at}") == Int(has_note[at]) }
}

const header = "version,question,choice,label,table,column,room,becomes,review,note\n"

test "rows are read with their numbers, past blank ones" {
  rows =
    read_mapping("{header}h:1,wall,,Wall,houses, wall ,,,,\n,,,,,,,,,\nh:1,wall,'01,,,,,a | b,,\n")
  expect rows == [
    Row {
      version: "h:1",
      question: "wall",
      label: "Wall",
      table_name: "houses",
      column: "wall",
      number: 2,
    },
    Row { version: "h:1", question: "wall", choice: "01", becomes: "a | b", number: 4 },
  ]

  expect rows[1].successors() == ["a", "b"]
}

test "a spreadsheet may use semicolons, and staff may add and move columns" {
  text = "\u{feff}who;question;version;choice;label;table;column;room;becomes;review;note\r\n"
    + "Gita;wall;h:1;;;omit;;;;;\r\n"
  expect read_mapping(text)
    == [Row { version: "h:1", question: "wall", table_name: "omit", number: 2 }]
}

test "a file that lacks a column or a cell is refused" {
  expect read_mapping(
    each("version,question\nh:1,wall\n", "{header}h:1,wall\n")
  ) fails InvalidMapping { .. }
}

test "a row needs review until its reason is cleared" {
  row = Row { version: "h:1", question: "wall" }
  expect Row { ..row, review: "renamed?" }.needs_review()
  expect not Row { ..row, review: each("", "not split", "Not split") }.needs_review()
}

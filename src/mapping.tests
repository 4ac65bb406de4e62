const header = "version,question,choice,label,table,column,room,becomes,review,note\n"

test "rows are read with their numbers, past blank ones" {
  rows =
    read_mapping("{header}h:1,wall,,Wall,houses, wall ,,,,\n,,,,,,,,,\nh:1,wall,'01,,,,,a | b,,\n")
  expect rows == [
    Row {
      version: "h:1",
      question: "wall",
      label: "Wall",
      table_name: "houses",
      column: "wall",
      number: 2,
    },
    Row { version: "h:1", question: "wall", choice: "01", becomes: "a | b", number: 4 },
  ]

  expect rows[1].successors() == ["a", "b"]
}

test "a spreadsheet may use semicolons, and staff may add and move columns" {
  text = "\u{feff}who;question;version;choice;label;table;column;room;becomes;review;note\r\n"
    + "Gita;wall;h:1;;;omit;;;;;\r\n"
  expect read_mapping(text)
    == [Row { version: "h:1", question: "wall", table_name: "omit", number: 2 }]
}

test "a file that lacks a column or a cell is refused" {
  expect read_mapping(
    each("version,question\nh:1,wall\n", "{header}h:1,wall\n")
  ) fails InvalidMapping { .. }
}

test "a row needs review until its reason is cleared" {
  row = Row { version: "h:1", question: "wall" }
  expect Row { ..row, review: "renamed?" }.needs_review()
  expect not Row { ..row, review: each("", "not split", "Not split") }.needs_review()
}

test "new rows read back as they were written" {
  text = each("01", "1.10", "=1+1", "'x", "-", "a;b", "a,\"b\"", "ढुंगा")
  row = Row {
    version: text,
    question: "q",
    choice: text,
    label: text,
    table_name: "t",
    column: "c",
    room: "r",
    becomes: text,
    review: "v",
    note: "n",
  }

  saved = with_additions(empty_mapping(), Additions { rows: [row] })
  expect read_mapping(saved) == [Row { ..row, number: 2 }]
}

test "additions leave what staff wrote as it was" {
  text = "who;question;version;choice;label;table;column;room;becomes;review;note\n"
    + "Gita;wall;h:1;;\"Wall\";houses;wall;;;;\n\n"
    + "Ram;wall;h:1;mud;;;;; earth ;not split;ask Maya"
  additions = Additions {
    rows: [Row { version: "h:2", question: "wall", table_name: "omit" }],
    reviews: [(read_mapping(text)[1], "split?")],
  }

  expect with_additions(text, additions)
    == text.replace("not split", `"not split; split?"`) + "\n;wall;h:2;;;omit;;;;;"
  expect with_additions(text, Additions {}) == text
}

test "the header is checked even if there are no rows" {
  expect read_mapping(each("", "a,b\n")) fails InvalidMapping {
    reason: "it has no column named version",
  }

  expect read_mapping(header).is_empty()
}

test "a spreadsheet may save empty columns at the right" {
  text = header.replace("\n", ",,\n") + "h:1,wall,,,omit,,,,,,,\n"
  expect read_mapping(with_additions(text, Additions { rows: read_mapping(text) })).size == 2
}

test "semicolons in the cells aren't taken for the separator" {
  text = """
    "version","question","choice","label","table","column","room","becomes","review","note"
    "h:1","a","","a, ""b""; c","houses","ask Maya
    again","","","","a, ""b""; c"
    "h:1","b","","b","rooms","a, ""b""; c","r","","ask Maya
    again","a, ""b""; c"
    """
  expect read_mapping(text).map(row => row.question) == ["a", "b"]
}

table Piece | text: Str {
  word      | "a"
  comma     | ","
  semicolon | ";"
  bar       | "|"
  quote     | `"`
  new_line  | "a\na"
}

table Spreadsheet | separator: Str {
  commas          | ","
  semicolons      | ";"
  tabs            | "\t"
}

test "notes read back as they were typed, whatever separates the cells" (
  notes: List<List<Piece>>,
  spreadsheet: Spreadsheet,
  quotes_all: Bool,
) {
  typed = notes.map(pieces => pieces.map(piece => piece.text).join(""))
  sheet = [header.trim().split(',').map(name => Text(name))]
    + typed.map(note => [Text("h:1")] + List.filled(9, note))
  lines = sheet.map(
    cells => cells
      .map(cell => {
        needs_quotes = [spreadsheet.separator, `"`, "\n"].any(mark => cell.contains(mark))
        if quotes_all or needs_quotes { "\"{cell.replace(`"`, `""`)}\"" } else { cell }
      })
      .join(spreadsheet.separator)
  )

  expect read_mapping(lines.join("\r\n")).map(row => row.note) == typed
}

// The phone calculates a named room's values even if the surveyor never came to that room.
import server/scenarios { CommandResult }
import ./helpers/commands { in_empty_folder, run_merge, table_rows, write_mapping }
import ./helpers/fixtures { rows_of }
import ./helpers/xml_files { write_form, write_house }

fn rooms_written() -> List<Text> {
  table_rows("rooms").map(row => Text(row.trim_prefix("uuid:a,house:1,a.xml,")))
}

test "a calculated area of 0 doesn't make a room, but a typed length of 0 does" with scenarios {
  var nodes = "", body = "", binds = "", rows = "", answers = ""
  for (room, length, width, area) in [
    ("room1", "4", "3", "12"),
    ("room2", "", "", "0"),
    ("room3", "0", "", "0"),
  ] {
    for (column, answer) in [("length", length), ("width", width), ("area", area)] {
      name = "{room}_{column}"
      nodes.add("<{name}/>")
      if column != "area" { body.add("<input ref='/data/{name}'/>") }
      rows.add("house:1,{name},,rooms,{column},{room}\n")
      answers.add("<{name}>{answer}</{name}>")
    }

    formula = "coalesce(/data/{room}_length, 0) * coalesce(/data/{room}_width, 0)"
    binds.add("<bind nodeset='/data/{room}_area' calculate='{formula}'/>")
  }

  in_empty_folder(() => {
    write_form(1, nodes, body, binds)
    write_mapping(rows_of(rows))
    write_house("a", 1, answers)
    expect run_merge()
      == CommandResult { stdout: "Wrote 1 house and 2 rooms to out, and left out 0 files.\n" }
    expect table_rows("houses") == ["uuid:a,house:1,a.xml,2,answered"]
    expect rooms_written()
      == ["room1,4,answered,3,answered,12,answered", "room3,0,answered,,unanswered,0,answered"]
  })
}

// How a value gets there. A surveyor can type over a calculation that isn't read-only.
table Origin         | is_shown: Bool | bind: Str                            | event: Str                | is_calculated: Bool {
  typed              | true           | ""                                   | ""                        | false
  typed_over_default | true           | ""                                   | "odk-instance-first-load" | false
  typed_over_formula | true           | "calculate='../x'"                   | ""                        | false
  typed_over_action  | true           | ""                                   | "xforms-value-changed"    | false
  hidden_formula     | false          | "calculate='../x'"                   | ""                        | true
  read_only_formula  | true           | "calculate='../x' readonly='true()'" | ""                        | true
  hidden_action      | false          | ""                                   | "xforms-value-changed"    | true
}

table Value     | text: Str | is_nothing: Bool {
  blank         | ""        | true
  zero          | "0"       | true
  point_zero    | "0.0"     | true
  padded        | "00.000"  | true
  no_units      | ".0"      | true
  negative_zero | "-0"      | true
  exponent      | "0E0"     | true
  not_a_number  | "NaN"     | true
  small         | "0.01"    | false
  ten           | "10"      | false
  negative      | "-1"      | false
  point         | "."       | false
  words         | "0 m"     | false
}

type Fields = List<(Origin, Value)> where 1 <= it.size <= 3

test "a named room is written, whole, just if it has more than a calculated nothing" (
  fields: Fields,
) with scenarios {
  var nodes = "", body = "", model = "", rows = "", answers = "", expected = "first"
  for at, (origin, value) in fields {
    nodes.add("<q{at}/>")
    if origin.is_shown { body.add("<input ref='/data/q{at}'/>") }
    model.add("<bind nodeset='/data/q{at}' {origin.bind}/>")
    if origin.event != "" {
      model.add("<setvalue ref='/data/q{at}' event='{origin.event}' value='../x'/>")
    }

    rows.add("house:1,q{at},,rooms,q{at},first\n")
    answers.add("<q{at}>{value.text}</q{at}>")
    expected.add(if value == :blank { Text(",,unanswered") } else { ",{value.text},answered" })
  }

  exists = fields.any(((origin, value)) => {
    if origin.is_calculated { not value.is_nothing } else { value != :blank }
  })

  in_empty_folder(() => {
    write_form(1, nodes, body, model)
    write_mapping(rows_of(rows))
    write_house("a", 1, answers)
    expect run_merge().exit_code == 0
    expect rooms_written().join("\n") == if exists { expected[..] } else { "" }
    expect table_rows("houses") == ["uuid:a,house:1,a.xml,{Int(exists)},answered"]
  })
}

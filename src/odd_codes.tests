// Translated choices whose codes have punctuation, which XLSForm copies into their labels' ids.
import server/scenarios
import ./fixtures { rows_of }
import ./xlsform {
  added, in_empty_folder, mapping_rows, run_draft, run_tally, write_form, write_house,
  write_mapping,
}

// Each choice has its code and its label.
fn write_translated(version: Int, name: Str, choices: [(Str, Str)]) {
  var texts = "", items = ""
  for (code, label) in choices {
    id = "/data/{name}/{code}:label"
    texts.add("<text id=\"{id}\"><value>{label}</value></text>")
    items.add("<item><label ref=\"jr:itext('{id}')\"/><value>{code}</value></item>")
  }

  model = "<itext><translation lang='English'>{texts}</translation></itext>"
  write_form(version, "<{name}/>", "<select1 ref='/data/{name}'>{items}</select1>", model)
}

test "choices with brackets in their codes are followed when they're swapped" with scenarios {
  in_empty_folder(() => {
    write_translated(1, "wall", [("(a)", "Mud"), ("(b)", "Brick")])
    write_translated(2, "wall", [("(a)", "Brick"), ("(b)", "Mud")])
    expect run_draft() == added(6, to_review: 2)
    flagged = mapping_rows().filter(row => row.needs_review())
    expect flagged.map(row => "{row.version} {row.choice} {row.label} > {row.becomes}")
      == ["house:2 (a) Brick > (b)", "house:2 (b) Mud > (a)"]
  })
}

test "their rewording calls for care, even if their rows have no labels" with scenarios {
  in_empty_folder(() => {
    write_translated(1, "age", [("new_(a)", "Under 5 years"), ("old_(b)", "5 years or more")])
    write_translated(2, "age", [("new_(a)", "Under 20 years"), ("old_(b)", "20 years or more")])
    rows = "house:1,age,,houses,age\nhouse:1,age,new_(a),,,,new\nhouse:1,age,old_(b),,,,old\n"
    write_mapping(rows_of(rows + rows.replace("house:1", "house:2")))
    write_house("a", 1, "<age>old_(b)</age>")
    write_house("b", 2, "<age>new_(a)</age>")

    result = run_tally("--column houses.age")
    expect result.exit_code == 0 and result.stderr.contains("houses.age: Compare with care.")
    expect result.stdout.lines()[1..]
      == ["new,1,0,1,0,0,0,0,0,50.0,50.0", "old,1,0,1,0,0,0,0,0,50.0,50.0"]
  })
}

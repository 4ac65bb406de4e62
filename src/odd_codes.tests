// Translated choices whose codes have punctuation, which XLSForm copies into their labels' ids.
import server/scenarios
import ./helpers/commands {
  accept_draft, added, in_empty_folder, last_answers, mapping_rows, run_draft, run_merge, run_tally,
  write_mapping,
}
import ./helpers/fixtures { rows_of }
import ./helpers/xml_files { write_form, write_house }

// How a form leads from a choice to its label.
type Layout = xlsform | code_as_id | double_quoted | itemset

fn escaped(text: Str) -> Text {
  text.replace("&", "&amp;").replace("<", "&lt;").replace(`"`, "&quot;")
}

// Each choice has its code and its label.
fn write_translated(version: Int, name: Str, choices: [(Str, Str)], layout: Layout = :xlsform) {
  var texts = "", items = ""
  for (code, label) in choices {
    id = escaped(if layout == :code_as_id { code } else { "/data/{name}/{code}:label" })
    texts.add("<text id=\"{id}\"><value>{label}</value></text>")
    link = match layout {
      :xlsform | :code_as_id => "<label ref=\"jr:itext('{id}')\"/>"
      :double_quoted => "<label ref=\"jr:itext( &quot;{id}&quot; )\"/>"
      :itemset => "<itextId>{id}</itextId>"
    }

    items.add("<item>{link}<value>{escaped(code)}</value></item>")
  }

  var model = "<itext><translation lang='English'>{texts}</translation></itext>"
  if layout == :itemset {
    // The list's name is as odd as a code, but XPath has no way to put a ' between two others.
    list = escaped("list" + choices[0].0.replace("'", ""))
    model.add("<instance id=\"{list}\"><root>{items}</root></instance>")
    items = "<itemset nodeset=\"randomize(instance('{list}')/root/item[not(selected(x, 'y'))])\">"
      + "<value ref='value'/><label ref='jr:itext(itextId)'/></itemset>"
  }

  write_form(version, "<{name}/>", "<select1 ref='/data/{name}'>{items}</select1>", model)
}

test "choices with brackets in their codes are followed when they're swapped" with scenarios {
  in_empty_folder(() => {
    write_translated(1, "wall", [("(a)", "Mud"), ("(b)", "Brick")])
    write_translated(2, "wall", [("(a)", "Brick"), ("(b)", "Mud")])
    expect run_draft() == added(6, to_review: 2)
    flagged = mapping_rows().filter(row => row.needs_review())
    expect flagged.map(row => "{row.version} {row.choice} {row.label} > {row.becomes}")
      == ["house:2 (a) Brick > (b)", "house:2 (b) Mud > (a)"]
  })
}

test "reworded choices with brackets in their codes call for care, even with no row labels"
    with scenarios {
  in_empty_folder(() => {
    write_translated(1, "age", [("new_(a)", "Under 5 years"), ("old_(b)", "5 years or more")])
    write_translated(2, "age", [("new_(a)", "Under 20 years"), ("old_(b)", "20 years or more")])
    rows = "house:1,age,,houses,age\nhouse:1,age,new_(a),,,,new\nhouse:1,age,old_(b),,,,old\n"
    write_mapping(rows_of(rows + rows.replace("house:1", "house:2")))
    write_house("a", 1, "<age>old_(b)</age>")
    write_house("b", 2, "<age>new_(a)</age>")

    result = run_tally("--column houses.age")
    expect result.exit_code == 0 and result.stderr.contains("houses.age: Compare with care.")
    expect result.stdout.lines()[1..]
      == ["new,1,0,1,0,0,0,0,0,50.0,50.0", "old,1,0,1,0,0,0,0,0,50.0,50.0"]
  })
}

const characters = `()'" /[]|:;,=-&<a1`

type Position = Int where 0 <= it < characters.size
type Spelling = List<Position> where 1 <= it.size <= 5

fn code_of(spelling: Spelling) -> Text {
  spelling.map(at => characters[at..at + 1]).join("").trim()
}

test "whatever is in their codes, swapped choices are flagged and their answers kept apart" (
  first: Spelling,
  second: Spelling,
  layout: Layout,
) with scenarios {
  // They share no word, since a-1 would rightly be taken for a successor of a.
  (a, b) = (code_of(first), code_of(second).replace("a", "b").replace("1", "2"))
  if a == "" or b == "" or a == b { return }

  in_empty_folder(() => {
    write_translated(1, "wall", [(a, "Mud"), (b, "Brick")], layout)
    write_translated(2, "wall", [(a, "Brick"), (b, "Mud")], layout)
    expect run_draft() == added(6, to_review: 2)
    expect mapping_rows().filter(row => row.is_choice()).map(row => "{row.choice} {row.label}")
      == ["{a} Mud", "{b} Brick", "{a} Brick", "{b} Mud"]

    accept_draft()
    for at, (version, code) in [(1, a), (1, b), (2, b), (2, a)] {
      write_house("{at}", version, "<wall>{escaped(code)}</wall>")
    }

    expect run_merge().exit_code == 0
    [mud, brick, later_mud, later_brick] = last_answers() else panic("there are four houses")
    expect mud == later_mud and brick == later_brick and mud != brick
  })
}

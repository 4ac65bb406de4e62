// Houses that were edited several times, when some of the files are missing.
import server/scenarios { CommandResult, write_file }
import ./fixtures { rows_of }
import ./xlsform { in_empty_folder, run_merge, table_rows, write_form, write_mapping }

fn with_form(scene: fn()) {
  in_empty_folder(() => {
    write_form(1, "<owner/>", "<input ref='/data/owner'/>")
    write_mapping(rows_of("house:1,owner,,houses,owner"))
    scene()
  })
}

fn write_edit(name: Str, replaces: Str? = none, root: Str? = none) {
  var meta = "<instanceID>uuid:{name}</instanceID>"
  if replaces is some(id) { meta.add("<deprecatedID>uuid:{id}</deprecatedID>") }
  if root is some(id) { meta.add("<rootUuid>uuid:{id}</rootUuid>") }
  write_file(
    "sent/{name}.xml",
    "<data id='house' version='1'><owner>{name}</owner><meta>{meta}</meta></data>",
  )
}

fn house_ids() -> List<Text> { table_rows("houses").map(row => Text(row.cut(',').0)) }

// Returns each file that is in problems.csv, and its problem.
fn listed() -> List<Text> {
  table_rows("problems").map(row => {
    cells = row.split(',').list()
    "{cells[0]} {cells[2]}"
  })
}

test "the last edit replaces the original, though the one between is missing" with scenarios {
  with_form(() => {
    write_edit("a")
    write_edit("c", replaces: "b", root: "a")
    expect run_merge()
      == CommandResult { stdout: "Wrote 1 house and 0 rooms to out, and left out 1 file.\n" }
    expect house_ids() == ["uuid:c"] and listed() == ["a.xml replaced"]
  })
}

test "two edits of one root are rivals, if nothing says which is later" with scenarios {
  with_form(() => {
    write_edit("a", root: "a")
    write_edit("b", replaces: "a", root: "a")
    write_edit("d", replaces: "c", root: "a")
    write_edit("e", root: "e")
    expect run_merge() == CommandResult {
      exit_code: 1,
      stdout: "Wrote 1 house and 0 rooms to out, and left out 3 files.\n",
      stderr: "consolidate: 3 problems need attention, in problems.csv\n",
    }

    expect house_ids() == ["uuid:e"]
    expect listed() == ["a.xml conflict", "b.xml conflict", "d.xml conflict"]
  })
}

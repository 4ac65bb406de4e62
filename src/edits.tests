// Houses that were edited several times, when some of the files are missing.
import server/scenarios { CommandResult, write_file }
import ./helpers/commands { in_empty_folder, run_merge, table_rows, write_mapping }
import ./helpers/fixtures { rows_of }
import ./helpers/xml_files { write_form }

fn with_form(scene: fn()) {
  in_empty_folder(() => {
    write_form(1, "<owner/>", "<input ref='/data/owner'/>")
    write_mapping(rows_of("house:1,owner,,houses,owner"))
    scene()
  })
}

fn write_edit(name: Str, replaces: Str? = none, root: Str? = none) {
  var meta = "<instanceID>uuid:{name}</instanceID>"
  if replaces is some(id) { meta.add("<deprecatedID>uuid:{id}</deprecatedID>") }
  if root is some(id) { meta.add("<rootUuid>uuid:{id}</rootUuid>") }
  write_file(
    "sent/{name}.xml",
    "<data id='house' version='1'><owner>{name}</owner><meta>{meta}</meta></data>",
  )
}

fn house_ids() -> List<Text> { table_rows("houses").map(row => Text(row.cut(',').0)) }

// Returns each file that is in problems.csv, and its problem.
fn listed() -> List<Text> {
  table_rows("problems").map(row => {
    cells = row.split(',').list()
    "{cells[0]} {cells[2]}"
  })
}

test "the last edit replaces the original, though the one between is missing" with scenarios {
  with_form(() => {
    write_edit("a")
    write_edit("c", replaces: "b", root: "a")
    expect run_merge()
      == CommandResult { stdout: "Wrote 1 house and 0 rooms to out, and left out 1 file.\n" }
    expect house_ids() == ["uuid:c"] and listed() == ["a.xml replaced"]
  })
}

test "two edits of one root are rivals, if nothing says which is later" with scenarios {
  with_form(() => {
    write_edit("a", root: "a")
    write_edit("b", replaces: "a", root: "a")
    write_edit("d", replaces: "c", root: "a")
    write_edit("e", root: "e")
    expect run_merge() == CommandResult {
      exit_code: 1,
      stdout: "Wrote 1 house and 0 rooms to out, and left out 3 files.\n",
      stderr: "consolidate: 3 problems need attention, in problems.csv\n",
    }

    expect house_ids() == ["uuid:e"]
    expect listed() == ["a.xml conflict", "b.xml conflict", "d.xml conflict"]
  })
}

// One step in the history of one of two houses. Its first is the original, and each other is an
// edit of the latest, or of the one before that.
data Step { is_second_house: Bool, skips_latest: Bool, is_lost: Bool }
type Steps = List<Step> where it.size <= 7
data Saved { name: Text, parent: Text?, is_lost: Bool }

fn history_of(house: Str, steps: [Step]) -> List<Saved> {
  var history = List<Saved>()
  for at, step in steps {
    back = if step.skips_latest and at > 1 { 2 } else { 1 }
    parent: Text? = if at == 0 { none } else { history[at - back].name }
    history.push(Saved { name: "{house}{at}", parent, is_lost: step.is_lost })
  }

  history
}

test "whichever files are lost, a house is its one latest edit, or is reported as a conflict" (
  steps: Steps,
  originals_name_themselves: Bool,
) with scenarios {
  with_form(() => {
    var houses = List<Text>(), problems = List<Text>()
    for house in ["a", "b"] {
      history = history_of(house, steps.filter(step => step.is_second_house == (house == "b")))
      found = history.filter(saved => not saved.is_lost)
      for saved in found {
        has_root = saved.parent is not none or originals_name_themselves
        write_edit(saved.name, saved.parent, if has_root { history[0].name } else { none })
      }

      latest = found.filter(saved => {
        if saved.parent is none { return found.size == 1 }
        not found.any(other => other.parent == saved.name)
      })

      for saved in found {
        if latest.size > 1 {
          problems.push("{saved.name}.xml conflict")
        } else if latest.has(saved) {
          houses.push("uuid:{saved.name}")
        } else {
          problems.push("{saved.name}.xml replaced")
        }
      }
    }

    write_edit("c")
    expect run_merge().exit_code == u8(problems.any(problem => problem.ends_with("conflict")))
    expect house_ids() == houses + ["uuid:c"] and listed() == problems
  })
}

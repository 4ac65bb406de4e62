// A list of villages that's filtered by district, where each district numbers its own.
import server/scenarios
import ./helpers/commands {
  accept_draft, added, codebook_on, in_empty_folder, last_answers, mapping_rows, run_draft,
  run_merge,
}
import ./helpers/xml_files { items, write_form, write_house }

// `districts` has each one's villages, which are numbered from 1.
fn write_villages(version: Int, districts: [List<Text>]) {
  var list = ""
  for district, villages in districts {
    for at, village in villages {
      list.add("<item><name>{at + 1}</name><label>{village}</label>")
      list.add("<district>d{district}</district></item>")
    }
  }

  write_form(
    version,
    "<district/><vdc/>",
    """
      <select1 ref="/data/district"><label>District</label>{items("d0=Gorkha d1=Dolakha")}</select1>
      <select1 ref="/data/vdc">
        <label>Village</label>
        <itemset nodeset="instance('vdc')/root/item[district= /data/district ]">
          <value ref="name"/><label ref="label"/>
        </itemset>
      </select1>
      """,
    "<instance id='vdc'><root>{list}</root></instance>",
  )
}

fn village_rows() -> List<Text> {
  mapping_rows()
    .filter(row => row.question == "vdc" and row.is_choice())
    .map(
      row => "{row.label} > {row.becomes}" + if row.review == "" { "" } else { " ({row.review})" }
    )
}

test "a code that districts share is named by its code, and has all of its labels" with scenarios {
  in_empty_folder(() => {
    write_villages(1, [["Barpak", "Laprak"], ["Jiri", "Singati"]])
    write_villages(2, [["Barpak", "Laprak"], ["Singati", "Jiri"]])
    expect run_draft() == added(12, to_review: 2)
    expect village_rows() == [
      "Barpak; Jiri > 1",
      "Laprak; Singati > 2",
      `Barpak; Singati > 1 (reworded from "Barpak; Jiri" in house:1)`,
      `Laprak; Jiri > 2 (reworded from "Laprak; Singati" in house:1)`,
    ]

    accept_draft()
    write_house("jiri", 1, "<district>d1</district><vdc>1</vdc>")
    expect run_merge().exit_code == 0
    expect last_answers() == ["1,answered"]

    codebook = codebook_on("houses.vdc")
    expect codebook[..3]
      == ["**Compare with care.**", "", "- Some choices were reworded or merged."]
    expect codebook.has(`  - 1 "Barpak; Jiri"`) and codebook.has(`  - 1 "Barpak; Singati"`)
  })
}

type Village = barpak | laprak | jiri | singati
type District = List<Village> where 1 <= it.size <= 3
type Version = List<District> where 1 <= it.size <= 3
type Versions = List<Version> where 1 <= it.size <= 3

fn villages_numbered(code: Str, version: Version) -> Set<Text> {
  number = code.to_int() else panic("villages are numbered")
  Set.of(version.filter_map(district => district.get(number - 1).map(each => Text(each.name))))
}

fn villages_in(text: Str) -> Set<Text> {
  Set.of(Village.all.map(village => Text(village.name)).filter(name => text.contains(name)))
}

test "no house is written under another village's name unless staff are asked" (
  versions: Versions,
  is_drafted_in_turn: Bool,
) with scenarios {
  in_empty_folder(() => {
    for at, version in versions {
      write_villages(at, version.map(district => district.map(village => Text(village.name))))
      if is_drafted_in_turn or at == versions.size - 1 { expect run_draft().exit_code == 0 }
    }

    // For each name in the tables, the villages that it stands for in each version that has it.
    var meanings = Map<Text, List<Set<Text>>>()
    for at, version in versions {
      for row in mapping_rows() {
        if row.version != "house:{at}" or row.question != "vdc" or not row.is_choice() { continue }
        villages = villages_numbered(row.choice, version)
        expect villages_in(row.label) == villages

        named = villages_in(row.becomes)
        expect if villages.size > 1 {
          named.is_empty()
        } else {
          villages.has_all(named) or row.needs_review()
        }

        meanings.get_or_insert(row.becomes, []).push(villages)
      }
    }

    accept_draft()
    write_house("1", 0, "")
    expect run_merge().exit_code == 0
    codebook = codebook_on("houses.vdc")
    listed = codebook
      .filter(line => line.starts_with("  - "))
      .map(line => { villages_in(line.cut_last('"').0) })

    expect meanings.all((_, each) => each.all(villages => listed.has(villages)))
    is_unchanged = meanings.all((_, each) => each == List.filled(versions.size, each[0]))
    expect (codebook[0] == "**Compare with care.**") == not is_unchanged
  })
}

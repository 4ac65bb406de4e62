// The words that are shown with a question: its label, its hint and the titles of its groups.
import server/scenarios
import ./xlsform {
  accept_draft, added, codebook_on, in_empty_folder, mapping_rows, run_draft, run_merge, write_form,
  write_house,
}

fn write_area(version: Int, hint: Str) {
  write_form(
    version,
    "<area/>",
    "<input ref='/data/area'><label>Plinth area</label><hint>{hint}</hint></input>",
    "<bind nodeset='/data/area' type='decimal'/>",
  )
}

fn reviews() -> List<Text> {
  mapping_rows().filter(row => row.needs_review()).map(row => "{row.column}: {row.review}")
}

fn merge_as_drafted() {
  accept_draft()
  write_house("1", 1, "")
  expect run_merge().exit_code == 0
}

test "square feet and square metres aren't called comparable" with scenarios {
  in_empty_folder(() => {
    write_area(1, "In square feet")
    write_area(2, "In square metres")
    expect run_draft() == added(2, to_review: 1)
    expect reviews() == ["area: same as house:1 area, but its hint differs"]

    merge_as_drafted()
    area = codebook_on("houses.area")
    expect area[..3] == ["**Compare with care.**", "", "- The hint differs."]
    expect area.has(`  - Hint: "In square feet"`) and area.has(`  - Hint: "In square metres"`)
  })
}

test "nor are questions in a retitled group, or about another person" with scenarios {
  in_empty_folder(() => {
    for (version, person, title) in [(1, "owner", "Before"), (2, "tenant", "After")] {
      write_form(
        version,
        "<owner/><tenant/><age/><g><storeys/></g>",
        """
          <input ref="/data/owner"><label>Owner</label></input>
          <input ref="/data/tenant"><label>Tenant</label></input>
          <input ref="/data/age"><label>Age of <output value="/data/{person}"/></label></input>
          <group ref="/data/g">
            <label>{title} the earthquake</label>
            <input ref="/data/g/storeys"><label>Storeys</label></input>
          </group>
          """,
      )
    }

    expect run_draft() == added(8, to_review: 2)
    expect reviews() == [
      "age: same as house:1 age, but it inserts other answers",
      "storeys: same as house:1 g/storeys, but its groups' titles differ",
    ]

    merge_as_drafted()
    expect codebook_on("houses.owner")[0] == "**Comparable.**"

    age = codebook_on("houses.age")
    expect age[..3]
      == ["**Compare with care.**", "", "- Different answers are inserted in its words."]
    expect age.has(`- house:1, age: "Age of", inserting /data/owner (text)`)
    expect age.has(`- house:2, age: "Age of", inserting /data/tenant (text)`)

    storeys = codebook_on("houses.storeys")
    expect storeys[..3]
      == ["**Compare with care.**", "", "- The titles of the groups around it differ."]
    expect storeys.has(`  - In the group "Before the earthquake"`)
    expect storeys.has(`  - In the group "After the earthquake"`)
  })
}

test "a hint that was only translated is the same hint" with scenarios {
  in_empty_folder(() => {
    write_area(1, "In square feet")
    write_form(
      2,
      "<area/>",
      `<input ref="/data/area"><label ref="jr:itext('l')"/><hint ref="jr:itext('h')"/></input>`,
      """
        <itext>
          <translation lang="English">
            <text id="l"><value>Plinth area</value></text>
            <text id="h"><value>In square feet</value></text>
          </translation>
          <translation lang="Nepali">
            <text id="l"><value>प्लिन्थ क्षेत्रफल</value></text>
            <text id="h"><value>वर्ग फिटमा</value></text>
          </translation>
        </itext>
        <bind nodeset="/data/area" type="decimal"/>
        """,
    )

    expect run_draft() == added(2, to_review: 0)
    merge_as_drafted()
    expect codebook_on("houses.area")[0] == "**Comparable.**"
  })
}

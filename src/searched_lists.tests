// Questions that take their choices from an attached file, as one whose appearance is search(…)
// does.
import server/scenarios { CommandResult }
import ./helpers/commands {
  added, codebook_on, in_empty_folder, last_answers, mapping_rows, run_draft, run_merge,
  write_mapping,
}
import ./helpers/xml_files { write_form, write_house }
import ./mapping { Row }

fn write_search() {
  write_form(
    1,
    "<vdc/>",
    """
      <select1 appearance="search('villages')" ref="/data/vdc">
        <label>Village</label>
        <item><label>vdc_label</label><value>vdc_key</value></item>
        <item><label>Not listed</label><value>99</value></item>
      </select1>
      """,
  )
  write_house("1", 1, "<vdc>barpak</vdc>")
  write_house("2", 1, "<vdc>99</vdc>")
}

test "a village from a searched list is answered" with scenarios {
  in_empty_folder(() => {
    write_search()
    expect run_draft() == added(2, to_review: 0)
    expect run_merge()
      == CommandResult { stdout: "Wrote 2 houses and 0 rooms to out, and left out 0 files.\n" }
    expect last_answers() == ["barpak,answered", "99_not_listed,answered"]
  })
}

test "a searched list may have a row for a village, or one for the file's columns" with scenarios {
  in_empty_folder(() => {
    write_search()
    expect run_draft().exit_code == 0
    row = Row { version: "house:1", question: "vdc", choice: "barpak", becomes: "barpak_gorkha" }
    write_mapping(mapping_rows() + [row, Row { ..row, choice: "vdc_key", becomes: "vdc_key" }])
    expect run_merge().exit_code == 0
    expect last_answers() == ["barpak_gorkha,answered", "99_not_listed,answered"]
  })
}

const column_names = "<item><label>vdc_label</label><value>vdc_key</value></item>"
const one_village = "<item><label>Barpak</label><value>barpak</value></item>"
const itemset = `<itemset nodeset="instance('villages')/root/item"><value ref="name"/></itemset>`

// Each way for a form to list villages, and whether the phone then offers those of an attached
// file.
table Source   | is_attached: Bool | list: Str    | appearance: Str {
  written_out  | false             | one_village  | ""
  autocomplete | false             | one_village  | "minimal search"
  searched     | true              | column_names | "search('villages')"
  filtered     | true              | column_names | "quick search('villages', 'matches', 'd', /data/d )"
  attached     | true              | itemset      | ""
}

table Extra | code: Str {
  zero      | "0"
  padded    | "07"
  refused   | "-98"
  unlisted  | "99"
}

test "whatever the phone offered is answered, and only its own choices get rows" (
  source: Source,
  extras: List<Extra>,
  is_multiple: Bool,
) with scenarios {
  control = if is_multiple { "select" } else { "select1" }
  codes = Set.of(extras.map(extra => Text(extra.code))).keys()
  extra_items = codes.map(code => "<item><value>{code}</value></item>").join("")
  in_empty_folder(() => {
    attributes = "ref='/data/vdc' appearance=\"{source.appearance}\""
    write_form(
      1,
      "<vdc/>",
      "<{control} {attributes}>{source.list}{extra_items}</{control}>",
      `<instance id="villages" src="jr://file-csv/villages.csv"/>`,
    )

    expect run_draft().exit_code == 0
    rows = mapping_rows()[1..].map(row => row.choice)
    expect rows == if source.is_attached { codes } else { [Text("barpak")] + codes }

    // Only an attached file could have jiri.
    for at, answer in codes + ["barpak", "jiri"] { write_house("{at}", 1, "<vdc>{answer}</vdc>") }
    expect run_merge().exit_code == if source.is_attached { 0 } else { 1 }
    expect last_answers()
      == (codes + ["barpak"]).map(code => "{code},answered")
        + [if source.is_attached { "jiri,answered" } else { ",invalid" }]
  })
}

// XLSForm writes select_one_external like this.
const queried = `<input ref="/data/vdc" query="instance('villages')/root/item[d= /data/d ]"/>`

test "a queried list is from an attached file" with scenarios {
  in_empty_folder(() => {
    for version in 1..=2 { write_form(version, "<vdc/>", queried) }
    write_house("1", 1, "<vdc>3</vdc>")
    expect run_draft() == added(2, to_review: 0)
    expect run_merge().exit_code == 0
    expect codebook_on("houses.vdc")[0] == "**Compare with care.**"

    row = Row { version: "house:1", question: "vdc", choice: "3", becomes: "barpak" }
    write_mapping(mapping_rows() + [row])
    expect run_merge().exit_code == 0 and last_answers() == ["barpak,answered"]
  })
}

// A source of none is a query.
fn control_for(source: Source?) -> Text {
  listed = source else return queried
  "<select1 ref='/data/vdc' appearance=\"{listed.appearance}\">{listed.list}</select1>"
}

test "however two versions list villages, they're only comparable if both write them out" (
  first: Source?,
  second: Source?,
) with scenarios {
  in_empty_folder(() => {
    for version, source in [first, second] {
      attachment = `<instance id="villages" src="jr://file-csv/villages.csv"/>`
      write_form(version, "<vdc/>", control_for(source), attachment)
      write_house("{version}", version, "<vdc>barpak</vdc>")
    }

    expect run_draft().exit_code == 0 and run_merge().exit_code == 0
    expect last_answers() == ["barpak,answered", "barpak,answered"]
    is_attached = [first, second].any(source => source?.is_attached else true)
    expect codebook_on("houses.vdc")[0]
      == if is_attached { "**Compare with care.**" } else { "**Comparable.**" }
  })
}

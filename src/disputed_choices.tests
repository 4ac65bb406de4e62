// A new version of a choice that staff have named in more than one way.
import server/scenarios
import ./fixtures { rows_of }
import ./xlsform {
  added, in_empty_folder, items, mapping_rows, run_draft, write_form, write_mapping,
}

fn write_survey(version: Int, roofs: Str) {
  write_form(
    version,
    "<cost/><grade/><roof/>",
    "<input ref='/data/cost'><label>Cost</label></input>"
      + "<select1 ref='/data/grade'><label>Damage</label>{items("g1=Grade-1 g3=Grade-3")}</select1>"
      + "<select1 ref='/data/roof'><label>Roof</label>{items(roofs)}</select1>",
    "<bind nodeset='/data/cost' type='int'/>",
  )
}

test "staff are asked about a choice that they named in two ways, unless its list decides"
    with scenarios {
  in_empty_folder(() => {
    write_survey(1, "thatch other")
    write_survey(2, "thatch slate other")
    write_survey(3, "thatch slate other")
    write_mapping(rows_of("""
      house:1,cost,,houses,cost
      house:1,grade,,houses,grade
      house:1,grade,g1,,,,slight
      house:1,grade,g3,,,,collapsed
      house:1,roof,,houses,roof
      house:1,roof,thatch,,,,thatch
      house:1,roof,other,,,,other|slate
      house:2,cost,,omit,cost
      house:2,grade,,houses,grade
      house:2,grade,g1,,,,slight
      house:2,grade,g3,,,,moderate
      house:2,roof,,houses,roof
      house:2,roof,thatch,,,,thatch
      house:2,roof,slate,,,,slate
      house:2,roof,other,,,,other
      """))

    expect run_draft() == added(8, to_review: 2)
    flagged = mapping_rows().filter(row => row.needs_review())
    expect flagged.map(row => "{row.label} > {row.table_name}{row.becomes}: {row.review}") == [
      "Cost > omit: mapped to houses.cost in house:1 and to omit in house:2, so check what fits this version",
      "Grade-3 > moderate: mapped to collapsed in house:1 and to moderate in house:2, so check what fits this version",
    ]
  })
}

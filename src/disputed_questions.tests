// A new version of a question that staff have mapped in more than one way.
import server/scenarios
import ./fixtures { rows_of }
import ./xlsform { added, in_empty_folder, mapping_rows, run_draft, write_form, write_mapping }

fn write_length(version: Int, unit: Str) {
  write_form(
    version,
    "<n/><length/>",
    "<input ref='/data/n'><label>Measure in {unit}</label></input>"
      + "<input ref='/data/length'><label>Length of the house</label></input>",
    "<bind nodeset='/data/n' readonly='true()'/><bind nodeset='/data/length' type='decimal'/>",
  )
}

test "staff are asked which of their mappings a late version takes" with scenarios {
  (second, third, proposed, alternatives) = each(
    (
      "houses,length_ft",
      "houses,length_m",
      "houses,length_m,",
      "houses.length_ft in house:2 and to houses.length_m in house:3",
    ),
    (
      "houses,length",
      "omit,length",
      "omit,length,",
      "houses.length in house:2 and to omit in house:3",
    ),
    (
      "rooms,length,shed",
      "rooms,length,hall",
      "rooms,length,hall",
      "rooms.length for shed in house:2 and to rooms.length for hall in house:3",
    ),
  )

  in_empty_folder(() => {
    write_length(1, "feet")
    write_length(2, "feet")
    write_length(3, "metres")
    write_mapping(rows_of("house:2,length,,{second}\nhouse:3,length,,{third}"))
    expect run_draft() == added(1, to_review: 1)

    row = mapping_rows()[2]
    expect "{row.table_name},{row.column},{row.room}" == proposed
    expect row.review == "mapped to {alternatives}, so check what fits this version"
  })
}

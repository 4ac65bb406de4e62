// A new version of a choice that staff have named in more than one way.
import server/scenarios
import ../draft { draft }
import ../form { Translation }
import ../helpers/commands { added, in_empty_folder, mapping_rows, run_draft, write_mapping }
import ../helpers/fixtures { form_with, offers, one_question, rows_of }
import ../helpers/xml_files { items, write_form }

fn write_survey(version: Int, roofs: Str) {
  write_form(
    version,
    "<cost/><grade/><roof/>",
    "<input ref='/data/cost'><label>Cost</label></input>"
      + "<select1 ref='/data/grade'><label>Damage</label>{items("g1=Grade-1 g3=Grade-3")}</select1>"
      + "<select1 ref='/data/roof'><label>Roof</label>{items(roofs)}</select1>",
    "<bind nodeset='/data/cost' type='int'/>",
  )
}

test "staff are asked about a choice that they named in two ways, unless its list decides"
    with scenarios {
  in_empty_folder(() => {
    write_survey(1, "thatch other")
    write_survey(2, "thatch slate other")
    write_survey(3, "thatch slate other")
    write_mapping(rows_of("""
      house:1,cost,,houses,cost
      house:1,grade,,houses,grade
      house:1,grade,g1,,,,slight
      house:1,grade,g3,,,,collapsed
      house:1,roof,,houses,roof
      house:1,roof,thatch,,,,thatch
      house:1,roof,other,,,,other|slate
      house:2,cost,,omit,cost
      house:2,grade,,houses,grade
      house:2,grade,g1,,,,slight
      house:2,grade,g3,,,,moderate
      house:2,roof,,houses,roof
      house:2,roof,thatch,,,,thatch
      house:2,roof,slate,,,,slate
      house:2,roof,other,,,,other
      """))

    expect run_draft() == added(8, to_review: 2)
    flagged = mapping_rows().filter(row => row.needs_review())
    expect flagged.map(row => "{row.label} > {row.table_name}{row.becomes}: {row.review}") == [
      "Cost > omit: mapped to houses.cost in house:1 and to omit in house:2, so check what fits this version",
      "Grade-3 > moderate: mapped to collapsed in house:1 and to moderate in house:2, so check what fits this version",
    ]
  })
}

// One code has two labels, and one label has two codes.
table Grade     | code: Str | label: Str {
  light         | "a"       | "Light"
  heavy         | "b"       | "Heavy"
  severe        | "b"       | "Severe"
  recoded_heavy | "c"       | "Heavy"
  other         | "z"       | "Other"
}

table Naming    | names: Str {
  moderate      | "moderate"
  collapsed     | "collapsed"
  both          | "collapsed|moderate"
  both_reversed | "moderate|collapsed"
}

data Entry { grade: Grade, naming: Naming, is_pending: Bool }
type Version = List<Entry> where 1 <= it.size <= 3
type Versions = List<Version> where 1 <= it.size <= 4

fn entries_in(version: Version) -> List<Entry> {
  Map.of(version, entry => (Text(entry.grade.code), entry)).values()
}

fn grades_in(version: Version) -> Set<Grade> { Set.of(entries_in(version).map(each => each.grade)) }

fn written(version: Version) -> Text {
  entries_in(version)
    .map(entry => "{entry.grade.code}={entry.grade.label}>{entry.naming.names}")
    .join(" ")
}

// The reviewed rows that count for a grade of a new version, each as its version and its names.
fn rows_that_count(grade: Grade, new: Version, saved: [Version]) -> List<(Text, List<Text>)> {
  var all = List<(Text, List<Text>)>(), alike = List<(Text, List<Text>)>()
  for at, version in saved {
    for entry in entries_in(version) {
      if entry.grade != grade or entry.is_pending { continue }
      names = entry.naming.names.split('|').map(name => Text(name)).sorted()
      all.push(("v{at + 1}", names))
      if grades_in(version) == grades_in(new) { alike.push(("v{at + 1}", names)) }
    }
  }

  if alike.is_empty() { all } else { alike }
}

test "a review lists staff's names exactly when a row that counts lacks those proposed" (
  saved: Versions,
  others: Versions,
  is_late: Bool,
) {
  // The last has the list of a saved one, which would seldom be drawn.
  versions = saved + others + [entries_in(saved[0]).reversed()]
  texts = versions.map(version => written(version))
  (forms, all_rows) = one_question(texts.map(text => text[..]))

  var rows = copy all_rows
  for at, version in versions {
    if at >= saved.size { rows.retain(row => row.version != forms[at].version) }
    for edit row in rows {
      is_pending =
        entries_in(version).any(each => each.grade.code == row.choice and each.is_pending)
      if row.version == forms[at].version and is_pending { row.review = "check" }
    }
  }

  drafted = draft(if is_late { forms.reversed() } else { forms }, rows).rows
  for at in saved.size..versions.size {
    for grade in grades_in(versions[at]) {
      row = drafted.first_where(
        each => each.version == forms[at].version and each.choice == grade.code
      ) else panic("each choice is drafted")
      counted = rows_that_count(grade, versions[at], saved)
      is_disputed = counted.any(((_, names)) => names != row.successors().sorted())
      expect row.review.contains("mapped to") == is_disputed
      if not is_disputed { continue }
      for names, alike in counted.group_by(each => each.1) {
        expect alike.any(((version, _)) => row.review.contains("to {names.join("|")} in {version}"))
      }
    }
  }
}

test "a disputed name isn't passed on unflagged through a change of language" {
  (saved, rows) = one_question(["g3=Heavy>collapsed", "g3=Heavy>moderate"])
  var bilingual = offers("wall", "g3=Heavy")
  bilingual.choices[0].wordings[0].translations.push(Translation { text: "गम्भीर" })
  forms = saved + [form_with("v3", [bilingual]), form_with("v4", [offers("wall", "g3=गम्भीर")])]
  expect draft(forms, rows).rows.filter(row => row.is_choice()).map(row => row.review) == [
    "mapped to collapsed in v1 and to moderate in v2, so check what fits this version",
    "same as in v3, so make any correction here too",
  ]
}

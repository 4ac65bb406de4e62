// A new version of a question that staff have mapped in more than one way.
import server/scenarios
import ../draft { draft }
import ../form { Form, Question, Translation, Wording }
import ../helpers/commands { added, in_empty_folder, mapping_rows, run_draft, write_mapping }
import ../helpers/fixtures { asks, form_with, rows_of, worded }
import ../helpers/xml_files { write_form }
import ../mapping { Row }

fn write_length(version: Int, unit: Str) {
  write_form(
    version,
    "<n/><length/>",
    "<input ref='/data/n'><label>Measure in {unit}</label></input>"
      + "<input ref='/data/length'><label>Length of the house</label></input>",
    "<bind nodeset='/data/n' readonly='true()'/><bind nodeset='/data/length' type='decimal'/>",
  )
}

test "staff are asked which of their mappings a late version takes" with scenarios {
  (second, third, proposed, alternatives) = each(
    (
      "houses,length_ft",
      "houses,length_m",
      "houses,length_m,",
      "houses.length_ft in house:2 and to houses.length_m in house:3",
    ),
    (
      "houses,length",
      "omit,length",
      "omit,length,",
      "houses.length in house:2 and to omit in house:3",
    ),
    (
      "rooms,length,shed",
      "rooms,length,hall",
      "rooms,length,hall",
      "rooms.length for shed in house:2 and to rooms.length for hall in house:3",
    ),
  )

  in_empty_folder(() => {
    write_length(1, "feet")
    write_length(2, "feet")
    write_length(3, "metres")
    write_mapping(rows_of("house:2,length,,{second}\nhouse:3,length,,{third}"))
    expect run_draft() == added(1, to_review: 1)

    row = mapping_rows()[2]
    expect "{row.table_name},{row.column},{row.room}" == proposed
    expect row.review == "mapped to {alternatives}, so check what fits this version"
  })
}

type Asking = plainly | reworded | with_hint | as_number

fn length(asking: Asking) -> Question {
  match asking {
    :plainly => asks("length")
    :reworded => Question { ..asks("length"), wording: worded("Outer length") }
    :with_hint => Question { ..asks("length"), hint: worded("In feet") }
    :as_number => Question { ..asks("length"), kind: :number }
  }
}

table Decision     | cells: Str        | outcome: Str {
  feet             | "houses,feet,"    | "houses.feet"
  metres           | "houses,metres,"  | "houses.metres"
  shed             | "rooms,feet,shed" | "rooms.feet for shed"
  hall             | "rooms,feet,hall" | "rooms.feet for hall"
  omitted          | "omit,,"          | "omit"
  omitted_in_haste | "omit,feet,shed"  | "omit"
}

data Saved { asking: Asking, decision: Decision, is_pending: Bool }
type History = List<Saved> where 1 <= it.size <= 6

test "a review lists the alternatives exactly when the rows that a question repeats disagree" (
  history: History,
  asking: Asking,
  is_late: Bool,
) {
  var forms = List<Form>(), rows = List<Row>(), versions = Map<Text, List<Text>>()
  for at, saved in history {
    forms.push(form_with("v{at}", [length(saved.asking)]))
    review = if saved.is_pending { "check" } else { "" }
    rows.append(rows_of("v{at},length,,{saved.decision.cells},,{review}"))
    if saved.asking == asking and not saved.is_pending {
      versions.get_or_insert(saved.decision.outcome, []).push("v{at}")
    }
  }

  forms.insert(if is_late { 0 } else { forms.size }, form_with("new", [length(asking)]))
  review = draft(forms, rows).rows[0].review
  for decision in Decision.all {
    if versions.size > 1 and versions.get(decision.outcome) is some(found) {
      expect found.any(version => review.contains("to {decision.outcome} in {version}"))
    } else {
      expect not review.contains("to {decision.outcome} in")
    }
  }

  latest = history[history.size - 1]
  if versions.size == 1 and latest.asking == asking and not latest.is_pending {
    expect review == ""
  }
}

test "a review lists the alternatives even if other questions have taken both columns" {
  forms = [
    form_with("v1", [asks("width"), asks("length")]),
    form_with("v2", [asks("depth"), asks("length")]),
    form_with("v3", [asks("width"), asks("depth"), asks("length")]),
  ]

  saved =
    rows_of("v1,width,,houses,a\nv1,length,,houses,b\nv2,depth,,houses,b\nv2,length,,houses,a")
  row = draft(forms, saved).rows[2]
  expect row.column == "length"
  expect row.review
    == "mapped to houses.b in v1 and to houses.a in v2, so check what fits this version"
}

test "a label that only inserts an answer is the same question's once it gains words" {
  bare = Translation { text: "", inserts: ["/data/prompt"] }
  before = Question { path: "q", wording: Wording { translations: [bare] } }
  translated = Wording { translations: [bare, Translation { text: "of", inserts: ["/data/x"] }] }
  forms = [
    form_with("v1", [before]),
    form_with("v2", [before]),
    form_with("v3", [Question { ..before, wording: translated }]),
  ]

  expect draft(forms, rows_of("v1,q,,houses,a\nv2,q,,houses,b")).rows[0].review
    == "reworded from v2 q, but it inserts other answers; "
      + "mapped to houses.a in v1 and to houses.b in v2, so check what fits this version"
}

import csv
import ./cell { cell_for }
import ./form { Question }
import ./helpers/fixtures { asks, form_with, offers }
import ./mapping { empty_mapping, read_mapping, with_additions }
import ./plan { make_plan }

// These are few and alike, so that generated versions often rename, move and split them.
table Place   | path: Str {
  wall        | "wall"
  moved_wall  | "outside/wall"
  first_room  | "room1_wall"
  second_room | "room2_wall"
  each_room   | "room/wall"
}

table Material   | choice: Str {
  stone          | "stone"
  numbered_stone | "1=stone"
  stone_mud      | "stone_mud"
  stone_dry      | "2=stone_dry"
  brick          | "brick"
  other          | "other"
}

type Version = List<(Place, List<Material>)>
type Versions = List<Version> where it.size <= 4

fn forms_of(versions: [Version]) -> List<Form> {
  var forms = List<Form>()
  for at, version in versions {
    questions = Map.of(version, ((place, materials)) => {
      choices = Set.of(materials).map(material => material.choice).join(" ")
      (place, offers(place.path, choices))
    })

    forms.push(form_with("v{at + 1}", questions.values()))
  }

  forms
}

fn redrafted(text: Str, forms: [Form]) -> Text {
  with_additions(text, draft(forms, read_mapping(text)))
}

fn without_reviews(text: Str) -> List<Row> {
  read_mapping(text).map(row => Row { ..row, review: "" })
}

test "a draft that staff accept is a complete mapping, and drafting again adds nothing" (
  versions: Versions,
) {
  forms = forms_of(versions)
  rows = without_reviews(redrafted(empty_mapping(), forms))
  expect make_plan(forms, rows).placements.size == forms.sum(form => form.questions.size)
  expect draft(forms, rows) == Additions {}
}

test "a later version adds rows and reviews, and changes nothing else" (
  earlier: Versions,
  later: Version,
) {
  before = redrafted(empty_mapping(), forms_of(earlier))
  after = redrafted(before, forms_of(earlier + [later]))
  kept = without_reviews(before)
  expect without_reviews(after).first_items(kept.size) == kept
}

test "the choices of an omitted question get no rows" {
  forms = [
    form_with("v1", [Question { ..offers("member/sex", "f m"), repeat: "member" }, asks("a")]),
  ]
  expect draft(forms, []).rows.map(row => row.question) == ["member/sex", "a"]
}

// What staff may type in a spreadsheet, which mustn't confuse a later draft.
table Remark | text: Str {
  blank      | ""
  confirmed  | "not split"
  two_lines  | "ask Maya\r\nagain"
  punctuated | `a, "b"; c`
  nepali     | "ढुंगा"
  formula    | "=A1"
}

data Correction { row: u8, column: Corrected, remark: Remark }
type Corrected = label | column | becomes | review | note | checked_by

// Returns the mapping's cells as staff might leave them, with a column of their own.
fn corrected(text: Str, corrections: [Correction], is_reversed: Bool) -> List<List<Text>> {
  var sheet = csv.rows(text, ',').map(row => row + [Text("")])
  sheet[0][sheet[0].size - 1] = "checked_by"
  review = sheet[0].find("review") else panic("a mapping has a review column")
  for edit row in sheet[1..] { row[review] = "" }
  for correction in corrections {
    if sheet.size == 1 { break }
    column = sheet[0].find(correction.column.name) else panic("each is a heading")
    sheet[1 + Int(correction.row) % (sheet.size - 1)][column] = correction.remark.text
  }

  if not is_reversed { return sheet }
  sheet[1..].reverse()
  sheet.map(row => row.reversed())
}

test "whatever staff wrote survives a later draft, and each new reason reaches its own row" (
  earlier: Versions,
  later: Version,
  corrections: List<Correction>,
  is_reversed: Bool,
  has_semicolons: Bool,
  has_gaps: Bool,
) {
  separator = if has_semicolons { ";" } else { "," }
  sheet = corrected(redrafted(empty_mapping(), forms_of(earlier)), corrections, is_reversed)
  text = sheet
    .map(row => row.map(cell => "\"{cell.replace(`"`, `""`)}\"").join(separator))
    .join(if has_gaps { "\r\n\r\n" } else { "\n" })

  forms = forms_of(earlier + [later])
  saved = read_mapping(text)
  additions = draft(forms, saved)
  updated = with_additions(text, additions)
  after = csv.rows(updated, if has_semicolons { ';' } else { ',' }).filter(row => row.size > 1)
  expect after.size == sheet.size + additions.rows.size
  for at, row in sheet {
    for column, cell in row {
      expect after[at][column] == cell or (at > 0 and sheet[0][column] == "review")
    }
  }

  rows = read_mapping(updated)
  for at, row in saved {
    reasons = additions.reviews.filter(review => review.0 == row).map(review => review.1)
    expect rows[at].review == ([row.review] + reasons).filter(each => each != "").join("; ")
    expect rows[at].needs_review() == (row.needs_review() or not reasons.is_empty())
  }

  expect rows[saved.size..].map(row => Row { ..row, number: 0 }) == additions.rows
}

table Code | text: Str {
  one      | "1"
  two      | "2"
  three    | "3"
  word     | "x"
}

type Roof = thatch | slate | tile | tin
type Lists = List<List<(Code, Roof)>> where 1 <= it.size <= 4

test "if staff correct only the flagged rows, no answer is written under another's label" (
  lists: Lists,
  is_drafted_in_turn: Bool,
) {
  versions = lists.map(list => Map.of_pairs(list))
  var forms = List<Form>(), rows = List<Row>()
  for at, version in versions {
    choices = version.map((code, roof) => "{code.text}={roof.name}").join(" ")
    forms.push(form_with("v{at}", [offers("roof", choices)]))
    if not is_drafted_in_turn and at < versions.size - 1 { continue }

    rows.append(draft(forms, rows).rows)
    for edit row in rows {
      if row.is_choice() and row.needs_review() { row.becomes = "really_{row.label}" }
      row.review = ""
    }
  }

  var roofs = Map<Text, Roof>()
  for at, placement in make_plan(forms, rows).placements {
    for code, roof in versions[at] {
      value = cell_for(placement, code.text).value
      expect roofs.get_or_insert(value, roof) == roof
      expect Roof.all.all(other => other == roof or not value.contains(other.name))
    }
  }
}

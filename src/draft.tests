import ./fixtures { asks, form_with, offers }
import ./form { Question }
import ./mapping { empty_mapping, read_mapping, with_additions }
import ./plan { make_plan }

// These are few and alike, so that generated versions often rename, move and split them.
table Place   | path: Str {
  wall        | "wall"
  moved_wall  | "outside/wall"
  first_room  | "room1_wall"
  second_room | "room2_wall"
  each_room   | "room/wall"
}

table Material   | choice: Str {
  stone          | "stone"
  numbered_stone | "1=stone"
  stone_mud      | "stone_mud"
  stone_dry      | "2=stone_dry"
  brick          | "brick"
  other          | "other"
}

type Version = List<(Place, List<Material>)>
type Versions = List<Version> where it.size <= 4

fn forms_of(versions: [Version]) -> List<Form> {
  var forms = List<Form>()
  for at, version in versions {
    questions = Map.of(version, ((place, materials)) => {
      choices = Set.of(materials).map(material => material.choice).join(" ")
      (place, offers(place.path, choices))
    })

    forms.push(form_with("v{at + 1}", questions.values()))
  }

  forms
}

fn redrafted(text: Str, forms: [Form]) -> Text {
  with_additions(text, draft(forms, read_mapping(text)))
}

fn without_reviews(text: Str) -> List<Row> {
  read_mapping(text).map(row => Row { ..row, review: "" })
}

test "a draft that staff accept is a complete mapping, and drafting again adds nothing" (
  versions: Versions,
) {
  forms = forms_of(versions)
  rows = without_reviews(redrafted(empty_mapping(), forms))
  expect make_plan(forms, rows).placements.size == forms.sum(form => form.questions.size)
  expect draft(forms, rows) == Additions {}
}

test "a later version adds rows and reviews, and changes nothing else" (
  earlier: Versions,
  later: Version,
) {
  before = redrafted(empty_mapping(), forms_of(earlier))
  after = redrafted(before, forms_of(earlier + [later]))
  kept = without_reviews(before)
  expect without_reviews(after).first_items(kept.size) == kept
}

test "the choices of an omitted question get no rows" {
  forms = [
    form_with("v1", [Question { ..offers("member/sex", "f m"), repeat: "member" }, asks("a")]),
  ]
  expect draft(forms, []).rows.map(row => row.question) == ["member/sex", "a"]
}

import ../helpers/fixtures { mistakes_in, one_question }
import ../plan { make_plan }

fn refusals_of(versions: [Str]) -> List<Text> {
  (forms, rows) = one_question(versions)
  mistakes_in(forms, rows)
}

fn warning(row: Int, code: Str, name: Str, version: Str) -> Text {
  advice = `add that to becomes, or write "not split" under review`
  "row {row}: {code} may include {name} of {version}, so {advice}"
}

test "an old choice can't be given to one of its successors" {
  expect refusals_of(["stone>stone_mud", "stone_mud stone_cement"])
    == [warning(3, "stone", "stone_cement", "v2")]
  expect refusals_of(["1=ढुंगा>a", "1=ढुंगा-माटो>a 2=ढुंगा-सिमेन्ट>b"]) == [warning(3, "1", "b", "v2")]
}

test "an old choice can't be given to the successor that kept its code" {
  expect refusals_of(["stone", "stone stone_cement"]) == [warning(3, "stone", "stone_cement", "v2")]
}

test "a split that's mapped for one version has to be mapped for the others" {
  expect refusals_of(["wall>a", "wall>a|b", "a b"]) == [warning(3, "wall", "b", "v2")]
}

test "a choice may become all of its successors, or keep a name of its own" {
  old_choice = each("stone>stone_mud|stone_cement", "stone")
  expect refusals_of([old_choice, "stone_mud stone_cement"]).is_empty()
}

test "a narrower choice that was always there, or a code that was reused, isn't a split" {
  expect refusals_of(["brick mud_brick", "brick mud_brick"]).is_empty()
  expect refusals_of(["1=Brick>brick", "1=Stone>stone 2=Brick>brick"]).is_empty()
}

test "staff can confirm that a choice wasn't split" {
  var (forms, rows) = one_question(["brick", "brick mud_brick"])
  rows[1].review = "not split"
  expect make_plan(forms, rows).placements[0].meanings["brick"] == ["brick"]
}

test "an old choice can't be given to only some of its successors" {
  expect refusals_of(["stone>stone_mud|stone_cement", "stone_mud stone_cement stone_dry"])
    == [warning(3, "stone", "stone_dry", "v2")]
  expect refusals_of(["wall>a|b", "wall>a|b|c", "a b c"]) == [warning(3, "wall", "c", "v2")]
}

test "two choices with one label aren't the same just because they share a successor" {
  expect refusals_of([
    "stone_mud",
    "1=stone>a|stone_mud",
    "stone>b|stone_mud 1=stone>a|stone_mud",
    "a b",
  ]).is_empty()
  expect refusals_of(["stone>a|b 1=stone>a|b|c", "stone>a|b", "a b c"]).is_empty()
}

test "a successor isn't accounted for just because other may cover it" {
  expect refusals_of(["stone>stone_mud other>other|stone_cement", "stone_mud stone_cement other"])
    == [warning(3, "stone", "stone_cement", "v2")]
}

type Stone = stone_mud | stone_cement | stone_dry

// What staff wrote for one of the versions that only has stone.
data Coarse { successors: Stones, offered: List<Stone>, under_other: List<Stone> }
type Stones = List<Stone> where it.size > 0
type CoarseVersions = List<Coarse> where 1 <= it.size <= 2

fn names_of(stones: [Stone]) -> List<Text> { Set.of(stones).map(stone => Text(stone.name)) }

test "a merge refuses stone exactly if it leaves out a stone that its version didn't offer" (
  coarse: CoarseVersions,
) {
  versions = coarse.map(version => {
    other = [Text("other")] + names_of(version.under_other)
    "stone>{names_of(version.successors).join("|")} other>{other.join("|")} "
      + names_of(version.offered).join(" ")
  })

  (forms, rows) = one_question(versions.map(each => each[..]) + [names_of(Stone.all).join(" ")[..]])
  mistakes = mistakes_in(forms, rows)
  for at, version in coarse {
    row = rows.first_where(each => each.version == "v{at + 1}" and each.choice == "stone")
      else panic("each has stone")
    expect mistakes.any(mistake => mistake.starts_with("row {row.number}: "))
      == Stone.all.any(stone => not (version.successors + version.offered).has(stone))
  }
}

import ../helpers/fixtures { offers, one_question }

// The versions are v1, v2 and so on. Those in `saved` come first, and are already in the mapping.
fn drafted(versions: [Str], saved: [Str] = []) -> List<Offer> {
  (saved_forms, rows) = one_question(saved)
  var all = saved_forms.map(form => Offer(form.version, form.questions[0], rows))
  for choices in versions {
    all.push(Offer("v{all.size + 1}", offers("wall", choices), rows))
  }

  draft_choices(edit all)
  all
}

// A choice that needs review ends with a question mark.
fn outline(versions: [Str], saved: [Str] = []) -> List<Text> {
  drafted(versions, saved).map(offer => {
    offer.proposals
      .map(proposal => proposal.names.join("|") + if proposal.review.is_empty() { "" } else { "?" })
      .join(" ")
  })
}

test "choices that didn't change need no review" {
  expect outline(["mud other", "other mud"]) == ["mud other", "other mud"]
}

test "a choice is followed by its wording, and then by its code" {
  expect outline(["1=Mud 2=Brick", "1=Brick 2=Mud"]) == ["1_mud 2_brick", "2_brick? 1_mud?"]
  expect outline(["mud=Mud", "mud=Earth", "mud=Earth"]) == ["mud", "mud?", "mud?"]
  expect drafted(["mud=Mud", "mud=Earth"])[1].proposals[0].review == [`reworded from "Mud" in v1`]
}

test "a choice that was split gets all of its successors" {
  expect outline(["stone brick", "stone_mud stone_cement brick"])
    == ["stone_mud|stone_cement? brick", "stone_mud? stone_cement? brick"]
  expect outline(["stone_mud stone_cement", "stone"])[1] == "stone_mud|stone_cement?"
  expect outline(["stone", "stone_mud stone_dry", "stone_mud_a stone_mud_b stone_dry"])[0]
    == "stone_mud_a|stone_mud_b|stone_dry?"
}

test "a successor that kept the old code doesn't get the old answers" {
  expect outline(["stone", "stone stone_dry"]) == ["stone|stone_dry?", "stone stone_dry?"]
  expect outline(["1=Stone", "1=Stone-mud 2=Stone-dry"])[0] == "1_stone_mud|2_stone_dry?"
  expect outline(["wall=Masonry", "wall=Stone brick"]) == ["wall", "wall_2? brick?"]
  expect outline(["stone", "stone_mud"])[0] == "stone|stone_mud?"
}

test "other covers what its version didn't list" {
  expect outline(["mud straw other", "mud timber other"])
    == ["mud straw other|timber?", "mud timber? other|straw?"]
  expect outline(["stone 9=अन्य", "stone_a stone_b 9=अन्य"])
    == ["stone_a|stone_b? 9_अन्य", "stone_a? stone_b? 9_अन्य"]
}

test "a version that lacks a choice is asked about once, and a long list is cut short" {
  expect outline(["mud straw", "mud"]) == ["mud straw", "mud?"]
  expect outline(["mud"], saved: ["mud straw", "mud"]) == ["mud straw", "mud", "mud"]

  villages = List.filled_by(23, at => "v{at}").join(" ")
  expect drafted([villages, "v0"])[1].proposals[0].review[0].contains("v19, v20 and 2 more, so")
}

test "a new version takes the names that staff chose" {
  expect outline(["cgi tin"], saved: ["cgi>metal tin>metal"]) == ["metal metal", "metal metal"]
}

test "a saved choice is only questioned when there's a new name" {
  expect outline(["stone_a stone_b"], saved: ["stone"])[0] == "stone_a|stone_b?"
  expect outline(["brick mud_brick"], saved: ["brick", "brick mud_brick"])[0] == "brick"
}

test "a code that isn't a valid name gets one of its own" {
  expect outline(["a|b a/b"]) == ["a_b a_b_2"]
}

test "a shared code is named by its code, whatever else changed" {
  expect outline(["1=Barpak;Jiri 2=Laprak", "1=Jiri;Barpak 2=Laprak"])
    == ["1 2_laprak", "1 2_laprak"]
  expect outline(["1=Barpak;Jiri", "1=Barpak;Jiri;Gati 2=Laprak"]) == ["1", "1? 2_laprak?"]
  expect outline(["1=Barpak", "1=Barpak;Jiri", "1=Barpak", "1=Barpak;Gati"])
    == ["1_barpak", "1?", "1_barpak", "1?"]
  expect drafted(["1=Barpak", "1=Barpak;Jiri"])[1].proposals[0].review == [
    `reworded from "Barpak" in v1`,
    "this version lacks 1_barpak, so add that to becomes for any of its choices that includes it",
  ]
}

test "a shared code that is new needs review" {
  expect outline(["1=Barpak", "1=Barpak 2=Laprak;Jiri"]) == ["1_barpak", "1_barpak 2?"]
}

test "a shared code takes the name that staff chose, unless that is just one of its labels" {
  expect outline(["1=Barpak;Jiri"], saved: ["1=Barpak;Jiri>first"]) == ["first", "first"]
  expect outline(["1=Barpak;Jiri"], saved: ["1=Barpak;Jiri>1_barpak"]) == ["1_barpak", "1?"]
}

test "a shared code keeps its name when one of its labels is split" {
  expect outline(["1=Barpak;Jiri", "2=Jiri-east 3=Jiri-west"])[0] == "1|2_jiri_east|3_jiri_west?"
}

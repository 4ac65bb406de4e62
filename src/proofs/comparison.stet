// Why a column with none of the differences was asked alike in every version.
part of comparison

// What is known if a doesn't differ from b in this way.
spec fn is_ruled_out(
  difference: Difference,
  a: Placement,
  b: Placement,
  column: [Placement],
) -> Bool {
  is_exempt = a.subject != b.subject and asks_about(a.subject, b.version, column)
  (own, theirs) = (a.question, b.question)
  match difference {
    :kind => own.kind == theirs.kind
    :split => has_splits_of(b, a)
    :choices => has_names_of(b, a)
    :outside_choices => not own.has_outside_choices
    :choice_wording => has_labels_of(b, a)
    :wording => own.wording.says_same(theirs.wording)
    :hint =>
      is_exempt or (own.hint.shows_same(theirs.hint) and own.guidance.shows_same(theirs.guidance))
    :titles => is_exempt
      or (own.titles.size == theirs.titles.size
        and every at, title in own.titles { title.shows_same(theirs.titles[at]) })
    :inserts => is_exempt
      or own.wording.shows_same(theirs.wording)
      or not own.wording.says_same(theirs.wording)
    :conditions => own.conditions == theirs.conditions
    :formula => own.formula == theirs.formula
    :limits => own.limits == theirs.limits
    :room_limit => has_room_for(a, b.version, column)
  }
}

spec fn offers(placement: Placement, names: [Text]) -> Bool {
  any choice in placement.question.choices { names_of(placement, choice) == names }
}

spec fn has_splits_of(b: Placement, a: Placement) -> Bool {
  every _, names in a.meanings {
    names.size == 1
      or (offers(b, names.sorted())
        and every name in names { offers(a, [name]) or not offers(b, [name]) })
  }
}

spec fn has_names_of(b: Placement, a: Placement) -> Bool {
  every _, names in a.meanings {
    every name in names {
      any _, theirs in b.meanings { theirs.has(name) }
    }
  }
}

spec fn has_labels_of(b: Placement, a: Placement) -> Bool {
  every own in a.question.choices {
    not offers(b, names_of(a, own)) or any theirs in b.question.choices {
      names_of(a, own) == names_of(b, theirs)
        and own.has_labels_of(theirs)
        and theirs.has_labels_of(own)
    }
  }
}

spec fn are_grouped(
  groups: Map<List<Text>, List<Choice>>,
  placement: Placement,
  choices: [Choice],
) -> Bool {
  (every choice in choices {
    any names, _ in groups { names == names_of(placement, choice) }
  })
    and every names, group in groups {
      group.size > 0
        and every choice in group { choices.has(choice) and names == names_of(placement, choice) }
    }
}

proof fn no_difference_is_alike(a: Placement, b: Placement, column: [Placement]) {
  require a.names_its_choices(), b.names_its_choices()
  require every difference in Difference.all {
    is_ruled_out(difference, a, b, column) and is_ruled_out(difference, b, a, column)
  }

  claim is_asked_alike(a, b, column)

  prove every own in a.question.choices { offers(b, names_of(a, own)) } by {
    choice_is_offered(a, b, own)
  }
}

// A choice with one name is among b's names. It can't only be part of a split there, or a would
// offer that part by itself.
proof fn choice_is_offered(a: Placement, b: Placement, own: Choice) {
  require a.names_its_choices(), b.names_its_choices(), not b.question.has_outside_choices
  require has_splits_of(b, a), has_splits_of(a, b), has_names_of(b, a)
  require any choice in a.question.choices { identical(choice, own) }
  claim offers(b, names_of(a, own))

  names = a.meanings[own.code]
  if names.size == 1 {
    name = names[0]
    prove offers(a, [name])
    prove every code, theirs in b.meanings {
      if theirs.size == 1 and theirs.has(name) { offers(b, [name]) }
    } by {
      prove any choice in b.question.choices { choice.code == code }
    }
  }
}

proof fn grouped_are_offered(groups: Map<List<Text>, List<Choice>>, placement: Placement) {
  require are_grouped(groups, placement, placement.question.choices)
  claim every names: List<Text> { groups.has(names) == offers(placement, names) }
}

// Leaving other versions out of a column changes nothing for these two.
proof fn alike_in_whole(a: Placement, b: Placement, part: [Placement], column: [Placement]) {
  require is_asked_alike(a, b, part),
    every each in part {
      any other in column { identical(other, each) }
    }

  require every each in column {
    each.version != a.version or any other in part { identical(other, each) }
  }

  claim is_asked_alike(a, b, column)
}

// Decides how far the answers in one column can be compared between versions.
import ./form { Choice }
import ./placement { Placement, Subject }

part proofs/comparison

// From the best to the worst.
pub table Verdict | text: Str {
  one_version     | "Only one version asked it"
  comparable      | "Comparable"
  with_care       | "Compare with care"
  by_groups       | "Compare only after grouping choices"
  not_comparable  | "Not comparable"
}

pub table Difference | verdict: Verdict | explanation: Str {
  kind               | :not_comparable  | "The kind of answer differs."
  split              | :by_groups       | "A choice in one version is several in another."
  choices            | :with_care       | "Some choices weren't offered in every version, so not picking one says nothing there."
  outside_choices    | :with_care       | "The choices come from outside the form, so changes to them can't be seen."
  choice_wording     | :with_care       | "Some choices were reworded or merged."
  wording            | :with_care       | "The question was reworded."
  hint               | :with_care       | "The hint differs."
  titles             | :with_care       | "The titles of the groups around it differ."
  inserts            | :with_care       | "Different answers are inserted in its words."
  conditions         | :with_care       | "The condition for showing it differs, so it may have been put to different houses."
  formula            | :with_care       | "It was calculated in different ways."
  limits             | :with_care       | "The answers that it allows differ."
  room_limit         | :with_care       | "Some versions had space for only certain rooms, so they may have missed others."
}

pub data Comparison {
  verdict: Verdict,
  differences: List<Difference>,
  alike_versions: List<List<Text>>,  // the versions in each list asked it in the same way
  choice_groups: List<List<Text>>,   // the names that have to be counted together
}

// Rule 6 of NOTES.md: whatever one of these versions asked in this column, the others asked too.
spec fn are_comparable(versions: [Text], column: [Placement]) -> Bool {
  every a in column {
    every b in column {
      if a.version != b.version and versions.has(a.version) and versions.has(b.version) {
        is_asked_alike(a, b, column)
      }
    }
  }
}

spec fn is_asked_alike(a: Placement, b: Placement, column: [Placement]) -> Bool {
  opaque
  a.question.kind == b.question.kind
    and a.question.conditions == b.question.conditions
    and a.question.formula == b.question.formula
    and a.question.limits == b.question.limits
    and a.question.wording.says_same(b.question.wording)
    and has_choices_of(b, a)
    and has_room_for(a, b.version, column)
    and (a.question.has_captions_of(b.question)
      or (a.subject != b.subject and asks_about(a.subject, b.version, column)))
}

// Each of a's choices is one of b's, with the same names and labels.
spec fn has_choices_of(b: Placement, a: Placement) -> Bool {
  not a.question.has_outside_choices and every own in a.question.choices {
    any theirs in b.question.choices {
      names_of(a, own) == names_of(b, theirs)
        and own.has_labels_of(theirs)
        and theirs.has_labels_of(own)
    }
  }
}

spec fn names_of(placement: Placement, choice: Choice) -> [Text] {
  (placement.meanings.get(choice.code) else []).sorted()
}

spec fn asks_about(subject: Subject, version: Text, column: [Placement]) -> Bool {
  any each in column { each.version == version and each.subject == subject }
}

// A repeating group stands in for one that it replaced, but a named room only for itself.
spec fn has_room_for(a: Placement, version: Text, column: [Placement]) -> Bool {
  asks_about(a.subject, version, column)
    or (a.subject is not :named_room(_) and any each in column {
      each.version == version
        and each.subject is not :named_room(_)
        and not asks_about(each.subject, a.version, column)
    })
}

// `placements` are all those of one column.
pub fn compare(placements: [Placement]) -> Comparison {
  proved require every each in placements { each.names_its_choices() }

  // Answers are only called comparable if they were asked alike, in all versions or in a few.
  claim if result.verdict is :comparable | :one_version {
    are_comparable(placements.map(each => each.version), placements)
  }

  claim every versions in result.alike_versions { are_comparable(versions, placements) }

  // Different kinds of answer are never comparable at all.
  claim every a in placements {
    every b in placements {
      if a.version != b.version and a.question.kind != b.question.kind {
        result.verdict == :not_comparable
      }
    }
  }

  versions = Set.of(placements.map(placement => placement.version)).keys()
  differences = differences_among(placements)
  worst = differences.map(difference => difference.verdict).max_by(verdict => Int(verdict))
  Comparison {
    verdict: worst else if versions.size == 1 { :one_version } else { :comparable },
    differences,
    alike_versions: alike_versions(versions, placements),
    choice_groups: if differences.has(:split) { choice_groups(placements) } else { [] },
  }
}

fn differences_among(placements: [Placement]) -> List<Difference> {
  proved require every each in placements { each.names_its_choices() }
  claim if result.is_empty() {
    every a in placements {
      every b in placements { a.version == b.version or is_asked_alike(a, b, placements) }
    }
  }

  claim every a in placements {
    every b in placements {
      if a.version != b.version and a.question.kind != b.question.kind { result.has(:kind) }
    }
  }

  found = Difference.all.filter(difference => {
    placements.any(a => placements.any(b => {
      (a.version != b.version or a.subject != b.subject) and differs(difference, a, b, placements)
    }))
  })

  prove every a in placements {
    every b in placements {
      if found.is_empty() and a.version != b.version { is_asked_alike(a, b, placements) }
    }
  } by {
    no_difference_is_alike(a, b, placements)
  }

  found
}

// It's asked both ways round, so it only has to look from a to b.
fn differs(difference: Difference, a: Placement, b: Placement, column: [Placement]) -> Bool {
  claim result or is_ruled_out(difference, a, b, column)

  match difference {
    :kind => a.question.kind != b.question.kind
    :split => is_divided_by(a, b)
    :choices => a.names() != b.names()
    :outside_choices => a.question.has_outside_choices
    :choice_wording => {
      others = choices_by_meaning(b)
      a.question.choices.any(choice => match others.get(a.names_of(choice).sorted()) {
        some(twins) => not twins.any(twin => twin.is_worded_like(choice))

        // A code is named anew when it becomes shared.
        none => choice.is_shared() and b.question.choices.any(other => {
          other.code == choice.code and not other.is_worded_like(choice)
        })
      })
    }
    :wording => not a.question.wording.has_same_words(b.question.wording)
    :hint => not a.question.has_same_hint(b.question) and corresponds(a, b, column)
    :titles => not a.question.has_same_titles(b.question) and corresponds(a, b, column)
    :inserts => not a.question.has_same_inserts(b.question) and corresponds(a, b, column)
    :conditions => a.question.conditions != b.question.conditions
    :formula => a.question.formula != b.question.formula
    :limits => a.question.limits != b.question.limits
    :room_limit => not column.any(other => {
      other.version == b.version and (other.subject == a.subject or replaces(other, a, column))
    })
  }
}

// Whether a has a split choice that b lacks, or that b also offers a part of by itself.
fn is_divided_by(a: Placement, b: Placement) -> Bool {
  claim result or has_splits_of(b, a)

  own = choices_by_meaning(a)
  others = choices_by_meaning(b)
  a.meanings.any((_, names) => {
    names.size > 1
      and (not others.has(names.sorted())
        or names.any(name => others.has([name]) and not own.has([name])))
  })
}

// Whether b stands in for a in another version. The groups "Room 1" and "Room 2" don't make two
// versions differ if both have both.
fn corresponds(a: Placement, b: Placement, column: [Placement]) -> Bool {
  a.subject == b.subject
    or not column.any(other => other.version == b.version and other.subject == a.subject)
}

// Whether a's repeating group could be b's under another name.
fn replaces(a: Placement, b: Placement, column: [Placement]) -> Bool {
  a.subject is :each_row(_)
    and b.subject is :each_row(_)
    and not column.any(other => other.version == b.version and other.subject == a.subject)
}

fn choices_by_meaning(placement: Placement) -> Map<List<Text>, List<Choice>> {
  claim are_grouped(result, placement, placement.question.choices)
  claim every names: List<Text> { result.has(names) == offers(placement, names) }

  var choices = Map<List<Text>, List<Choice>>()
  for at, choice in placement.question.choices {
    invariant are_grouped(choices, placement, placement.question.choices[..at])

    choices.get_or_insert(placement.names_of(choice).sorted(), []).push(choice)
  }

  proof grouped_are_offered(choices, placement)
  choices
}

fn alike_versions(versions: [Text], placements: [Placement]) -> List<List<Text>> {
  proved require every each in placements { each.names_its_choices() }
  claim every group in result { are_comparable(group, placements) }

  var groups = List<List<Text>>()
  for version in versions {
    invariant every group in groups { are_comparable(group, placements) }

    fitting = groups.find_where(group => can_join(version, group, placements))
    if fitting is some(at) { groups[at].push(version) } else { groups.push([version]) }
  }

  groups.filter(group => group.size > 1)
}

fn can_join(version: Text, group: [Text], placements: [Placement]) -> Bool {
  proved require every each in placements { each.names_its_choices() }
  claim if result { are_comparable(group + [version], placements) }

  together = placements.filter(each => each.version == version or group.has(each.version))
  is_alike = differences_among(together).is_empty()
  prove every a in together {
    every b in together {
      if is_alike and a.version != b.version { is_asked_alike(a, b, placements) }
    }
  } by {
    alike_in_whole(a, b, together, placements)
  }

  is_alike
}

// Splits that overlap, as a|b and b|c do, make one group.
fn choice_groups(placements: [Placement]) -> List<List<Text>> {
  var groups = List<Set<Text>>()
  for placement in placements {
    for _, names in placement.meanings {
      if names.size == 1 { continue }
      var joined = Set.of(names)
      for group in groups {
        if group.has_any(joined) { joined.add_all(group) }
      }

      groups.retain(group => not group.has_any(joined))
      groups.push(joined)
    }
  }

  groups.map(group => group.keys().sorted())
}

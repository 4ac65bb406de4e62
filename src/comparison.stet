// Decides how far the answers in one column can be compared between versions.
import ./form { Choice }
import ./plan { Placement }

// From the best to the worst.
pub table Verdict | text: Str {
  one_version     | "Only one version asked it"
  comparable      | "Comparable"
  with_care       | "Compare with care"
  by_groups       | "Compare only after grouping choices"
  not_comparable  | "Not comparable"
}

pub table Difference | verdict: Verdict | explanation: Str {
  kind               | :not_comparable  | "The kind of answer differs."
  split              | :by_groups       | "A choice in one version is several in another."
  choices            | :with_care       | "Some choices weren't offered in every version, so not picking one says nothing there."
  outside_choices    | :with_care       | "The choices come from outside the form, so changes to them can't be seen."
  choice_wording     | :with_care       | "Some choices were reworded or merged."
  wording            | :with_care       | "The question was reworded."
  hint               | :with_care       | "The hint differs."
  titles             | :with_care       | "The titles of the groups around it differ."
  inserts            | :with_care       | "Different answers are inserted in its words."
  conditions         | :with_care       | "The condition for showing it differs, so it may have been put to different houses."
  formula            | :with_care       | "It was calculated in different ways."
  room_limit         | :with_care       | "Some versions had space for only certain rooms, so they may have missed others."
}

pub data Comparison {
  verdict: Verdict,
  differences: List<Difference>,
  alike_versions: List<List<Text>>,  // the versions in each list asked it in the same way
  choice_groups: List<List<Text>>,   // the names that have to be counted together
}

// `placements` are all those of one column.
pub fn compare(placements: [Placement]) -> Comparison {
  versions = Set.of(placements.map(placement => placement.version)).keys()
  differences = differences_among(placements)
  worst = differences.map(difference => difference.verdict).max_by(verdict => Int(verdict))
  Comparison {
    verdict: worst else if versions.size == 1 { :one_version } else { :comparable },
    differences,
    alike_versions: alike_versions(versions, placements),
    choice_groups: if differences.has(:split) { choice_groups(placements) } else { [] },
  }
}

fn differences_among(placements: [Placement]) -> List<Difference> {
  Difference.all.filter(difference => {
    placements.any(a => placements.any(b => {
      (a.version != b.version or a.subject != b.subject) and differs(difference, a, b, placements)
    }))
  })
}

// It's asked both ways round, so it only has to look from a to b.
fn differs(difference: Difference, a: Placement, b: Placement, column: [Placement]) -> Bool {
  match difference {
    :kind => a.question.kind != b.question.kind
    :split => is_divided_by(a, b)
    :choices => a.names() != b.names()
    :outside_choices => a.question.has_outside_choices
    :choice_wording => {
      others = choices_by_meaning(b)
      a.question.choices.any(choice => match others.get(a.names_of(choice).sorted()) {
        some(twins) => not twins.any(twin => twin.is_worded_like(choice))

        // A code is named anew when it becomes shared.
        none => choice.is_shared() and b.question.choices.any(other => {
          other.code == choice.code and not other.is_worded_like(choice)
        })
      })
    }
    :wording => not a.question.wording.has_same_words(b.question.wording)
    :hint => not a.question.has_same_hint(b.question) and corresponds(a, b, column)
    :titles => not a.question.has_same_titles(b.question) and corresponds(a, b, column)
    :inserts => not a.question.has_same_inserts(b.question) and corresponds(a, b, column)
    :conditions => a.question.conditions != b.question.conditions
    :formula => a.question.formula != b.question.formula
    :room_limit => not column.any(other => {
      other.version == b.version and room_name(other) == room_name(a)
    })
  }
}

// Whether a has a split choice that b lacks, or that b also offers a part of by itself.
fn is_divided_by(a: Placement, b: Placement) -> Bool {
  own = choices_by_meaning(a)
  others = choices_by_meaning(b)
  a.meanings.any((_, names) => {
    names.size > 1
      and (not others.has(names.sorted())
        or names.any(name => others.has([name]) and not own.has([name])))
  })
}

// Whether b stands in for a in another version. The groups "Room 1" and "Room 2" don't make two
// versions differ if both have both.
fn corresponds(a: Placement, b: Placement, column: [Placement]) -> Bool {
  a.subject == b.subject
    or not column.any(other => other.version == b.version and other.subject == a.subject)
}

fn room_name(placement: Placement) -> Str? {
  if placement.subject is :named_room(name) { name } else { none }
}

fn choices_by_meaning(placement: Placement) -> Map<List<Text>, List<Choice>> {
  var choices = Map<List<Text>, List<Choice>>()
  for choice in placement.question.choices {
    choices.get_or_insert(placement.names_of(choice).sorted(), []).push(choice)
  }

  choices
}

fn alike_versions(versions: [Text], placements: [Placement]) -> List<List<Text>> {
  var groups = List<List<Text>>()
  for version in versions {
    fitting = groups.find_where(group => {
      together = placements.filter(each => each.version == version or group.has(each.version))
      differences_among(together).is_empty()
    })

    if fitting is some(at) { groups[at].push(version) } else { groups.push([version]) }
  }

  groups.filter(group => group.size > 1)
}

// Splits that overlap, as a|b and b|c do, make one group.
fn choice_groups(placements: [Placement]) -> List<List<Text>> {
  var groups = List<Set<Text>>()
  for placement in placements {
    for _, names in placement.meanings {
      if names.size == 1 { continue }
      var joined = Set.of(names)
      for group in groups {
        if group.has_any(joined) { joined.add_all(group) }
      }

      groups.retain(group => not group.has_any(joined))
      groups.push(joined)
    }
  }

  groups.map(group => group.keys().sorted())
}

// Notices a successor whose name is nowhere else in its column, and so is likely to be a slip.
import ../choice_names { base_name, free_name }
import ../form { Choice }
import ../placement { Placement }
import ./objection { Objection }

// `placements` are all those of one column.
pub fn unknown_successors(placements: [Placement]) -> List<Objection> {
  if placements.any(placement => placement.question.has_outside_choices) { return [] }
  lone = lone_successors(placements)
  if lone.is_empty() { return [] }
  unknown = lone.difference(codes_and_drafted_names(placements))

  var found = List<Objection>()
  for placement in placements {
    for code, names in placement.meanings {
      for name in names {
        if not unknown.has(name) { continue }
        advice = "correct it, add the form that offers it, "
          + "or write {code} in its place if it means the rest of this choice"
        found.push(Objection(placement, code, "{name} is nowhere else in its column, so {advice}"))
      }
    }
  }

  found
}

// The names that only one split has. Rows with the same names count once, since a slip gets copied.
fn lone_successors(placements: [Placement]) -> Set<Text> {
  var meanings = Set<List<Text>>(), counts = Map<Text, Int>()
  for placement in placements {
    for _, names in placement.meanings { meanings.add(names.sorted()) }
  }

  for names in meanings {
    for name in names { counts.increment(name) }
  }

  successors = meanings.keys().filter(names => names.size > 1).flat_map(names => names)
  Set.of(successors.filter(name => counts[name] == 1))
}

// Each choice's code, and the name that a draft may have given it, such as 1_stone. That has a
// number, as in stone_2, if a different choice or one of staff's names came first.
fn codes_and_drafted_names(placements: [Placement]) -> Set<Text> {
  var choices = Set<Choice>(), names = Set<Text>()
  for placement in placements {
    for choice in placement.question.choices {
      choices.add(choice)
      if placement.names_of(choice) is [name] and name != base_name(choice) { names.add(name) }
    }
  }

  for choice in choices { names.add(free_name(choice, names)) }
  for choice in choices { names.add(choice.code) }
  names
}

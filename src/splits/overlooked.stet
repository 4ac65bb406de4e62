// Notices a choice that looks as if it was split, but that the mapping leaves a successor out of.
import ../choice_words { Terms }
import ../form { Choice }
import ../placement { Placement }
import ./objection { Objection }
import ./offered { offered_names }

// `placements` are all those of one column.
pub fn overlooked_splits(placements: [Placement]) -> List<Objection> {
  placements.flat_map(placement => overlooked_in(placement, placements))
}

fn overlooked_in(placement: Placement, others: [Placement]) -> List<Objection> {
  offered = offered_names(placement)
  var found = Map<Text, Objection>()
  for other in others {
    candidates = other.question.choices.filter_map(choice => {
      unoffered = other.names_of(choice).filter(name => not offered.has(name))
      if unoffered.is_empty() { none } else { (choice, Terms(choice), unoffered) }
    })

    if candidates.is_empty() { continue }
    their_names = other.names()
    for choice in placement.question.choices {
      own_names = Set.of(placement.names_of(choice))
      if not own_names.has_any(their_names) { continue }
      terms = Terms(choice)
      for (candidate, candidate_terms, unoffered) in candidates {
        is_split_there = stands_for(candidate, choice, is_split: own_names.size > 1)
          and own_names.all(name => other.names_of(candidate).has(name))
        if not is_split_there and not candidate_terms.is_narrower_than(terms) { continue }
        name = unoffered.first_where(each => not own_names.has(each)) else continue
        reason = "{choice.code} may include {name} of {other.version}, so add that to becomes"
        found[choice.code] = Objection(placement, choice.code, reason)
        break
      }
    }
  }

  found.values()
}

// A list may have two choices with one label. They then share their successors, so the row of a
// split choice is only held against that of the very same choice.
fn stands_for(theirs: Choice, own: Choice, is_split: Bool) -> Bool {
  if is_split {
    return theirs.code == own.code and theirs.is_worded_like(own)
  }

  theirs.code == own.code or theirs.is_worded_like(own)
}

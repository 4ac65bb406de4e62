// Notices a choice that looks as if it was split, but that the mapping leaves a successor out of.
//
// Only staff can know what a choice meant, so this is a second line of defense behind their review.
import ./choice_words { Terms }
import ./form { Choice }
import ./placement { Placement }
import ./repeated_splits { offered_names }

// The choice `code` isn't mapped to `name`, though `version` suggests that it covers that too.
pub data Overlooked { code: Text, name: Text, version: Text }

// `others` are the placements of the same column.
pub fn overlooked_splits(placement: Placement, others: [Placement]) -> List<Overlooked> {
  offered = offered_names(placement)
  var found = Map<Text, Overlooked>()
  for other in others {
    // A successor that this version offers as a choice of its own can't be hiding in another.
    candidates = other.question.choices.filter_map(choice => {
      unoffered = other.names_of(choice).filter(name => not offered.has(name))
      if unoffered.is_empty() { none } else { (choice, Terms(choice), unoffered) }
    })

    if candidates.is_empty() { continue }
    their_names = other.names()
    for choice in placement.question.choices {
      own_names = Set.of(placement.names_of(choice))
      if not own_names.has_any(their_names) { continue }
      terms = Terms(choice)
      for (candidate, candidate_terms, unoffered) in candidates {
        is_split_there = stands_for(candidate, choice, is_split: own_names.size > 1)
          and own_names.all(name => other.names_of(candidate).has(name))
        if not is_split_there and not candidate_terms.is_narrower_than(terms) { continue }
        name = unoffered.first_where(each => not own_names.has(each)) else continue
        found[choice.code] = Overlooked { code: choice.code, name, version: other.version }
        break
      }
    }
  }

  found.values()
}

// A list may have two choices with one label. They then share their successors, so the row of a
// split choice is only held against that of the very same choice.
fn stands_for(theirs: Choice, own: Choice, is_split: Bool) -> Bool {
  if is_split {
    return theirs.code == own.code and theirs.is_worded_like(own)
  }

  theirs.code == own.code or theirs.is_worded_like(own)
}

// Notices a choice that the mapping gives to a successor which was itself split, and stops there.
import ./draft_choices { Offer, base_name, is_catch_all, name_by_wording }
import ./plan { Placement }

// The choice `code` becomes `name`, but not these successors of it.
pub data Unlisted { version: Text, question: Text, code: Text, name: Text, successors: List<Text> }

// `placements` are all those of one column.
pub fn unlisted_successors(placements: [Placement]) -> List<Unlisted> {
  if not placements.any(placement => placement.meanings.any((_, names) => names.size > 1)) {
    return []
  }

  splits = splits_by_name(placements)
  var found = List<Unlisted>()
  for placement in placements {
    version = placement.version
    offered = offered_names(placement)
    for code, names in placement.meanings {
      for name in names {
        elsewhere = (splits.get(name) else continue).filter(split => split.version != version)
        missing = Set.of(elsewhere.flat_map(split => split.successors))
          .filter(successor => not offered.has(successor) and not names.has(successor))
        if missing.is_empty() { continue }
        question = placement.question.path
        found.push(Unlisted { version, question, code, name, successors: missing.keys() })
      }
    }
  }

  found
}

type Split { version: Text, successors: List<Text> }

// A split choice has no name of its own in the mapping, so staff use its code or the draft's name.
fn splits_by_name(placements: [Placement]) -> Map<Text, List<Split>> {
  var offers = placements.map(placement => Offer(placement.version, placement.question, []))
  name_by_wording(edit offers)

  var splits = Map<Text, List<Split>>()
  for at, placement in placements {
    items = Map.of(offers[at].items, item => (item.choice.code, item))
    for code, successors in placement.meanings {
      if successors.size == 1 { continue }
      var names = Set.of([code])

      // A choice from an attached file has only its code.
      if items.get(code) is some(item) { names.extend(item.names + [base_name(item.choice)]) }
      for name in names {
        splits.get_or_insert(name, []).push(Split { version: placement.version, successors })
      }
    }
  }

  splits
}

// "Other" may cover what its version didn't list, but that isn't the same as offering it.
fn offered_names(placement: Placement) -> Set<Text> {
  catch_alls = placement.question.choices.filter(choice => is_catch_all(choice))
  var offered = Set<Text>()
  for code, names in placement.meanings {
    if names.size > 1 and catch_alls.first_where(choice => choice.code == code) is some(choice) {
      offered.extend(names.filter(name => name == code or name == base_name(choice)))
    } else {
      offered.extend(names)
    }
  }

  offered
}

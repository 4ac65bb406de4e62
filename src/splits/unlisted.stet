// Notices a choice that the mapping gives to a successor which was itself split, and stops there.
import ../choice_names { base_name, names_by_wording }
import ../placement { Placement }
import ./objection { Objection }
import ./offered { is_called, offered_names, offers }

// Whether `names` has a choice that another version splits, but lacks one of its successors, which
// `own` doesn't offer in another way.
pub spec fn stops_short(own: Placement, names: [Text], other: Placement) -> Bool {
  opaque
  other.version != own.version and any code, successors in other.meanings {
    successors.size > 1
      and (any name in names { is_called(other, code, name) })
      and any successor in successors { not names.has(successor) and not offers(own, successor) }
  }
}

spec fn is_found(placement: Placement, code: Text, found: [Objection]) -> Bool {
  any each in found {
    each.version == placement.version
      and each.question == placement.question.path
      and each.code == code
  }
}

spec fn are_all_found(own: Placement, placements: [Placement], found: [Objection]) -> Bool {
  every code, names in own.meanings {
    is_found(own, code, found) or every other in placements { not stops_short(own, names, other) }
  }
}

// `placements` are all those of one column.
pub fn unlisted_successors(placements: [Placement]) -> List<Objection> {
  claim every own in placements { are_all_found(own, placements, result) }

  if not placements.any(placement => placement.meanings.any((_, names) => names.size > 1)) {
    return []
  }

  splits = splits_by_name(placements)
  var found = List<Objection>()
  for placement in placements {
    found.append(unlisted_in(placement, splits, proof_only(placements)))
  }

  found
}

fn unlisted_in(
  placement: Placement,
  splits: Splits,
  column: ProofOnly<List<Placement>>,
) -> List<Objection> {
  proved require every other in column {
    every code, _ in other.meanings { is_listed(other, code, splits) }
  }

  claim are_all_found(placement, column, result)

  version = placement.version
  offered = offered_names(placement)
  var found = List<Objection>()
  for code, names in placement.meanings {
    invariant every done, listed in placement.meanings {
      _rest.has(done)
        or is_found(placement, done, found)
        or every other in column { not stops_short(placement, listed, other) }
    }

    spec before = found
    for at, name in names {
      invariant before.is_prefix_of(found)
      invariant is_found(placement, code, found)
        or every done in names[..at] { is_covered(done, names, version, offered, splits) }

      successors = missing_successors(name, names, version, offered, splits)
      if successors.is_empty() { continue }
      reason = "{code} becomes {name}, which another version splits"
      found.push(Objection(placement, code, "{reason}, so add {successors.join("|")} to becomes"))
    }

    prove if not is_found(placement, code, found) {
      every other in column { not stops_short(placement, names, other) }
    } by {
      prove every other in column { not stops_short(placement, names, other) } by {
        covered_is_complete(placement, names, other, offered, splits)
      }
    }
  }

  found
}

spec fn is_covered(
  name: Text,
  names: [Text],
  version: Text,
  offered: Set<Text>,
  splits: Splits,
) -> Bool {
  listed = splits.get(name) else return true
  every split in listed {
    split.version == version
      or every successor in split.successors { offered.has(successor) or names.has(successor) }
  }
}

proof fn covered_is_complete(
  own: Placement,
  names: [Text],
  other: Placement,
  offered: Set<Text>,
  splits: Splits,
) {
  require every code, _ in other.meanings { is_listed(other, code, splits) }
  require every name in offered { offers(own, name) }
  require every name in names { is_covered(name, names, own.version, offered, splits) }
  claim not stops_short(own, names, other)

  prove every code, successors in other.meanings {
    every name in names {
      if successors.size > 1 and is_called(other, code, name) {
        has_split(splits, name, other.version, successors)
      }
    }
  }

  prove every _, successors in other.meanings {
    every name in names {
      if other.version != own.version and has_split(splits, name, other.version, successors) {
        every each in successors { offered.has(each) or names.has(each) }
      }
    }
  }
}

// The successors that other versions give to `name`, which is one of a choice's `names`.
fn missing_successors(
  name: Str,
  names: [Text],
  version: Str,
  offered: Set<Text>,
  splits: Splits,
) -> List<Text> {
  claim result.size > 0 or is_covered(name, names, version, offered, splits)

  elsewhere = (splits.get(name) else return []).filter(split => split.version != version)
  Set.of(elsewhere.flat_map(split => split.successors))
    .filter(successor => not offered.has(successor) and not names.has(successor))
    .keys()
}

type Splits = Map<Text, List<Split>>
type Split { version: Text, successors: List<Text> }

spec fn is_listed(placement: Placement, code: Text, splits: Splits) -> Bool {
  if placement.meanings.get(code) is some(successors) and successors.size > 1 {
    every name: Text {
      if is_called(placement, code, name) { has_split(splits, name, placement.version, successors) }
    }
  } else {
    true
  }
}

spec fn has_split(splits: Splits, name: Text, version: Text, successors: [Text]) -> Bool {
  splits.get(name) is some(listed)
    and any split in listed { split.version == version and split.successors == successors }
}

// A split choice has no name of its own in the mapping, so staff use its code or the draft's name.
fn splits_by_name(placements: [Placement]) -> Splits {
  claim every placement in placements {
    every code, _ in placement.meanings { is_listed(placement, code, result) }
  }

  drafted = names_by_wording(placements.map(placement => placement.question))
  var splits = Splits()
  for at, placement in placements {
    for code, successors in placement.meanings {
      invariant every done in placements[..at] {
        every each, _ in done.meanings { is_listed(done, each, splits) }
      }

      invariant every done, _ in placement.meanings {
        _rest.has(done) or is_listed(placement, done, splits)
      }

      if successors.size == 1 { continue }

      // A choice from an attached file has only its code.
      var names = Set.of([code])
      for choice_at, choice in placement.question.choices {
        invariant names.has(code) and every done in placement.question.choices[..choice_at] {
          done.code != code or names.has(base_name(done))
        }

        if choice.code != code { continue }
        names.extend(drafted[at][choice_at].names)
        names.add(base_name(choice))
      }

      add_split(edit splits, names, Split { version: placement.version, successors })
    }
  }

  splits
}

fn add_split(edit splits: Splits, names: Set<Text>, split: Split) {
  claim every name in names { has_split(splits, name, split.version, split.successors) }
  claim every name, listed in old splits {
    splits.get(name) is some(now) and listed.is_prefix_of(now)
  }

  for name in names { splits.get_or_insert(name, []).push(split) }
}

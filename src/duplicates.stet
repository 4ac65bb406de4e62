// Picks the submissions to count, when files were copied twice or edited after they were sent.
import graph
import ./submission { Identity }

// The number is the position of the other submission.
pub type Fate = kept | copy_of(Size) | replaced_by(Size) | conflicts_with(Size)

// They share an id or a root, one is an edit of the other, or both are edits of one original.
pub spec fn are_one_visit(a: Identity, b: Identity) -> Bool {
  mentions(b, a.id)
    or (a.replaces is some(id) and mentions(b, id))
    or (a.root_id is some(id) and mentions(b, id))
}

spec fn mentions(identity: Identity, id: Text) -> Bool {
  identity.id == id or identity.replaces == id or identity.root_id == id
}

pub spec fn is_edited(id: Text, identities: [Identity]) -> Bool {
  any other in identities {
    (other.replaces == id or other.root_id == id) and other.id != id
  }
}

pub spec fn is_alone(at: Int, identities: [Identity]) -> Bool {
  every other in 0..identities.size {
    other == at or not (identities.get(at) is some(own) and are_one_visit(own, identities[other]))
  }
}

// Whether the reason that's given for one submission's fate is true.
spec fn is_justified(at: Int, fates: [Fate], identities: [Identity]) -> Bool {
  0 <= at < fates.size and fates.size == identities.size and match fates[at] {
    :kept => not is_edited(identities[at].id, identities)
    :copy_of(other) => fates.get(other) is some(:kept)
      and identities[other].id == identities[at].id
      and identities[other].fingerprint == identities[at].fingerprint
    :replaced_by(other) =>
      fates.get(other) is some(:kept) and is_edited(identities[at].id, identities)
    :conflicts_with(other) => other != at and fates.get(other) is some(:conflicts_with(_))
  }
}

// Returns each submission's fate, in order.
pub fn decide_fates(identities: [Identity]) -> List<Fate> {
  claim result.size == identities.size

  // No visit is counted twice.
  claim every a in 0..identities.size {
    every b in 0..identities.size {
      if a != b and result[a] == :kept and result[b] == :kept {
        not are_one_visit(identities[a], identities[b])
      }
    }
  }

  // One that was edited isn't kept, and none is left out for a reason that isn't true.
  claim every at in 0..identities.size { is_justified(at, result, identities) }
  claim every at in 0..identities.size {
    if is_alone(at, identities) { result[at] == :kept }
  }

  replaced = replaced_ids(identities)
  labels = family_labels(identities)
  families = positions_by_label(labels)
  var winners = Map<Size, Size?>()
  for label, family in families {
    invariant every done, members in families {
      _rest.has(done)
        or (winners.get(done) is some(winner) and is_winner(winner, members, identities))
    }

    winners[label] = latest_edit(family, identities, replaced)
  }

  List.filled_by(identities.size, at => {
    family = families[labels[at]]
    winner =
      winners[labels[at]] else return :conflicts_with(family[if at == family[0] { 1 } else { 0 }])
    if at == winner {
      :kept
    } else if replaced.has(identities[at].id) {
      :replaced_by(winner)
    } else {
      :copy_of(winner)
    }
  })
}

spec fn is_winner(found: Size?, family: [Size], identities: [Identity]) -> Bool {
  (every at in family { at < identities.size }) and match found {
    none => family.size != 1
    some(winner) => family.has(winner)
      and (family.size == 1 or not is_edited(identities[winner].id, identities))
      and every at in family {
        is_edited(identities[at].id, identities)
          or (identities[at].id == identities[winner].id
            and identities[at].fingerprint == identities[winner].fingerprint)
      }
  }
}

// Returns none if they don't come down to one latest edit, as nothing then says which is right.
fn latest_edit(family: [Size], identities: [Identity], replaced: Set<Text>) -> Size? {
  proved require every id: Text { replaced.has(id) == is_edited(id, identities) }
  proved require every at in family { at < identities.size }
  claim is_winner(result, family, identities)

  if family is [only] { return only }
  latest = family.filter(at => not replaced.has(identities[at].id))
  winner = try latest.first()
  if latest.all(at => is_same(identities[at], identities[winner])) { winner } else { none }
}

fn replaced_ids(identities: [Identity]) -> Set<Text> {
  claim every id: Text { result.has(id) == is_edited(id, identities) }

  var ids = Set<Text>()
  for identity in identities {
    if identity.replaces is some(id) and id != identity.id { ids.add(id) }
    if identity.root_id is some(id) and id != identity.id { ids.add(id) }
  }

  ids
}

fn is_same(a: Identity, b: Identity) -> Bool { a.id == b.id and a.fingerprint == b.fingerprint }

// Gives the same label to the submissions that are about one visit, even if their original is
// missing.
fn family_labels(identities: [Identity]) -> List<Size> {
  claim result.size == identities.size
  claim every a in 0..identities.size {
    every b in 0..identities.size {
      if are_one_visit(identities[a], identities[b]) { result[a] == result[b] }
    }
  }

  claim every a in 0..identities.size {
    if is_alone(a, identities) {
      every b in 0..identities.size { a == b or result[a] != result[b] }
    }
  }

  var sets = graph.UnionFind.new(), first_mention = Map<Text, Size>()
  for at, identity in identities {
    invariant every id, first in first_mention { first < at and mentions(identities[first], id) }
    invariant every done in 0..at {
      first_mention.get(identities[done].id) is some(first)
        and sets.smallest_in_set(first) == sets.smallest_in_set(done)
    }

    invariant every done in 0..at {
      if identities[done].replaces is some(id) {
        first_mention.get(id) is some(first)
          and sets.smallest_in_set(first) == sets.smallest_in_set(done)
      }
    }

    invariant every done in 0..at {
      if identities[done].root_id is some(id) {
        first_mention.get(id) is some(first)
          and sets.smallest_in_set(first) == sets.smallest_in_set(done)
      }
    }

    invariant every a in 0..identities.size {
      if is_alone(a, identities) {
        every b in 0..identities.size {
          a == b or sets.smallest_in_set(a) != sets.smallest_in_set(b)
        }
      }
    }

    _ = sets.union(at, first_mention.get_or_insert(identity.id, at))
    if identity.replaces is some(id) { _ = sets.union(at, first_mention.get_or_insert(id, at)) }
    if identity.root_id is some(id) { _ = sets.union(at, first_mention.get_or_insert(id, at)) }
  }

  sets.labels(identities.size)
}

fn positions_by_label(labels: [Size]) -> Map<Size, List<Size>> {
  claim every at, label in labels { result.get(label) is some(family) and family.has(at) }
  claim every label, family in result {
    every at in family { labels.get(at) == label }
  }

  claim every _, family in result { family.all_distinct(at => at) }

  var members = Map<Size, List<Size>>()
  for at, label in labels {
    invariant every done in 0..at {
      members.get(labels[done]) is some(family) and family.has(done)
    }

    invariant every own, family in members {
      every done in family { done < at and labels[done] == own }
    }

    invariant every _, family in members { family.all_distinct(done => done) }

    members.get_or_insert(label, []).push(at)
  }

  members
}

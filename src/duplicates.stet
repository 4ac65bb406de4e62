// Picks the submissions to count, when files were copied twice or edited after they were sent.
import graph
import ./submission { Identity }

// The number is the position of the other submission.
pub type Fate = kept | copy_of(Size) | replaced_by(Size) | conflicts_with(Size)

// Returns each submission's fate, in order.
pub fn decide_fates(identities: [Identity]) -> List<Fate> {
  replaced = Set.of(identities.filter_map(identity => {
    if identity.replaces == identity.id { none } else { identity.replaces }
  }))

  var fates = List.filled(identities.size, Fate.kept)
  for family in families(identities) {
    if family.size == 1 { continue }
    latest = family.filter(at => not replaced.has(identities[at].id))

    // If they don't come down to one latest edit, nothing says which of them is right.
    if latest.first() is some(winner)
        and latest.all(at => is_same(identities[at], identities[winner])) {
      for at in family { fates[at] = :replaced_by(winner) }
      for at in latest {
        fates[at] = if at == winner { :kept } else { :copy_of(winner) }
      }
    } else {
      for at in family {
        fates[at] = :conflicts_with(family[if at == family[0] { 1 } else { 0 }])
      }
    }
  }

  fates
}

fn is_same(a: Identity, b: Identity) -> Bool { a.id == b.id and a.fingerprint == b.fingerprint }

// Groups the positions of the submissions that are about one visit: they share an id, or are edits
// of one another or of the same original, even if that's missing.
fn families(identities: [Identity]) -> List<List<Size>> {
  var sets = graph.UnionFind.new(), first_mention = Map<Text, Size>()
  for at, identity in identities {
    _ = sets.union(at, first_mention.get_or_insert(identity.id, at))
    if identity.replaces is some(id) { _ = sets.union(at, first_mention.get_or_insert(id, at)) }
  }

  var members = Map<Size, List<Size>>()
  for at, label in sets.labels(identities.size) { members.get_or_insert(label, []).push(at) }
  members.values()
}

fn sent(id: Str, replaces: Str? = none, content: u8 = 0) -> Identity {
  Identity { id, replaces, version: "v1", fingerprint: [content; 32] }
}

test "a second copy is left out" {
  expect decide_fates([sent("a"), sent("b"), sent("a")]) == [:kept, :kept, :copy_of(0)]
}

test "only the last edit is kept, in whatever order the files come" {
  expect decide_fates([sent("b", "a"), sent("c", "b"), sent("a")])
    == [:replaced_by(1), :kept, :replaced_by(1)]
  expect decide_fates([sent("b", each("a", "b"))]) == [:kept]
}

test "submissions that disagree are all left out" {
  pair = each(
    [sent("a"), sent("a", content: 1)],
    [sent("b", "a"), sent("c", "a")],
    [sent("a", "b"), sent("b", "a")],
  )

  expect decide_fates(pair) == [:conflicts_with(1), :conflicts_with(0)]
}

type Id = a | b | c | d | e

test "no visit is counted twice, and none goes without a conflict being reported" (
  files: List<(Id, Id?, Bool)>,
) {
  identities = files.map(((id, replaces, differs)) => {
    sent(id.name, replaces?.name, if differs { 1 } else { 0 })
  })

  fates = decide_fates(identities)
  for at, identity in identities {
    match fates[at] {
      :kept => for other_at, other in identities {
        if other.id != identity.id { expect other.replaces != identity.id }
        if other_at != at and fates[other_at] == :kept {
          expect other.id != identity.id
          expect other.replaces is none or other.replaces != identity.replaces
        }
      }
      :copy_of(other) => {
        expect fates[other] == :kept and identities[other].id == identity.id
        expect identities[other].fingerprint == identity.fingerprint
      }
      :replaced_by(other) => {
        expect fates[other] == :kept and identities.any(each => each.replaces == identity.id)
      }
      :conflicts_with(other) => expect other != at and fates[other] is :conflicts_with(_)
    }
  }
}

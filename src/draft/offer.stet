// A question's choices, and what a draft proposes for each.
import ../choice_names { Named }
import ../form { Choice, Question }
import ../mapping { Row }

// The choices of one question of one version.
pub data Offer { version: Text, question: Text, proposals: List<Proposal> }

pub data Proposal {
  choice: Choice,
  saved: Row?,
  names: List<Text>,          // empty until the choice has been named
  review: List<Text> = [],    // only what this draft has to add
  is_disputed: Bool = false,  // whether it was flagged because staff gave it other names
}

// Whether each of its proposals has its row of the mapping, if there is one.
pub spec fn Offer.knows(self, saved: [Row]) -> Bool {
  every proposal in @proposals {
    match proposal.saved {
      some(row) => saved.has(row)
      none => every row in saved { not row.is_for(@version, @question, proposal.choice.code) }
    }
  }
}

pub spec fn are_same_choices(proposals: [Proposal], before: [Proposal]) -> Bool {
  proposals.size == before.size and every at, proposal in proposals {
    identical(proposal.choice, before[at].choice) and proposal.saved == before[at].saved
  }
}

// A proposal that needs no review is as it was before.
pub spec fn flags_changes(proposals: [Proposal], before: [Proposal]) -> Bool {
  are_same_choices(proposals, before) and every at, proposal in proposals {
    proposal.review.size > 0 or identical(proposal, before[at])
  }
}

pub fn Offer.new(version: Str, question: Question, saved: [Row]) -> Offer {
  claim result.knows(saved)

  own_rows = saved.filter(row => row.question == question.path and row.version == version)
  rows = Map.of(own_rows, row => (row.choice, row))
  proposals = question.choices.map(choice => {
    row = rows.get(choice.code)
    Proposal { choice, saved: row, names: row?.successors() else [] }
  })

  Offer { version, question: question.path, proposals }
}

pub fn Offer.named_choices(self) -> List<Named> {
  @proposals.map(proposal => Named { choice: proposal.choice, names: proposal.names })
}

pub fn Offer.has_names(self) -> Bool { @proposals.any(proposal => not proposal.names.is_empty()) }

pub fn Offer.has_saved_rows(self) -> Bool { @proposals.any(proposal => proposal.saved is not none) }

// Whether this draft has flagged it, or its row still awaits review.
pub fn Proposal.is_in_doubt(self) -> Bool {
  not @review.is_empty() or @saved?.needs_review() == true
}

pub fn Offer.is_settled(self) -> Bool { not @proposals.any(proposal => proposal.is_in_doubt()) }

// Whether the two have the same choices, by their names and their words.
pub fn Offer.has_choices_of(self, other: Offer) -> Bool {
  if @proposals.size != other.proposals.size { return false }
  theirs = other.proposals.group_by(proposal => proposal.names)
  @proposals.all(proposal => {
    theirs.get(proposal.names) is some(twins)
      and twins.any(twin => twin.choice.is_worded_like(proposal.choice))
  })
}

pub fn names_in(offers: [Offer]) -> Set<Text> {
  claim every offer in offers {
    every proposal in offer.proposals {
      every name in proposal.names { result.has(name) }
    }
  }

  Set.of(offers.flat_map(offer => offer.proposals.flat_map(proposal => proposal.names)))
}

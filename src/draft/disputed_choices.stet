// Flags a new choice that staff have given other names in another version.
import ./offer { Offer, Proposal, flags_changes }
import ./reviews { copied_guess_review, dispute_review, listed }

// What a reviewed row says of the same choice, by its code and labels.
data Decision {
  version: Text,
  names: List<Text>,    // sorted
  has_same_list: Bool,  // whether its question has just the new one's codes and labels
}

// `offers` are all those of its column, and have their final names.
pub fn with_disputes(offer: Offer, offers: [Offer]) -> List<Proposal> {
  claim flags_changes(result, offer.proposals)

  var proposals = copy offer.proposals
  if proposals.all(proposal => proposal.saved is not none) { return proposals }

  (decisions, disputed_in) = precedents(offer, offers)
  for edit proposal in proposals {
    if proposal.saved is not none { continue }
    reason = if decisions.get(proposal.choice.code) is some(found) {
      dispute(proposal.names, found) else continue
    } else if proposal.review.is_empty()
        and disputed_in.get(proposal.choice.code) is some(version) {
      // It shares no language with staff's rows, but got its names by way of a version that does.
      copied_guess_review("same as in {version}")
    } else {
      continue
    }

    proposal.review.push(reason)
    proposal.is_disputed = true
  }

  proposals
}

// Returns, by code, staff's decisions on each choice, and a version where it's already disputed.
fn precedents(offer: Offer, offers: [Offer]) -> (Map<Text, List<Decision>>, Map<Text, Text>) {
  choices = Map.of(offer.proposals, proposal => (proposal.choice.code, proposal.choice))
  var decisions = Map<Text, List<Decision>>(), disputed_in = Map<Text, Text>()
  for other in offers {
    if not other.proposals.any(proposal => proposal.saved is not none or proposal.is_disputed) {
      continue
    }

    twins = other.proposals.filter(proposal => {
      choices.get(proposal.choice.code) is some(own) and own.is_worded_like(proposal.choice)
    })

    has_same_list = twins.size == other.proposals.size and twins.size == offer.proposals.size
    for twin in twins {
      if twin.is_disputed { disputed_in[twin.choice.code] = other.version }
      if twin.saved is some(row) and not row.needs_review() {
        decision = Decision {
          version: other.version,
          names: row.successors().sorted(),
          has_same_list,
        }

        decisions.get_or_insert(twin.choice.code, []).push(decision)
      }
    }
  }

  (decisions, disputed_in)
}

// What a choice such as "Other" covers depends on the rest of its list, so the same list decides.
fn dispute(proposed: [Text], decisions: [Decision]) -> Text? {
  is_list_known = decisions.any(decision => decision.has_same_list)
  var versions = Map<List<Text>, Text>()
  for decision in decisions {
    if is_list_known and not decision.has_same_list { continue }
    _ = versions.get_or_insert(decision.names, decision.version)
  }

  if versions.keys() == [proposed.sorted()] { return none }
  dispute_review(versions.map((names, version) => (listed(names, "|"), version)))
}

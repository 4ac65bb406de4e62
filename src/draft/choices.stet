// Proposes what the choices of one column become. Where a choice may have been split, it proposes
// all of the successors, so that even a guess that's accepted unread doesn't pick one.
import ../choice_names { Clue, name_choices }
import ../choice_words { Terms, is_catch_all }
import ../form { Choice }
import ./disputed_choices { with_disputes }
import ./offer { Offer, Proposal, are_same_choices, flags_changes, names_in }
import ./reviews { copied_guess_review, listed }

// Whether the proposal has the names of a choice with the same code and labels, which isn't in
// doubt.
spec fn repeats_a_sure_choice(proposal: Proposal, offers: [Offer]) -> Bool {
  opaque
  any other in offers {
    any twin in other.proposals {
      twin.choice.code == proposal.choice.code
        and twin.choice.has_labels_of(proposal.choice)
        and proposal.choice.has_labels_of(twin.choice)
        and twin.names == proposal.names
        and twin.review.size == 0
        and (twin.saved is none or (twin.saved is some(row) and row.is_reviewed()))
    }
  }
}

// Whether the proposal at this position has one name, which no other choice of the column has.
spec fn has_own_name(at: Int, proposals: [Proposal], offers: [Offer]) -> Bool {
  proposals.get(at) is some(proposal)
    and proposal.names is [name]
    and (every other_at, other in proposals { other_at == at or not other.names.has(name) })
    and every offer in offers {
      every other in offer.proposals { not other.names.has(name) }
    }
}

pub spec fn are_same_offers(offers: [Offer], before: [Offer]) -> Bool {
  offers.size == before.size and every at, offer in offers {
    offer.version == before[at].version
      and offer.question == before[at].question
      and are_same_choices(offer.proposals, before[at].proposals)
  }
}

// `offers` are in the order of their versions.
pub fn draft_choices(edit offers: List<Offer>) {
  claim are_same_offers(offers, old offers)

  saved_names = names_in(offers)
  for at in 0..offers.size { offers[at].proposals = with_names(at, offers) }

  // The latest goes first, so that a choice that was split twice gets the finest successors.
  for at in reverse 0..offers.size {
    offers[at].proposals = with_splits(offers[at], offers, saved_names)
  }

  for at in 0..offers.size {
    offers[at].proposals = with_catch_all(offers[at], offers, saved_names)
  }

  for at in 0..offers.size {
    known = offers[..at] + offers[at + 1..].filter(offer => offer.has_saved_rows())
    offers[at].proposals = with_mismatches(offers[at], known)
  }

  for at in 0..offers.size { offers[at].proposals = with_disputes(offers[at], offers) }
}

fn with_names(own: Size, offers: [Offer]) -> List<Proposal> {
  require own < offers.size
  claim are_same_choices(result, offers[own].proposals)

  // Unless it's flagged, a new choice never takes the name of a different one.
  claim every at, proposal in result {
    identical(proposal, offers[own].proposals[at])
      or proposal.review.size > 0
      or repeats_a_sure_choice(proposal, offers)
      or has_own_name(at, result, offers)
  }

  offer = offers[own]
  named = offers[..own].filter(other => other.has_names())
    + offers[own + 1..].filter(other => other.has_names())
  namings = name_choices(offer.named_choices(), named.map(other => other.named_choices()), Clue.all)
  var proposals = copy offer.proposals
  for at, edit proposal in proposals {
    if not proposal.names.is_empty() { continue }
    proposal.names = namings[at].names
    if namings[at].twin is some(twin) {
      other = named[twin.list]
      proposal.review = twin_review(twin.clue, other.proposals[twin.at], other.version)
    } else if not named.is_empty() {
      proposal.review = new_name_review(proposal.choice, proposal.names[0], named)
    }
  }

  proposals
}

fn new_name_review(choice: Choice, name: Str, named: [Offer]) -> List<Text> {
  claim result.size > 0

  advice = "so add {name} to becomes for any older choice that included it"
  if not choice.is_shared() { return ["new, {advice}"] }
  for other in reverse named {
    twin = other.proposals.first_where(each => each.choice.code == choice.code) else continue
    if not twin.choice.is_worded_like(choice) { return twin_review(:code, twin, other.version) }
    return ["same as in {other.version}, but {twin.names.join("|")} doesn't cover all its labels"]
  }

  ["new, {advice}"]
}

fn twin_review(clue: Clue, twin: Proposal, version: Str) -> List<Text> {
  match clue {
    :code_and_wording if not twin.is_in_doubt() => []
    :code_and_wording => [copied_guess_review("same as in {version}")]
    :wording => ["worded like {twin.choice.code} in {version}"]
    :code => ["reworded from \"{twin.choice.display()}\" in {version}"]
  }
}

fn with_splits(offer: Offer, offers: [Offer], saved_names: Set<Text>) -> List<Proposal> {
  claim flags_changes(result, offer.proposals)

  offered = names_in([offer])
  var candidates = List<(Terms, Text, Size)>()
  for at, other in offers {
    for proposal in other.proposals {
      for name in proposal.names {
        if not offered.has(name) { candidates.push((Terms(proposal.choice), name, at)) }
      }
    }
  }

  names_by_offer = offers.map(other => names_in([other]))
  var proposals = copy offer.proposals
  for edit proposal in proposals {
    terms = Terms(proposal.choice)
    narrower = candidates.filter(((other, name, _)) => {
      other.is_narrower_than(terms) and is_news(proposal, name, saved_names)
    })

    successors = Set.of(narrower.map(((_, name, _)) => name)).keys()
    if successors.is_empty() { continue }

    // Its own name stays if the finer versions still use it, or to keep it from a lone successor.
    // A shared code keeps it for the labels that weren't split.
    is_replaced = successors.size > 1
      and not proposal.choice.is_shared()
      and proposal.names is [own]
      and not narrower.any(((_, _, at)) => names_by_offer[at].has(own))
    proposal.names = if is_replaced { successors } else { proposal.names + successors }
    proposal.review.push("may have been split into {proposal.names.join("|")}")
  }

  proposals
}

// "Other" covers whatever its version didn't list.
fn with_catch_all(offer: Offer, offers: [Offer], saved_names: Set<Text>) -> List<Proposal> {
  claim flags_changes(result, offer.proposals)

  unlisted = names_in(offers).difference(names_in([offer])).keys()
  var proposals = copy offer.proposals
  for edit proposal in proposals {
    if not is_catch_all(proposal.choice) { continue }
    covered = unlisted.filter(name => is_news(proposal, name, saved_names))
    if covered.is_empty() { continue }
    proposal.names.append(covered)
    proposal.review.push("may cover choices that this version lacks, as {proposal.names.join("|")}")
  }

  proposals
}

// A name is only flagged as new once, but a version may come after it and divide things another
// way, as when an old form turns up. `known` were named before this one.
fn with_mismatches(offer: Offer, known: [Offer]) -> List<Proposal> {
  claim flags_changes(result, offer.proposals)

  var proposals = copy offer.proposals
  first_new = proposals.find_where(proposal => proposal.saved is none) else return proposals
  if known.any(other => other.is_settled() and offer.has_choices_of(other)) { return proposals }

  whole = Set.of(
    proposals.filter(proposal => proposal.names.size == 1).map(proposal => proposal.names[0])
  )
  for edit proposal in proposals {
    if proposal.saved is not none or proposal.names.size == 1 { continue }
    offered = proposal.names.filter(name => whole.has(name))
    if offered.is_empty() { continue }
    advice = "take that out of becomes unless this includes it too"
    proposal.review.push("this version offers {listed(offered)} by itself, so {advice}")
  }

  lacking = names_in(known).difference(names_in([offer])).keys()
  if not lacking.is_empty() {
    at = proposals.find_where(proposal => not proposal.review.is_empty()) else first_new
    advice = "add that to becomes for any of its choices that includes it"
    proposals[at].review.push("this version lacks {listed(lacking)}, so {advice}")
  }

  proposals
}

// Staff have already judged their rows against the names that were in the mapping.
fn is_news(proposal: Proposal, name: Str, saved_names: Set<Text>) -> Bool {
  proposal.saved is none or not saved_names.has(name)
}

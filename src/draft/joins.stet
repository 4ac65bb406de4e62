// Warns of the choices that would be mixed up if staff moved a question to another column. Each
// column names its choices by itself, so two may give one name to different things.
import ../column { UncheckedColumn }
import ./offer { Offer, Proposal, flags_changes, names_in }
import ./reviews { listed }

pub type OffersByColumn = Map<UncheckedColumn, List<Offer>>

pub fn with_join_warnings(offer: Offer, columns: OffersByColumn) -> List<Proposal> {
  claim flags_changes(result, offer.proposals)

  var rivals = Map<Size, List<Text>>()
  for column, others in columns {
    // A version can't fill a column twice, and the same choices can be joined as they are.
    if others.any(other => other.version == offer.version or offer.has_choices_of(other)) {
      continue
    }

    for at in suspects(offer, others) { rivals.get_or_insert(at, []).push(column.full_name()) }
  }

  advice = "so if you move this question there, delete its choices' rows and draft again"
  var proposals = copy offer.proposals
  for at, names in rivals {
    name = proposals[at].names.join("|")
    proposals[at].review.push("{listed(names)} also has {name}, but its choices differ, {advice}")
  }

  proposals
}

// Returns the positions of the new choices whose names have other words there. If there are none,
// the first that shares a name stands for them all, as any of them may have been split.
fn suspects(offer: Offer, others: [Offer]) -> List<Size> {
  their_names = names_in(others)
  theirs = others.flat_map(other => other.proposals).group_by(proposal => proposal.names)
  var sharing = List<Size>(), reworded = List<Size>()
  for at, proposal in offer.proposals {
    if proposal.saved is not none or not proposal.names.any(name => their_names.has(name)) {
      continue
    }

    sharing.push(at)
    twins = theirs.get(proposal.names) else continue
    if not twins.any(twin => twin.choice.is_worded_like(proposal.choice)) { reworded.push(at) }
  }

  if reworded.is_empty() { sharing.first_items(1) } else { reworded }
}

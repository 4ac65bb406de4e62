// Warns of the choices that would be mixed up if staff moved a question to another column. Each
// column names its choices by itself, so two may give one name to different things.
import ../column { UncheckedColumn }
import ./offer { Item, Offer, flags_changes, names_in }
import ./reviews { listed }

pub type OffersByColumn = Map<UncheckedColumn, List<Offer>>

pub fn with_join_warnings(offer: Offer, columns: OffersByColumn) -> List<Item> {
  claim flags_changes(result, offer.items)

  var rivals = Map<Size, List<Text>>()
  for column, others in columns {
    // A version can't fill a column twice, and the same choices can be joined as they are.
    if others.any(other => other.version == offer.version or offer.has_choices_of(other)) {
      continue
    }

    for at in suspects(offer, others) { rivals.get_or_insert(at, []).push(column.full_name()) }
  }

  advice = "so if you move this question there, delete its choices' rows and draft again"
  var items = copy offer.items
  for at, names in rivals {
    name = items[at].names.join("|")
    items[at].review.push("{listed(names)} also has {name}, but its choices differ, {advice}")
  }

  items
}

// Returns the positions of the new choices whose names have other words there. If there are none,
// the first that shares a name stands for them all, as any of them may have been split.
fn suspects(offer: Offer, others: [Offer]) -> List<Size> {
  their_names = names_in(others)
  their_items = others.flat_map(other => other.items).group_by(item => item.names)
  var sharing = List<Size>(), reworded = List<Size>()
  for at, item in offer.items {
    if item.saved is not none or not item.names.any(name => their_names.has(name)) { continue }
    sharing.push(at)
    twins = their_items.get(item.names) else continue
    if not twins.any(twin => twin.choice.is_worded_like(item.choice)) { reworded.push(at) }
  }

  if reworded.is_empty() { sharing.first_items(1) } else { reworded }
}

// Proposes what the choices of one column become. Where a choice may have been split, it proposes
// all of the successors, so that even a guess that's accepted unread doesn't pick one.
import ../choice_names { Clue, name_choices }
import ../choice_words { Terms, is_catch_all }
import ../form { Choice }
import ./disputed_choices { with_disputes }
import ./offer { Item, Offer, are_same_choices, flags_changes, names_in }
import ./reviews { copied_guess_review, listed }

// Whether the item has the names of a choice with the same code and labels, which isn't in doubt.
spec fn repeats_a_sure_choice(item: Item, offers: [Offer]) -> Bool {
  opaque
  any other in offers {
    any twin in other.items {
      twin.choice.code == item.choice.code
        and twin.choice.has_labels_of(item.choice)
        and item.choice.has_labels_of(twin.choice)
        and twin.names == item.names
        and twin.review.size == 0
        and (twin.saved is none or (twin.saved is some(row) and row.is_reviewed()))
    }
  }
}

// Whether the item at this position has one name, which no other choice of the column has.
spec fn has_own_name(at: Int, items: [Item], offers: [Offer]) -> Bool {
  items.get(at) is some(item)
    and item.names is [name]
    and (every other_at, other in items { other_at == at or not other.names.has(name) })
    and every offer in offers {
      every other in offer.items { not other.names.has(name) }
    }
}

pub spec fn are_same_offers(offers: [Offer], before: [Offer]) -> Bool {
  offers.size == before.size and every at, offer in offers {
    offer.version == before[at].version
      and offer.question == before[at].question
      and are_same_choices(offer.items, before[at].items)
  }
}

// `offers` are in the order of their versions.
pub fn draft_choices(edit offers: List<Offer>) {
  claim are_same_offers(offers, old offers)

  saved_names = names_in(offers)
  for at in 0..offers.size { offers[at].items = named_items(at, offers) }

  // The latest goes first, so that a choice that was split twice gets the finest successors.
  for at in reverse 0..offers.size {
    offers[at].items = with_splits(offers[at], offers, saved_names)
  }

  for at in 0..offers.size {
    offers[at].items = with_catch_all(offers[at], offers, saved_names)
  }

  for at in 0..offers.size {
    known = offers[..at] + offers[at + 1..].filter(offer => offer.has_saved_rows())
    offers[at].items = with_mismatches(offers[at], known)
  }

  for at in 0..offers.size { offers[at].items = with_disputes(offers[at], offers) }
}

fn named_items(own: Size, offers: [Offer]) -> List<Item> {
  require own < offers.size
  claim are_same_choices(result, offers[own].items)

  // Unless it's flagged, a new choice never takes the name of a different one.
  claim every at, item in result {
    identical(item, offers[own].items[at])
      or item.review.size > 0
      or repeats_a_sure_choice(item, offers)
      or has_own_name(at, result, offers)
  }

  offer = offers[own]
  named = offers[..own].filter(other => other.has_names())
    + offers[own + 1..].filter(other => other.has_names())
  namings = name_choices(offer.named_choices(), named.map(other => other.named_choices()), Clue.all)
  var items = copy offer.items
  for at, edit item in items {
    if not item.names.is_empty() { continue }
    item.names = namings[at].names
    if namings[at].twin is some(twin) {
      other = named[twin.list]
      item.review = twin_review(twin.clue, other.items[twin.at], other.version)
    } else if not named.is_empty() {
      item.review = new_name_review(item.choice, item.names[0], named)
    }
  }

  items
}

fn new_name_review(choice: Choice, name: Str, named: [Offer]) -> List<Text> {
  claim result.size > 0

  advice = "so add {name} to becomes for any older choice that included it"
  if not choice.is_shared() { return ["new, {advice}"] }
  for other in reverse named {
    twin = other.items.first_where(each => each.choice.code == choice.code) else continue
    if not twin.choice.is_worded_like(choice) { return twin_review(:code, twin, other.version) }
    return ["same as in {other.version}, but {twin.names.join("|")} doesn't cover all its labels"]
  }

  ["new, {advice}"]
}

fn twin_review(clue: Clue, twin: Item, version: Str) -> List<Text> {
  match clue {
    :code_and_wording if not twin.is_in_doubt() => []
    :code_and_wording => [copied_guess_review("same as in {version}")]
    :wording => ["worded like {twin.choice.code} in {version}"]
    :code => ["reworded from \"{twin.choice.display()}\" in {version}"]
  }
}

fn with_splits(offer: Offer, offers: [Offer], saved_names: Set<Text>) -> List<Item> {
  claim flags_changes(result, offer.items)

  offered = names_in([offer])
  var candidates = List<(Terms, Text, Size)>()
  for at, other in offers {
    for item in other.items {
      for name in item.names {
        if not offered.has(name) { candidates.push((Terms(item.choice), name, at)) }
      }
    }
  }

  names_by_offer = offers.map(other => names_in([other]))
  var items = copy offer.items
  for edit item in items {
    terms = Terms(item.choice)
    narrower = candidates.filter(((other, name, _)) => {
      other.is_narrower_than(terms) and is_news(item, name, saved_names)
    })

    successors = Set.of(narrower.map(((_, name, _)) => name)).keys()
    if successors.is_empty() { continue }

    // Its own name stays if the finer versions still use it, or to keep it from a lone successor.
    // A shared code keeps it for the labels that weren't split.
    is_replaced = successors.size > 1
      and not item.choice.is_shared()
      and item.names is [own]
      and not narrower.any(((_, _, at)) => names_by_offer[at].has(own))
    item.names = if is_replaced { successors } else { item.names + successors }
    item.review.push("may have been split into {item.names.join("|")}")
  }

  items
}

// "Other" covers whatever its version didn't list.
fn with_catch_all(offer: Offer, offers: [Offer], saved_names: Set<Text>) -> List<Item> {
  claim flags_changes(result, offer.items)

  unlisted = names_in(offers).difference(names_in([offer])).keys()
  var items = copy offer.items
  for edit item in items {
    if not is_catch_all(item.choice) { continue }
    covered = unlisted.filter(name => is_news(item, name, saved_names))
    if covered.is_empty() { continue }
    item.names.append(covered)
    item.review.push("may cover choices that this version lacks, as {item.names.join("|")}")
  }

  items
}

// A name is only flagged as new once, but a version may come after it and divide things another
// way, as when an old form turns up. `known` were named before this one.
fn with_mismatches(offer: Offer, known: [Offer]) -> List<Item> {
  claim flags_changes(result, offer.items)

  var items = copy offer.items
  first_new = items.find_where(item => item.saved is none) else return items
  if known.any(other => other.is_settled() and offer.has_choices_of(other)) { return items }

  whole = Set.of(items.filter(item => item.names.size == 1).map(item => item.names[0]))
  for edit item in items {
    if item.saved is not none or item.names.size == 1 { continue }
    offered = item.names.filter(name => whole.has(name))
    if offered.is_empty() { continue }
    advice = "take that out of becomes unless this includes it too"
    item.review.push("this version offers {listed(offered)} by itself, so {advice}")
  }

  lacking = names_in(known).difference(names_in([offer])).keys()
  if not lacking.is_empty() {
    at = items.find_where(item => not item.review.is_empty()) else first_new
    advice = "add that to becomes for any of its choices that includes it"
    items[at].review.push("this version lacks {listed(lacking)}, so {advice}")
  }

  items
}

// Staff have already judged their rows against the names that were in the mapping.
fn is_news(item: Item, name: Str, saved_names: Set<Text>) -> Bool {
  item.saved is none or not saved_names.has(name)
}

// Proposes what the choices of one column become. Where a choice may have been split, it proposes
// all of the successors, so that even a guess that's accepted unread doesn't pick one.
import ./draft_disputes { with_disputes }
import ./form { Choice, Question, Wording }
import ./mapping { Row }
import ./names { not_in_names, words_of }
import ./splits { Terms }

// The choices of one question of one version.
pub data Offer { version: Text, question: Text, items: List<Item> }

pub data Item {
  choice: Choice,
  saved: Row?,
  names: List<Text>,          // empty until the choice has been named
  review: List<Text> = [],    // only what this draft has to add
  is_disputed: Bool = false,  // whether it was flagged because staff gave it other names
}

// Whether each of its items has its row of the mapping, if there is one.
pub spec fn Offer.knows(self, saved: [Row]) -> Bool {
  every item in @items {
    match item.saved {
      some(row) => saved.has(row)
      none => every row in saved { not row.is_for(@version, @question, item.choice.code) }
    }
  }
}

spec fn are_same_choices(items: [Item], before: [Item]) -> Bool {
  items.size == before.size and every at, item in items {
    identical(item.choice, before[at].choice) and item.saved == before[at].saved
  }
}

// An item that needs no review is as it was before.
pub spec fn flags_changes(items: [Item], before: [Item]) -> Bool {
  are_same_choices(items, before)
    and every at, item in items { item.review.size > 0 or identical(item, before[at]) }
}

// Whether the item has the names of a choice with the same code and labels, which isn't in doubt.
spec fn repeats_a_sure_choice(item: Item, offers: [Offer]) -> Bool {
  opaque
  any other in offers {
    any twin in other.items {
      twin.choice.code == item.choice.code
        and twin.choice.has_labels_of(item.choice)
        and item.choice.has_labels_of(twin.choice)
        and twin.names == item.names
        and twin.review.size == 0
        and (twin.saved is none or (twin.saved is some(row) and row.is_reviewed()))
    }
  }
}

// Whether the item at this position has one name, which no other choice of the column has.
spec fn has_own_name(at: Int, items: [Item], offers: [Offer]) -> Bool {
  items.get(at) is some(item)
    and item.names is [name]
    and (every other_at, other in items { other_at == at or not other.names.has(name) })
    and every offer in offers {
      every other in offer.items { not other.names.has(name) }
    }
}

pub fn Offer.new(version: Str, question: Question, saved: [Row]) -> Offer {
  claim result.knows(saved)

  own_rows = saved.filter(row => row.question == question.path and row.version == version)
  rows = Map.of(own_rows, row => (row.choice, row))
  items = question.choices.map(choice => {
    row = rows.get(choice.code)
    Item { choice, saved: row, names: row?.successors() else [] }
  })

  Offer { version, question: question.path, items }
}

pub spec fn are_same_offers(offers: [Offer], before: [Offer]) -> Bool {
  offers.size == before.size and every at, offer in offers {
    offer.version == before[at].version
      and offer.question == before[at].question
      and are_same_choices(offer.items, before[at].items)
  }
}

// `offers` are in the order of their versions.
pub fn draft_choices(edit offers: List<Offer>) {
  claim are_same_offers(offers, old offers)

  saved_names = names_in(offers)
  for at in 0..offers.size { offers[at].items = named_items(offers[at], offers, Clue.all) }

  // The latest goes first, so that a choice that was split twice gets the finest successors.
  for at in reverse 0..offers.size {
    offers[at].items = with_splits(offers[at], offers, saved_names)
  }

  for at in 0..offers.size {
    offers[at].items = with_catch_all(offers[at], offers, saved_names)
  }

  for at in 0..offers.size {
    known = offers[..at] + offers[at + 1..].filter(offer => offer.has_saved_rows())
    offers[at].items = with_mismatches(offers[at], known)
  }

  for at in 0..offers.size { offers[at].items = with_disputes(offers[at], offers) }
}

fn Offer.has_saved_rows(self) -> Bool { @items.any(item => item.saved is not none) }

fn Offer.is_settled(self) -> Bool {
  @items.all(item => item.review.is_empty() and item.saved?.needs_review() != true)
}

// Whether the two have the same choices, by their names and their words.
pub fn Offer.has_choices_of(self, other: Offer) -> Bool {
  if @items.size != other.items.size { return false }
  theirs = other.items.group_by(item => item.names)
  @items.all(item => {
    theirs.get(item.names) is some(twins)
      and twins.any(twin => twin.choice.is_worded_like(item.choice))
  })
}

// Names each choice as a draft would before it looks for splits. A code alone isn't followed, since
// it may have been reused for something else.
pub fn name_by_wording(edit offers: List<Offer>) {
  for at in 0..offers.size {
    offers[at].items = named_items(offers[at], offers, [:code_and_wording, :wording])
  }
}

pub fn names_in(offers: [Offer]) -> Set<Text> {
  claim every offer in offers {
    every item in offer.items {
      every name in item.names { result.has(name) }
    }
  }

  Set.of(offers.flat_map(offer => offer.items.flat_map(item => item.names)))
}

// Signs that two choices are the same, from the strongest.
type Clue = code_and_wording | wording | code

fn named_items(offer: Offer, offers: [Offer], clues: [Clue]) -> List<Item> {
  proved require any each in offers { identical(each, offer) }
  claim are_same_choices(result, offer.items)

  // Unless it's flagged, a new choice never takes the name of a different one.
  claim every at, item in result {
    identical(item, offer.items[at])
      or item.review.size > 0
      or repeats_a_sure_choice(item, offers)
      or has_own_name(at, result, offers)
  }

  named = offers.filter(other => {
    (other.version, other.question) != (offer.version, offer.question)
      and other.items.any(item => not item.names.is_empty())
  })

  var items = followed_items(offer, named, clues), used = names_in(offers)
  for edit item in items {
    invariant every each in offers {
      every other in each.items {
        every name in other.names { used.has(name) }
      }
    }

    invariant every other in items {
      every name in other.names { used.has(name) }
    }

    if not item.names.is_empty() { continue }
    name = free_name(item.choice, used)
    used.add(name)
    item.names = [name]
    if not named.is_empty() { item.review = new_name_review(item.choice, name, named) }
  }

  items
}

spec fn are_followed(items: [Item], before: [Item], named: [Offer]) -> Bool {
  are_same_choices(items, before) and every at, item in items {
    identical(item, before[at])
      or ((item.review.size > 0 or repeats_a_sure_choice(item, named)) and any other in named {
        any twin in other.items { twin.names == item.names }
      })
  }
}

// Gives each choice the names of its twin in another version, if it has one.
fn followed_items(offer: Offer, named: [Offer], clues: [Clue]) -> List<Item> {
  claim are_followed(result, offer.items, named)

  var items = copy offer.items, claimed = names_in([offer])
  for clue in clues {
    invariant are_followed(items, offer.items, named)

    for other in reverse named {
      // Beside new choices, a reworded one is likely to have been narrowed.
      codes = Set.of(other.items.map(item => item.choice.code))
      is_doubtful = clue == :code and not items.all(item => codes.has(item.choice.code))
      for edit item in items {
        if not item.names.is_empty() or (is_doubtful and not item.choice.is_shared()) { continue }
        twin = other.items.first_where(each => is_twin(clue, item, each, claimed)) else continue
        item.names = twin.names
        item.review = twin_review(clue, twin, other.version)
        claimed.extend(twin.names)
      }
    }
  }

  items
}

fn new_name_review(choice: Choice, name: Str, named: [Offer]) -> List<Text> {
  claim result.size > 0

  advice = "so add {name} to becomes for any older choice that included it"
  if not choice.is_shared() { return ["new, {advice}"] }
  for other in reverse named {
    twin = other.items.first_where(each => each.choice.code == choice.code) else continue
    if not twin.choice.is_worded_like(choice) { return twin_review(:code, twin, other.version) }
    return ["same as in {other.version}, but {twin.names.join("|")} doesn't cover all its labels"]
  }

  ["new, {advice}"]
}

// Only staff merge two choices of one version, so a guess never takes a name that's claimed.
fn is_twin(clue: Clue, item: Item, other: Item, claimed: Set<Text>) -> Bool {
  is_same_code = item.choice.code == other.choice.code
  is_alike = match clue {
    :code_and_wording => is_same_code and item.choice.is_worded_like(other.choice)
    :wording => item.choice.is_worded_like(other.choice) and not item.choice.labels().is_empty()
    :code => is_same_code
  }

  is_alike
    and not other.names.is_empty()
    and (clue == :code_and_wording or not other.names.any(name => claimed.has(name)))
    and (not item.choice.is_shared() or names_fit_shared(clue, other))
}

// A shared code doesn't take a name that stands for other labels, or for just one of its own.
fn names_fit_shared(clue: Clue, twin: Item) -> Bool {
  plain = code_name(twin.choice)
  if clue == :code { return twin.names.has(plain) }
  twin.choice.wordings
    .map(wording => labeled_name(twin.choice, wording))
    .all(name => { name == plain or not twin.names.has(name) })
}

fn twin_review(clue: Clue, twin: Item, version: Str) -> List<Text> {
  match clue {
    :code_and_wording if twin.review.is_empty() and twin.saved?.needs_review() != true => []
    :code_and_wording => ["same as in {version}, so make any correction here too"]
    :wording => ["worded like {twin.choice.code} in {version}"]
    :code => ["reworded from \"{twin.choice.display()}\" in {version}"]
  }
}

fn code_name(choice: Choice) -> Text { choice.code.split_in(not_in_names).join("_") }

// A bare number gets its label too. Otherwise, staff who join two columns by hand would also join
// every 1 to the other's 1, whatever each meant.
fn labeled_name(choice: Choice, wording: Wording) -> Text {
  code = code_name(choice)
  label = words_of(wording.texts().first() else "").join("_")
  if code.to_int() is not none and label != "" and label != code { "{code}_{label}" } else { code }
}

pub fn base_name(choice: Choice) -> Text {
  // The claims of repeated_splits.stet call this and is_catch_all, so they have to return.
  claim never panics
  claim terminates

  if choice.wordings is [wording] { labeled_name(choice, wording) } else { code_name(choice) }
}

pub fn free_name(choice: Choice, used: Set<Text>) -> Text {
  claim not used.has(result)

  base = base_name(choice)
  var name = base, number = 1
  while used.has(name) {
    number += 1
    name = "{base}_{number}"
  }

  name
}

fn with_splits(offer: Offer, offers: [Offer], saved_names: Set<Text>) -> List<Item> {
  claim flags_changes(result, offer.items)

  offered = names_in([offer])
  var candidates = List<(Terms, Text, Size)>()
  for at, other in offers {
    for item in other.items {
      for name in item.names {
        if not offered.has(name) { candidates.push((Terms(item.choice), name, at)) }
      }
    }
  }

  names_by_offer = offers.map(other => names_in([other]))
  var items = copy offer.items
  for edit item in items {
    terms = Terms(item.choice)
    narrower = candidates.filter(((other, name, _)) => {
      other.is_narrower_than(terms) and is_news(item, name, saved_names)
    })

    successors = Set.of(narrower.map(((_, name, _)) => name)).keys()
    if successors.is_empty() { continue }

    // Its own name stays if the finer versions still use it, or to keep it from a lone successor.
    // A shared code keeps it for the labels that weren't split.
    is_replaced = successors.size > 1
      and not item.choice.is_shared()
      and item.names is [own]
      and not narrower.any(((_, _, at)) => names_by_offer[at].has(own))
    item.names = if is_replaced { successors } else { item.names + successors }
    item.review.push("may have been split into {item.names.join("|")}")
  }

  items
}

// "Other" covers whatever its version didn't list.
fn with_catch_all(offer: Offer, offers: [Offer], saved_names: Set<Text>) -> List<Item> {
  claim flags_changes(result, offer.items)

  unlisted = names_in(offers).difference(names_in([offer])).keys()
  var items = copy offer.items
  for edit item in items {
    if not is_catch_all(item.choice) { continue }
    covered = unlisted.filter(name => is_news(item, name, saved_names))
    if covered.is_empty() { continue }
    item.names.append(covered)
    item.review.push("may cover choices that this version lacks, as {item.names.join("|")}")
  }

  items
}

// A name is only flagged as new once, but a version may come after it and divide things another
// way, as when an old form turns up. `known` were named before this one.
fn with_mismatches(offer: Offer, known: [Offer]) -> List<Item> {
  claim flags_changes(result, offer.items)

  var items = copy offer.items
  first_new = items.find_where(item => item.saved is none) else return items
  if known.any(other => other.is_settled() and offer.has_choices_of(other)) { return items }

  whole = Set.of(items.filter(item => item.names.size == 1).map(item => item.names[0]))
  for edit item in items {
    if item.saved is not none or item.names.size == 1 { continue }
    offered = item.names.filter(name => whole.has(name))
    if offered.is_empty() { continue }
    advice = "take that out of becomes unless this includes it too"
    item.review.push("this version offers {listed(offered)} by itself, so {advice}")
  }

  lacking = names_in(known).difference(names_in([offer])).keys()
  if not lacking.is_empty() {
    at = items.find_where(item => not item.review.is_empty()) else first_new
    advice = "add that to becomes for any of its choices that includes it"
    items[at].review.push("this version lacks {listed(lacking)}, so {advice}")
  }

  items
}

// A list of villages may differ by thousands, and a spreadsheet's cell can't hold them all.
const max_listed = 20

pub fn listed(names: [Text], separator: Str = ", ") -> Text {
  more = if names.size > max_listed { " and {names.size - max_listed} more" } else { "" }
  names.first_items(max_listed).join(separator) + more
}

const catch_all_words: List<Text> = ["other", "others", "अन्य"]

pub fn is_catch_all(choice: Choice) -> Bool {
  claim never panics
  claim terminates

  (choice.labels() + [choice.code]).any(text => {
    words_of(text).first() is some(word) and catch_all_words.has(word)
  })
}

// Staff have already judged their rows against the names that were in the mapping.
fn is_news(item: Item, name: Str, saved_names: Set<Text>) -> Bool {
  item.saved is none or not saved_names.has(name)
}

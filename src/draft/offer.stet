// A question's choices, and what a draft proposes for each.
import ../choice_names { Named }
import ../form { Choice, Question }
import ../mapping { Row }

// The choices of one question of one version.
pub data Offer { version: Text, question: Text, items: List<Item> }

pub data Item {
  choice: Choice,
  saved: Row?,
  names: List<Text>,          // empty until the choice has been named
  review: List<Text> = [],    // only what this draft has to add
  is_disputed: Bool = false,  // whether it was flagged because staff gave it other names
}

// Whether each of its items has its row of the mapping, if there is one.
pub spec fn Offer.knows(self, saved: [Row]) -> Bool {
  every item in @items {
    match item.saved {
      some(row) => saved.has(row)
      none => every row in saved { not row.is_for(@version, @question, item.choice.code) }
    }
  }
}

pub spec fn are_same_choices(items: [Item], before: [Item]) -> Bool {
  items.size == before.size and every at, item in items {
    identical(item.choice, before[at].choice) and item.saved == before[at].saved
  }
}

// An item that needs no review is as it was before.
pub spec fn flags_changes(items: [Item], before: [Item]) -> Bool {
  are_same_choices(items, before)
    and every at, item in items { item.review.size > 0 or identical(item, before[at]) }
}

pub fn Offer.new(version: Str, question: Question, saved: [Row]) -> Offer {
  claim result.knows(saved)

  own_rows = saved.filter(row => row.question == question.path and row.version == version)
  rows = Map.of(own_rows, row => (row.choice, row))
  items = question.choices.map(choice => {
    row = rows.get(choice.code)
    Item { choice, saved: row, names: row?.successors() else [] }
  })

  Offer { version, question: question.path, items }
}

pub fn Offer.named_choices(self) -> List<Named> {
  @items.map(item => Named { choice: item.choice, names: item.names })
}

pub fn Offer.has_names(self) -> Bool { @items.any(item => not item.names.is_empty()) }

pub fn Offer.has_saved_rows(self) -> Bool { @items.any(item => item.saved is not none) }

// Whether this draft has flagged it, or its row still awaits review.
pub fn Item.is_in_doubt(self) -> Bool { not @review.is_empty() or @saved?.needs_review() == true }

pub fn Offer.is_settled(self) -> Bool { not @items.any(item => item.is_in_doubt()) }

// Whether the two have the same choices, by their names and their words.
pub fn Offer.has_choices_of(self, other: Offer) -> Bool {
  if @items.size != other.items.size { return false }
  theirs = other.items.group_by(item => item.names)
  @items.all(item => {
    theirs.get(item.names) is some(twins)
      and twins.any(twin => twin.choice.is_worded_like(item.choice))
  })
}

pub fn names_in(offers: [Offer]) -> Set<Text> {
  claim every offer in offers {
    every item in offer.items {
      every name in item.names { result.has(name) }
    }
  }

  Set.of(offers.flat_map(offer => offer.items.flat_map(item => item.names)))
}

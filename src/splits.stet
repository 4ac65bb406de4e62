// Notices a choice that looks as if it was split, but that the mapping gives to one successor.
//
// Only staff can know what a choice meant, so this is a second line of defense behind their review.
import ./form { Choice }
import ./plan { Placement }

const word_breaks = ascii_set_where(c => not c.is_letter() and not c.is_digit())

pub fn words_of(text: Str) -> List<Text> {
  text.split_in(word_breaks).filter(word => word != "").map(word => word.lower_ascii())
}

// The words of a choice's code and of its labels, worked out once since a list of villages is long.
pub type Terms { phrases: List<List<Text>> }

pub fn Terms.new(choice: Choice) -> Terms {
  var phrases = choice.labels().map(label => words_of(label))
  if choice.code.to_int() is none { phrases.push(words_of(choice.code)) }
  Terms { phrases: phrases.filter(words => not words.is_empty()) }
}

// "Stone with mud" is narrower than "Stone", and so is stone_mud than stone.
pub fn Terms.is_narrower_than(self, general: Terms) -> Bool {
  @phrases.any(long => {
    general.phrases.any(short => short.size < long.size and short.all(word => long.has(word)))
  })
}

// The choice `code` is mapped to one name, though `version` suggests that it also covers `name`.
pub data Overlooked { code: Text, name: Text, version: Text }

// `others` are the placements of the same column.
pub fn overlooked_splits(placement: Placement, others: [Placement]) -> List<Overlooked> {
  offered = placement.names()
  var found = Map<Text, Overlooked>()
  for other in others {
    // A successor that this version offers as a choice of its own can't be hiding in another.
    candidates = other.question.choices.filter_map(choice => {
      name = try other.names_of(choice).first_where(each => not offered.has(each))
      (choice, Terms(choice), Text(name))
    })

    if candidates.is_empty() { continue }
    for choice in placement.question.choices {
      [own_name] = placement.names_of(choice) else continue
      terms = Terms(choice)
      for (candidate, candidate_terms, name) in candidates {
        is_split_there = other.names_of(candidate).has(own_name)
          and (candidate.code == choice.code or candidate.is_worded_like(choice))
        if is_split_there
            or (candidate_terms.is_narrower_than(terms) and other.names().has(own_name)) {
          found[choice.code] = Overlooked { code: choice.code, name, version: other.version }
          break
        }
      }
    }
  }

  found.values()
}

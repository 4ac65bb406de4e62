// What a choice is called until staff say otherwise. A draft proposes these names, and the checks
// of splits have to recognize them.
import ./form { Choice, Question, Wording }
import ./names { not_in_names, words_of }

// A choice and its names, which are empty until it has been named.
pub data Named { choice: read Choice, names: [Text] }

// Signs that two choices are the same, from the strongest.
pub type Clue = code_and_wording | wording | code

// The same choice in another question, by that question's place in the list and then its own.
pub data Twin { clue: Clue, list: Size, at: Size }

// A choice's names, and the twin that it took them from, if it did.
pub data Naming { names: List<Text>, twin: Twin? = none }

// Whether a choice was left as it was, or has the names of its twin. The strongest clue is only
// given for a twin with the same code and labels.
pub spec fn is_followed(naming: Naming, own: Named, others: [List<Named>]) -> Bool {
  twin = naming.twin else return naming.names == own.names
  own.names.size == 0
    and others.get(twin.list) is some(list)
    and list.get(twin.at) is some(other)
    and naming.names == other.names
    and (twin.clue != :code_and_wording
      or (other.choice.code == own.choice.code
        and other.choice.has_labels_of(own.choice)
        and own.choice.has_labels_of(other.choice)))
}

// Whether the choice at this position has one name, which no other choice has.
pub spec fn is_named_anew(at: Int, namings: [Naming], others: [List<Named>]) -> Bool {
  namings.get(at) is some(naming)
    and naming.twin is none
    and naming.names is [name]
    and (every other_at, other in namings { other_at == at or not other.names.has(name) })
    and every list in others {
      every other in list { not other.names.has(name) }
    }
}

// Gives each of a question's choices that has no names those of its twin, or else a new one.
// `others` are the column's other questions, and the last of them is tried first.
pub fn name_choices(own: [Named], others: [List<Named>], clues: [Clue]) -> List<Naming> {
  claim result.size == own.size
  claim every at, naming in result {
    (naming.names.size > 0 and is_followed(naming, own[at], others))
      or (own[at].names.size == 0 and is_named_anew(at, result, others))
  }

  var namings = follow_twins(own, others, clues), used = names_of(own)
  for list in others { used.add_all(names_of(list)) }
  for at, edit naming in namings {
    invariant every list in others {
      every other in list {
        every name in other.names { used.has(name) }
      }
    }

    invariant every other in namings {
      every name in other.names { used.has(name) }
    }

    if not naming.names.is_empty() { continue }
    name = free_name(own[at].choice, used)
    used.add(name)
    naming = Naming { names: [name] }
  }

  namings
}

// Returns what a fresh draft calls each of a column's choices before it looks for splits, in the
// order of the questions and their choices. A code alone isn't followed, since it may have been
// reused for something else.
pub fn names_by_wording(questions: [Question]) -> List<List<Naming>> {
  var done = List<List<Naming>>()
  for question in questions {
    earlier = List.filled_by(done.size, list => {
      List.filled_by(done[list].size, at => {
        Named { choice: questions[list].choices[at], names: done[list][at].names }
      })
    })

    unnamed = question.choices.map(choice => Named { choice, names: [] })
    namings = name_choices(unnamed, earlier, [:code_and_wording, :wording])
    done.push(namings)
  }

  done
}

fn names_of(list: [Named]) -> Set<Text> {
  claim every each in list {
    every name in each.names { result.has(name) }
  }

  var names = Set<Text>()
  for each in list { names.extend(each.names) }
  names
}

spec fn are_followed(namings: [Naming], own: [Named], others: [List<Named>]) -> Bool {
  namings.size == own.size and every at, naming in namings { is_followed(naming, own[at], others) }
}

fn follow_twins(own: [Named], others: [List<Named>], clues: [Clue]) -> List<Naming> {
  claim are_followed(result, own, others)

  var namings = own.map(each => Naming { names: copy each.names }), claimed = names_of(own)
  for clue in clues {
    invariant are_followed(namings, own, others)

    for list, theirs in reverse others {
      // Beside new choices, a reworded one is likely to have been narrowed.
      codes = Set.of(theirs.map(other => other.choice.code))
      is_doubtful = clue == :code and not own.all(each => codes.has(each.choice.code))
      for own_at, edit naming in namings {
        choice = own[own_at].choice
        if not naming.names.is_empty() or (is_doubtful and not choice.is_shared()) { continue }
        at = theirs.find_where(other => is_twin(clue, choice, other, claimed)) else continue
        naming = Naming { names: copy theirs[at].names, twin: Twin { clue, list, at } }
        claimed.extend(theirs[at].names)
      }
    }
  }

  namings
}

// Only staff merge two choices of one version, so a guess never takes a name that's claimed.
fn is_twin(clue: Clue, choice: Choice, other: Named, claimed: Set<Text>) -> Bool {
  is_same_code = choice.code == other.choice.code
  is_alike = match clue {
    :code_and_wording => is_same_code and choice.is_worded_like(other.choice)
    :wording => choice.is_worded_like(other.choice) and not choice.labels().is_empty()
    :code => is_same_code
  }

  is_alike
    and not other.names.is_empty()
    and (clue == :code_and_wording or not other.names.any(name => claimed.has(name)))
    and (not choice.is_shared() or names_fit_shared(clue, other))
}

// A shared code doesn't take a name that stands for other labels, or for just one of its own.
fn names_fit_shared(clue: Clue, twin: Named) -> Bool {
  plain = code_name(twin.choice)
  if clue == :code { return twin.names.has(plain) }
  twin.choice.wordings
    .map(wording => labeled_name(twin.choice, wording))
    .all(name => { name == plain or not twin.names.has(name) })
}

fn code_name(choice: Choice) -> Text { choice.code.split_in(not_in_names).join("_") }

// A bare number gets its label too. Otherwise, staff who join two columns by hand would also join
// every 1 to the other's 1, whatever each meant.
fn labeled_name(choice: Choice, wording: Wording) -> Text {
  code = code_name(choice)
  label = words_of(wording.texts().first() else "").join("_")
  if code.to_int() is not none and label != "" and label != code { "{code}_{label}" } else { code }
}

pub fn base_name(choice: Choice) -> Text {
  // The claims about splits call this, so it has to return.
  claim never panics
  claim terminates

  if choice.wordings is [wording] { labeled_name(choice, wording) } else { code_name(choice) }
}

pub fn free_name(choice: Choice, used: Set<Text>) -> Text {
  claim not used.has(result)

  base = base_name(choice)
  var name = base, number = 1
  while used.has(name) {
    number += 1
    name = "{base}_{number}"
  }

  name
}

// The names that a question offers as choices of its own. A successor that it offers can't be
// hiding in another of its choices.
import ../choice_names { base_name }
import ../choice_words { is_catch_all }
import ../placement { Placement }

// Staff know a choice by its code, or by a name such as 1_stone.
pub spec fn is_called(placement: Placement, code: Text, name: Text) -> Bool {
  name == code or any choice in placement.question.choices {
    choice.code == code and base_name(choice) == name
  }
}

pub spec fn offers(placement: Placement, name: Text) -> Bool {
  any code, names in placement.meanings {
    names.has(name)
      and (names.size == 1 or is_called(placement, code, name) or not is_other(placement, code))
  }
}

spec fn is_other(placement: Placement, code: Text) -> Bool {
  any choice in placement.question.choices { choice.code == code and is_catch_all(choice) }
}

// "Other" may cover what its version didn't list, but that isn't the same as offering it.
pub fn offered_names(placement: Placement) -> Set<Text> {
  claim every name in result { offers(placement, name) }

  catch_alls = placement.question.choices.filter(choice => is_catch_all(choice))
  var offered = Set<Text>()
  for code, names in placement.meanings {
    if names.size > 1 and catch_alls.first_where(choice => choice.code == code) is some(choice) {
      offered.extend(names.filter(name => name == code or name == base_name(choice)))
    } else {
      offered.extend(names)
    }
  }

  offered
}

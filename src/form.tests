test "any wording matches itself" (wording: Wording) {
  expect wording.matches(wording) and wording.has_same_words(wording)
}

test "a match doesn't depend on which comes first, even with two texts in one language" {
  [one, two] = choice_with([[(true, true)], [(true, true), (false, true)]]).wordings
    else panic("there are two labels")
  expect one.matches(two) == two.matches(one)
}

// There are few texts, so that drawn wordings often match.
type Labels = List<List<(Bool, Bool)>> where 1 <= it.size <= 3

fn choice_with(labels: Labels) -> Choice {
  wordings = labels.map(label => {
    Wording {
      translations: label.map(((text, language)) => Translation {
        text: "{text}",
        language: if language { "en" } else { none },
      }),
    }
  })

  Choice { code: "1", wordings }
}

test "choices are worded alike if each label of either matches one of the other's" (
  first: Labels,
  second: Labels,
) {
  (a, b) = (choice_with(first), choice_with(second))
  expect a.is_worded_like(b)
    == (a.wordings.all(own => b.wordings.any(theirs => own.matches(theirs)))
      and b.wordings.all(own => a.wordings.any(theirs => own.matches(theirs))))
}

// Notices a choice's row that was drafted before its form's choices were renumbered.
import ./mapping { RowIndex, at_row }
import ./placement { Placement }

const advice = "put the old form back and give the changed one a new version, "
  + "or if no phone used the old one, delete this row and draft again"

// Refuses each row with a label that the form gives to another code, and not to the row's own.
pub fn label_mistakes(placement: Placement, index: RowIndex) -> List<Text> {
  question = placement.question
  rows = placement.meanings.map((code, _) => index[(placement.version, question.path, code)])
  displays = Map.of(question.choices, choice => (choice.code, choice.display()))
  changed = rows.filter(row => row.label != (displays.get(row.choice) else ""))
  if changed.is_empty() { return [] }

  var codes = Map<Text, Set<Text>>()
  for choice in question.choices {
    for label in choice.labels() { codes.get_or_insert(label, Set()).add(choice.code) }
  }

  is_translated =
    question.choices.any(choice => choice.wordings.any(wording => wording.texts().size > 1))
  var mistakes = List<Text>()
  for row in changed {
    kept = Set.of(labels_in(displays.get(row.choice) else "", is_translated))
    lost = labels_in(row.label, is_translated).filter(label => not kept.has(label))

    // A label may have a separator in it, so the whole cell is tried too.
    for label in [row.label] + lost {
      given_to = codes.get(label) else continue
      if given_to.has(row.choice) { continue }
      reason = "the form now gives \"{label}\" to {given_to.keys()[0]} and not to {row.choice}"
      mistakes.push(at_row(row, "{reason}, so {advice}"))
      break
    }
  }

  mistakes
}

// Takes apart what Choice.display joined. With one language, a slash is just part of a label.
fn labels_in(cell: Str, is_translated: Bool) -> List<Text> {
  wordings = cell.split_text("; ").map(wording => Text(wording))
  if not is_translated { return wordings }
  wordings.flat_map(wording => wording.split_text(" / ").map(label => Text(label)))
}

// Notices a choice's row that was drafted before its form's choices were renumbered.
import ./form { Question }
import ./mapping { Row }

// The row has this label, which the form gives to `code` and not to the row's own.
pub data Moved { row: Row, label: Text, code: Text }

// `rows` are those of the question's choices.
pub fn moved_labels(question: Question, rows: [Row]) -> List<Moved> {
  displays = Map.of(question.choices, choice => (choice.code, choice.display()))
  changed = rows.filter(row => row.label != (displays.get(row.choice) else ""))
  if changed.is_empty() { return [] }

  var codes = Map<Text, Set<Text>>()
  for choice in question.choices {
    for label in choice.labels() { codes.get_or_insert(label, Set()).add(choice.code) }
  }

  is_translated =
    question.choices.any(choice => choice.wordings.any(wording => wording.texts().size > 1))
  var found = List<Moved>()
  for row in changed {
    kept = Set.of(labels_in(displays.get(row.choice) else "", is_translated))
    lost = labels_in(row.label, is_translated).filter(label => not kept.has(label))

    // A label may have a separator in it, so the whole cell is tried too.
    for label in [row.label] + lost {
      given_to = codes.get(label) else continue
      if given_to.has(row.choice) { continue }
      found.push(Moved { row, label, code: given_to.keys()[0] })
      break
    }
  }

  found
}

// Takes apart what Choice.display joined. With one language, a slash is just part of a label.
fn labels_in(cell: Str, is_translated: Bool) -> List<Text> {
  wordings = cell.split_text("; ").map(wording => Text(wording))
  if not is_translated { return wordings }
  wordings.flat_map(wording => wording.split_text(" / ").map(label => Text(label)))
}

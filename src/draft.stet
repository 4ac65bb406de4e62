// Works out what to add to the mapping for the forms, questions and choices that it lacks.
import ./draft/choices { draft_choices }
import ./draft/joins { OffersByColumn, with_join_warnings }
import ./draft/offer { Offer, Proposal }
import ./draft/questions { draft_questions }
import ./form { Form }
import ./mapping { Additions, Mistakes, Row, at_row, omit }
import ./row_checks { form_of }

pub fn draft(forms: [Form], saved: [Row]) -> Additions {
  claim if succeeds { result.respects(saved) }

  // Without its form, a version's columns and names would look free.
  claim succeeds == every row in saved {
    any form in forms { form.version == row.version }
  }

  check_versions(forms, saved)
  new_rows = by_question(draft_questions(forms, saved))
  offers = drafted_offers(forms, by_question(saved + new_rows.values()), saved)

  var additions = Additions {}
  for form in forms {
    invariant additions.respects(saved)

    for question in form.questions {
      key = (form.version, question.path)
      if new_rows.get(key) is some(row) { additions.rows.push(row) }
      offer = offers.get(key) else continue
      for proposal in offer.proposals { add_proposal(edit additions, offer, proposal) }
    }
  }

  additions
}

// Each missing version is named once, with its first row.
fn check_versions(forms: [Form], saved: [Row]) {
  var mistakes = Map<Text, Text>()
  for at, row in saved {
    invariant mistakes.is_empty() == every done in saved[..at] {
      any form in forms { form.version == done.version }
    }

    if mistakes.has(row.version) { continue }
    _ = form_of(row, forms) catch e {
      mistakes[row.version] = at_row(row, e.reason)
      continue
    }
  }

  if not mistakes.is_empty() { fail Mistakes { messages: mistakes.values() } }
}

// Leaves out the rows of choices.
fn by_question(rows: [Row]) -> Map<(Text, Text), Row> {
  Map.of(rows.filter(row => not row.is_choice()), row => ((row.version, row.question), row))
}

// The choices of a question that is omitted get no rows.
fn drafted_offers(
  forms: [Form],
  question_rows: Map<(Text, Text), Row>,
  saved: [Row],
) -> Map<(Text, Text), Offer> {
  claim every _, offer in result { offer.knows(saved) }

  var columns = OffersByColumn()
  for form in forms {
    invariant every _, offers in columns {
      every offer in offers { offer.knows(saved) }
    }

    for question in form.questions {
      row = question_rows[(form.version, question.path)]
      if row.table_name == omit or question.choices.is_empty() { continue }
      offer = Offer(form.version, question, saved)
      columns.get_or_insert(row.table_column(), []).push(offer)
    }
  }

  for _, edit offers in columns {
    invariant every _, column in columns {
      every offer in column { offer.knows(saved) }
    }

    draft_choices(edit offers)
  }

  var drafted = Map<(Text, Text), Offer>()
  for _, offers in columns {
    // If none of its questions is sure of the column, staff may well move them to another.
    is_in_doubt = offers.all(offer => question_rows[(offer.version, offer.question)].needs_review())
    for offer in offers {
      proposals = if is_in_doubt { with_join_warnings(offer, columns) } else { offer.proposals }
      drafted[(offer.version, offer.question)] = Offer { ..offer, proposals }
    }
  }

  drafted
}

fn add_proposal(edit additions: Additions, offer: Offer, proposal: Proposal) {
  // A choice that was flagged has a review in the mapping.
  claim if proposal.saved is none and proposal.review.size > 0 and proposal.review[0] != "" {
    additions.rows.last() is some(row) and row.review != ""
  }

  review = proposal.review.join("; ")
  match proposal.saved {
    some(row) => if review != "" { additions.reviews.push((row, review)) }
    none => additions.rows.push(Row {
      version: offer.version,
      question: offer.question,
      choice: proposal.choice.code,
      label: proposal.choice.display(),
      becomes: proposal.names.join("|"),
      review,
    })
  }
}

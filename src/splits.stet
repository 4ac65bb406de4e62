// Refuses a mapping that seems to get a split choice wrong. Only staff can know what a choice
// meant, so this is a second line of defense behind their review. Each of its three checks is in
// splits/.
import ./mapping { Row, RowIndex, at_row, has_only, not_split }
import ./placement { Placement }
import ./splits/objection { Objection }
import ./splits/overlooked { overlooked_splits }
import ./splits/unknown { unknown_successors }
import ./splits/unlisted { stops_short, unlisted_successors }

pub spec fn is_split_fully(own: Placement, placements: [Placement], rows: [Row]) -> Bool {
  every code, names in own.meanings {
    is_confirmed_whole(own.version, own.question.path, code, rows) or every other in placements {
      not other.is_in(own.table(), own.column) or not stops_short(own, names, other)
    }
  }
}

spec fn is_confirmed_whole(version: Text, question: Text, code: Text, rows: [Row]) -> Bool {
  opaque
  any row in rows {
    row.is_for(version, question, code) and row.review.bytes.lower_ascii() == "not split"
  }
}

// `column` has all the placements of one column.
pub fn split_mistakes(
  column: [Placement],
  index: RowIndex,
  rows: ProofOnly<List<Row>>,
) -> List<Text> {
  proved require has_only(index, rows)
  claim result.size > 0 or every own in column { is_split_fully(own, column, rows) }

  var mistakes = unknown_successors(column).map(slip => at_row(row_of(slip, index), slip.reason))

  // Staff can overrule these two.
  doubts = overlooked_splits(column) + unlisted_successors(column)
  for at, doubt in doubts {
    invariant mistakes.size > 0 or every done in doubts[..at] {
      is_confirmed_whole(done.version, done.question, done.code, rows)
    }

    row = row_of(doubt, index)
    if row.is_confirmed_whole() { continue }
    mistakes.push(at_row(row, "{doubt.reason}, or write \"{not_split}\" under review"))
  }

  mistakes
}

fn row_of(objection: Objection, index: RowIndex) -> read Row {
  index[(objection.version, objection.question, objection.code)]
}

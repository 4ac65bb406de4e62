// Wording that several of a draft's reviews share.

// For a row that's copied from one which is in doubt itself. `source` says which that is.
pub fn copied_guess_review(source: Str) -> Text { "{source}, so make any correction here too" }

// Each alternative is what staff mapped it to, and a version where they did.
pub fn dispute_review(alternatives: [(Text, Text)]) -> Text {
  ways = alternatives.map(((decision, version)) => "to {decision} in {version}")
  "mapped {ways.join(" and ")}, so check what fits this version"
}

// A list of villages may differ by thousands, and a spreadsheet's cell can't hold them all.
const max_listed = 20

pub fn listed(names: [Text], separator: Str = ", ") -> Text {
  more = if names.size > max_listed { " and {names.size - max_listed} more" } else { "" }
  names.first_items(max_listed).join(separator) + more
}

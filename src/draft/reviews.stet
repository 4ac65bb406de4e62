// Wording that several of a draft's reviews share.

// A list of villages may differ by thousands, and a spreadsheet's cell can't hold them all.
const max_listed = 20

pub fn listed(names: [Text], separator: Str = ", ") -> Text {
  more = if names.size > max_listed { " and {names.size - max_listed} more" } else { "" }
  names.first_items(max_listed).join(separator) + more
}

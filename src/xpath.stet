// Reads the few XPath expressions that link the parts of a form. None is evaluated.

// Turns a reference such as /data/orx:meta or ../area into a path.
pub fn resolve(reference: Str, context: Str) -> Text {
  var steps = reference.trim().split('/').filter(step => step != "")
  var path = List<Str>()
  if reference.trim().starts_with("/") {
    if not steps.is_empty() { _ = steps.remove(0) }
  } else {
    path = context.split('/').filter(step => step != "")
  }

  for step in steps {
    match step {
      "." => {}
      ".." => _ = path.pop()
      else => path.push(step.cut(':').1 else step)
    }
  }

  path.join("/")
}

// Returns x for jr:itext('x') or jr:itext(x). XLSForm copies a choice's code into x as it is, even
// its brackets and quotes, so only the last bracket ends the call.
pub fn itext_argument(expression: Str) -> Str? {
  rest = try expression.trim().strip_prefix("jr:itext(")
  argument = rest.cut_last(')').0.trim()
  (quote, quoted) = after_quote(argument) else return argument
  quoted.trim_suffix(quote)
}

// Returns x for an expression that begins with instance('x') or instance(x). A filter with its own
// brackets and quotes may follow, so the first of them ends x.
pub fn instance_id(expression: Str) -> Str? {
  rest = try expression.trim().strip_prefix("instance(")
  (quote, quoted) = after_quote(rest.trim()) else return rest.cut(')').0.trim()
  quoted.cut_text(quote).0
}

// Returns the quote that the text begins with, if any, and what follows it.
fn after_quote(text: Str) -> (Str, Str)? {
  if text.starts_with("'") or text.starts_with(`"`) { (text[..1], text[1..]) } else { none }
}

// Reads an XForms definition, in the dialect that ODK, KoboToolbox and XLSForm write.
import ./form {
  Choice, Form, Kind, Question, Translation, Wording, child_path, is_below, version_name,
}
import ./xml { Element }
import ./xpath { instance_id, itext_argument, resolve }

pub data InvalidForm { reason: Text }

// A form describes each question in three places: the instance, a bind and a control. This indexes
// the last two by path.
type Definition {
  model: Element,
  translations: Map<Text, Wording>,
  guidance: Map<Text, Wording>,
  binds: Map<Text, List<Element>> = Map(),
  controls: Map<Text, Element> = Map(),
  titles: Map<Text, List<Wording>> = Map(),  // those shown above each control, or inside each group
  repeats: List<Text> = [],
  actions: Map<Text, List<Element>> = Map(),  // those that set each node
}

pub fn read_form(html: Element) -> Form {
  claim if succeeds { result.is_well_formed() }

  model = html.child("head")?.child("model") else fail InvalidForm { reason: "it has no model" }
  body = html.child("body") else fail InvalidForm { reason: "it has no body" }
  root = model.child("instance")?.children.first()
    else fail InvalidForm { reason: "it has no instance" }
  id = root.attribute("id") else fail InvalidForm { reason: "its instance has no id" }

  var definition = Definition {
    model,
    translations: read_translations(model, "long"),
    guidance: read_translations(model, "guidance"),
  }

  definition.index(model, "", [])
  definition.index(body, "", [])

  var nodes = Map<Text, Element>()
  collect_nodes(root, "", edit nodes)
  for path in definition.controls.keys() + definition.repeats {
    if not nodes.has(path) {
      fail InvalidForm { reason: "its body refers to {path}, which isn't in its instance" }
    }
  }

  Form {
    version: version_name(id, root.attribute("version")),
    questions: definition.questions(nodes),
    repeats: definition.repeats,
  }
}

// A repeating group is often in the instance twice, as a template and as its first row.
fn collect_nodes(parent: Element, parent_path: Str, edit nodes: Map<Text, Element>) {
  for node in parent.children {
    path = child_path(parent_path, node.name)
    if not nodes.has(path) { nodes[path] = node }
    collect_nodes(node, path, edit nodes)
  }
}

// An entry has a value for each purpose, such as its guidance, a picture or a sound. XForms calls
// that the value's form, and the usual text is the long one.
fn read_translations(model: Element, purpose: Str) -> Map<Text, Wording> {
  var wordings = Map<Text, Wording>()
  itext = model.child("itext") else return wordings
  for language in itext.children {
    for entry in language.children {
      id = entry.attribute("id") else continue
      value = entry.children.first_where(each => (each.attribute("form") else "long") == purpose)
        else continue

      // XLSForm writes a dash for a missing translation.
      if value.text == "-" and value.children.is_empty() { continue }
      for translation in untranslated(value).translations {
        edit wording = wordings.get_or_insert(id, Wording {})
        wording.translations.push(Translation {
          ..translation,
          language: language.attribute("lang"),
        })
      }
    }
  }

  wordings
}

fn Definition.index(edit self, parent: Element, context: Str, outer_titles: [Wording]) {
  for element in parent.children {
    if element.name is "instance" | "itext" | "itemset" | "item" | "label" | "hint" { continue }
    path = @target_of(element, context)
    titles = outer_titles + @own_titles(element)
    match element.name {
      "bind" => @binds.get_or_insert(path, []).push(element)

      // A group that only arranges the screen has its parent's path, and mustn't retitle that.
      "group" => if path != context { @titles[path] = titles }
      "repeat" => {
        @repeats.push_unique(path)
        @titles[path] = titles
      }
      "input" | "select1" | "select" | "rank" | "range" | "upload" | "trigger" | "secret"
          | "textarea" => {
        @controls[path] = element
        @titles[path] = titles
      }
      else => if element.attribute("event") is not none {
        @actions.get_or_insert(path, []).push(element)
      }
    }

    @index(element, path, titles)
  }
}

// A group's hint is shown above its questions, as its label is.
fn Definition.own_titles(self, element: Element) -> List<Wording> {
  if element.name is not "group" | "repeat" { return [] }
  ["label", "hint"]
    .map(part => @wording_of(element, part))
    .filter(title => not title.translations.is_empty())
}

// A calculated value has no control, so it takes the titles of the nearest group that it's in.
fn Definition.titles_around(self, path: Str) -> List<Wording> {
  if @titles.get(path) is some(titles) { return titles }
  (group, some(_)) = path.cut_last('/') else return []
  @titles_around(group)
}

fn Definition.target_of(self, element: Element, context: Str) -> Text {
  if element.attribute("bind") is some(id) {
    for path, binds in @binds {
      if binds.any(bind => bind.attribute("id") == id) { return path }
    }
  }

  resolve(element.attribute("ref") else element.attribute("nodeset") else ".", context)
}

fn Definition.questions(self, nodes: Map<Text, Element>) -> List<Question> {
  claim result.all_distinct(question => question.path)
  claim every question in result {
    every choice in question.choices { choice.code != "" }
  }

  var questions = List<Question>()
  for path, node in nodes {
    invariant every question in questions { not _rest.has(question.path) }

    if @is_question(path, node) { questions.push(@question(path)) }
  }

  questions
}

// A node that nobody could have answered isn't a question, such as a note, or a question that was
// retired but left in the instance. Its blank would otherwise look like a skipped answer.
fn Definition.is_question(self, path: Str, node: Element) -> Bool {
  if not node.children.is_empty() or @repeats.has(path) or is_below(path, "meta") { return false }
  if @conditions(path).has("false()") { return false }
  @is_asked(path) or @formula(path) is not none or node.text != ""
}

// Whether the surveyor can enter an answer.
fn Definition.is_asked(self, path: Str) -> Bool {
  @controls.get(path) is some(control)
    and not appearance_of(control).words().has("label")
    and @bind_attribute(path, "readonly") != "true()"
}

fn appearance_of(control: Element) -> Str { control.attribute("appearance") else "" }

// A value that the phone fills in needn't have a control, and then has no words and no choices.
const no_control = Element { name: "", attributes: [], text: "", children: [] }

fn Definition.question(self, path: Str) -> Question {
  claim result.path == path and every choice in result.choices { choice.code != "" }

  control = @controls.get(path) else no_control
  repeat: Text? = @repeats.filter(each => is_below(path, each)).max_by(each => each.size)
  kind = kind_of(control, @bind_attribute(path, "type") else "")
  (items, has_outside_choices) = @list_of(control, kind)
  formula = @formula(path)
  Question {
    path,
    repeat,
    is_repeat_conditional: repeat is some(group) and not @conditions(group).is_empty(),
    kind,
    wording: @wording_of(control, "label"),
    hint: @wording_of(control, "hint"),
    guidance: @guidance_of(control) else Wording {},
    titles: @titles_around(path),
    choices: choices_of(items),
    has_outside_choices,
    conditions: @conditions(path),
    is_calculated: formula is not none and not @is_asked(path),
    formula,
    limits: limits_of(control, @bind_attribute(path, "constraint") else ""),
  }
}

// Returns the items that the form itself has, and whether the phone also offers some from outside.
fn Definition.list_of(self, control: Element, kind: Kind) -> (List<Item>, Bool) {
  listed: List<Item>? = if control.child("itemset") is some(itemset) {
    @itemset_items(itemset)
  } else {
    []
  }

  is_searched = kind.has_choices and appearance_of(control).contains("search(")
  has_outside_choices = listed is none or is_queried(control) or is_searched

  var items = @inline_items(control)
  items.append(listed else [])

  // In a searched list, an item whose code isn't a number only names the attached file's columns.
  if is_searched { items.retain(item => item.code.to_int() is not none) }
  (items, has_outside_choices)
}

// XLSForm's select_one_external is an input, whose query picks from an attached file.
fn is_queried(control: Element) -> Bool { control.attribute("query") is not none }

const limiting_attributes: List<Text> = ["start", "end", "step", "mediatype"]

fn limits_of(control: Element, constraint: Str) -> List<Text> {
  var limits = List<Text>()
  for name in limiting_attributes {
    if control.attribute(name) is some(value) { limits.push("{name} {value.trim()}") }
  }

  list = control.child("itemset")?.attribute("nodeset") else control.attribute("query") else ""
  if list.cut('[').1 is some(rest) {
    limits.push("filter [{single_spaced(rest.cut_last(']').0)}]")
  }

  if constraint != "" { limits.push("constraint {single_spaced(constraint)}") }
  limits
}

// All the ways in which the phone fills a node in.
fn Definition.formula(self, path: Str) -> Text? {
  var ways = List<Text>()
  if @bind_attribute(path, "calculate") is some(expression) { ways.push(expression) }
  if @bind_attribute(path, "preload") is some(source) {
    ways.push("preload({source}, {@bind_attribute(path, "preloadParams") else ""})")
  }

  for action in @actions.get(path) else [] {
    if is_default(action) and @is_asked(path) { continue }
    ways.push("{action.name}({single_spaced(action.attribute("value") else action.text)})")
  }

  if ways.is_empty() { none } else { ways.join("; ") }
}

// It only runs when a form or a row is new, so the surveyor can still change the answer.
fn is_default(action: Element) -> Bool {
  (action.attribute("event") else "").words().all(
    event => event is "odk-instance-first-load" | "odk-new-repeat" | "xforms-ready" | "jr-insert"
  )
}

// One entry of a list of choices.
type Item { code: Text, wording: Wording }

// A filtered list, such as the wards of every district, repeats its codes. An item with no code
// can't be told from a blank.
fn choices_of(items: [Item]) -> List<Choice> {
  claim every choice in result { choice.code != "" }

  var by_code = Map<Text, Set<Wording>>()
  for item in items {
    if item.code != "" { by_code.get_or_insert(item.code, Set()).add(item.wording) }
  }

  var choices = List<Choice>()
  for code, distinct in by_code {
    wordings = distinct.keys()
    are_alike = wordings.all(one => wordings.all(other => one.matches(other)))
    choices.push(Choice { code, wordings: if are_alike { [wordings[0]] } else { wordings } })
  }

  choices
}

fn Definition.bind_attribute(self, path: Str, name: Str) -> Str? {
  bind = try @binds.get(path)?.last_where(each => each.attribute(name) is not none)
  value = try bind.attribute(name)
  value.trim()
}

// A question is hidden along with any group that it's in.
fn Definition.conditions(self, path: Str) -> List<Text> {
  var conditions = List<Text>(), group = ""
  for step in path.split('/') {
    group = child_path(group, step)
    condition = @bind_attribute(group, "relevant") else continue
    if condition is not "" | "true()" { conditions.push(single_spaced(condition)) }
  }

  conditions
}

fn kind_of(control: Element, bind_type: Str) -> Kind {
  if is_queried(control) { return :one_choice }
  match control.name {
    "select1" => :one_choice
    "select" => :many_choices
    "rank" => :ranking
    else => match bind_type.trim_prefix("xsd:") {
      "int" | "integer" | "decimal" => :number
      "date" => :date
      "time" => :time
      "dateTime" => :date_time
      "geopoint" => :point
      "geotrace" => :line
      "geoshape" => :shape
      "binary" => :file
      else => :text
    }
  }
}

fn Definition.inline_items(self, control: Element) -> List<Item> {
  control.children.filter(child => child.name == "item").filter_map(item => {
    value = try item.child("value")
    Item { code: value.text, wording: @wording_of(item, "label") }
  })
}

// Returns none if the items are in an attached file, or are built from other answers.
fn Definition.itemset_items(self, itemset: Element) -> List<Item>? {
  nodeset = try itemset.attribute("nodeset")
  id = try instance_id(nodeset.trim().trim_prefix("randomize("))
  instance = try @model.children.first_where(child => {
    child.name == "instance" and child.attribute("id") == id and child.attribute("src") is none
  })

  list = try instance.children.first()
  code_field = try itemset.child("value")?.attribute("ref")
  label_field = itemset.child("label")?.attribute("ref") else ""
  var items = List<Item>()
  for item in list.children {
    code = try item.child(code_field)
    wording = match itext_argument(label_field) {
      some(id_field) => @translated(item.child(id_field)?.text else "")
      none => if item.child(label_field) is some(label) { untranslated(label) } else { Wording {} }
    }

    items.push(Item { code: code.text, wording })
  }

  items
}

// `part` is label or hint.
fn Definition.wording_of(self, element: Element, part: Str) -> Wording {
  caption = element.child(part) else return Wording {}
  id = itext_id(caption) else return untranslated(caption)
  @translated(id)
}

fn Definition.guidance_of(self, control: Element) -> Wording? {
  hint = try control.child("hint")
  @guidance.get(try itext_id(hint))
}

fn itext_id(caption: Element) -> Str? { itext_argument(try caption.attribute("ref")) }

fn Definition.translated(self, id: Str) -> Wording { @translations.get(id) else Wording {} }

fn untranslated(caption: Element) -> Wording {
  translation = Translation { text: single_spaced(caption.text), inserts: inserts_in(caption) }
  if translation == Translation { text: "" } {
    Wording {}
  } else {
    Wording { translations: [translation] }
  }
}

// Words in markup such as <b> aren't in their parent's text, so they count as inserted too.
fn inserts_in(element: Element) -> List<Text> {
  var inserts = List<Text>()
  if (element.attribute("value") else element.attribute("ref")) is some(expression) {
    inserts.push(single_spaced(expression))
  }

  for child in element.children {
    if child.text != "" { inserts.push("'{single_spaced(child.text)}'") }
    inserts.append(inserts_in(child))
  }

  inserts
}

fn single_spaced(text: Str) -> Text { text.words().list().join(" ") }

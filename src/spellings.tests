// The same form or submission, written in ways that mean the same, has to be read alike.
import ./submission { identify }
import ./xforms { read_form }
import ./xml { Xml }

table Property | attribute: Str {
  number       | `type="int"`
  condition    | `relevant="../paid"`
  formula      | `calculate="1 + 1"`
  read_only    | `readonly="true()"`
}

// Where an id is written. A server may copy it to the root, or add it there.
type Place = meta | root | both | root_and_blank_meta

data Spelling {
  has_own_binds: Bool,  // one for each property
  is_reversed: Bool,
  has_width: Bool,  // an appearance that only changes the layout
  is_padded: Bool,
  place: Place,
}

const plain = Spelling {
  has_own_binds: false,
  is_reversed: false,
  has_width: false,
  is_padded: false,
  place: :meta,
}

fn Spelling.names_form(self) -> Str {
  if @is_padded { `id=" h" version="2 "` } else { `id="h" version="2"` }
}

fn Spelling.form(self, properties: [Property], is_heading: Bool) -> Text {
  var attributes = Set.of(properties).map(property => Text(property.attribute))
  var appearances: List<Text> = [if is_heading { "label" } else { "" }]
  if @has_width { appearances.push("w3") }
  if @is_reversed {
    attributes.reverse()
    appearances.reverse()
  }

  binds = (if @has_own_binds { attributes } else { [attributes.join(" ")] }).map(
    each => "<bind nodeset='/d/q' {each}/>"
  )
  model = "<model><instance><d {@names_form()}><q/></d></instance>{binds.join("")}</model>"
  control = "<input ref='/d/q' appearance='{appearances.join(" ")}'/>"
  "<html><head>{model}</head><body>{control}</body></html>"
}

fn Spelling.submission(self) -> Text {
  attributes = if @place == :meta { "" } else { `instanceID="b" deprecatedID="a" rootUuid="r"` }
  meta = match @place {
    :meta | :both =>
      "<instanceID>b</instanceID><deprecatedID>a</deprecatedID><rootUuid>r</rootUuid>"
    :root => ""
    :root_and_blank_meta => "<instanceID/><deprecatedID/><rootUuid/>"
  }

  "<d {@names_form()} {attributes}><meta>{meta}</meta></d>"
}

test "a form is the same however it's spelled" (
  spelling: Spelling,
  properties: List<Property>,
  is_heading: Bool,
) {
  expect read_form(Xml.parse(spelling.form(properties, is_heading)))
    == read_form(Xml.parse(plain.form(properties, is_heading)))
}

test "a submission has the same id, original and version however it's spelled" (
  spelling: Spelling,
) {
  sent = identify(Xml.parse(spelling.submission()), "1.xml")
  expect sent.id == "b" and sent.replaces == "a" and sent.root_id == "r" and sent.version == "h:2"
}

// Reads XML with Go's encoding/xml. xml.go answers the port, and knows nothing about XForms.
import glue

// Names are local: a prefix such as jr: or orx: is dropped, since tools differ in which they use.
pub data Element {
  name: Text,
  attributes: List<Attribute>,
  text: Text,  // the text directly inside it, without the white space at either end
  children: List<Element>,
}

pub data Attribute { name: Text, value: Text }

pub port Xml {
  parse(document: [u8]) readonly -> Element fails glue.LibraryError
}

pub fn Element.attribute(self, name: Str) -> Str? {
  found = try @attributes.first_where(attribute => attribute.name == name)
  found.value
}

pub fn Element.child(self, name: Str) -> read Element? {
  @children.first_where(child => child.name == name)
}

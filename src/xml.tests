// These tests call the real Go code, in its sandbox.

fn leaf(name: Str, text: Str) -> Element { Element { name, attributes: [], text, children: [] } }

test "a document becomes a tree with local names" {
  root = Xml.parse(concat([
    "\u{feff}<?xml version='1.0' encoding='UTF-8'?>\n<!-- from a phone -->",
    `<data xmlns="a" xmlns:id="b" xmlns:orx="c" orx:version="3">`,
    "\n  <owner> सीता &amp; <![CDATA[<राम>]]> </owner>\n  <orx:meta/>\n</data>\n",
  ]))

  expect root == Element {
    name: "data",
    attributes: [Attribute { name: "version", value: "3" }],
    text: "",
    children: [leaf("owner", "सीता & <राम>"), leaf("meta", "")],
  }

  expect root.attribute("version") == "3" and root.attribute("id") is none
  expect root.child("meta") is not none and root.child("roof") is none
}

test "what isn't one well-formed document is refused" {
  document = each(
    "",
    "words",
    "<a><b></b>",
    "<a></b>",
    "<a/></a>",
    "<a/><a/>",
    "<a/>words",
    "<?xml version='1.0' encoding='ISO-8859-1'?><a/>",
    `<!DOCTYPE a [<!ENTITY e SYSTEM "secret">]><a>&e;</a>`,
  )

  expect Xml.parse(document) fails glue.LibraryError { .. }
}

test "nesting is limited" {
  expect Xml.parse("<a>".repeat(100) + "</a>".repeat(100)).name == "a"
  expect Xml.parse("<a>".repeat(101) + "</a>".repeat(101)) fails glue.LibraryError { .. }
}

test "a damaged byte anywhere gives a tree or a failure, and never a panic" {
  var document = copy `<?xml version="1.0" encoding="UTF-8"?><a b="छ"><छ>छ</छ></a>`.bytes
  document[each(0..document.size)] = each(0, '<', '&', 0xff)
  root = Xml.parse(document) catch _ { return }
  expect root.name == "a"
}

test "two references that make a surrogate pair are one character" {
  expect Xml.parse("<remark>ok &#55357;&#56832;</remark>").text == "ok 😀"
}

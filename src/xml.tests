// These tests call the real Go code, in its sandbox.

fn leaf(name: Str, text: Str) -> Element { Element { name, attributes: [], text, children: [] } }

test "a document becomes a tree with local names" {
  root = Xml.parse(concat([
    "\u{feff}<?xml version='1.0' encoding='UTF-8'?>\n<!-- from a phone -->",
    `<data xmlns="a" xmlns:id="b" xmlns:orx="c" orx:version="3">`,
    "\n  <owner> सीता &amp; <![CDATA[<राम>]]> </owner>\n  <orx:meta/>\n</data>\n",
  ]))

  expect root == Element {
    name: "data",
    attributes: [Attribute { name: "version", value: "3" }],
    text: "",
    children: [leaf("owner", "सीता & <राम>"), leaf("meta", "")],
  }

  expect root.attribute("version") == "3" and root.attribute("id") is none
  expect root.child("meta") is not none and root.child("roof") is none
}

test "what isn't one well-formed document is refused" {
  document = each(
    "",
    "words",
    "<a><b></b>",
    "<a></b>",
    "<a/></a>",
    "<a/><a/>",
    "<a/>words",
    "<?xml version='1.0' encoding='ISO-8859-1'?><a/>",
    `<!DOCTYPE a [<!ENTITY e SYSTEM "secret">]><a>&e;</a>`,
  )

  expect Xml.parse(document) fails glue.LibraryError { .. }
}

test "nesting is limited" {
  expect Xml.parse("<a>".repeat(100) + "</a>".repeat(100)).name == "a"
  expect Xml.parse("<a>".repeat(101) + "</a>".repeat(101)) fails glue.LibraryError { .. }
}

test "a damaged byte anywhere gives a tree or a failure, and never a panic" {
  var document = copy `<?xml version="1.0" encoding="UTF-8"?><a b="छ"><छ>छ</छ></a>`.bytes
  document[each(0..document.size)] = each(0, '<', '&', 0xff)
  root = Xml.parse(document) catch _ { return }
  expect root.name == "a"
}

test "two references that make a surrogate pair are one character" {
  expect Xml.parse("<remark>ok &#55357;&#56832;</remark>").text == "ok 😀"
}

// A character outside the first plane, by the ten bits of each of its halves.
type Bits = Int where 0 <= it < 1024
type Base = decimal | padded | lower_hex | upper_hex

// A comment or an instruction may have what looks like the start of CDATA.
type Piece =
  | pair(Bits, Bits, Base, Base)
  | whole(Bits, Bits, Base)
  | lone_high(Bits, Base)
  | lone_low(Bits, Base)
  | escaped_pair
  | pair_in_cdata
  | comment
  | instruction

fn Base.reference(self, code: Int) -> Text {
  match self {
    :decimal => "&#{code};"
    :padded => "&#00{code};"
    :lower_hex => "&#x{code.hex(1)};"
    :upper_hex => "&#x0{code.hex(1).upper_ascii()};"
  }
}

fn code_of(high: Bits, low: Bits) -> Int { 0x10000 + high * 1024 + low }

fn character(code: Int) -> Text { "{Char.of(u32(code)) else panic("it isn't a surrogate")}" }

// Returns how it's written, and what that says.
fn Piece.spelling(self) -> (Text, Text) {
  match self {
    :pair(high, low, first, second) => (
      first.reference(0xd800 + high) + second.reference(0xdc00 + low),
      character(code_of(high, low)),
    )
    :whole(high, low, base) => (base.reference(code_of(high, low)), character(code_of(high, low)))
    :lone_high(bits, base) => (base.reference(0xd800 + bits), "\u{fffd}")
    :lone_low(bits, base) => ("x{base.reference(0xdc00 + bits)}", "x\u{fffd}")
    :escaped_pair => ("&amp;#55357;&amp;#56832;", "&#55357;&#56832;")
    :pair_in_cdata => ("<![CDATA[&#55357;&#56832;]]>", "&#55357;&#56832;")
    :comment => ("<!-- <![CDATA[ -->", "")
    :instruction => ("<?note <![CDATA[ ?>", "")
  }
}

test "text and attributes say the same however their characters are written" (pieces: List<Piece>) {
  in_text = pieces.map(piece => piece.spelling())
  in_attribute = in_text.filter(each => not each.0.starts_with("<"))
  value = in_attribute.map(each => each.0).join("")
  root = Xml.parse("\u{feff}<a b='{value}'>{in_text.map(each => each.0).join("")}<c/></a>")
  expect root.text == in_text.map(each => each.1).join("")
  expect root.attribute("b") == in_attribute.map(each => each.1).join("")
}

test "a surrogate pair doesn't mend a malformed document" {
  document = each("<a&#55357;&#56832;/>", "<a>&#55357&#56832;</a>", "<a>&#55357;&#56832;")
  expect Xml.parse(document) fails glue.LibraryError { .. }
}

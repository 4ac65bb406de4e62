import ./xml { Xml }

fn identity_of(document: Str) -> Identity { identify(Xml.parse(document), "a/1.xml") }

test "a submission names its form, itself and what it replaces" {
  edited = identity_of(
    `<data id="house" version="2"><orx:meta><orx:instanceID>uuid:b</orx:instanceID>`
      + `<orx:deprecatedID>uuid:a</orx:deprecatedID></orx:meta></data>`
  )

  expect edited.version == "house:2" and edited.id == "uuid:b" and edited.replaces == "uuid:a"
  expect identity_of(`<data id="house" instanceID="uuid:c"/>`).id == "uuid:c"

  early = identity_of(`<data id="house"><meta><instanceID/></meta></data>`)
  expect early.version == "house" and early.id == "file:a/1.xml" and early.replaces is none
  expect identity_of("<data/>") fails InvalidSubmission { reason: "it doesn't name a form" }
}

test "a fingerprint follows the answers, and not their layout" {
  original = identity_of(`<data id="h"><a>1</a><b/></data>`).fingerprint
  expect identity_of(`<data id="h" date="2">  <a>1</a> <b></b></data>`).fingerprint == original
  changed = each(
    `<data id="h"><a>2</a><b/></data>`,
    `<data id="h"><a>1<b/></a></data>`,
    `<data id="h" version="2"><a>1</a><b/></data>`,
  )

  expect identity_of(changed).fingerprint != original
}

test "each row of a repeating group has its own answers and position" {
  root = Xml.parse(
    `<data><owner/><floor><room jr:template=""><area/></room><room><area>9</area></room><room/>`
      + `</floor><floor><room><area>12</area></room></floor></data>`
  )

  submission = read_submission(root, ["floor", "floor/room"])
  expect submission.answers == Map.of_pairs([("owner", "")])
  rooms = submission.rows.filter(row => row.repeat == "floor/room")
  expect rooms.map(room => "{room.position} {room.answers.get("floor/room/area") else "-"}")
    == ["floor[1]/room[1] 9", "floor[1]/room[2] -", "floor[2]/room[1] 12"]
}

test "a submission that would be misread is refused" {
  expect read_submission(Xml.parse(`<data encrypted="yes"/>`), []) fails InvalidSubmission {
    reason: "it's encrypted",
  }

  expect read_submission(Xml.parse("<data><g><room/></g><g><room/></g></data>"), [
    "g/room",
  ]) fails InvalidSubmission { reason: "it has g twice, which its form doesn't repeat" }
}

test "a blank in meta doesn't hide a server's id, and spaces aren't part of a version" {
  sent = identity_of(`<data id="h" version="2 " instanceID="a"><meta><instanceID/></meta></data>`)
  expect sent.id == "a"
  expect sent.version == "h:2"
}

type Name = a | b | c
data Node { name: Name, is_filled: Bool, children: List<Node> }

// Each filled node gets a text of its own, which is added to `texts`.
fn xml_of(nodes: [Node], edit texts: List<Text>, depth: Int = 0) -> Text {
  var xml = ""
  for node in nodes {
    xml.add("<{node.name.name}>")
    if node.is_filled {
      xml.add("t{texts.size}")
      texts.push("t{texts.size}")
    }

    if depth < 3 { xml.add(xml_of(node.children, edit texts, depth + 1)) }
    xml.add("</{node.name.name}>")
  }

  xml
}

test "each text of a submission is read once, unless an element is there twice" (
  nodes: List<Node>,
  repeats: List<List<Name>>,
) {
  var texts = List<Text>()
  root = Xml.parse("<data>{xml_of(nodes, edit texts)}</data>")
  paths = repeats.map(path => path.map(step => step.name).join("/"))
  submission = read_submission(root, paths) catch e {
    expect e.reason.contains("twice")
    return
  }

  read = submission.answers.values() + submission.rows.flat_map(row => row.answers.values())
  expect read.filter(text => text != "").sorted() == texts.sorted()
}

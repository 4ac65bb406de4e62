import ./xml { Xml }

fn form_of(instance: Str, model: Str, body: Str) -> Form {
  read_form(Xml.parse("""
    <h:html xmlns="http://www.w3.org/2002/xforms" xmlns:h="http://www.w3.org/1999/xhtml">
      <h:head><model>
        <instance><data id="house" version="2">{instance}</data></instance>{model}
      </model></h:head>
      <h:body>{body}</h:body>
    </h:html>
    """))
}

fn worded(texts: [Text]) -> Wording {
  Wording { translations: texts.map(text => Translation { text }) }
}

fn in_languages(texts: [(Text, Text)]) -> Wording {
  Wording { translations: texts.map(((language, text)) => Translation { text, language }) }
}

test "a question has its kind, its repeating group and the conditions of its groups" {
  form = form_of(
    `<room jr:template=""><size><area/></size></room><room><size><area/></size></room>`,
    `<bind nodeset="/data/room" relevant=" /data/standing  = 'yes'"/>`
      + `<bind nodeset="/data/room/size/area" type="decimal" relevant="../x > 1"/>`,
    `<group ref="/data/room"><repeat nodeset="/data/room"><group ref="size">`
      + `<input ref="./area"><label>Floor   area</label></input></group></repeat></group>`,
  )

  area = Question {
    path: "room/size/area",
    repeat: "room",
    is_repeat_conditional: true,
    kind: :number,
    wording: worded(["Floor area"]),
    conditions: ["/data/standing = 'yes'", "../x > 1"],
  }

  expect form == Form { version: "house:2", questions: [area], repeats: ["room"] }
}

test "a control may refer to a node outside its group" {
  form = form_of("<g><a/></g><b/>", "", `<group ref="/data/g"><input ref="../b"/></group>`)
  expect form.questions.map(question => question.path) == ["b"]
}

test "choices are read from items and from itemsets, in each language" {
  form = form_of(
    "<roof/><wall/><ward/>",
    `<itext><translation lang="en"><text id="t"><value form="image">t.png</value>`
      + `<value>Tin</value></text><text id="s"><value>Stone</value></text></translation>`
      + `<translation lang="ne"><text id="t"><value>जस्ता</value></text>`
      + `<text id="s"><value>-</value></text></translation></itext>`
      + `<instance id="walls"><root><item><name>stone</name><itextId>s</itextId></item>`
      + `<item><name>stone</name></item></root></instance>`
      + `<instance id="wards" src="jr://file-csv/wards.csv"/><bind id="r" nodeset="/data/roof"/>`,
    `<select1 bind="r"><item><label ref="jr:itext('t')"/><value>tin</value></item></select1>`
      + `<select ref="/data/wall"><itemset nodeset="randomize(instance('walls')/root/item)">`
      + `<value ref="name"/><label ref="jr:itext(itextId)"/></itemset></select>`
      + `<select1 ref="/data/ward"><itemset nodeset="instance('wards')/root/item">`
      + `<value ref="name"/></itemset></select1>`,
  )

  tin = Choice { code: "tin", wordings: [in_languages([("en", "Tin"), ("ne", "जस्ता")])] }
  stone = Choice { code: "stone", wordings: [in_languages([("en", "Stone")]), worded([])] }
  expect form.questions == [
    Question { path: "roof", kind: :one_choice, choices: [tin] },
    Question { path: "wall", kind: :many_choices, choices: [stone] },
    Question { path: "ward", kind: :one_choice, has_outside_choices: true },
  ]
}

test "a repeated code is only shared if its labels differ" {
  (label, count) = each(
    ("<label>Ward 1</label>", 1),
    (`<label ref="jr:itext('w')"/>`, 1),
    ("<label>Jiri</label>", 2),
  )

  form = form_of(
    "<ward/>",
    `<itext><translation lang="en"><text id="w"><value>Ward 1</value></text></translation>`
      + `<translation lang="ne"><text id="w"><value>वडा १</value></text></translation></itext>`,
    `<select1 ref="/data/ward"><item><label>Ward 1</label><value>1</value></item>`
      + "<item>{label}<value>1</value></item></select1>",
  )

  expect form.questions[0].choices.map(choice => choice.wordings.size) == [count]
}

test "a question has the titles of the groups around it, even if it's calculated" {
  form = form_of(
    "<room><area/><total/></room><owner/>",
    `<bind nodeset="/data/room/total" calculate="1"/>`,
    `<group ref="/data/room"><label>Rooms</label><repeat nodeset="/data/room"><label>Room</label>`
      + `<group><label>Size</label><hint>Inside</hint><input ref="area"/></group></repeat></group>`
      + `<group><input ref="/data/owner"/></group>`,
  )

  expect form.questions.map(question => question.titles.map(title => title.display()).join(", "))
    == ["Rooms, Room, Size, Inside", "Rooms, Room", ""]
}

test "what a label inserts is read, however it's written" {
  (label, text, insert) = each(
    (`<label>Age of <output value=" /data/owner "/> now</label>`, "Age of now", "/data/owner"),
    (`<label><b><output ref="/data/owner"/></b></label>`, "", "/data/owner"),
    (`<label ref="/data/owner"/>`, "", "/data/owner"),
    (`<label ref="jr:itext('a')"/>`, "", "/data/owner"),
    ("<label>Age in <b>years</b></label>", "Age in", "'years'"),
  )

  form = form_of(
    "<age/>",
    `<itext><translation><text id="a"><value><output value="/data/owner"/></value></text>`
      + "</translation></itext>",
    "<input ref='/data/age'>{label}</input>",
  )

  expect form.questions[0].wording.translations == [Translation { text, inserts: [insert] }]
}

test "a node that nobody could answer isn't a question, but one that the phone fills in is" {
  form = form_of(
    "<note/><no_control/><retired/><start/><total/><spot/><orx:meta><instanceID/></orx:meta>",
    `<bind nodeset="/data/note" readonly="true()"/>`
      + `<bind nodeset="/data/retired" relevant="false()"/>`
      + `<bind nodeset="/data/start" jr:preload="timestamp" type="dateTime"/>`
      + `<bind nodeset="/data/total" calculate="1 + 1"/>`
      + `<odk:setgeopoint event="odk-instance-first-load" ref="/data/spot"/>`
      + `<bind nodeset="/data/orx:meta/instanceID" jr:preload="uid"/>`,
    `<input ref="/data/note"/><input ref="/data/retired"/>`,
  )

  expect form.questions.map(question => question.path) == ["start", "total", "spot"]
}

test "what isn't a whole form is refused" {
  expect read_form(Xml.parse(`<data id="house"/>`)) fails InvalidForm { reason: "it has no model" }
  expect form_of("<roof/>", "", `<input ref="/data/wall"/>`) fails InvalidForm {
    reason: "its body refers to wall, which isn't in its instance",
  }
}

test "a new translation doesn't change a wording, but an edited one does" {
  expect worded(["Tin"]).matches(worded(["जस्ता", "Tin"]))
  expect not worded(["Tin", "टिन"]).matches(worded(["Tin", "जस्ता"]))
  expect not worded([]).matches(worded(["Tin"]))
  expect in_languages([("default", "Tin")]).matches(in_languages([("en", "Tin"), ("ne", "जस्ता")]))
  expect not in_languages([("en", "Tin")]).matches(in_languages([("en", "Iron"), ("ne", "Tin")]))
}

test "a node's binds all count, and a grid's heading isn't a question" {
  form = form_of(
    "<cost/><heading/>",
    `<bind nodeset="/data/cost" relevant="../paid"/><bind nodeset="/data/cost" type="int"/>`,
    `<input ref="/data/cost"/><select1 ref="/data/heading" appearance="label w3"/>`,
  )

  expect form.questions == [Question { path: "cost", kind: :number, conditions: ["../paid"] }]
}

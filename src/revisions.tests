// Revises one question's kind, limits, conditions and formula in any combination, over several
// versions, and compares the codebook with what changed. captions.tests does that for its words.
import server/scenarios
import ./helpers/commands { accept_draft, codebook_on, in_empty_folder, run_draft, run_merge }
import ./helpers/xml_files { write_form, write_house }

// Those with the same `kind` ask for the same thing.
table Control | tag: Str  | bind_type: Str | kind: Str {
  words       | "input"   | "string"       | "text"
  untyped     | "input"   | ""             | "text"
  whole       | "input"   | "int"          | "number"
  decimal     | "input"   | "xsd:decimal"  | "number"
  slider      | "range"   | "int"          | "number"
  day         | "input"   | "date"         | "date"
  clock       | "input"   | "time"         | "time"
  moment      | "input"   | "dateTime"     | "date and time"
  spot        | "input"   | "geopoint"     | "point"
  plot        | "input"   | "geoshape"     | "shape"
  track       | "input"   | "geotrace"     | "line"
  photo       | "upload"  | "binary"       | "file"
  one         | "select1" | "string"       | "one choice"
  several     | "select"  | "string"       | "several choices"
  ranked      | "rank"    | "odk:rank"     | "ranking"
}

// Each only applies to a control with this tag. Those with the same `meaning` allow the same
// answers.
table Limit | tag: Str  | attributes: Str              | filter: Str       | meaning: Str {
  absent    | ""        | ""                           | ""                | ""
  to_five   | "range"   | `start="1" end="5"`          | ""                | "1 to 5"
  reordered | "range"   | `end=" 5" start="1"`         | ""                | "1 to 5"
  to_ten    | "range"   | `start="1" end="10"`         | ""                | "1 to 10"
  from_zero | "range"   | `start="0" end="5"`          | ""                | "0 to 5"
  odd       | "range"   | `start="1" end="5" step="2"` | ""                | "1, 3 or 5"
  image     | "upload"  | `mediatype="image/*"`        | ""                | "image"
  audio     | "upload"  | `mediatype="audio/*"`        | ""                | "audio"
  only_a    | "select1" | ""                           | "[name = 'a']"    | "a"
  spaced_a  | "select1" | ""                           | "[name  =  'a'] " | "a"
  only_b    | "select1" | ""                           | "[name = 'b']"    | "b"
}

table Constraint | attributes: Str             | meaning: Str {
  absent         | ""                          | ""
  blank          | `constraint=" "`            | ""
  to_three       | `constraint=". &lt;= 3"`    | "3"
  spaced         | `constraint=" .  &lt;= 3 "` | "3"
  explained      | `constraint=". &lt;= 3" jr:constraintMsg="Too many"` | "3"
  to_nine        | `constraint=". &lt;= 9"`    | "9"
}

table Condition | attribute: Str                  | meaning: Str {
  absent        | ""                              | ""
  trivial       | `relevant="true()"`             | ""
  damaged       | `relevant="/data/grade > 2"`    | "damaged"
  spaced        | `relevant=" /data/grade  > 2 "` | "damaged"
  destroyed     | `relevant="/data/grade > 4"`    | "destroyed"
}

// A default only proposes an answer, so it isn't a formula.
table Formula | attributes: Str                 | action: Str          | meaning: Str {
  absent      | ""                              | ""                   | ""
  doubled     | `calculate="/data/grade * 2"`   | ""                   | "doubled"
  padded      | `calculate=" /data/grade * 2 "` | ""                   | "doubled"
  tripled     | `calculate="/data/grade * 3"`   | ""                   | "tripled"
  started     | `jr:preload="timestamp" jr:preloadParams="start"` | "" | "start"
  ended       | `jr:preload="timestamp" jr:preloadParams="end"` | ""   | "end"
  set_double  | ""                              | `event="xforms-value-changed" value="../x * 2"` | "set double"
  set_triple  | ""                              | `event="xforms-value-changed" value="../x * 3"` | "set triple"
  proposed    | ""                              | `event="odk-instance-first-load" value="1"` | ""
}

data Version {
  control: Control,
  limit: Limit,
  constraint: Constraint,
  condition: Condition,
  group_condition: Condition,
  formula: Formula,
}

type Edit =
  | control(Control)
  | limit(Limit)
  | constraint(Constraint)
  | condition(Condition)
  | group_condition(Condition)
  | formula(Formula)

type Edits = List<Edit> where it.size <= 3
type Revisions = List<Edits> where 1 <= it.size <= 3

fn Version.edited(self, edits: [Edit]) -> Version {
  var next = self
  for change in edits {
    match change {
      :control(control) => next.control = control
      :limit(limit) => {
        next.limit = limit
        next.control = Control.all.first_where(each => each.tag == limit.tag) else next.control
      }
      :constraint(constraint) => next.constraint = constraint
      :condition(condition) => next.condition = condition
      :group_condition(condition) => next.group_condition = condition
      :formula(formula) => next.formula = formula
    }
  }

  next
}

fn Version.applied_limit(self) -> Limit {
  if @limit.tag == @control.tag { @limit } else { :absent }
}

fn Version.write(self, number: Int) {
  limit = @applied_limit()
  choices = if @control.tag is "select1" | "select" | "rank" {
    "<itemset nodeset=\"instance('list')/root/item{limit.filter}\"><value ref='name'/></itemset>"
  } else {
    ""
  }

  action = if @formula.action == "" {
    ""
  } else {
    "<setvalue ref='/data/g/cost' {@formula.action}/>"
  }

  write_form(
    number,
    "<g><cost/></g>",
    "<{@control.tag} ref='/data/g/cost' {limit.attributes}><label>Cost</label>{choices}</{@control.tag}>",
    """
      <instance id="list"><root><item><name>a</name></item><item><name>b</name></item></root></instance>
      <bind nodeset="/data/g" {@group_condition.attribute}/>
      <bind nodeset="/data/g/cost" type="{@control.bind_type}"
        {@condition.attribute} {@formula.attributes} {@constraint.attributes}/>
      {action}
      """,
  )
}

// The kind of answer, the houses that it's put to, how the phone fills it in, and what it allows.
fn Version.meaning(self) -> (Text, List<Text>, Text, Text) {
  conditions =
    [@group_condition, @condition].map(each => Text(each.meaning)).filter(each => each != "")
  (@control.kind, conditions, @formula.meaning, "{@applied_limit().meaning};{@constraint.meaning}")
}

test "the codebook names every change of kind, limit, condition and formula, and no others" (
  first: Version,
  revisions: Revisions,
) with scenarios {
  versions = [first] + revisions.map(edits => first.edited(edits))
  meanings = versions.map(version => version.meaning())
  kind_differs = meanings.any(each => each.0 != meanings[0].0)
  condition_differs = meanings.any(each => each.1 != meanings[0].1)
  formula_differs = meanings.any(each => each.2 != meanings[0].2)
  limit_differs = meanings.any(each => each.3 != meanings[0].3)

  var alike = Map<(Text, List<Text>, Text, Text), List<Text>>()
  for number, meaning in meanings { alike.get_or_insert(meaning, []).push("house:{number}") }

  in_empty_folder(() => {
    for number, version in versions { version.write(number) }
    expect run_draft().exit_code == 0
    accept_draft()
    write_house("1", 0, "")
    expect run_merge().exit_code == 0

    section = codebook_on("houses.cost")
    expect section[0]
      == if kind_differs {
        "**Not comparable.**"
      } else if alike.size > 1 {
        "**Compare with care.**"
      } else {
        "**Comparable.**"
      }

    expect section.has("- The kind of answer differs.") == kind_differs
    expect section.any(line => line.starts_with("- The condition for showing")) == condition_differs
    expect section.has("- It was calculated in different ways.") == formula_differs
    expect section.has("- The answers that it allows differ.") == limit_differs

    listed = section.filter_map(
      line => line.strip_prefix("- These can be compared with each other as they are: ")
        .map(rest => Text(rest))
    )
    expect listed == alike.values()
      .filter(group => 1 < group.size < versions.size)
      .map(group => "{group.join(", ")}.")
  })
}

test "a value that the phone fills in from something else isn't comparable" with scenarios {
  (model, before, after, shown) = each(
    (
      `<bind nodeset="/data/at" jr:preload="timestamp" jr:preloadParams="X"/>`,
      "start",
      "end",
      "preload(timestamp, end)",
    ),
    (
      `<setvalue ref="/data/at" event="xforms-value-changed" value="X"/>`,
      "now()",
      "today()",
      "setvalue(today())",
    ),
    (
      `<setvalue ref="/data/at" event="odk-instance-first-load">X</setvalue>`,
      "1",
      "2",
      "setvalue(2)",
    ),
  )

  in_empty_folder(() => {
    write_form(1, "<at/>", "", model.replace("X", before))
    write_form(2, "<at/>", "", model.replace("X", after))
    expect run_draft().exit_code == 0
    write_house("1", 1, "")
    expect run_merge().exit_code == 0

    section = codebook_on("houses.at")
    expect section[..3] == ["**Compare with care.**", "", "- It was calculated in different ways."]
    expect section.has("  - Calculated as {shown}")
  })
}

test "a scale, a filter or a kind of file that changed isn't comparable" with scenarios {
  (control, before, after, shown) = each(
    (`<range ref="/data/q" start="1" end="X" step="1"/>`, "5", "10", "end 10"),
    (`<upload ref="/data/q" mediatype="X/*"/>`, "image", "audio", `mediatype audio/\*`),
    (
      `<select1 ref="/data/q"><itemset nodeset="instance('walls')/root/itemX">`
        + `<value ref="name"/></itemset></select1>`,
      "",
      "[name != 'mud']",
      `filter \[name != 'mud']`,
    ),
  )

  walls = "<root><item><name>mud</name></item><item><name>brick</name></item></root>"
  in_empty_folder(() => {
    for version, part in [before, after] {
      write_form(
        version,
        "<q/>",
        control.replace("X", part),
        "<instance id='walls'>{walls}</instance>",
      )
    }

    write_house("1", 1, "")
    expect run_draft().exit_code == 0 and run_merge().exit_code == 0

    section = codebook_on("houses.q")
    expect section[..3] == ["**Compare with care.**", "", "- The answers that it allows differ."]
    expect section.has("  - Limited by {shown}")
  })
}

test "a line isn't comparable with a shape" with scenarios {
  in_empty_folder(() => {
    for version, kind in ["geotrace", "geoshape"] {
      write_form(
        version,
        "<q/>",
        "<input ref='/data/q'/>",
        "<bind nodeset='/data/q' type='{kind}'/>",
      )
    }

    write_house("1", 1, "")
    expect run_draft().exit_code == 0
    accept_draft()
    expect run_merge().exit_code == 0 and codebook_on("houses.q")[0] == "**Not comparable.**"
  })
}

test "storeys that were capped at 3 and then at 9 aren't comparable" with scenarios {
  in_empty_folder(() => {
    for at, cap in [3, 9] {
      write_form(
        at + 1,
        "<storeys/>",
        "<input ref='/data/storeys'><label>Storeys</label></input>",
        "<bind nodeset='/data/storeys' type='int' constraint='. &lt;= {cap}'/>",
      )
    }

    write_house("a", 1, "<storeys>3</storeys>")
    expect run_draft().exit_code == 0 and run_merge().exit_code == 0

    section = codebook_on("houses.storeys")
    expect section[..3] == ["**Compare with care.**", "", "- The answers that it allows differ."]
    expect section.last_items(4) == [
      `- house:1, storeys: "Storeys" (a number)`,
      `  - Limited by constraint . \<= 3`,
      `- house:2, storeys: "Storeys" (a number)`,
      `  - Limited by constraint . \<= 9`,
    ]
  })
}

test "a calculated value's constraint calls for care, even if only one version has it"
    with scenarios {
  in_empty_folder(() => {
    for version, constraint in ["", "constraint='. > 0'"] {
      write_form(version, "<q/>", "", "<bind nodeset='/data/q' calculate='1' {constraint}/>")
    }

    write_house("1", 1, "")
    expect run_draft().exit_code == 0 and run_merge().exit_code == 0
    expect codebook_on("houses.q")[0] == "**Compare with care.**"
  })
}

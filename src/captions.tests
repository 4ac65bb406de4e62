// The words that are shown with a question: its label, its hint and the titles of its groups.
import server/scenarios
import ./helpers/commands {
  accept_draft, added, codebook_on, in_empty_folder, reviews, run_draft, run_merge,
}
import ./helpers/xml_files { write_form, write_house }

fn write_area(version: Int, hint: Str) {
  write_form(
    version,
    "<area/>",
    "<input ref='/data/area'><label>Plinth area</label><hint>{hint}</hint></input>",
    "<bind nodeset='/data/area' type='decimal'/>",
  )
}

fn merge_as_drafted() {
  accept_draft()
  write_house("1", 1, "")
  expect run_merge().exit_code == 0
}

test "square feet and square metres aren't called comparable" with scenarios {
  in_empty_folder(() => {
    write_area(1, "In square feet")
    write_area(2, "In square metres")
    expect run_draft() == added(2, to_review: 1)
    expect reviews() == ["house:2 area > area: same as house:1 area, but its hint differs"]

    merge_as_drafted()
    area = codebook_on("houses.area")
    expect area[..3] == ["**Compare with care.**", "", "- The hint differs."]
    expect area.has(`  - Hint: "In square feet"`) and area.has(`  - Hint: "In square metres"`)
  })
}

test "questions in a retitled group, or about another person, aren't called comparable"
    with scenarios {
  in_empty_folder(() => {
    for (version, person, title) in [(1, "owner", "Before"), (2, "tenant", "After")] {
      write_form(
        version,
        "<owner/><tenant/><age/><g><storeys/></g>",
        """
          <input ref="/data/owner"><label>Owner</label></input>
          <input ref="/data/tenant"><label>Tenant</label></input>
          <input ref="/data/age"><label>Age of <output value="/data/{person}"/></label></input>
          <group ref="/data/g">
            <label>{title} the earthquake</label>
            <input ref="/data/g/storeys"><label>Storeys</label></input>
          </group>
          """,
      )
    }

    expect run_draft() == added(8, to_review: 2)
    expect reviews() == [
      "house:2 age > age: same as house:1 age, but it inserts other answers",
      "house:2 g/storeys > storeys: same as house:1 g/storeys, but its groups' titles differ",
    ]

    merge_as_drafted()
    expect codebook_on("houses.owner")[0] == "**Comparable.**"

    age = codebook_on("houses.age")
    expect age[..3]
      == ["**Compare with care.**", "", "- Different answers are inserted in its words."]
    expect age.has(`- house:1, age: "Age of", inserting /data/owner (text)`)
    expect age.has(`- house:2, age: "Age of", inserting /data/tenant (text)`)

    storeys = codebook_on("houses.storeys")
    expect storeys[..3]
      == ["**Compare with care.**", "", "- The titles of the groups around it differ."]
    expect storeys.has(`  - In the group "Before the earthquake"`)
    expect storeys.has(`  - In the group "After the earthquake"`)
  })
}

test "a hint that was only translated is the same hint" with scenarios {
  in_empty_folder(() => {
    write_area(1, "In square feet")
    write_form(
      2,
      "<area/>",
      `<input ref="/data/area"><label ref="jr:itext('l')"/><hint ref="jr:itext('h')"/></input>`,
      """
        <itext>
          <translation lang="English">
            <text id="l"><value>Plinth area</value></text>
            <text id="h"><value>In square feet</value></text>
          </translation>
          <translation lang="Nepali">
            <text id="l"><value>प्लिन्थ क्षेत्रफल</value></text>
            <text id="h"><value>वर्ग फिटमा</value></text>
          </translation>
        </itext>
        <bind nodeset="/data/area" type="decimal"/>
        """,
    )

    expect run_draft() == added(2, to_review: 0)
    merge_as_drafted()
    expect codebook_on("houses.area")[0] == "**Comparable.**"
  })
}

test "a hint that was edited in one language differs, though another has the old words"
    with scenarios {
  in_empty_folder(() => {
    for (version, unit) in [(1, "sq ft"), (2, "sq m")] {
      write_form(
        version,
        "<area/>",
        `<input ref="/data/area"><hint ref="jr:itext('h')"/></input>`,
        """
          <itext>
            <translation lang="English"><text id="h"><value>{unit}</value></text></translation>
            <translation lang="Nepali"><text id="h"><value>sq ft</value></text></translation>
          </itext>
          """,
      )
    }

    expect run_draft() == added(2, to_review: 1)
    merge_as_drafted()
    expect codebook_on("houses.area")[0] == "**Compare with care.**"
  })
}

// The rest makes up what a phone shows for one question, changes it, and writes both as XML.
type Place = label | hint | guidance | outer_title | inner_title | choice
type Person = owner | tenant
type People = List<Person> where it.size <= 2
data Phrase { is_metric: Bool, inserted: People }
data Caption { english: Phrase, nepali: Phrase }
type Screen = Map<Place, Caption>
type Change = remove | english(Phrase) | nepali(Phrase)

// With `copied`, the Nepali column has English words, as it does before anyone translates it.
type Languages = untranslated | english | both | copied

// A form with no languages doesn't say which of two English texts is its own, and translating a
// copy changes every place at once.
type LanguagePair = (Languages, Languages)
  where it is not (:untranslated | :both, :copied) and it is not (:copied, :untranslated | :both)

fn Phrase.xml(self, place: Place, language: Str) -> Text {
  outputs = @inserted.map(person => "<output value=' /data/{person.name} '/>").join("")
  "{language} {place.name} in {if @is_metric { "metres" } else { "feet" }} {outputs}"
}

fn caption_xml(screen: Screen, languages: Languages, tag: Str, place: Place) -> Text {
  has_guidance = place == :hint and screen.has(:guidance)
  if not screen.has(place) and not has_guidance { return "" }
  if languages != :untranslated or has_guidance {
    return "<{tag} ref=\"jr:itext('{place.name}')\"/>"
  }

  "<{tag}>{screen[place].english.xml(place, "en")}</{tag}>"
}

fn translation_xml(screen: Screen, language: Str, written_in: Str) -> Text {
  var entries = Map<Place, Text>()
  for place, caption in screen {
    words = (if language == "en" { caption.english } else { caption.nepali }).xml(place, written_in)
    if place == :guidance {
      entries.get_or_insert(:hint, "").add("<value form='guidance'>{words}</value>")
    } else {
      entries.get_or_insert(place, "").add("<value>{words}</value>")
    }
  }

  texts = entries.map((place, values) => "<text id='{place.name}'>{values}</text>").join("")
  "<translation lang='{language}'>{texts}</translation>"
}

// The inner group only arranges the screen, and has no node of its own.
fn write_screen(version: Int, screen: Screen, languages: Languages) {
  body = """
    <group ref="/data/g">
      {caption_xml(screen, languages, "label", :outer_title)}
      <group appearance="field-list">
        {caption_xml(screen, languages, "label", :inner_title)}
        <select1 ref="/data/g/size">
          {caption_xml(screen, languages, "label", :label)}
          {caption_xml(screen, languages, "hint", :hint)}
          <item>{caption_xml(screen, languages, "label", :choice)}<value>big</value></item>
        </select1>
      </group>
    </group>
    """

  nepali = match languages {
    :untranslated | :english => ""
    :both => translation_xml(screen, "ne", written_in: "ne")
    :copied => translation_xml(screen, "ne", written_in: "en")
  }

  itext = "<itext>{translation_xml(screen, "en", written_in: "en")}{nepali}</itext>"
  write_form(version, "<g><size/></g>", body, itext)
}

fn changed(screen: Screen, place: Place, change: Change) -> Screen {
  plain = Phrase { is_metric: false, inserted: [] }
  caption = screen.get(place) else Caption { english: plain, nepali: plain }
  var result = copy screen
  match change {
    :remove => _ = result.swap_remove(place)
    :english(phrase) => result[place] = Caption { ..caption, english: phrase }
    :nepali(phrase) => result[place] = Caption { ..caption, nepali: phrase }
  }

  result
}

test "a question is comparable and unflagged exactly when the phone shows the same words" (
  captions: List<(Place, Caption)>,
  change: Change,
  languages: LanguagePair,
) with scenarios {
  place = each(Place.all)
  before = Map.of_pairs(captions)
  after = changed(before, place, change)
  is_same = before.get(place)?.english == after.get(place)?.english and match languages {
    (:both, :both) | (:copied, :copied) => before.get(place)?.nepali == after.get(place)?.nepali
    else => true
  }

  in_empty_folder(() => {
    write_screen(1, before, languages.0)
    write_screen(2, after, languages.1)
    expect run_draft() == added(4, to_review: if is_same { 0 } else { 1 })
    merge_as_drafted()
    expect codebook_on("houses.size")[0]
      == if is_same { "**Comparable.**" } else { "**Compare with care.**" }
  })
}

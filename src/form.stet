// One version of the survey, as the rest of the program sees it. xforms.stet reads one from XML.
//
// A path names an element below the root, as in room/area.

pub data Form {
  version: Text,
  questions: List<Question>,
  repeats: List<Text>,  // the paths of the repeating groups
}

pub data Question {
  path: Text,
  repeat: Text? = none,                 // the innermost repeating group that it's in
  is_repeat_conditional: Bool = false,  // whether that group has a condition on it or around it
  kind: Kind = :text,
  wording: Wording = Wording {},
  hint: Wording = Wording {},
  guidance: Wording = Wording {},  // a longer hint, which a phone may keep folded
  titles: List<Wording> = [],      // of the groups around it, from the outermost
  choices: List<Choice> = [],
  has_outside_choices: Bool = false,  // whether its choices come from outside the form's file
  conditions: List<Text> = [],        // it's only shown when all these hold
  formula: Text? = none,
  is_calculated: Bool = false,  // whether it has a formula, which the surveyor can't type over
  limits: List<Text> = [],      // what narrows its answers, such as a range's end or a constraint
}

// A code has several wordings if it's shared, as in a list where each district numbers its
// villages.
pub data Choice { code: Text, wordings: Wordings }

pub type Wordings = List<Wording> where it.size > 0

// A label, a hint or a title, in each of the form's languages.
pub data Wording { translations: List<Translation> = [] }

pub data Translation {
  text: Text,
  inserts: List<Text> = [],  // the answers that the phone puts in the text, as in /data/owner
  language: Text? = none,
}

pub table Kind | description: Str  | has_choices: Bool {
  one_choice   | "one choice"      | true
  many_choices | "several choices" | true
  ranking      | "a ranking"       | true
  number       | "a number"        | false
  text         | "text"            | false
  date         | "a date"          | false
  time         | "a time"          | false
  date_time    | "a date and time" | false
  point        | "a GPS point"     | false
  line         | "a line"          | false
  shape        | "a shape"         | false
  file         | "a file's name"   | false
}

// No two forms have one version, no two of a form's questions have one path, and each choice has a
// code.
pub spec fn are_well_formed(forms: [Form]) -> Bool {
  forms.all_distinct(form => form.version) and every form in forms { form.is_well_formed() }
}

pub spec fn Form.is_well_formed(self) -> Bool {
  opaque
  @questions.all_distinct(question => question.path) and every question in @questions {
    every choice in question.choices { choice.code != "" }
  }
}

// Both parts are needed, since a revision may change the form's id and leave its version alone.
pub fn version_name(id: Str, version: Str?) -> Text {
  name = (version else "").trim()
  if name == "" { id.trim() } else { "{id.trim()}:{name}" }
}

pub fn Form.question(self, path: Str) -> read Question? {
  @questions.first_where(question => question.path == path)
}

// Whether a reader of one would see the same words as a reader of the other. `view` is the part of
// a translation that counts. A language that both name has the same words in each, and all that one
// of them says is in the other.
spec fn are_same<T: Exact>(a: Wording, b: Wording, view: fn(Translation) -> T) -> Bool {
  (a.translations.size == 0) == (b.translations.size == 0)
    and (is_within(a, b, view) or is_within(b, a, view))
}

spec fn is_within<T: Exact>(a: Wording, b: Wording, view: fn(Translation) -> T) -> Bool {
  every own in a.translations {
    is_named_by_both = own.language is not none
      and any theirs in b.translations { theirs.language == own.language }
    any theirs in b.translations {
      view(own) == view(theirs) and (theirs.language == own.language or not is_named_by_both)
    }
  }
}

pub spec fn Wording.shows_same(self, other: Wording) -> Bool {
  opaque
  are_same(self, other, each => (each.text, each.inserts))
}

// The same, but whatever answers they insert.
pub spec fn Wording.says_same(self, other: Wording) -> Bool {
  opaque
  if every each in @translations { each.text == "" } {
    every each in other.translations { each.text == "" }
  } else {
    are_same(self, other, each => each.text)
  }
}

// A phone shows the same label, hints and titles with both.
pub spec fn Question.has_captions_of(self, other: Question) -> Bool {
  @wording.shows_same(other.wording)
    and @hint.shows_same(other.hint)
    and @guidance.shows_same(other.guidance)
    and @titles.size == other.titles.size
    and every at, title in @titles { title.shows_same(other.titles[at]) }
}

// Each of its labels is one of the other's.
pub spec fn Choice.has_labels_of(self, other: Choice) -> Bool {
  opaque
  every own in @wordings {
    any theirs in other.wordings { own.shows_same(theirs) }
  }
}

// Words that were edited in one language never pass for the same, whatever the others say.
pub proof fn edit_is_noticed(a: Wording, b: Wording, own: Translation, theirs: Translation) {
  require a.translations.has(own), b.translations.has(theirs)
  require own.language is not none, own.language == theirs.language
  require every each in a.translations { each.language != own.language or each == own }
  require every each in b.translations { each.language != own.language or each == theirs }
  claim if own != theirs { not a.shows_same(b) }
  claim if own.text != theirs.text { not a.says_same(b) }
}

pub fn Question.has_same_hint(self, other: Question) -> Bool {
  @hint.matches(other.hint) and @guidance.matches(other.guidance)
}

pub fn Question.has_same_titles(self, other: Question) -> Bool {
  @titles.size == other.titles.size
    and every at in 0..@titles.size { @titles[at].matches(other.titles[at]) }
}

// Whether the labels insert the same answers. A hint's or a title's count as part of it.
pub fn Question.has_same_inserts(self, other: Question) -> Bool {
  // While the words are the same, they show which translation each insert belongs to.
  if @wording.has_same_words(other.wording) { return @wording.matches(other.wording) }
  Set.of(@wording.inserts()) == Set.of(other.wording.inserts())
}

pub fn Choice.is_shared(self) -> Bool { @wordings.size > 1 }

// Every one of its labels, in every language.
pub fn Choice.labels(self) -> List<Text> { @wordings.flat_map(wording => wording.texts()) }

pub fn Choice.display(self) -> Text {
  @wordings.map(wording => wording.display()).filter(label => label != "").join("; ")
}

pub fn Choice.is_worded_like(self, other: Choice) -> Bool {
  claim if result { @has_labels_of(other) and other.has_labels_of(self) }

  are_among(@wordings, other.wordings) and are_among(other.wordings, @wordings)
}

// Whether each wording matches one of the others. A ward's number may have thousands of labels, so
// after the first, a wording is only compared with those that have one of its texts.
fn are_among(wordings: Wordings, others: [Wording]) -> Bool {
  claim if result {
    every own in wordings {
      any theirs in others { own.shows_same(theirs) }
    }
  }

  if not others.any(other => other.matches(wordings[0])) { return false }
  if wordings.size == 1 { return true }

  var by_text = Map<Text, List<Size>>()
  for at, other in others {
    for translation in other.translations { by_text.get_or_insert(translation.text, []).push(at) }
  }

  wordings.all(wording => {
    if wording.translations.is_empty() { return others.has(wording) }
    wording.translations.any(translation => {
      by_text.get(translation.text) is some(found) and found.any(at => others[at].matches(wording))
    })
  })
}

pub fn Wording.has_words(self) -> Bool { @translations.any(each => each.text != "") }

pub fn Wording.texts(self) -> List<Text> {
  Set.of(@translations.map(each => each.text).filter(text => text != "")).keys()
}

// What each translation inserts, without repeats.
pub fn Wording.inserts(self) -> List<List<Text>> {
  Set.of(@translations.map(each => each.inserts).filter(inserts => not inserts.is_empty())).keys()
}

pub fn Wording.display(self) -> Text { @texts().join(" / ") }

// Adding a translation doesn't change a wording, but editing any one of them does.
pub fn Wording.matches(self, other: Wording) -> Bool {
  claim result == @shows_same(other) and result == other.shows_same(self)

  @agrees_with(other, (own, theirs) => own.text == theirs.text and own.inserts == theirs.inserts)
}

// Like `matches`, but whatever answers they insert.
pub fn Wording.has_same_words(self, other: Wording) -> Bool {
  claim result == @says_same(other)

  if not @has_words() { return not other.has_words() }
  @agrees_with(other, (own, theirs) => own.text == theirs.text)
}

fn Wording.agrees_with(
  self,
  other: Wording,
  is_same: fn(Translation, Translation) -> Bool,
) -> Bool {
  @translations.is_empty() == other.translations.is_empty()
    and (@is_kept_in(other, is_same) or other.is_kept_in(self, is_same))
}

// A revision may rename its languages, so a language only counts if the other has it too.
fn Wording.is_kept_in(self, other: Wording, is_same: fn(Translation, Translation) -> Bool) -> Bool {
  @translations.all(own => other.translations.any(theirs => {
    is_same(own, theirs)
      and (own.language == theirs.language
        or own.language is none
        or other.translations.all(each => each.language != own.language))
  }))
}

pub fn child_path(parent: Str, name: Str) -> Text {
  if parent == "" { name } else { "{parent}/{name}" }
}

pub fn is_below(path: Str, group: Str) -> Bool { path.starts_with("{group}/") }

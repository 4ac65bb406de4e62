// One version of the survey, as the rest of the program sees it. xforms.stet reads one from XML.
//
// A path names an element below the root, as in room/area.

pub data Form {
  version: Text,
  questions: List<Question>,
  repeats: List<Text>,  // the paths of the repeating groups
}

pub data Question {
  path: Text,
  repeat: Text? = none,  // the innermost repeating group that it's in
  kind: Kind = :text,
  wording: Wording = Wording {},
  choices: List<Choice> = [],
  has_outside_choices: Bool = false,  // whether its choices come from outside the form's file
  conditions: List<Text> = [],        // it's only shown when all these hold
  formula: Text? = none,
}

// A code has several wordings if it's shared, as in a list where each district numbers its
// villages.
pub data Choice { code: Text, wordings: Wordings }

pub type Wordings = List<Wording> where it.size > 0

// A label in each of the form's languages.
pub data Wording { translations: List<Text> = [] }

pub table Kind | description: Str  | has_choices: Bool {
  one_choice   | "one choice"      | true
  many_choices | "several choices" | true
  ranking      | "a ranking"       | true
  number       | "a number"        | false
  text         | "text"            | false
  date         | "a date"          | false
  time         | "a time"          | false
  date_time    | "a date and time" | false
  point        | "a GPS point"     | false
  outline      | "a line or shape" | false
  file         | "a file's name"   | false
}

// Both parts are needed, since a revision may change the form's id and leave its version alone.
pub fn version_name(id: Str, version: Str?) -> Text {
  if version is some(name) and name != "" { "{id}:{name}" } else { id }
}

// A key that sorts version 9 before version 10.
pub fn version_order(version: Str) -> List<(Int, List<u8>)> {
  version.bytes
    .chunks_by(byte => byte.is_digit())
    .map(run => (if run[0].is_digit() { Int(run.size) } else { 0 }, copy run))
}

pub fn Form.question(self, path: Str) -> read Question? {
  @questions.first_where(question => question.path == path)
}

pub fn Choice.is_shared(self) -> Bool { @wordings.size > 1 }

// Every one of its labels, in every language.
pub fn Choice.labels(self) -> List<Text> { @wordings.flat_map(wording => wording.translations) }

pub fn Choice.display(self) -> Text {
  @wordings.map(wording => wording.display()).filter(label => label != "").join("; ")
}

pub fn Choice.is_worded_like(self, other: Choice) -> Bool {
  @wordings.all(own => other.wordings.any(theirs => own.matches(theirs)))
    and other.wordings.all(theirs => @wordings.any(own => own.matches(theirs)))
}

pub fn Wording.display(self) -> Text { @translations.join(" / ") }

// Adding a translation doesn't change a wording, but editing any one of them does.
pub fn Wording.matches(self, other: Wording) -> Bool {
  if @translations.is_empty() != other.translations.is_empty() { return false }
  @translations.all(text => other.translations.has(text))
    or other.translations.all(text => @translations.has(text))
}

pub fn child_path(parent: Str, name: Str) -> Text {
  if parent == "" { name } else { "{parent}/{name}" }
}

pub fn is_below(path: Str, group: Str) -> Bool { path.starts_with("{group}/") }

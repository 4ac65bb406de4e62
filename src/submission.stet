// Reads what a phone sent: which submission it is, and its answers.
import sha256
import ./form { child_path, version_name }
import ./xml { Element }

pub data InvalidSubmission { reason: Text }

pub data Identity {
  id: Text,
  replaces: Text?,        // the id of the submission that this one is an edit of
  root_id: Text? = none,  // the id of the first submission of its visit, which may be its own
  version: Text,
  fingerprint: [u8; 32],  // the same for two files that have the same answers
}

// Answers by their questions' paths. A blank element is here as "", and one that the phone left
// out isn't here.
pub type Answers = Map<Text, Text>

pub data Submission { answers: Answers = Map(), rows: List<RepeatRow> = [] }

// One row of a repeating group. Its position is as in floor[2]/room[1].
pub data RepeatRow { repeat: Text, position: Text, answers: Answers }

const file_id_prefix = "file:"

pub fn Identity.is_known_by_file(self) -> Bool { @id.starts_with(file_id_prefix) }

// Older forms have no instanceID, so such a submission is known by its file.
pub fn identify(root: Element, file: Str) -> Identity {
  form_id = root.attribute("id") else fail InvalidSubmission { reason: "it doesn't name a form" }
  version = version_name(form_id, root.attribute("version"))
  var outline = "{version}\0"
  add_outline(edit outline, root)
  Identity {
    id: meta_field(root, "instanceID") else "{file_id_prefix}{file}",
    replaces: meta_field(root, "deprecatedID"),
    root_id: meta_field(root, "rootUuid"),
    version,
    fingerprint: sha256.sha256(outline),
  }
}

// Some servers move these fields to the root's attributes when they export a submission.
fn meta_field(root: Element, name: Str) -> Text? {
  if root.child("meta")?.child(name) is some(field) and field.text != "" { return field.text }
  value = try root.attribute(name)
  if value == "" { none } else { value }
}

// XML can't hold a NUL, so that is a safe separator. Attributes are left out, since a server adds
// its own, such as the date of the upload.
fn add_outline(edit outline: Text, parent: Element) {
  for child in parent.children {
    outline.add("{child.name}\0{child.text}\0")
    add_outline(edit outline, child)
  }

  outline.push(0)
}

// `repeats` are the paths of the form's repeating groups.
pub fn read_submission(root: Element, repeats: [Text]) -> Submission {
  // An encrypted submission has none of the form's elements, so it would pass for a blank one.
  if root.attribute("encrypted") == "yes" { fail InvalidSubmission { reason: "it's encrypted" } }

  var answers = Answers(), rows = List<RepeatRow>()
  collect(root, "", "", repeats, edit answers, edit rows)
  Submission { answers, rows }
}

fn collect(
  parent: Element,
  parent_path: Str,
  parent_position: Str,
  repeats: [Text],
  edit answers: Answers,
  edit rows: List<RepeatRow>,
) {
  var row_counts = Map<Text, Int>()
  for child in parent.children {
    path = child_path(parent_path, child.name)
    if repeats.has(path) {
      if child.attribute("template") is not none and is_blank(child) { continue }
      edit number = row_counts.get_or_insert(child.name, 0)
      number += 1
      position = child_path(parent_position, "{child.name}[{number}]")
      var row_answers = Answers()
      if child.text != "" { row_answers[path] = child.text }
      collect(child, path, position, repeats, edit row_answers, edit rows)
      rows.push(RepeatRow { repeat: path, position, answers: row_answers })
      continue
    }

    // A group is entered too, so that two of them can't give two rooms the same position.
    if answers.has(path) {
      fail InvalidSubmission { reason: "it has {path} twice, which its form doesn't repeat" }
    }

    answers[path] = child.text
    if not child.children.is_empty() {
      position = child_path(parent_position, child.name)
      collect(child, path, position, repeats, edit answers, edit rows)
    }
  }
}

fn is_blank(element: Element) -> Bool {
  element.text == "" and element.children.all(child => is_blank(child))
}

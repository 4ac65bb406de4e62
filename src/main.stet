// consolidate draft --forms FOLDER --mapping FILE
// consolidate merge --forms FOLDER --mapping FILE --submissions FOLDER --out FOLDER
// consolidate tally --forms FOLDER --mapping FILE --submissions FOLDER --column COLUMN
//   [--by COLUMN]… [--blank-is-none]
//
// Only this module uses files. The others take what it has read, and return what it should write.
import cli
import file_trees
import io
import system
import ./codebook { codebook }
import ./draft { draft }
import ./form { Form, are_well_formed }
import ./mapping { Mistakes, Row, empty_mapping, read_mapping, with_additions }
import ./names { natural_order }
import ./plan { Plan, make_plan }
import ./request { make_request }
import ./survey { Intake, Survey }
import ./tables
import ./tally { write_tally }
import ./xforms { read_form }
import ./xml { Element, Xml }

// Merges house surveys that were collected under several versions of an XForm.
data Options { command: Command }

type Command =
  | draft(Draft)  // start the mapping, or add what it lacks, for staff to review
  | merge(Merge)  // write the tables of houses and rooms, and their codebook
  | tally(Tally)  // print how often each of a column's choices was picked, as CSV

data Draft {
  forms: cli.File,    // a folder with the XML definition of every version
  mapping: cli.File,  // the CSV file to create or add to
}

data Merge {
  forms: cli.File,        // a folder with the XML definition of every version
  mapping: cli.File,      // the CSV file that staff have reviewed
  submissions: cli.File,  // a folder of XML submissions, at any depth
  out: cli.File,          // a new folder for the results, or that of an earlier merge
}

data Tally {
  forms: cli.File,        // a folder with the XML definition of every version
  mapping: cli.File,      // the CSV file that staff have reviewed
  submissions: cli.File,  // a folder of XML submissions, at any depth
  column: Text,           // the column to count, such as houses.wall
  by: List<Text> = [],    // a column to break the counts down by, or form_version
  blank_is_none: Bool,    // count nothing ticked as none, if the question takes several choices
}

Options is cli.Cli { command as "COMMAND" }

Draft is cli.Cli { forms as "--forms FOLDER", mapping as "--mapping FILE" }

Merge is cli.Cli {
  forms as "--forms FOLDER",
  mapping as "--mapping FILE",
  submissions as "--submissions FOLDER",
  out as "--out FOLDER"
}

Tally is cli.Cli {
  forms as "--forms FOLDER",
  mapping as "--mapping FILE",
  submissions as "--submissions FOLDER",
  column as "--column COLUMN",
  by as "--by COLUMN"
}

const exit_needs_attention: u8 = 1
const exit_failed: u8 = 2

// The files that a merge writes, each with words from its first bytes.
table result_mark(name: Str) -> Str? {
  "houses.csv" or "rooms.csv" or "problems.csv" => "source_file"
  "codebook.md" => "Which answers can be compared"
  else          => none
}

const mark_bytes = 64

type Failure { messages: List<Text> }
type Unreadable { reason: Text }

fn failure(message: Str) -> Failure { Failure { messages: [message] } }

fn mapping_failure(file: cli.File, mistakes: Mistakes) -> Failure {
  Failure { messages: mistakes.messages.map(message => "{file}: {message}") }
}

// Photos and other attachments are passed over. A link is listed whatever its name, since it could
// hide a whole folder of submissions.
fn xml_files(folder: cli.File) -> List<io.WalkEntry> {
  entries = io.walk(folder.path(), enter: _ => true).filter(entry => {
    entry.stat.kind is :link
      or (entry.stat.kind is not :folder and entry.name.lower_ascii().ends_with(".xml"))
  })

  if entries.is_empty() { fail failure("{folder} has no .xml files") }
  entries
}

// A failing disk isn't the file's fault, so it stops the run, which keeps the earlier results.
fn read_xml(entry: io.WalkEntry) -> Element {
  if entry.stat.kind is not :file { fail Unreadable { reason: "it's a link or a special file" } }
  document = io.read(entry.path)
  Xml.parse(document) catch e { fail Unreadable { reason: e.message } }
}

fn load_forms(folder: cli.File) -> List<Form> {
  claim if succeeds { are_well_formed(result) }

  var forms = List<Form>()
  for entry in xml_files(folder) {
    invariant are_well_formed(forms)

    root = read_xml(entry) catch Unreadable(e) { fail failure("{folder}/{entry.name}: {e.reason}") }
    form = read_form(root) catch e {
      fail failure("{folder}/{entry.name} isn't a usable form: {e.reason}")
    }

    if forms.has(form) { continue }
    if forms.any(other => other.version == form.version) {
      fail failure("{folder}/{entry.name}: a different form is also version {form.version}")
    }

    forms.push(form)
  }

  forms.sorted_by(form => natural_order(form.version))
}

// Returns the file's text and its rows.
fn parse_mapping(file: cli.File, contents: [u8]) -> (Text, List<Row>) {
  text = contents.utf8() else fail failure("{file} isn't UTF-8, so save it as \"CSV UTF-8\"")
  rows = read_mapping(text) catch e { fail failure("{file}: {e.reason}") }
  (text, rows)
}

fn run_draft(options: Draft) -> u8 {
  // A draft only writes by updating the mapping, and only adds what that file lacks.
  claim never uses files except [files.read, io.update]
  claim before with_additions(text, additions) {
    last parse_mapping returned saved and text == saved.0 and additions.respects(saved.1)
  }

  forms = load_forms(options.forms)
  var added = 0, to_review = 0
  io.update(options.mapping.path(), contents => {
    (text, rows) = parse_mapping(options.mapping, contents else empty_mapping().bytes)
    additions = draft(forms, rows) catch e { fail mapping_failure(options.mapping, e) }
    updated = with_additions(text, additions)
    added = additions.rows.size
    to_review = parse_mapping(options.mapping, updated).1.count(row => row.needs_review())
    updated.into_bytes()
  })

  rows = added.with_noun("row", "rows")
  Console.print("Added {rows} to {options.mapping}, which has {to_review} to review.")
  0
}

fn load_plan(folder: cli.File, mapping: cli.File) -> Plan {
  forms = load_forms(folder)
  (_, rows) = parse_mapping(mapping, io.read(mapping.path()))
  make_plan(forms, rows) catch e { fail mapping_failure(mapping, e) }
}

fn load_survey(folder: cli.File, plan: Plan) -> Survey {
  // Each file that was found is a house or is listed as left out, once, and no other file is.
  claim if succeeds {
    last xml_files(searched) returned entries and identical(searched, folder) and every file: Text {
      result.times_listed(file) == entries.count(entry => entry.name == file)
    }
  }

  claim if succeeds { result.has_distinct_ids() and result.follows(plan) }
  claim if succeeds {
    last Intake.finish returned survey and identical(survey, result)
  }

  // A submission is filed under the name of the file that it was read from.
  claim before Intake.add(_, file, root) {
    last read_xml(entry) returned parsed and entry.name == file and identical(parsed, root)
  }

  var intake = Intake(plan)
  entries = xml_files(folder)
  for at, entry in entries {
    invariant every file: Text {
      intake.times_added(file) == entries[..at].count(each => each.name == file)
    }

    root = read_xml(entry) catch Unreadable(e) {
      intake.add_unreadable(entry.name, e.reason)
      continue
    }

    intake.add(entry.name, root)
  }

  intake.finish()
}

// A name isn't enough, since a team may have a houses.csv of its own.
fn is_result(out: cli.File, name: Str) -> Bool {
  mark = result_mark(name) else return false
  path: Path = "{out.path()}/{name}"
  if io.stat(path)?.kind != :file { return false }

  var start = List<u8>()
  io.open(path).read_with(max_bytes: mark_bytes, chunk => start.extend(chunk))
  start.contains(mark)
}

// The folder is replaced whole, so that rooms.csv is never from another run than houses.csv.
fn save_results(out: cli.File, plan: Plan, survey: Survey) {
  proved require survey.follows(plan) and survey.has_distinct_ids()

  names = io.list_names(out.path()) catch io.Error { reason: :missing, .. } { List<Text>() }
  if names.first_where(name => not is_result(out, name)) is some(name) {
    fail failure("{out} can't be replaced, since it has {name}, which isn't from a merge")
  }

  options = system.TreeOptions {
    max_total_bytes: Size.largest(),
    mode: 0o666,
    replace_target: true,
  }

  file_trees.save_tree_with(out.path(), options, tree => {
    tree.add_file("houses.csv", add => tables.write_houses(plan, survey, add))
    tree.add_file("rooms.csv", add => tables.write_rooms(plan, survey, add))
    tree.add_file("problems.csv", add => tables.write_problems(survey, add))
    tree.add_file("codebook.md", add => add(codebook(plan, survey)))
  }) catch e {
    fail failure("couldn't save {out}: {e}")
  }
}

fn run_merge(merge: Merge) -> u8 {
  // Nothing is saved unless the mapping passed its checks, and a merge only writes its results.
  claim before save_results(_, plan, survey) {
    (last make_plan returned checked and identical(checked, plan))
      and last load_survey returned loaded
      and identical(loaded, survey)
  }

  claim never uses files except [files.read, save_results]

  // The exit code is 0 only if nothing in the saved results needs attention.
  claim if succeeds {
    last save_results(_, _, saved) returned _ and (result == 0) == not saved.needs_attention()
  }

  plan = load_plan(merge.forms, merge.mapping)
  survey = load_survey(merge.submissions, plan)
  save_results(merge.out, plan, survey)

  houses = survey.visits.size.with_noun("house", "houses")
  rooms = survey.room_count().with_noun("room", "rooms")
  left_out = survey.left_out_count().with_noun("file", "files")
  Console.print("Wrote {houses} and {rooms} to {merge.out}, and left out {left_out}.")

  report_problems(survey, "in problems.csv")
}

fn run_tally(tally: Tally) -> u8 {
  // It counts the survey that a merge would save, by a mapping that passed its checks.
  claim before load_survey(_, plan) { last make_plan returned checked and identical(checked, plan) }
  claim before write_tally(_, survey, _) {
    last load_survey returned loaded and identical(loaded, survey)
  }

  claim before write_tally(request, _, _) { request.blank_is_none == tally.blank_is_none }
  claim never uses files except [files.read]

  // The exit code is 0 only if nothing in that survey needs attention.
  claim if succeeds {
    last load_survey returned loaded and (result == 0) == not loaded.needs_attention()
  }

  plan = load_plan(tally.forms, tally.mapping)
  request = make_request(plan, tally.column, tally.by, tally.blank_is_none) catch e {
    fail failure(e.reason)
  }

  survey = load_survey(tally.submissions, plan)

  // These come first, since a reader such as `head` may end the run partway through the lines.
  for warning in request.warnings() { report(warning) }
  exit_code = report_problems(survey, "which a merge lists in problems.csv")
  io.with_stdout(add => write_tally(request, survey, add))
  exit_code
}

// Returns the exit code.
fn report_problems(survey: Survey, place: Str) -> u8 {
  urgent = survey.problems.count(problem => problem.kind.needs_attention)
  if urgent == 0 { return 0 }
  report("{urgent.with_noun("problem needs", "problems need")} attention, {place}")
  exit_needs_attention
}

fn report(message: Str) { Log.line("consolidate: {system.unquoted_line(message)}") }

fn main() -> u8 {
  options = cli.read<Options>("consolidate", reject_repeats: true) catch e { return cli.report(e) }
  {
    match options.command {
      :draft(arguments) => run_draft(arguments)
      :merge(merge) => run_merge(merge)
      :tally(tally) => run_tally(tally)
    }
  } catch e {
    match e {
      Failure(stopped) => for message in stopped.messages { report(message) }
      io.Error(cause) => report("{cause.unquoted()}")
    }

    exit_failed
  }
}

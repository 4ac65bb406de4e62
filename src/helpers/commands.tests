// Runs the real commands on a simulated machine, and reads back what they wrote.
import csv
import server/scenarios { CommandResult, read_file, run_command, write_file }
import ../main
import ../mapping { Additions, Row, empty_mapping, read_mapping, with_additions }

pub fn in_empty_folder(scene: fn()) { scenarios.run(main.main, autostart: false, scene) }

pub fn run_draft() -> CommandResult { run_command("draft --forms forms --mapping mapping.csv") }

pub fn added(rows: Int, to_review: Int) -> CommandResult {
  count = rows.with_noun("row", "rows")
  CommandResult { stdout: "Added {count} to mapping.csv, which has {to_review} to review.\n" }
}

pub fn run_merge() -> CommandResult {
  run_command("merge --forms forms --mapping mapping.csv --submissions sent --out out")
}

pub fn run_tally(options: Str) -> CommandResult {
  run_command("tally --forms forms --mapping mapping.csv --submissions sent {options}")
}

pub fn refusal(message: Str) -> CommandResult {
  CommandResult { exit_code: 2, stderr: "consolidate: {message}\n" }
}

pub fn text_of(path: Str) -> Text { read_file(path) else panic("{path} is missing") }

pub fn mapping_rows() -> List<Row> { read_mapping(text_of("mapping.csv")) }

// Returns the rows that await review, as in "house:1 wall > walls: why" for a question that fills
// the column walls, or "house:1 wall stone: why" for a choice.
pub fn reviews() -> List<Text> {
  mapping_rows().filter(row => row.needs_review()).map(row => {
    what = if row.is_choice() { row.choice } else { "> {row.column}" }
    "{row.version} {row.question} {what}: {row.review}"
  })
}

pub fn write_mapping(rows: [Row]) {
  write_file("mapping.csv", with_additions(empty_mapping(), Additions { rows: copy rows }))
}

pub fn accept_draft() {
  write_mapping(mapping_rows().map(row => Row { ..row, review: "" }))
}

// Returns the rows of houses, rooms or problems, each with commas between its cells.
pub fn table_rows(name: Str) -> List<Text> {
  csv.rows(text_of("out/{name}.csv"), ',')[1..].map(row => row.join(","))
}

// Returns each house's value and status in the last column.
pub fn last_answers() -> List<Text> {
  houses = text_of("out/houses.csv")
  var reader = csv.named_reader(houses, ','), answers = List<Text>()
  while reader.next() { answers.push(reader.row.last_items(2).join(",")) }
  answers
}

// Returns the codebook's lines about one column, beginning with its verdict.
pub fn codebook_on(column: Str) -> List<Text> {
  section = text_of("out/codebook.md").cut_text("\n## {column}\n\n").1.map(rest => Text(rest))
    else panic("the codebook has no {column}")
  section.cut_text("\n## ").0.lines().map(line => Text(line))
}

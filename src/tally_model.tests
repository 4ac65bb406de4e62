// Makes up surveys, and compares their tallies with a plain count of the made-up facts, which uses
// none of the program's code. The facts say what each split answer really was.
import server/scenarios { write_file }
import ./helpers/commands {
  in_empty_folder, run_merge, run_tally, table_rows, text_of, write_mapping,
}
import ./helpers/fixtures { rows_of }
import ./helpers/xml_files { items, write_form, write_house }

type Material = mud | cement | brick | block

// How a version asks for a material. Each choice is its code, and then its names if they differ.
table Style | choices: Str {
  absent    | ""
  fine      | "mud cement brick"
  wider     | "mud cement brick block"
  coarse    | "stone>mud|cement brick"
  reordered | "stone>cement|mud brick"
  attached  | ""
}

// A house's wall takes one choice, and a room's floor several.
data Version { wall: Style, floor: Style }

// Most responses are usual, or few surveys would have a split answer.
type Materials = List<Material> where 1 <= it.size <= 3
type Luck = Int where 0 <= it < 10
data Response { ticked: Materials, luck: Luck }
const blank_luck = 3
const hidden_luck = 5
const mistyped_luck = 7

type Floors = List<Response> where it.size <= 3
type Number = Int where 0 <= it < 3
data Facts { version: Number, wall: Response, floors: Floors, is_sent_twice: Bool }
type Houses = List<Facts> where 1 <= it.size <= 8

// A house or a room, as a tally should see it. `really` is what its picks stand for.
data Seen {
  style: Style,
  status: Text,
  codes: List<Text> = [],
  picks: List<List<Text>> = [],
  really: List<Text> = [],
}

// Each choice's code and names.
fn Style.offers(self) -> List<(Text, List<Text>)> {
  @choices.words().map(choice => {
    (code, names) = choice.cut('>')
    (Text(code), (names else code).split('|').map(name => Text(name)))
  })
}

fn see(response: Response, style: Style, takes_one: Bool) -> Seen {
  if style == :absent { return Seen { style, status: "unasked" } }
  if response.luck == blank_luck { return Seen { style, status: "unanswered" } }
  if response.luck == hidden_luck { return Seen { style, status: "not_shown" } }
  if response.luck == mistyped_luck and style != :attached {
    return Seen { style, status: "invalid", codes: ["tin"] }
  }

  ticked = response.ticked.first_items(if takes_one { 1 } else { 3 }).map(each => Text(each.name))
  materials: List<Text> = if response.luck == mistyped_luck { ["tin"] } else { ticked }
  var seen = Seen { style, status: "unanswered" }
  for material in materials {
    offers: List<(Text, List<Text>)> = if style == :attached {
      [(material, [material])]
    } else {
      style.offers()
    }

    (code, names) = offers.first_where(offer => offer.1.has(material)) else continue
    seen.status = if names.size > 1 or seen.status == "split" { "split" } else { "answered" }
    seen.codes.push_unique(code)
    seen.picks.push(names)
    seen.really.push(material)
  }

  seen
}

fn Seen.element(self, name: Str) -> Text {
  if @status is "unasked" | "not_shown" { "" } else { "<{name}>{@codes.join(" ")}</{name}>" }
}

fn Seen.outcome(self, line: [Text], blank_is_none: Bool) -> Text {
  if @status is "unasked" | "invalid" { return @status }
  if @codes.is_empty() and not blank_is_none { return @status }
  if @picks.any(names => names.all(name => line.has(name))) { return "yes" }
  if @picks.any(names => names.any(name => line.has(name))) { return "maybe" }
  is_offered =
    @style == :attached or @style.offers().any(offer => offer.1.any(name => line.has(name)))
  if is_offered { "no" } else { "not_offered" }
}

// Returns the form's control and the mapping's rows.
fn Style.question(self, version: Int, control: Str, path: Str, place: Str) -> (Text, Text) {
  if self == :absent { return ("", "") }
  appearance = if self == :attached { "search('materials')" } else { "" }
  list = items(@offers().map(offer => offer.0).join(" "))
  rows = @offers().map(offer => "house:{version},{path},{offer.0},,,,{offer.1.join("|")}\n")
  (
    "<{control} ref='/data/{path}' appearance=\"{appearance}\">{list}</{control}>",
    "house:{version},{path},,{place}\n{rows.join("")}",
  )
}

fn write_survey(versions: [Version], houses: [Facts]) {
  var mapping = ""
  for number, version in versions {
    (wall, wall_rows) = version.wall.question(number, "select1", "wall", "houses,wall")
    (floor, floor_rows) = version.floor.question(number, "select", "room/floor", "rooms,floor")
    write_form(
      number,
      "<wall/><room><area/><floor/></room>",
      "{wall}<repeat nodeset='/data/room'><input ref='area'/>{floor}</repeat>",
      "<bind nodeset='/data/wall' relevant='x'/><bind nodeset='/data/room/floor' relevant='x'/>",
    )
    mapping.add("{wall_rows}{floor_rows}house:{number},room/area,,rooms,area\n")
  }

  write_mapping(rows_of(mapping))
  for number, facts in houses {
    version = versions[facts.version]
    var answers = see(facts.wall, version.wall, takes_one: true).element("wall")
    for floor in facts.floors {
      answers.add(
        "<room><area/>{see(floor, version.floor, takes_one: false).element("floor")}</room>"
      )
    }

    write_house("{number}", facts.version, answers)
    if facts.is_sent_twice {
      write_file("sent/again/{number}.xml", text_of("sent/{number}.xml"))
    }
  }
}

// Every value and status that a wall can have, in the tally's order.
const wall_values: List<Text> = [
  "block,answered",
  "brick,answered",
  "cement,answered",
  "cement|mud,split",
  "mud,answered",
  "tin,answered",
  ",unanswered",
  ",not_shown",
  ",unasked",
  ",invalid",
]

const outcomes: List<Text> = [
  "yes",
  "maybe",
  "no",
  "not_offered",
  "unanswered",
  "not_shown",
  "unasked",
  "invalid",
]

table Query                 | is_of_rooms: Bool | by: Str {
  walls                     | false             | ""
  walls_by_version          | false             | "form_version"
  floors                    | true              | ""
  floors_by_wall            | true              | "houses.wall"
  floors_by_wall_in_version | true              | "form_version houses.wall"
  floors_by_version_in_wall | true              | "houses.wall form_version"
}

// Returns the first cells of every row that there could be, in order.
fn Query.combinations(self) -> List<Text> {
  var starts: List<Text> = [""]
  for by in @by.words() {
    values: List<Text> = if by == "houses.wall" {
      wall_values
    } else {
      ["house:0", "house:1", "house:2"]
    }

    starts = starts.flat_map(start => values.map(value => "{start}{value},"))
  }

  starts
}

// Returns each house or room, with its combination.
fn Query.counted(self, versions: [Version], houses: [Facts]) -> List<(Text, Seen)> {
  houses.flat_map(facts => {
    version = versions[facts.version]
    wall = see(facts.wall, version.wall, takes_one: true)
    value = "{wall.picks.flat_map(names => names.sorted()).join("|")},{wall.status},"
    start = @by.words()
      .map(by => if by == "houses.wall" { value } else { "house:{facts.version}," })
      .join("")
    floors = facts.floors.map(floor => see(floor, version.floor, takes_one: false))
    (if @is_of_rooms { floors } else { [wall] }).map(seen => (start, seen))
  })
}

// The first version offers mud and cement by themselves, so any split of them makes a set.
fn expected_lines(styles: [Style], counted: [(Text, Seen)]) -> List<List<Text>> {
  choices = styles.flat_map(style => style.offers()).map(offer => offer.1)
  names = (choices + counted.flat_map(each => each.1.picks)).flat_map(each => each)
  var lines: List<List<Text>> = Set.of(names).keys().sorted().map(name => [name])
  if choices.any(each => each.size > 1) { lines.push(["cement", "mud"]) }
  lines
}

fn expected_share(part: Int, total: Int) -> Text {
  if total == 0 { return "" }
  tenths = 1000 * part / total + Int(2 * (1000 * part % total) >= total)
  "{tenths / 10}.{tenths % 10}"
}

fn Query.expected_rows(
  self,
  versions: [Version],
  houses: [Facts],
  blank_is_none: Bool,
) -> List<Text> {
  counted = @counted(versions, houses)
  styles = versions.map(version => if @is_of_rooms { version.floor } else { version.wall })
  var rows = List<Text>()
  for start in @combinations() {
    group = counted.filter(each => each.0 == start).map(each => each.1)
    if group.is_empty() and start != "" { continue }
    for line in expected_lines(styles, counted) {
      counts =
        outcomes.map(outcome => group.count(seen => seen.outcome(line, blank_is_none) == outcome))
      (low, high, total) = (counts[0], counts[..2].sum(), counts[..3].sum())
      expect low <= group.count(seen => seen.really.any(name => line.has(name))) <= high
      shares = "{expected_share(low, total)},{expected_share(high, total)}"
      rows.push("{start}{line.join("|")},{counts.map(count => "{count}").join(",")},{shares}")
    }
  }

  rows
}

test "a tally is a plain count of the merge's rows, and its bounds have the true share" (
  first: Version,
  second: Version,
  houses: Houses,
) with scenarios {
  versions = [Version { wall: :fine, floor: :fine }, first, second]
  in_empty_folder(() => {
    write_survey(versions, houses)
    merged = run_merge()
    for query in Query.all {
      column = if query.is_of_rooms { "rooms.floor" } else { "houses.wall" }
      options = "--column {column}{query.by.words().map(by => " --by {by}").join("")}"
      result = run_tally(options)
      expect result.stdout.lines()[1..].map(line => Text(line))
        == query.expected_rows(versions, houses, blank_is_none: false)
      expect result.exit_code == merged.exit_code
      expect table_rows(column.cut('.').0).size == query.counted(versions, houses).size

      with_nones = run_tally("{options} --blank-is-none")
      if not query.is_of_rooms {
        expect with_nones.exit_code == 2 and with_nones.stdout == ""
        expect with_nones.stderr.contains(column)
        continue
      }

      expect with_nones.stdout.lines().map(line => Text(line))
        == [Text(result.stdout.lines()[0])]
          + query.expected_rows(versions, houses, blank_is_none: true)
      expect with_nones.exit_code == result.exit_code and with_nones.stderr == result.stderr
    }
  })
}

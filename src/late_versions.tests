// Versions that aren't drafted from the oldest to the newest, as when an old phone turns up.
import server/scenarios
import ./helpers/commands {
  accept_draft, added, in_empty_folder, mapping_rows, refusal, reviews, run_draft, text_of,
  write_mapping,
}
import ./helpers/fixtures { rows_of }
import ./helpers/xml_files { write_one_question }
import ./mapping { Row }

test "staff are asked about a choice that an older form lacks" with scenarios {
  in_empty_folder(() => {
    write_one_question(2, "wall", "stone rubble brick")
    expect run_draft() == added(4, to_review: 0)
    write_one_question(1, "wall", "stone brick")
    expect run_draft() == added(3, to_review: 1)
    expect reviews() == [
      "house:1 wall stone: this version lacks rubble, so add that to becomes for any of its choices that includes it",
    ]
  })
}

test "staff are asked about a split that's copied to a version which offers the successor"
    with scenarios {
  in_empty_folder(() => {
    write_one_question(1, "wall", "stone rubble")
    write_one_question(2, "wall", "stone")
    expect run_draft().exit_code == 0
    accept_draft()
    write_mapping(mapping_rows().map(row => {
      is_coarse = row.version == "house:2" and row.choice == "stone"
      if is_coarse { Row { ..row, becomes: "stone|rubble" } } else { row }
    }))

    write_one_question(3, "wall", "stone rubble")
    expect run_draft() == added(3, to_review: 1)
    expect reviews() == [
      "house:3 wall stone: this version offers rubble by itself, so take that out of becomes unless this includes it too"
        + "; mapped to stone in house:1, so check what fits this version",
    ]
  })
}

test "a draft is refused if the folder lacks one of the mapping's versions" with scenarios {
  in_empty_folder(() => {
    write_mapping(rows_of("house:1,q1,,houses,q1\nhouse:1,q1,a,,,,a"))
    saved = text_of("mapping.csv")
    write_one_question(2, "q1", "a=Thatch")
    expect run_draft() == refusal("mapping.csv: row 2: there's no form for version house:1")
    expect text_of("mapping.csv") == saved
  })
}

// A version that doesn't offer one of these has its houses under stone. No words give that away.
type Masonry = rubble | ashlar | slate
data Version { number: Number, finer: List<Masonry>, has_timber: Bool, is_drafted_at_once: Bool }
type Number = Int where 1 <= it <= 4
type Arrivals = List<Version> where 1 <= it.size <= 5

fn Version.choices(self) -> Text {
  finer = Set.of(@finer).map(masonry => " {masonry.name}").join("")
  "stone{finer}" + if @has_timber { " timber" } else { "" }
}

// What a version's stone really covers, of what the versions so far tell apart.
fn covered_in(version: Version, versions: [Version]) -> List<Masonry> {
  Masonry.all.filter(each => {
    not version.finer.has(each) and versions.any(other => other.finer.has(each))
  })
}

// Staff know the truth, but only think about the choices that a review names.
fn review_draft(versions: [Version]) {
  asked = Masonry.all.filter(each => reviews().any(review => review.contains(each.name)))
  write_mapping(mapping_rows().map(row => {
    if row.choice != "stone" { return Row { ..row, review: "" } }
    version = versions.first_where(each => row.version == "house:{each.number}")
      else panic("each row is of a version")
    names = Masonry.all.filter(each => if asked.has(each) {
      covered_in(version, versions).has(each)
    } else {
      row.successors().has(each.name)
    })

    Row { ..row, becomes: "stone" + names.map(each => "|{each.name}").join(""), review: "" }
  }))
}

test "in whatever order versions come, the reviews lead staff to each one's true split" (
  arrivals: Arrivals,
) with scenarios {
  versions = Map.of(arrivals, version => (version.number, version)).values()
  in_empty_folder(() => {
    for at, version in versions {
      write_one_question(version.number, "wall", version.choices())
      if not version.is_drafted_at_once and at < versions.size - 1 { continue }
      expect run_draft().exit_code == 0
      review_draft(versions[..at + 1])
    }

    for version in versions {
      row = mapping_rows()
        .first_where(each => each.version == "house:{version.number}" and each.choice == "stone")
        .map(each => each.successors())
      expect row == [Text("stone")] + covered_in(version, versions).map(each => Text(each.name))
    }
  })
}

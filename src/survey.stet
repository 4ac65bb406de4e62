// Gathers the submissions, so that each file ends up as a house or as a reason why it isn't one.
import ./duplicates { decide_fates }
import ./house { House, Layout }
import ./plan { Plan }
import ./submission { Identity, identify, read_submission }
import ./xml { Element }

pub data Survey { visits: List<Visit>, problems: List<Problem> }

pub data Visit { id: Text, version: Text, file: Text, house: House }

pub data Problem { file: Text, id: Text, kind: ProblemKind, detail: Text }

pub table ProblemKind | is_left_out: Bool | needs_attention: Bool {
  unreadable          | true              | true
  unknown_version     | true              | true
  conflict            | true              | true
  duplicate           | true              | false
  replaced            | true              | false
  possible_duplicate  | false             | true
  answer_left_out     | false             | true
}

pub type Intake {
  layouts: Map<Text, Layout>,
  arrivals: List<Arrival> = [],
  problems: List<Problem> = [],
}

// One that can't be used is still weighed against the others, so that an edit that can't be read
// doesn't bring back the submission that it replaced.
type Arrival { file: Text, identity: Identity, outcome: Outcome }
type Outcome = usable(House) | unusable(ProblemKind, Text)

pub fn Intake.new(plan: Plan) -> Intake {
  Intake { layouts: Map.of(plan.forms, form => (form.version, Layout(plan, form))) }
}

pub fn Intake.add_unreadable(edit self, file: Str, reason: Str) {
  @problems.push(Problem { file, id: "", kind: :unreadable, detail: reason })
}

pub fn Intake.add(edit self, file: Str, root: Element) {
  identity = identify(root, file) catch e { return @add_unreadable(file, e.reason) }
  outcome = @outcome_of(root, identity.version)
  @arrivals.push(Arrival { file, identity, outcome })
}

fn Intake.outcome_of(self, root: Element, version: Str) -> Outcome {
  layout = @layouts.get(version)
    else return :unusable(:unknown_version, "there's no form for version {version}")
  submission = read_submission(root, layout.repeats) catch e {
    return :unusable(:unreadable, e.reason)
  }

  :usable(layout.house_of(submission))
}

pub fn Intake.finish(take self) -> Survey {
  Intake { arrivals, problems, .. } = take self
  files = arrivals.map(arrival => arrival.file)
  fates = decide_fates(arrivals.map(arrival => arrival.identity))

  var survey = Survey { visits: [], problems: problems + possible_duplicates(arrivals) }
  for at, arrival in take arrivals {
    Arrival { file, identity, outcome } = take arrival
    final: Outcome = match fates[at] {
      :kept => outcome
      :copy_of(other) => :unusable(:duplicate, "it's a copy of {files[other]}")
      :replaced_by(other) => :unusable(:replaced, "its latest edit is {files[other]}")
      :conflicts_with(other) => :unusable(
        :conflict,
        "it's the same visit as {files[other]}, and there's no one latest edit",
      )
    }

    survey.record(file, identity, final)
  }

  survey.problems.sort_by(problem => problem.file[..])
  survey
}

// With no ids, a copied file can't be told from a second house with the same answers, so both stay.
fn possible_duplicates(arrivals: [Arrival]) -> List<Problem> {
  var first_files = Map<[u8; 32], Text>(), problems = List<Problem>()
  for arrival in arrivals {
    if not arrival.identity.is_known_by_file() or arrival.outcome is not :usable(_) { continue }
    first = first_files.get_or_insert(arrival.identity.fingerprint, arrival.file)
    if first == arrival.file { continue }
    problems.push(Problem {
      file: arrival.file,
      id: arrival.identity.id,
      kind: :possible_duplicate,
      detail: "it has no instanceID, and the same answers as {first}",
    })
  }

  problems
}

fn Survey.record(edit self, file: Str, identity: Identity, take outcome: Outcome) {
  match take outcome {
    :unusable(kind, detail) => @problems.push(Problem { file, id: identity.id, kind, detail })
    :usable(house) => {
      for detail in house.warnings {
        @problems.push(Problem { file, id: identity.id, kind: :answer_left_out, detail })
      }

      @visits.push(Visit { id: identity.id, version: identity.version, file, house })
    }
  }
}

pub fn Survey.room_count(self) -> Int { @visits.sum(visit => visit.house.rooms.size) }

pub fn Survey.left_out_count(self) -> Int { @problems.count(problem => problem.kind.is_left_out) }

// Gathers the submissions, so that each file ends up as a house or as a reason why it isn't one.
import ./duplicates { are_one_visit, decide_fates, is_alone, is_edited }
import ./house { House, Layout }
import ./plan { Plan }
import ./submission { Identity, identify, read_submission }
import ./xml { Element }

pub data Survey { visits: List<Visit>, problems: List<Problem> }

pub data Visit { id: Text, version: Text, file: Text, house: House }

pub data Problem { file: Text, id: Text, kind: ProblemKind, detail: Text }

pub table ProblemKind | is_left_out: Bool | needs_attention: Bool {
  unreadable          | true              | true
  unknown_version     | true              | true
  conflict            | true              | true
  duplicate           | true              | false
  replaced            | true              | false
  possible_duplicate  | false             | true
  answer_left_out     | false             | true
  question_missing    | false             | true
}

// How many times a file is a house, or is listed as left out.
pub spec fn Survey.times_listed(self, file: Text) -> Int {
  @visits.count(visit => visit.file == file)
    + @problems.count(problem => problem.file == file and problem.kind.is_left_out)
}

pub spec fn Survey.has_distinct_ids(self) -> Bool { @visits.all_distinct(visit => visit.id) }

pub spec fn Survey.needs_attention(self) -> Bool {
  any problem in @problems { problem.kind.needs_attention }
}

// Each house was read by the part of the plan that's for its own version.
pub spec fn Survey.follows(self, plan: Plan) -> Bool {
  every visit in @visits { visit.house.follows(plan, visit.version) }
}

pub type Intake {
  pub readonly plan: ProofOnly<Plan>,
  layouts: Map<Text, Layout>,
  arrivals: List<Arrival> = [],
  problems: List<Problem> = [],
}
  // Each version has its own layout, and each house was read by that of its version.
  claim every form in @plan.forms { @layouts.has(form.version) }
  claim every version, layout in @layouts {
    identical(layout.plan, @plan)
      and layout.version == version
      and any form in @plan.forms { form.version == version and form.repeats == layout.repeats }
  }
  claim every arrival in @arrivals {
    if arrival.reading is :usable(house) { house.follows(@plan, arrival.identity.version) }
  }

  // Whatever couldn't be used needs attention.
  claim every problem in @problems { problem.kind == :unreadable }
  claim every arrival in @arrivals {
    if arrival.reading is :unusable(kind, _) { kind.needs_attention }
  }

// One that can't be used is still weighed against the others, so that an edit that can't be read
// doesn't bring back the submission that it replaced.
type Arrival { file: Text, identity: Identity, reading: Reading }
type Reading = usable(House) | unusable(Reason, Text)
type Reason = ProblemKind where it.is_left_out

spec fn Visit.is_from(self, arrival: Arrival) -> Bool {
  @id == arrival.identity.id
    and @version == arrival.identity.version
    and @file == arrival.file
    and arrival.reading is :usable(house)
    and identical(@house, house)
}

spec fn Intake.identities(self) -> [Identity] { @arrivals.map(arrival => arrival.identity) }

pub spec fn Intake.times_added(self, file: Text) -> Int {
  @arrivals.count(arrival => arrival.file == file)
    + @problems.count(problem => problem.file == file and problem.kind.is_left_out)
}

pub fn Intake.new(plan: Plan) -> Intake {
  claim every file: Text { result.times_added(file) == 0 }
  claim identical(result.plan, plan)

  Intake {
    plan: proof_only(plan),
    layouts: Map.of(plan.forms, form => (form.version, Layout(plan, form))),
  }
}

pub fn Intake.add_unreadable(edit self, file: Str, reason: Str) {
  claim every name: Text {
    @times_added(name) == (old self).times_added(name) + Int(name == file)
  }

  @problems.push(Problem { file, id: "", kind: :unreadable, detail: reason })
}

pub fn Intake.add(edit self, file: Str, root: Element) {
  claim every name: Text {
    @times_added(name) == (old self).times_added(name) + Int(name == file)
  }

  // A submission is known by the id and the version that it names, and has its own answers.
  claim if identify(root, file) returns named {
    @arrivals.last() is some(added)
      and identical(@arrivals, old @arrivals + [added])
      and added.file == file
      and added.identity == named
      and if added.reading is :usable(house) {
        any form in @plan.forms {
          form.version == named.version
            and read_submission(root, form.repeats) returns read
            and identical(house.source, read)
        }
      }
  }

  // It's usable if there's a form for its version, by which it can be read.
  claim if identify(root, file) returns named
      and (any form in @plan.forms { form.version == named.version })
      and every form in @plan.forms {
        form.version != named.version or read_submission(root, form.repeats) returns _
      } {
    @arrivals.last() is some(added) and added.reading is :usable(_)
  }

  identity = identify(root, file) catch e { return @add_unreadable(file, e.reason) }
  reading = @reading_of(root, identity.version)
  @arrivals.push(Arrival { file, identity, reading })
}

fn Intake.reading_of(self, root: Element, version: Str) -> Reading {
  layout = @layouts.get(version)
    else return :unusable(:unknown_version, "there's no form for version {version}")
  submission = read_submission(root, layout.repeats) catch e {
    return :unusable(:unreadable, e.reason)
  }

  :usable(layout.house_of(submission))
}

pub fn Intake.finish(take self) -> Survey {
  // Each file becomes one house or one reason why it's left out, and never both.
  claim every file: Text { result.times_listed(file) == (old self).times_added(file) }

  claim result.follows(old @plan)

  // No two houses have one id, so an id in rooms.csv can only mean one of them.
  claim result.has_distinct_ids()

  // A submission that was edited isn't a house, and no two houses are from one visit.
  claim every visit in result.visits { not is_edited(visit.id, (old self).identities()) }
  claim every first in result.visits {
    every second in result.visits {
      first.id == second.id or any a in old @arrivals {
        any b in old @arrivals {
          first.is_from(a) and second.is_from(b) and not are_one_visit(a.identity, b.identity)
        }
      }
    }
  }

  // A usable submission is a house, unless another is about the same visit.
  claim every at, arrival in old @arrivals {
    if arrival.reading is :usable(_) and is_alone(at, (old self).identities()) {
      any visit in result.visits { visit.file == arrival.file }
    }
  }

  // If nothing needs attention, every file could be read, and every id that wasn't edited is a
  // house.
  claim result.needs_attention()
    or ((old @problems).is_empty() and every arrival in old @arrivals {
      is_edited(arrival.identity.id, (old self).identities())
        or any visit in result.visits { visit.id == arrival.identity.id }
    })

  // Each house is one submission's, and has that submission's id, version and file.
  claim every visit in result.visits {
    any arrival in old @arrivals { visit.is_from(arrival) }
  }

  spec all = @arrivals
  spec unreadable = @problems
  Intake { arrivals, problems, .. } = take self
  files = arrivals.map(arrival => arrival.file)
  fates = decide_fates(arrivals.map(arrival => arrival.identity))

  var survey = Survey { visits: [], problems: problems + possible_duplicates(arrivals) }
  for at, arrival in take arrivals {
    invariant every name: Text {
      survey.times_listed(name)
        == all[..at].count(each => each.file == name)
          + unreadable.count(problem => problem.file == name and problem.kind.is_left_out)
    }

    invariant every visit in survey.visits {
      any done in 0..at { fates[done] == :kept and visit.is_from(all[done]) }
    }

    invariant survey.has_distinct_ids()
    invariant survey.needs_attention()
      or (unreadable.is_empty() and every done in 0..at {
        fates[done] is not :conflicts_with(_)
          and (fates[done] != :kept
            or any visit in survey.visits { visit.id == all[done].identity.id })
      })

    invariant every done in 0..at {
      if fates[done] == :kept and all[done].reading is :usable(_) {
        any visit in survey.visits { visit.file == all[done].file }
      }
    }

    Arrival { file, identity, reading } = take arrival
    final: Reading = match fates[at] {
      :kept => reading
      :copy_of(other) => :unusable(:duplicate, "it's a copy of {files[other]}")
      :replaced_by(other) => :unusable(:replaced, "its latest edit is {files[other]}")
      :conflicts_with(other) => :unusable(
        :conflict,
        "it's the same visit as {files[other]}, and there's no one latest edit",
      )
    }

    survey.record(file, identity, final)
  }

  survey.problems.append(missing_questions(survey.visits))
  survey.problems.sort_by(problem => problem.file[..])
  survey
}

// With no ids, a copied file can't be told from a second house with the same answers, so both stay.
fn possible_duplicates(arrivals: [Arrival]) -> List<Problem> {
  claim every problem in result { not problem.kind.is_left_out }

  var first_files = Map<[u8; 32], Text>(), problems = List<Problem>()
  for arrival in arrivals {
    if not arrival.identity.is_known_by_file() or arrival.reading is not :usable(_) { continue }
    first = first_files.get_or_insert(arrival.identity.fingerprint, arrival.file)
    if first == arrival.file { continue }
    problems.push(Problem {
      file: arrival.file,
      id: arrival.identity.id,
      kind: :possible_duplicate,
      detail: "it has no instanceID, and the same answers as {first}",
    })
  }

  problems
}

// A form may have gained a question and kept its version. But some exports drop all blanks, so a
// missing element only shows that if a house of its version has a blank one.
fn missing_questions(visits: [Visit]) -> List<Problem> {
  claim every problem in result { not problem.kind.is_left_out }

  var with_blanks = Set<Text>(), problems = List<Problem>()
  for visit in visits {
    if visit.house.has_blank_answer { with_blanks.add(visit.version) }
  }

  for visit in visits {
    if visit.house.missing_questions.is_empty() or not with_blanks.has(visit.version) { continue }
    reason = "these are unanswered but aren't in the file, so its phone may not have asked them"
    problems.push(Problem {
      file: visit.file,
      id: visit.id,
      kind: :question_missing,
      detail: "{reason}: {visit.house.missing_questions.join(", ")}",
    })
  }

  problems
}

fn Survey.record(edit self, file: Str, identity: Identity, take reading: Reading) {
  claim every name: Text {
    @times_listed(name) == (old self).times_listed(name) + Int(name == file)
  }

  claim if (old self).needs_attention()
      or (old reading is :unusable(kind, _) and kind.needs_attention) {
    @needs_attention()
  }

  claim match old reading {
    :usable(house) => identical(
      @visits,
      old @visits + [Visit { id: identity.id, version: identity.version, file, house }],
    )
    :unusable(_, _) => identical(@visits, old @visits)
  }

  match take reading {
    :unusable(kind, detail) => @problems.push(Problem { file, id: identity.id, kind, detail })
    :usable(house) => {
      for detail in house.warnings {
        @problems.push(Problem { file, id: identity.id, kind: :answer_left_out, detail })
      }

      @visits.push(Visit { id: identity.id, version: identity.version, file, house })
    }
  }
}

pub fn Survey.room_count(self) -> Int { @visits.sum(visit => visit.house.rooms.size) }

pub fn Survey.left_out_count(self) -> Int { @problems.count(problem => problem.kind.is_left_out) }

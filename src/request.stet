// Checks the columns that a tally is asked for against the plan.
import ./column { Column, Table }
import ./comparison { Comparison, compare }
import ./placement { Placement }
import ./plan { Plan }

// A column, and what the plan and the codebook say of it.
pub data Field {
  column: Column,
  at: Size,  // where its cell is among a house's or a room's
  placements: List<Placement>,
  comparison: Comparison,
}

pub type Breakdown = form_version | column(Field)

// Only make_request creates one.
pub type Request {
  pub readonly tallied: Field,
  pub readonly breakdowns: List<Breakdown>,
  pub readonly blank_is_none: Bool,
}
  claim if @blank_is_none {
    every each in @tallied.placements { each.question.kind == :many_choices }
  }

pub data Refusal { reason: Text }

pub const version_heading = "form_version"

// `name` and `by` are the values of --column and --by.
pub fn make_request(plan: Plan, name: Str, by: [Text], blank_is_none: Bool) -> Request {
  var named = Set.of([Text(name)])
  for each in by {
    if named.has(each) { fail Refusal { reason: "{each} is named twice" } }
    named.add(each)
  }

  tallied = field_named(plan, name)
  for placement in tallied.placements {
    if placement.question.kind is not :one_choice | :many_choices {
      fail Refusal { reason: "{name} can't be tallied, since {what_it_takes(placement)}" }
    }
  }

  // A blank wall is still made of something.
  if blank_is_none
      and tallied.placements.first_where(each => each.question.kind == :one_choice)
        is some(single) {
    fail Refusal {
      reason: "{name} can't be tallied with --blank-is-none, since {what_it_takes(single)}",
    }
  }

  breakdowns = by.map(each => breakdown_named(plan, each, tallied.column.table))
  request = Request { tallied, breakdowns, blank_is_none }
  if request.fields().first_where(field => field.comparison.verdict == :not_comparable)
        is some(field)
      and not by.has(version_heading) {
    fail Refusal {
      reason: "{verdict_on(field)} Add --by {version_heading} to count each version by itself.",
    }
  }

  request
}

pub fn Request.warnings(self) -> List<Text> {
  @fields()
    .filter(field => field.comparison.verdict is not :comparable | :one_version)
    .map(field => verdict_on(field))
}

fn Request.fields(self) -> List<Field> {
  [@tallied] + @breakdowns.filter_map(each => if each is :column(field) { field } else { none })
}

fn verdict_on(field: Field) -> Text {
  reasons = field.comparison.differences.map(difference => difference.explanation)
  "{field.column.full_name()}: {field.comparison.verdict.text}. {reasons.join(" ")}"
}

fn breakdown_named(plan: Plan, name: Str, counted: Table) -> Breakdown {
  if name == version_heading { return :form_version }
  field = field_named(plan, name)
  if counted == :houses and field.column.table == :rooms {
    fail Refusal { reason: "{name} is about rooms, so it can't break down a tally of houses" }
  }

  for placement in field.placements {
    if placement.question.kind is :many_choices | :ranking {
      fail Refusal { reason: "{name} can't break down a tally, since {what_it_takes(placement)}" }
    }
  }

  :column(field)
}

fn field_named(plan: Plan, name: Str) -> Field {
  column = plan.columns().first_where(each => each.full_name() == name) else fail Refusal {
    reason: "there's no column {name}, so name one as the codebook does, as in houses.wall",
  }

  at = plan.column_names(column.table).find(column.name) else panic("a column is in its table")
  placements = plan.placements_in(column)
  Field { column, at, comparison: compare(placements), placements }
}

fn what_it_takes(placement: Placement) -> Text {
  "{placement.version} {placement.question.path} takes {placement.question.kind.description}"
}

// Checks the columns that a tally is asked for against the plan.
import ./codebook { title }
import ./comparison { Comparison, compare }
import ./plan { Column, Placement, Plan }

// A column, and what the plan and the codebook say of it.
pub data Field {
  column: Column,
  at: Size,  // where its cell is among a house's or a room's
  placements: List<Placement>,
  comparison: Comparison,
}

// Only make_request creates one.
pub type Request { pub readonly tallied: Field }

pub data Refusal { reason: Text }

pub fn make_request(plan: Plan, name: Str) -> Request {
  tallied = field_named(plan, name)
  for placement in tallied.placements {
    if placement.question.kind is not :one_choice | :many_choices {
      fail Refusal { reason: "{name} can't be tallied, since {what_it_takes(placement)}" }
    }
  }

  Request { tallied }
}

fn field_named(plan: Plan, name: Str) -> Field {
  column = plan.columns().first_where(each => title(each) == name) else fail Refusal {
    reason: "there's no column {name}, so name one as the codebook does, as in houses.wall",
  }

  at = plan.column_names(column.table).find(column.name) else panic("a column is in its table")
  placements = plan.placements_in(column)
  Field { column, at, comparison: compare(placements), placements }
}

fn what_it_takes(placement: Placement) -> Text {
  "{placement.version} {placement.question.path} takes {placement.question.kind.description}"
}

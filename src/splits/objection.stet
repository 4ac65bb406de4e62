// What each check of splits reports.
import ../placement { Placement }

// Why the row of the choice `code` looks wrong, and what to do about it.
pub data Objection { version: Text, question: Text, code: Text, reason: Text }

pub fn Objection.new(placement: Placement, code: Str, reason: Str) -> Objection {
  Objection { version: placement.version, question: placement.question.path, code, reason }
}

// The columns of houses.csv and rooms.csv, and the headings that the program keeps for itself.
import ./names { is_name }

pub type Table = houses | rooms

pub data Column { table: Table, name: Text }

// A column as a row of the mapping gives it. A draft has to carry along whatever staff wrote under
// table, even a slip, which only a merge or a tally refuses.
pub data UncheckedColumn { table_name: Text, name: Text }

// As in houses.wall, which is how the codebook, a tally and a review name a column.
fn dotted(table_name: Str, name: Str) -> Text { "{table_name}.{name}" }

pub fn Column.full_name(self) -> Text { dotted(@table.name, @name) }

pub fn UncheckedColumn.full_name(self) -> Text { dotted(@table_name, @name) }

pub const status_suffix = "__status"

// The columns that the program fills in itself.
pub const link_columns: List<Text> = ["submission_id", "form_version", "source_file"]
pub const room_position_column = "room_position"
pub const room_count_column = "rooms_listed"

spec fn is_own_heading(name: [u8]) -> Bool {
  name == "submission_id"
    or name == "form_version"
    or name == "source_file"
    or name == "room_position"
    or name == "rooms_listed"
    or name == "rooms_listed__status"
}

pub spec fn is_free_heading(name: Text) -> Bool {
  not is_own_heading(name) and not name.ends_with("__status")
}

pub fn is_column_name(name: Str) -> Bool {
  claim if result { is_free_heading(name) }

  is_name(name)
    and not name.ends_with(status_suffix)
    and not link_columns.has(name)
    and name != room_position_column
    and name != room_count_column
}

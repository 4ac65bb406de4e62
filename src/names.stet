// What a name in the tables may be, and how names are taken apart and ordered.

// In the tables, spaces and bars separate choices. Slashes and brackets are in rooms' positions.
pub const not_in_names = ascii_set(" \t\r\n|/[]")

pub fn is_name(text: Str) -> Bool {
  claim if result { not text.bytes.has(' ') and not text.bytes.has('|') }

  text != "" and text.find_in(not_in_names) is none
}

const word_breaks = ascii_set_where(c => not c.is_letter() and not c.is_digit())

pub fn words_of(text: Str) -> List<Text> {
  text.split_in(word_breaks).filter(word => word != "").map(word => word.lower_ascii())
}

// A key that sorts 9 before 10, wherever the number is in the name.
pub fn natural_order(name: Str) -> List<(Int, List<u8>)> {
  name.bytes
    .chunks_by(byte => byte.is_digit())
    .map(run => (if run[0].is_digit() { Int(run.size) } else { 0 }, copy run))
}

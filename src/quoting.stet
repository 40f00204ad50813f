// Tells the quotes that wrap a part of a class list from those that belong to a name.
//
// - A line loses the pair around it only if every quote inside is doubled, as it is from a
//   spreadsheet with one column. It's then read afresh, as if it had been typed.
// - A level loses all the quotes and spaces at its ends. So does a name with no quote between them.
// - Any other name loses its outer spaces, but no quotes except a pair around it.
//
// Wherever a pair is removed, two quotes inside it stand for one.
import unicode

pub fn as_typed(line: Str) -> Text {
  inside = inside_pair(line) else return line
  if inside.had_lone_quote { line } else { as_typed(inside.text) }
}

pub fn unpadded(cell: Str) -> Str {
  unicode.trim_where(cell, char => char == '"' or char.is_space())
}

pub fn name_in(cell: Str) -> Text {
  if not unpadded(cell).has('"') { return unpadded(cell) }
  inside = inside_pair(cell) else return unicode.trim(cell)
  unicode.trim(inside.text)
}

// What a pair of quotes held, with its doubled quotes made single.
data Inside { text: Text, had_lone_quote: Bool }

// Returns none unless the text begins and ends with quotes that are a pair.
fn inside_pair(written: Str) -> Inside? {
  between = try unicode.trim(written).strip_prefix(`"`)?.strip_suffix(`"`)

  // In "Bob" Smith "Jr", the spaces around Smith show that the first quote has already been closed.
  if between.split('"').list() is [_, gap, _, ..] and unicode.trim(gap) != gap { return none }
  Inside { text: between.replace(`""`, `"`), had_lone_quote: between.replace(`""`, "").has('"') }
}

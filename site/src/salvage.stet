// Reads what's left of a damaged save.
must not panic

import json { Json }

// A kept game has braces round each move, and no entry goes deeper. Trying only such pairs keeps
// the work in proportion to the text.
const deepest_entry = 2

// Each pair of braces that holds a T, or none if there aren't any. The text as a whole needn't be
// JSON, so a save that was cut short gives up its entries too.
pub fn entries<T: Json + Owned>(text: Str) -> List<T>? {
  var found = List<T>(), openings = List<Int>()
  for at, byte in text.bytes {
    if byte == '{' { openings.push(at) }
    if openings.size > deepest_entry { _ = openings.remove(0) }
    if byte == '}' and openings.pop() is some(from) {
      if json.try_decode<T>(text[from..=at]) is some(entry) { found.push(entry) }
    }
  }

  if found.is_empty() { none } else { found }
}

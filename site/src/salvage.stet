// Reads what's left of a damaged save.
must not panic

import json { Json }

// Each pair of braces that holds a T, or none if there aren't any. The text as a whole needn't be
// JSON, so a save that was cut short gives up its entries too.
pub fn entries<T: Json + Owned>(text: Str) -> List<T>? {
  var found = List<T>(), openings = List<Int>()
  for at, byte in text.bytes {
    if byte == '{' { openings.push(at) }
    if byte == '}' and openings.pop() is some(from) {
      if json.try_decode<T>(text[from..=at]) is some(entry) { found.push(entry) }
    }
  }

  if found.is_empty() { none } else { found }
}

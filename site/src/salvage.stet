// Reads what's left of a damaged save.
must not panic

import json { Json }

// A kept game has braces round each move, and no entry goes deeper. Trying only such pairs keeps
// the work in proportion to the text.
const deepest_entry = 2

// Every entry that can be read in a save, or none if nothing in it can be.
pub fn entries<Save: Json + Owned, T: Json + Key + Copy + Owned>(
  text: Str,
  listed_in: fn(Save) -> List<T>,
) -> List<T>? {
  whole = json.try_decode<Save>(text) else return in_braces<T>(text)
  listed = listed_in(whole)
  if json.encode(whole) == text { return listed }

  // Damage can leave good JSON, with entries under a name that decoding skips.
  seen = Set.of(listed)
  listed + (in_braces<T>(text) else []).filter(entry => not seen.has(entry))
}

// Each pair of braces that holds a T, or none if there aren't any. The text as a whole needn't be
// JSON, so a save that was cut short gives up its entries too.
fn in_braces<T: Json + Owned>(text: Str) -> List<T>? {
  var found = List<T>(), openings = List<Int>()
  for at, byte in text.bytes {
    if byte == '{' { openings.push(at) }
    if openings.size > deepest_entry { _ = openings.remove(0) }
    if byte == '}' and openings.pop() is some(from) {
      if json.try_decode<T>(text[from..=at]) is some(entry) { found.push(entry) }
    }
  }

  if found.is_empty() { none } else { found }
}

// The Pembertons, and the rooms of their house.
must not panic

import json { Json }

pub const family_size = 6

// A proud relative resents hearing last. A gossip can't whisper without saying who else knows.
// An impulsive relative speaks as soon as they're ready, where the others wait for a toast.
pub table Person | title: Str | is_proud: Bool | is_gossip: Bool | is_impulsive: Bool {
  walter         | "Walter"   | false          | false           | false
  june           | "June"     | false          | false           | false
  gran           | "Gran"     | true           | false           | false
  felix          | "Felix"    | false          | true            | false
  vivian         | "Vivian"   | true           | false           | true
  pip            | "Pip"      | false          | false           | true
}

pub Person is Json

expect Person.all.size == family_size

pub table Room | title: Str | place: Str {
  kitchen      | "Kitchen"  | "in the kitchen"
  parlor       | "Parlor"   | "in the parlor"
  porch        | "Porch"    | "on the porch"
}

// The parlor is in the middle, and has a doorway to each of the other rooms.
pub fn Room.has_view_of(self, other: Room) -> Bool {
  self == other or self == :parlor or other == :parlor
}

// Where people stand during one part of the evening. Every other guest is in the parlor.
pub data Course { title: Text, kitchen: List<Person> = [], porch: List<Person> = [] }

pub fn Course.room_of(self, person: Person) -> Room {
  claim (result == :kitchen) == @kitchen.has(person)
  claim (result == :parlor) == not (@kitchen.has(person) or @porch.has(person))

  if @kitchen.has(person) { :kitchen } else if @porch.has(person) { :porch } else { :parlor }
}

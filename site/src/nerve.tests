import ./knowledge { Exchange, Knowledge }

fn is_ready(person: Person, company: [Person], exchanges: [Exchange]) -> Bool {
  var known = Knowledge()
  for exchange in exchanges { known.share(Exchange { ..exchange, named: [] }) }
  Outlook { person, mind: known.mind_of(person), company }.is_ready()
}

fn talk(a: Person, b: Person) -> Exchange { Exchange { circle: [a, b] } }

fn overhears(witness: Person, circle: [Person]) -> Exchange {
  Exchange { circle, witnesses: [witness] }
}

test "Walter needs to know that his ally knows that he knows" {
  expect is_ready(:walter, [:june], [talk(:walter, :june)])
  expect not is_ready(:walter, [:june], [overhears(:walter, [:june]), overhears(:june, [:walter])])
}

test "Walter's ally has to be in the room, and he needs two for a crowd" {
  expect not is_ready(:walter, [:gran], [talk(:walter, :june)])
  expect is_ready(:walter, [:june, :gran, :pip], [talk(:walter, :june)])
  four: List<Person> = [:june, :gran, :pip, :felix]
  expect not is_ready(:walter, four, [talk(:walter, :june)])
  expect is_ready(:walter, four, [talk(:walter, :june), talk(:walter, :pip)])
}

test "June goes by what she knows, and not by what's so" {
  heard = [overhears(:june, [:walter]), talk(:walter, :gran)]
  expect is_ready(:june, [:walter], heard)
  expect not is_ready(:june, [:walter, :gran], heard)
}

test "nobody speaks to an empty room" (person: Person) {
  expect not is_ready(person, [], [Exchange { circle: Person.all }])
}

test "Gran has to know that each listener knows that Walter knows" {
  expect not is_ready(:gran, [:walter, :june], [talk(:gran, :walter), talk(:gran, :june)])
  expect is_ready(:gran, [:walter, :june], [overhears(:gran, [:walter, :june])])
}

test "only Gran will do as Felix's ally" {
  expect not is_ready(:felix, [:gran, :june], [talk(:felix, :june), overhears(:felix, [:gran])])
  expect not is_ready(:felix, [:june], [talk(:felix, :gran)])
  expect is_ready(:felix, [:gran, :june], [talk(:felix, :gran)])
}

test "Vivian erupts on finding that two people know, unless someone has confided in her" {
  expect not is_ready(:vivian, [:pip], [overhears(:vivian, [:walter])])
  expect is_ready(:vivian, [:pip], [overhears(:vivian, [:walter, :june])])
  expect not is_ready(:vivian, [:pip], [talk(:gran, :vivian), overhears(:vivian, [:walter, :june])])
}

test "Pip blurts it out on finding that three people know" {
  expect not is_ready(:pip, [:gran], [overhears(:pip, [:walter, :june])])
  expect is_ready(:pip, [:gran], [overhears(:pip, [:walter, :june]), talk(:felix, :pip)])
}

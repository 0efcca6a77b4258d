// Walter, June, Gran and Felix are in the parlor, Vivian is in the kitchen and Pip is on the porch.
fn party_where(knowing: [Person]) -> Party {
  var known = Knowledge()
  for person in knowing { known.share(Exchange { circle: [person] }) }
  Party {
    guests: Person.all,
    course: Course { title: "Tea", kitchen: [:vivian], porch: [:pip] },
    known,
  }
}

test "a whisper is noticed only by those in the room who already know" {
  var party = party_where([:walter, :gran, :vivian])
  expect party.whisper(:walter, :june) == Exchange { circle: [:walter, :june], witnesses: [:gran] }
  expect party.in_the_dark() == [:felix, :pip]
  expect party.known.knows_that(:gran, :june, :walter)
  expect not party.known.knows_about(:walter, :gran)
}

test "only Felix passes on names, and only those that he knows of" {
  var party = party_where([:walter, :vivian])
  _ = party.whisper(:walter, :felix)
  expect party.whisper(:felix, :gran).named == [:walter]
  expect party.known.knows_that(:gran, :felix, :walter)
  expect party.whisper(:walter, :june).named == []
}

test "a glance is lost on someone who doesn't know" {
  var party = party_where([:walter])
  _ = party.glance(:walter, :june)
  expect party == party_where([:walter])
}

test "a glance that's returned makes allies" {
  var party = party_where([:walter, :june])
  _ = party.glance(:walter, :june)
  expect party.known.knows_about(:june, :walter) and not party.known.knows_about(:walter, :june)
  expect not party.is_ready(:walter)
  _ = party.glance(:june, :walter)
  expect party.is_ready(:walter)
}

test "after a remark the whole room knows, and still nobody will speak" {
  var party = party_where([:walter])
  expect party.remark(:walter).witnesses == [:june, :gran, :felix]
  expect party.in_the_dark() == [:vivian, :pip]
  expect not Person.all.any(person => party.is_ready(person))
}

test "an announcement doesn't reach the next room" {
  var party = party_where([:walter, :vivian])
  party.announce(:parlor)
  expect party.known.knows_that(:june, :gran, :felix)
  expect party.in_the_dark() == [:pip]
  expect not party.known.knows_about(:vivian, :walter)
}

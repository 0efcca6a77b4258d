type FalseGossip {}

fn after(exchanges: [Exchange]) -> Knowledge {
  var knowledge = Knowledge()
  for exchange in exchanges {
    // `share` requires this, and `stet test --coverage` calls this helper with any exchanges at
    // all.
    if not exchange.named.all(person => knowledge.knows(person)) { fail FalseGossip {} }
    knowledge.share(exchange)
  }

  knowledge
}

// Lists every thought by its initials, so that "JW" says that June knows that Walter knows.
fn thoughts(knowledge: Knowledge) -> Text {
  var chains = List<List<Person>>()
  for a in Person.all {
    if knowledge.knows(a) { chains.push([a]) }
    for b in Person.all.filter(b => b != a) {
      if knowledge.knows_about(a, b) { chains.push([a, b]) }
      for c in Person.all {
        if c != b and knowledge.knows_that(a, b, c) { chains.push([a, b, c]) }
      }
    }
  }

  chains.map(chain => chain.map(person => "{person.title.first_bytes(1)}").join("")).join(" ")
}

test "at first nobody knows anything" { expect thoughts(Knowledge()) == "" }

test "a circle shares the secret three levels deep" {
  expect thoughts(after([Exchange { circle: [:walter, :june] }])) == "W WJ WJW J JW JWJ"
}

test "witnesses learn about the circle, and nobody learns about them" {
  overheard = Exchange { circle: [:walter, :june], witnesses: [:gran, :pip] }
  expect thoughts(after([overheard])) == "W WJ WJW J JW JWJ G GW GWJ GJ GJW P PW PWJ PJ PJW"
}

test "names reach the circle, but not the witnesses or the people who are named" {
  gossip = Exchange { circle: [:felix, :june], witnesses: [:pip], named: [:gran] }
  expect thoughts(after([Exchange { circle: [:gran] }, gossip]))
    == "J JG JF JFJ JFG G F FJ FJG FJF FG P PJ PJF PF PFJ"
}

test "three pairs don't add up to one announcement" {
  pairs = after([
    Exchange { circle: [:walter, :june] },
    Exchange { circle: [:june, :gran] },
    Exchange { circle: [:gran, :walter] },
  ])
  expect not pairs.knows_that(:walter, :june, :gran)
  expect after([Exchange { circle: [:walter, :june, :gran] }]).knows_that(:walter, :june, :gran)
}

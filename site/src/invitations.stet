// The numbered gatherings, such as Dinner 17.
import unicode
import ./dealing
import ./gatherings { Gathering }

pub const last_number = 999

// `size` is the number of guests, and of courses.
pub table Kind | title: Str | plural: Str | size: Int {
  supper       | "Supper"   | "Suppers"   | 4
  dinner       | "Dinner"   | "Dinners"   | 5
  banquet      | "Banquet"  | "Banquets"  | 6
}

pub type Number = Int where 1 <= it <= last_number
pub data Invitation { kind: Kind, number: Number }

// Each invitation has its own run of seeds, most of which deal an unfair puzzle. deals.txt says
// which of them it uses, for the Suppers in order, and then the Dinners and the Banquets. They were
// found once, by trying each in turn, and the tests check them all. Saves and other players go by
// the titles, so never choose them again.
const seeds_in_a_run = 100_000
const deals_text: Str = embed "deals.txt"

const deals: List<Int> =
  deals_text.words().list().map(word => word.to_int() else panic("a deal is a number"))

// Reads what a player has typed. Leading zeros, and spaces around it, are fine.
pub fn read_number(typed: Str) -> Number? { Number.of(try unicode.trim(typed).parse_digits(10)) }

pub fn Kind.invitations(self) -> List<Invitation> {
  claim result.size == 999
  claim every at in 0..999 { result[at].kind == self and result[at].number == at + 1 }

  List.filled_by(last_number, at => Invitation { kind: self, number: at + 1 })
}

pub fn Invitation.title(self) -> Text { "{@kind.title} {@number}" }

pub fn Invitation.next(self) -> Invitation? {
  claim (result is none) == (@number == 999)
  claim if result is some(next) { next.kind == @kind and next.number == @number + 1 }

  Invitation { kind: @kind, number: try Number.of(@number + 1) }
}

// A title has one spelling, so "Supper 017" isn't one.
pub fn Invitation.from_title(title: Str) -> Invitation? {
  claim if result is some(found) { found.title() == title }

  (word, digits) = title.cut(' ')
  kind = try Kind.all.first_where(it => it.title == word)
  named = Invitation { kind, number: try Number.of(try (try digits).to_int()) }
  if named.title() == title { named } else { none }
}

pub fn Invitation.gathering(self) -> Gathering {
  run = @kind.size * (last_number + 1) + @number
  seed = run * seeds_in_a_run + deals[Int(@kind) * last_number + @number - 1]
  dealing.deal(@title(), @kind.size, u32(seed))
}

// Which gathering a title means, and which one to play next.
import ./endings { most_peanuts }
import ./gatherings { Gathering }
import ./invitations { Invitation, Kind, Number }
import ./progress { Progress }
import ./shelf { Shelf }

pub fn find(title: Str) -> Gathering? {
  if Invitation.from_title(title) is some(invitation) { return invitation.gathering() }
  gatherings.the_seven.first_where(it => it.title == title)
}

// How many of a kind have three peanuts.
pub fn count_won(endings_reached: Progress, kind: Kind) -> Int {
  claim result == kind.invitations().count(it => is_won(endings_reached, it))

  tally = endings_reached.tally()
  kind.invitations().count(it => tally.is_won(it.title()))
}

// The lowest number that's short of three peanuts, or 1 if none is.
pub fn offer(endings_reached: Progress, kind: Kind) -> Invitation {
  claim result.kind == kind
  claim every number: Number {
    if number < result.number { is_won(endings_reached, Invitation { kind, number }) }
  }

  // One that's won is offered only if they all are.
  claim if is_won(endings_reached, result) {
    result.number == 1
      and (every number: Number { is_won(endings_reached, Invitation { kind, number }) })
  }

  tally = endings_reached.tally()
  listed = kind.invitations()
  prove every number: Number { listed[number - 1] == Invitation { kind, number } }
  listed.first_where(it => not tally.is_won(it.title())) else Invitation { kind, number: 1 }
}

spec fn is_won(endings_reached: Progress, invitation: Invitation) -> Bool {
  endings_reached.peanuts(invitation.title()) == most_peanuts
}

// These are in order of kind, and then of number.
pub fn half_played(kept_games: Shelf) -> List<Invitation> {
  // Most invitations have no kept game, and there's no need to deal those.
  begun = Set.of(kept_games.games.map(it => it.gathering))
  Kind.all
    .flat_map(kind => kind.invitations())
    .filter(it => begun.has(it.title()) and kept_games.is_half_played(it.gathering()))
}

// Where Next leads.
pub fn after(title: Str, endings_reached: Progress) -> Gathering? {
  if Invitation.from_title(title) is some(invitation) { return invitation.next()?.gathering() }
  at = try gatherings.the_seven.find_where(it => it.title == title)
  gatherings.the_seven.get(at + 1) else offer(endings_reached, :supper).gathering()
}

// Someone who comes back goes on with the game that they had on screen. If that wasn't half played,
// they begin at the first of the seven that they haven't yet got right, or else at a Supper.
pub fn opening(left_at: Str, kept_games: Shelf, endings_reached: Progress) -> Gathering {
  if find(left_at) is some(left) and kept_games.is_half_played(left) { return left }
  tally = endings_reached.tally()
  gatherings.the_seven.first_where(it => not tally.is_won(it.title))
    else offer(endings_reached, :supper).gathering()
}

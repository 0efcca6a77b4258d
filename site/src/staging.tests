import ./gatherings
import ./samples { first_invitations }

test "nobody ever stands on anyone else, or outside their room" {
  for gathering in gatherings.the_seven + first_invitations(100) {
    for course in gathering.courses {
      party = Party { ..Evening(gathering).party, course }
      for guest in party.guests {
        wall = if course.room_of(guest) == :parlor { 330 } else { 155 }
        for other in party.company_of(guest) {
          for move in [Move.wait, :whisper(guest, other)] {
            expect offset(party, guest, move).abs() + 50 <= wall
            expect (offset(party, guest, move) - offset(party, other, move)).abs() >= 100
          }
        }
      }
    }
  }
}

// Every move that can be written, allowed or not, for tests that mustn't rely on the hints' list.
import ./family { Person }
import ./moves { Move }

pub const every_move: List<Move> = list_moves()

fn list_moves() -> List<Move> {
  var listed: List<Move> = [:wait]
  for actor in Person.all {
    listed.extend([:remark(actor), :toast(actor)])
    for other in Person.all {
      listed.extend([:whisper(actor, other), :glance(actor, other)])
    }
  }

  listed
}

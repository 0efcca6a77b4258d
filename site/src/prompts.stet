// The words that guide the player through a move.
import ./advice { Hint }
import ./family { Person }
import ./moves { Card, Move, Refusal }

pub table summary(card: Card) -> Str {
  :whisper => "Tell one person"
  :glance  => "“I know. Do you?”"
  :remark  => "Be overheard"
  :toast   => "Say it out loud"
  :wait    => "Let people move"
}

pub table rule(card: Card) -> Str {
  :whisper => """
    Two people in one room become allies. Anyone else there who already knows will notice, unseen.
    """
  :glance  => """
    It reaches the next room, and only someone who knows will understand it. If the sender knows
    that they know, the two become allies.
    """
  :remark  => """
    Everyone in the room overhears it, but nobody can tell who else did, not even the speaker.
    """
  :toast   => """
    Someone who’s ready will tell the whole room, which ends the evening. Anyone else loses their
    nerve.
    """
  :wait    => "The evening moves on by one course, as it does after any move."
}

pub fn question(card: Card, chosen: [Person]) -> Text {
  match (card, chosen) {
    (:whisper, [actor]) => "{actor.title} whispers to whom?"
    (:glance, [actor]) => "{actor.title} glances at whom?"
    (:whisper, _) => "Who whispers?"
    (:glance, _) => "Who glances?"
    (:remark, _) => "Who lets it slip?"
    else => "Who raises a glass?"
  }
}

pub fn excuse(refusal: Refusal) -> Text {
  match refusal {
    :too_late => "The evening is over."
    :none_left => "You have none of those left."
    :not_invited(person) => "{person.title} isn’t here tonight."
    :in_the_dark(person) => "{person.title} doesn’t know the secret yet."
    :alone(person) => "{person.title} has nobody near enough."
    :out_of_reach(person) => "{person.title} is too far away."
  }
}

pub fn murmur(hint: Hint) -> Text {
  match hint {
    :play(move) => suggestion(move)
    :undo(count) => {
      how_many = if count == 1 { "a move" } else { "{count} moves" }
      "There’s no way to three peanuts from here. Undo {how_many}, and ask me again."
    }
  }
}

pub fn suggestion(move: Move) -> Text {
  match move {
    :whisper(actor, other) => "Have {actor.title} whisper to {other.title}."
    :glance(actor, other) => "Have {actor.title} glance at {other.title}."
    :remark(actor) => "Have {actor.title} make a remark."
    :toast(actor) => "Have {actor.title} give the toast."
    :wait => "Wait for the next course."
  }
}

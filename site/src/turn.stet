// What the player has asked for since the game last changed, and so what the prompt is about.
// Picking up a card ends the pause, and so does getting an answer.
import ./advice { Hint }
import ./family { Person }
import ./moves { Card, Move, Refusal }
import ./pause

// A card that's waiting for its people. `refusal` says why the last one picked wouldn't do.
pub data Draft { card: Card, people: List<Person> = [], refusal: Refusal? = none }

// Redo is refused when an earlier move has been changed, and the remembered one no longer follows.
pub type Answer = hint(Hint) | refused_redo(Move, Refusal)

// If nothing has been asked for, the prompt tells the story.
pub type Topic = draft(Draft) | answer(Answer) | story

pub var draft: Draft? = none
var answer: Answer? = none

// This changes even when an answer is the same as the one before.
pub var answers_given = 0

// A card only covers an answer, which is there again once the card is put back.
pub live topic: Topic = match (@draft, @answer) {
  (some(held), _) => :draft(held)
  (none, some(given)) => :answer(given)
  (none, none) => :story
}

pub fn hold(held: Draft) {
  pause.end()
  @draft = held
}

pub fn put_card_back() { @draft = none }

pub fn give_answer(given: Answer) {
  clear()
  @answer = given
  @answers_given += 1
}

pub fn clear() {
  pause.end()
  put_card_back()
  @answer = none
}

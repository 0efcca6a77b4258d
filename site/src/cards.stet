// The player's hand, and the line above it that says what to do.
import icons { Icon }
import ./game
import ./moves { Card }
import ./prompts
import ./story

pub view Prompt() {
  <p id="prompt" class="prompt" role="status">
    if game.draft is some(draft) {
      if draft.refusal is some(refusal) {
        <strong class="refusal">"{prompts.excuse(refusal)} "</strong>
      }
      <strong>"{prompts.question(draft.card, draft.people)} "</strong>
      {prompts.rule(draft.card)}
    } else if game.hint is some(hint) {
      "The elephant murmurs: " <strong>"“{prompts.murmur(hint)}”"</strong>
    } else if game.refused_redo is some(refused) {
      "Can’t redo “{prompts.suggestion(refused.move)}” "
      <strong class="refusal">{prompts.excuse(refused.refusal)}</strong>
    } else if story.so_far(game.on_stage).last() is some(latest) {
      {latest}
      if game.has_one_move_left { <strong>" This is your last move."</strong> }
    } else {
      <strong>"Choose a move, then the people in the house who make it. "</strong>
      "Each move takes one course."
    }
  </p>
}

pub view Hand() {
  <div class="hand" role="group" aria-label="Your moves">
    for card in Card.all {
      if not card.is_limited() or game.gathering.hand.has(card) { <CardButton card={card}/> }
    }
  </div>
}

view CardButton(card: Card) {
  <button
    class="plain move is-{card.name}"
    aria-pressed={game.draft?.card == card}
    disabled={game.on_stage.refusal(card, []) is not none}
    on.click={game.choose_card(card)}
  >
    <b><CardIcon card={card}/>{card.title}</b>
    <small>{prompts.summary(card)}</small>
    if card.is_limited() {
      <span class="left">"{game.on_stage.hand.count(held => held == card)} left"</span>
    }
  </button>
}

pub view CardIcon(card: Card) {
  match card {
    :whisper => <Icon name={icons.message_circle_more}/>
    :glance => <Icon name={icons.eye}/>
    :remark => <Icon name={icons.ear}/>
    :toast => <Icon name={icons.wine}/>
    :wait => <Icon name={icons.hourglass}/>
  }
}

// The player's hand, and the line above it that says what to do.
import icons { Icon }
import ./game
import ./moves { Card }
import ./picking
import ./prompts
import ./story
import ./turn

pub view Prompt() {
  <p id="prompt" class="prompt" role="status">
    match turn.topic {
      :draft(draft) => {
        if draft.refusal is some(refusal) {
          <strong class="refusal">"{prompts.excuse(refusal)} "</strong>
        }
        <strong>"{prompts.question(draft.card, draft.people)} "</strong>
        {prompts.rule(draft.card)}
      }
      :answer(:hint(hint)) => {
        "The elephant murmurs: " <strong>"“{prompts.murmur(hint)}”"</strong>
      }
      :answer(:refused_redo(move, refusal)) => {
        "Can’t redo “{prompts.suggestion(move)}” "
        <strong class="refusal">{prompts.excuse(refusal)}</strong>
      }
      :story => <LatestNews/>
    }
  </p>
}

view LatestNews() {
  if story.so_far(game.on_stage).last() is some(latest) {
    {latest}
    if game.has_one_move_left { <strong>" This is your last move."</strong> }
  } else {
    <strong>"Choose a move, then the people in the house who make it. "</strong>
    "Each move takes one course."
  }
}

pub view Hand() {
  <div class="hand" role="group" aria-label="Your moves">
    for card in Card.all {
      if not card.is_limited() or game.gathering.hand.has(card) { <CardButton card={card}/> }
    }
  </div>
}

view CardButton(card: Card) {
  <button
    class="plain move is-{card.name}"
    aria-pressed={turn.draft?.card == card}
    disabled={game.on_stage.refusal(card, []) is not none}
    on.click={picking.choose_card(card)}
  >
    <b><CardIcon card={card}/>{card.title}</b>
    <small>{prompts.summary(card)}</small>
    if card.is_limited() {
      <span class="left">"{game.on_stage.hand.count(held => held == card)} left"</span>
    }
  </button>
}

pub view CardIcon(card: Card) {
  match card {
    :whisper => <Icon name={icons.message_circle_more}/>
    :glance => <Icon name={icons.eye}/>
    :remark => <Icon name={icons.ear}/>
    :toast => <Icon name={icons.wine}/>
    :wait => <Icon name={icons.hourglass}/>
  }
}

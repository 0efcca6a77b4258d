// How to play.
import widgets/shortcuts
import ./cards { CardIcon }
import ./commands
import ./leaflet { Leaflet }
import ./moves { Card }
import ./prompts

pub view Help(on.close) {
  <Leaflet title="How to play" on.close={on.close()}>
    <p>
      "The family business is being sold. The elephant gains a ton for everyone who knows and keeps "
      "quiet. To be rid of it, get somebody to give a toast when " <b>"everyone is in the room"</b>
      ", " <b>"everyone knows already"</b> " and " <b>"nobody proud was the last to hear"</b> "."
    </p>
    <p>
      "Knowing isn’t enough to make a Pemberton speak. Each of them goes by what they know about "
      "the others, so pick a face and read the bubbles from the outside in. June is Walter’s "
      <b>"ally"</b> " when " <i>"Walter knows that June knows that Walter knows"</i>
      ". Anyone who’s holding up a glass is ready to be asked."
    </p>
    <dl class="moves">
      for card in Card.all {
        <dt><CardIcon card={card}/>{card.title}</dt>
        <dd>{prompts.rule(card)}</dd>
      }
    </dl>
    <p>
      "People change rooms between courses, and the timetable shows where they’ll be. "
      "Keep an eye on Pip and Vivian, who don’t wait to be asked."
    </p>
    <shortcuts.Sheet class="keys" commands={commands.all}/>
  </Leaflet>
}

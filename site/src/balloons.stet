// What's said and noticed in the house, during the pause after a move or at an announcement.
import icons { Icon }
import ./evening { Beat }
import ./family { Person }
import ./game
import ./pause
import ./story

// Screen readers get all of this from the story instead.
pub view Balloon(person: Person) {
  if pause.current?.beat is some(beat) {
    if beat.move.people().first() == person {
      <p class="speech" aria-hidden="true">{story.line(beat)}</p>
    } else {
      <Reaction person={person} beat={beat}/>
    }
  } else if game.on_stage.announcement?.speaker == person {
    <p class="speech aloud" aria-hidden="true">{story.announced(person)}</p>
  }
}

view Reaction(person: Person, beat: Beat) {
  if beat.newcomers.has(person) {
    <span class="reaction startled" aria-hidden="true">"!"</span>
  } else if beat.exchange.involves(person) {
    <span class="reaction">
      if beat.move is :remark(_) { <Icon name={icons.ear}/> } else { <Icon name={icons.eye}/> }
    </span>
  } else if beat.move.people().has(person) {
    <span class="reaction" aria-hidden="true">"?"</span>
  }
}

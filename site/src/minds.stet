// The panel that looks inside one relative's head.
import widgets/tabs
import ./faces { Cameo }
import ./family { Person }
import ./game
import ./temperaments
import ./thoughts { Thoughts }

pub view Minds() {
  live guests = game.on_stage.party.guests
  live tab_center = ((@guests.find(game.thinker) else 0) * 100 + 50) / @guests.size

  <section class="sheet minds" aria-label="Who knows what" style.--thinker-at="{@tab_center}%">
    <tabs.Tabs
      id="minds"
      aria-label="Whose thoughts"
      items={@guests}
      selected={game.thinker}
      on.select={game.look_inside(value)}
    >
      view label(person) { <Cameo person={person}/>{person.title} }
    </tabs.Tabs>
    <tabs.Panel id="minds">
      <Thoughts key={game.thinker} thinker={game.thinker}/>
      <Temperament person={game.thinker}/>
    </tabs.Panel>
  </section>
}

view Temperament(person: Person) {
  <h2>{temperaments.role(person)}</h2>
  <p>{temperaments.habit(person)}</p>
  if not game.on_stage.is_over { <Nerve person={person}/> }
  if game.on_stage.slighted().has(person) {
    <p class="quirk hurt"><b>"Slighted. "</b>"She was the last to hear."</p>
  } else if person.is_proud and game.on_stage.party.known.knows(person) {
    <p class="quirk"><b>"Proud. "</b>"But she wasn’t the last to hear."</p>
  } else if person.is_proud {
    <p class="quirk"><b>"Proud. "</b>"She’ll resent it unless someone hears after her."</p>
  }
  if person.is_gossip {
    <p class="quirk">
      <b>"A gossip. "</b>"When he whispers, he names everyone who he knows is in on it."
    </p>
  }
}

view Nerve(person: Person) {
  live outlook = game.on_stage.party.outlook_of(person)

  <p class="nerve" class.ready={@outlook.is_ready()}>
    <b>{temperaments.state_of_mind(@outlook)}</b>
    if not @outlook.is_appeased() {
      for supporter in @outlook.support() { <Cameo person={supporter}/> }
      for seat in @outlook.support().size..@outlook.support_needed() key seat {
        <span class="vacancy"></span>
      }
    }
  </p>
}

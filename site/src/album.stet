// The family album, which has the gatherings to choose from and the endings found so far.
import ./endings { Ending }
import ./epilogues
import ./faces { Cameo }
import ./finale { Peanuts }
import ./game
import ./gatherings
import ./leaflet { Leaflet }

pub view Album(on.close) {
  live found = Ending.all.count(ending => game.achieved.has_seen(ending))

  fn open(index: Int) {
    is_under_way = index == game.gathering_index and not game.on_stage.is_over
    if not is_under_way { game.open(index) }
    on.close()
  }

  <Leaflet title="Gatherings" on.close={on.close()}>
    <div class="invitations">
      for index, gathering in gatherings.all key index {
        <button
          class="plain invitation"
          aria-current={index == game.gathering_index}
          on.click={open(index)}
        >
          <b>"{index + 1}. {gathering.title}"</b>
          <span>
            for guest in gathering.guests { <Cameo person={guest}/> }
          </span>
          <Peanuts count={game.achieved.peanuts(gathering.title)}/>
        </button>
      }
    </div>
    <h3>"Endings found: {@found} of {Ending.all.size}"</h3>
    <dl>
      for ending in Ending.all {
        is_seen = game.achieved.has_seen(ending)
        <div class.unseen={not is_seen}>
          <dt>
            if is_seen { {ending.title} } else { "Not found yet" }<Peanuts count={ending.peanuts}/>
          </dt>
          <dd>{epilogues.cause(ending)}</dd>
        </div>
      }
    </dl>
  </Leaflet>
}

// The family album, which has the gatherings to choose from and the endings found so far.
import ./calendar
import ./endings { Ending }
import ./epilogues
import ./faces { Cameo }
import ./finale { Peanuts }
import ./game
import ./gatherings { Gathering }
import ./invitations { Invitation, Kind, last_number }
import ./leaflet { Leaflet }
import ./lookup { Lookup }
import ./saves

pub view Album(on.close) {
  live found = Ending.all.count(ending => saves.endings_reached.has_seen(ending))

  fn open(chosen: Gathering) {
    is_under_way = chosen.title == game.gathering.title and not game.on_stage.is_over
    if not is_under_way { game.open(chosen) }
    on.close()
  }

  <Leaflet title="Gatherings" on.close={on.close()}>
    <div class="the-seven">
      for index, gathering in gatherings.the_seven key index {
        <Tile
          label="{index + 1}. {gathering.title}"
          gathering={gathering}
          on.pick={open(gathering)}
        />
      }
    </div>
    <h3>"Invitations"</h3>
    <div class="offers">
      for kind in Kind.all {
        offered = calendar.offer(saves.endings_reached, kind).gathering()
        <div class="offer">
          <Tile label={offered.title} gathering={offered} on.pick={open(offered)}/>
          <p>
            "{kind.plural} won: {calendar.count_won(saves.endings_reached, kind)} of {last_number}"
          </p>
        </div>
      }
    </div>
    <Lookup on.find={open(value.gathering())}/>
    <HalfPlayed on.pick={open(value.gathering())}/>
    <h3>"Endings found: {@found} of {Ending.all.size}"</h3>
    <dl>
      for ending in Ending.all {
        is_seen = saves.endings_reached.has_seen(ending)
        <div class.unseen={not is_seen}>
          <dt>
            if is_seen { {ending.title} } else { "Not found yet" }<Peanuts count={ending.peanuts}/>
          </dt>
          <dd>{epilogues.cause(ending)}</dd>
        </div>
      }
    </dl>
  </Leaflet>
}

view Tile(label: Str, gathering: Gathering, on.pick) {
  <button
    class="plain tile"
    aria-current={gathering.title == game.gathering.title}
    on.click={on.pick()}
  >
    <b>{label}</b>
    <span>
      for guest in gathering.guests { <Cameo person={guest}/> }
    </span>
    <Peanuts count={saves.endings_reached.peanuts(gathering.title)}/>
  </button>
}

view HalfPlayed(on.pick: Invitation) {
  live begun = calendar.half_played(saves.kept_games)
  live tally = saves.endings_reached.tally()

  if not @begun.is_empty() {
    <h3>"Half played"</h3>
    <ul class="half-played" aria-label="Half played">
      for invitation in @begun key invitation.title() row_height 42 {
        title = invitation.title()
        <li>
          <button aria-current={title == game.gathering.title} on.click={on.pick(invitation)}>
            {title}<Peanuts count={@tally.peanuts(title)}/>
          </button>
        </li>
      }
    </ul>
  }
}

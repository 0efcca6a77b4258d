// The card that takes the place of the player's hand when the evening is over.
import ./calendar
import ./endings { Ending, most_peanuts }
import ./epilogues
import ./game
import ./gatherings
import ./saves

pub view Finale(ending: Ending) {
  <div class="finale" tabindex="-1" autofocus>
    <h2>{ending.title}<Peanuts count={ending.peanuts}/></h2>
    <p class="epilogue">{epilogues.epilogue(game.on_stage)}</p>
    <div class="row">
      <button class.primary={ending != :together} on.click={game.start_again()}>
        "Play it again"
      </button>
      if calendar.after(game.gathering.title, saves.endings_reached) is some(next) {
        <button class.primary={ending == :together} on.click={game.open(next)}>
          "Next: {next.title}"
        </button>
      }
      if ending != :together {
        <small><b>"For three peanuts: "</b>{epilogues.cause(:together)}</small>
      } else if game.gathering == gatherings.the_seven.last() {
        <small>
          "That was the last of the seven. Look under Gatherings for any endings that you missed."
        </small>
      }
    </div>
  </div>
}

pub view Peanuts(count: Int) {
  <svg
    class="peanuts"
    viewBox="0 0 66 26"
    role="img"
    aria-label="{count} of {most_peanuts} peanuts"
  >
    for place in 0..most_peanuts {
      <g class.earned={place < count} transform="translate({11 + place * 22} 13) rotate(28)">
        <path d="M-4-1a6 6 0 1 1 8 0a6.6 6.6 0 1 1-8 0z"/>
        <path d="M-1.5-7v1M1.5-5v1M-2 3v1M2 4v1M-.5 7v1"/>
      </g>
    }
  </svg>
}

import icons { Icon }
import widgets/tooltips
import ./album { Album }
import ./cards { Hand, Prompt }
import ./diary { Diary }
import ./finale { Finale }
import ./game
import ./house { House }
import ./minds { Minds }
import ./timetable { Timetable }

var shows_album = false

view Page() {
  <div class="light page">
    <header>
      <h1>"Nobody Mention the " <em>"Elephant"</em></h1>
      <Toolbar/>
    </header>
    <main>
      <div class="play">
        <p class="intro"><strong>"{game.gathering.title}. "</strong>{game.gathering.intro}</p>
        <House/>
        <section class="sheet controls" aria-label="Your move">
          if game.evening.ending() is some(ending) {
            <Finale ending={ending}/>
          } else {
            <Prompt/>
            <Hand/>
          }
        </section>
        <Timetable/>
      </div>
      <aside><Minds/><Diary/></aside>
    </main>
    if @shows_album { <Album on.close={@shows_album = false}/> }
    <tooltips.Tooltips/>
  </div>
}

view Toolbar() {
  <nav aria-label="Game">
    <button class="tool" disabled={not game.can_undo} on.click={game.take_back()}>
      <Icon name={icons.undo_2}/>"Undo"
    </button>
    <button class="tool" disabled={not game.can_undo} on.click={game.start(game.gathering_index)}>
      <Icon name={icons.rotate_ccw}/>"Restart"
    </button>
    <button class="tool" on.click={@shows_album = true}>
      <Icon name={icons.book_open}/>"Gatherings"
    </button>
  </nav>
}

import icons { Icon }
import widgets/shortcuts
import widgets/tooltips
import ./album { Album }
import ./cards { Hand, Prompt }
import ./commands
import ./diary { Diary }
import ./finale { Finale, Peanuts }
import ./game
import ./help { Help }
import ./house { House }
import ./invitations { Invitation }
import ./minds { Minds }
import ./saves
import ./scrolling { Scrolling }
import ./timetable { Timetable }

var shows_album = false
var shows_help = false
var listener = shortcuts.Listener()

// A key that's held acts once. Otherwise W would pick a card up and put it back by turns.
fn hear_key(event: KeyEvent) {
  request = @listener.press(event, commands.all) else return
  if not event.repeat { commands.run(request) }
}

view Page() {
  <div class="light page" on.keydown={hear_key(event)}>
    <header>
      <h1>"Nobody Mention the " <em>"Elephant"</em></h1>
      <Toolbar/>
    </header>
    <main>
      <div class="play">
        <Intro/>
        <House/>
        <section class="sheet controls" aria-label="Your move">
          if game.on_stage.ending() is some(ending) {
            <Finale ending={ending}/>
          } else {
            <Prompt/>
            <Hand/>
          }
        </section>
        <div id="below-cards"></div>
        <Timetable/>
      </div>
      <aside><Minds/><Diary/></aside>
    </main>
    if @shows_album { <Album on.close={@shows_album = false}/> }
    if @shows_help { <Help on.close={@shows_help = false}/> }
    <tooltips.Tooltips/>
    <Scrolling/>
  </div>
}

view Intro() {
  live title = game.gathering.title

  <p class="intro">
    <strong>"{@title}. "</strong>
    if Invitation.from_title(@title) is not none {
      <span class="best"><Peanuts count={saves.endings_reached.peanuts(@title)}/></span>
    }
    {game.gathering.intro}
  </p>
}

view Toolbar() {
  <nav aria-label="Game">
    <button class="tool" disabled={game.on_stage.is_over} on.click={game.ask_for_hint()}>
      <Icon name={icons.lightbulb}/>"Hint"
    </button>
    <button class="tool" disabled={not game.can_undo} on.click={game.take_back()}>
      <Icon name={icons.undo_2}/>"Undo"
    </button>
    <button class="tool" disabled={not game.can_redo} on.click={game.redo()}>
      <Icon name={icons.redo_2}/>"Redo"
    </button>
    <button class="tool" disabled={not game.can_undo} on.click={game.start_again()}>
      <Icon name={icons.rotate_ccw}/>"Restart"
    </button>
    <button class="tool" on.click={@shows_album = true}>
      <Icon name={icons.book_open}/>"Gatherings"
    </button>
    <button class="tool" on.click={@shows_help = true}><Icon name={icons.info}/>"Rules"</button>
  </nav>
}

// When play scrolls the page. It follows what has changed, so a key does just what its button does.
import ./game
import ./turn

// This draws nothing. How far each task scrolls is set by the scroll margins in the styles.
pub view Scrolling() {
  // On a phone the cards lie over the foot of the house, until the page is scrolled past them.
  task uncover_guests {
    restart on turn.draft

    if turn.draft is not none { Window.scroll_into_view("below-cards") }
  }

  // A tool can be pressed, and so can its key, when the prompt has been scrolled out of view.
  task show_answer {
    restart on turn.answers_given

    if turn.answers_given > 0 { Window.scroll_into_view("prompt") }
  }

  // Next is below the house, and on a phone the album can be opened from anywhere on the page.
  task show_introduction {
    restart on game.gathering.title

    Window.scroll("html", 0, 0)
  }
}

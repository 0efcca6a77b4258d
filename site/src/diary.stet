// The list of what has happened so far.
import ./game
import ./story

pub view Diary() {
  <section class="diary" aria-label="The evening so far">
    <h2>"The evening so far"</h2>
    if game.on_stage.beats.is_empty() {
      <p>
        "Nobody has said a thing. Pick any face to see what they know, and what it would take for them to speak."
      </p>
    }
    <ol>
      for at, paragraph in story.so_far(game.on_stage) key at {
        <li><b>"{game.gathering.courses[at].title}. "</b>{paragraph}</li>
      }
    </ol>
  </section>
}

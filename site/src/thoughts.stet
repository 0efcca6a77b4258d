// The thought bubbles. A bubble inside a bubble is one more level of knowing.
import ./elephant { ElephantMark }
import ./faces { Cameo }
import ./family { Person }
import ./game

// The small bubble over someone's head, which has the first two levels.
pub view Glimpse(thinker: Person) {
  <div class="glimpse" aria-hidden="true">
    <span data-tip="{thinker.title} knows"><ElephantMark/></span>
    for other in game.on_stage.party.outlook_of(thinker).known_insiders() {
      <span data-tip="{thinker.title} knows that {other.title} knows"><Cameo person={other}/></span>
    }
  </div>
}

// All three levels, which read as sentences from the outside in.
pub view Thoughts(thinker: Person) {
  live insiders = game.on_stage.party.outlook_of(thinker).known_insiders()

  <div class="first">
    if game.on_stage.party.known.knows(thinker) {
      <p><ElephantMark/><b>"{thinker.title} knows"</b></p>
      if @insiders.is_empty() {
        <p class="musing">"…and can’t tell whether anyone else does."</p>
      }
      <ul>
        for other in @insiders { <ThoughtAbout thinker={thinker} other={other}/> }
      </ul>
    } else {
      <p><b>"{thinker.title} has no idea"</b></p>
      <p class="musing">{daydream(thinker)}</p>
    }
  </div>
}

view ThoughtAbout(thinker: Person, other: Person) {
  <li
    class="second of-{other.name}"
    class.fresh={not game.known_before.knows_about(thinker, other)}
  >
    <p><Cameo person={other}/>"that {other.title} knows"</p>
    <ul>
      for third in Person.all {
        if third == other or not game.on_stage.party.known.knows_that(thinker, other, third) {
          continue
        }
        <li class="third" class.fresh={not game.known_before.knows_that(thinker, other, third)}>
          <Cameo person={third}/>"that {third.title} knows"
        </li>
      }
    </ul>
  </li>
}

table daydream(person: Person) -> Str {
  :walter => "“No word from the buyers. Perhaps they’ve gone off the whole thing.”"
  :june   => "“Has the parlor always felt this small?”"
  :gran   => "“Next year, we branch out into chutney.”"
  :felix  => "“Nothing ever happens in this family.”"
  :vivian => "“They’ve all missed me dreadfully.”"
  :pip    => "“When I’m in charge, the pickles will be pink.”"
}

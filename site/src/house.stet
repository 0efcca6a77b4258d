// The house in cutaway, with the family in it.
import ./balloons { Balloon }
import ./elephant { DepartingElephant }
import ./family { Person, Room }
import ./figures { Figure }
import ./game
import ./goals { Goals }
import ./pause
import ./picking
import ./rooms
import ./staging
import ./thoughts { Glimpse }

pub view House() {
  <section class="stage" aria-label="The house">
    <div class="house">
      <div class="factory"><rooms.Factory is_sold={game.on_stage.announcement is not none}/></div>
      <div class="room in-kitchen"><rooms.Kitchen/><span>"Kitchen"</span></div>
      <div class="room in-porch"><rooms.Porch/><span>"Porch"</span></div>
      <div class="room in-parlor">
        tons = game.on_stage.elephant_tons()
        <rooms.Parlor tons={tons}/>
        <span>
          if tons == 0 { "Parlor" } else { "Parlor, with {tons}-ton elephant" }
        </span>
      </div>
      if game.on_stage.ending() == :together { <div class="departing"><DepartingElephant/></div> }
      if not game.on_stage.is_over { <Goals/> }
      for person in game.on_stage.party.guests { <Relative person={person}/> }
    </div>
  </section>
}

view Relative(person: Person) {
  live party = game.on_stage.party
  live room = @party.course.room_of(person)

  <div
    class="relative of-{person.name} in-{@room.name}"
    style.--offset={staging.offset(@party, person, pause.current?.beat.move else :wait)}
  >
    <button
      class="plain"
      class.eligible={picking.can_choose(person)}
      class.chosen={picking.is_chosen(person)}
      aria-label="{person.title}, {@room.place}"
      on.click={picking.choose_person(person)}
    >
      if @party.known.knows(person) { <Glimpse thinker={person}/> }
      <Figure
        person={person}
        mood={staging.mood(game.on_stage, person)}
        has_glass={staging.has_glass(game.on_stage, person)}
      />
      <span class="name">{person.title}</span>
    </button>
    <Balloon person={person}/>
  </div>
}

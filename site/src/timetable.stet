// Who will be in which room during each course, so that the player can plan ahead.
import ./faces { Cameo }
import ./family { Course, Room }
import ./game
import ./party { Party }
import ./wording { names }

pub view Timetable() {
  live now = game.on_stage.course_index

  <ol class="timetable" aria-label="Where everyone will be">
    for at, course in game.gathering.courses key at {
      <li class.past={at < @now} aria-current={if at == @now { "step" } else { none }}>
        <span class="course">
          if at == @now { "Now: {course.title}" } else { {course.title} }
        </span>
        <FloorPlan course={course}/>
      </li>
    }
  </ol>
}

view FloorPlan(course: Course) {
  <div class="plan">
    for room in Room.all {
      people = Party { ..game.on_stage.party, course }.people_in(room)
      label = "{room.title}: {names(people)}"
      <div
        class={room.name}
        class.crowded={people.size > 2}
        role="img"
        aria-label={label}
        data-tip={label}
      >
        for person in people { <Cameo person={person}/> }
      </div>
    }
  </div>
}

// The list of what a perfect toast needs, ticked off as things stand.
import icons { Icon }
import ./family { Room }
import ./game

pub view Goals() {
  live party = game.on_stage.party

  <ul class="goals" aria-label="For a perfect toast">
    <Goal words="Everyone knows" is_met={@party.in_the_dark().is_empty()}/>
    <Goal words="Nobody is slighted" is_met={game.on_stage.slighted().is_empty()}/>
    <Goal
      words="All are in one room"
      is_met={Room.all.any(room => @party.people_in(room) == @party.guests)}
    />
    <Goal
      words="Someone dares to toast"
      is_met={@party.guests.any(guest => @party.would_toast(guest))}
    />
  </ul>
}

view Goal(words: Str, is_met: Bool) {
  <li class.met={is_met}>
    if is_met { <Icon name={icons.circle_check}/> } else { <Icon name={icons.circle_dashed}/> }
    if not is_met { <span class="sr-only">"Not so: "</span> }
    {words}
  </li>
}

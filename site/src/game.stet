// The game that's being played, with its Undo and Redo.
import extra/undo
import ./advice
import ./calendar
import ./evening { Evening }
import ./family { Person }
import ./gatherings { Gathering }
import ./moves { Move }
import ./pause
import ./progress { Result }
import ./recall { Recall }
import ./saves
import ./turn

pub var gathering = gatherings.the_seven[0]

// This is a course ahead of the house during a pause, so views are only given `on_stage`.
var evening = Evening(@gathering)
pub var thinker = @evening.party.guests[0]

// What was known before the move that has just been made, so that new thoughts can stand out.
pub var known_before = @evening.party.known
var history = undo.History<Evening>.new()
var recall = Recall()

pub live on_stage = pause.current?.evening else @evening
pub live has_one_move_left = @evening.courses_to_come.is_empty() and not @evening.is_over
pub live can_undo = @history.can_undo()
pub live can_redo = @recall.next_move(@evening) is not none

task resume {
  open(calendar.opening(saves.last_opened(), saves.kept_games, saves.endings_reached))
}

// Brings back a gathering's half-played game, or else begins it.
pub fn open(chosen: Gathering) {
  if chosen.title != @gathering.title { @recall = Recall() }
  @gathering = chosen
  saves.set_last_opened(@gathering.title)
  set_out(saves.kept_games.positions(@gathering))
}

pub fn start_again() {
  set_out([Evening(@gathering)])
  keep_game()
}

// Play goes on from the last position, and Undo leads back through the others.
fn set_out(positions: [Evening]) {
  @evening = positions[positions.size - 1]
  @thinker = @gathering.insiders[0]
  @history.clear()
  for earlier in positions[..positions.size - 1] { @history.record(earlier) }
  @recall.note(@evening)
  tidy_up()
}

pub fn take_back() {
  if @history.undo(edit @evening) { keep_game() }
  tidy_up()
}

pub fn redo() {
  move = @recall.next_move(@evening) else return
  refusal = @evening.refusal(move.card(), move.people()) else return make_move(move)
  turn.give_answer(:refused_redo(move, refusal))
}

pub fn ask_for_hint() {
  if @evening.is_over { return turn.clear() }
  turn.give_answer(:hint(advice.hint(@gathering, @evening.beats.map(beat => beat.move))))
}

pub fn look_inside(person: Person) { @thinker = person }

// The move has to be one that's allowed.
pub fn make_move(move: Move) {
  tidy_up()
  just_after = @evening.just_after(move) catch _ { panic("the move was checked") }
  @history.record(@evening)
  @evening.play(move) catch _ { panic("the move was checked") }
  @recall.note(@evening)
  keep_game()
  if @evening.ending() is some(ending) {
    saves.record_ending(Result { gathering: @gathering.title, ending })
  }

  was_toasted = move is :toast(asked) and just_after.announcement?.speaker == asked
  if move != :wait and not was_toasted { pause.begin(just_after) }
}

fn keep_game() { saves.keep_game(@gathering.title, @evening) }

// Clears away what's left of the last move.
fn tidy_up() {
  turn.clear()
  @known_before = @evening.party.known
}

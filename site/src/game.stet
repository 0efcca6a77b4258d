// The game that's being played, and the move that the player is putting together.
import extra/undo
import ./advice { Hint }
import ./calendar
import ./evening { Evening }
import ./family { Person }
import ./gatherings { Gathering }
import ./moves { Card, Move, Refusal }
import ./pause
import ./progress { Result }
import ./recall { Recall }
import ./saves

// A card that's waiting for its people. `refusal` says why the last one picked wouldn't do.
pub data Draft { card: Card, people: List<Person> = [], refusal: Refusal? = none }

// A remembered move that Redo couldn't make, since an earlier move has been changed.
pub data RefusedRedo { move: Move, refusal: Refusal }

pub var gathering = gatherings.all[0]

// This is a course ahead of the house during a pause, so views are only given `on_stage`.
var evening = Evening(@gathering)
pub var draft: Draft? = none
pub var hint: Hint? = none
pub var refused_redo: RefusedRedo? = none
pub var thinker = @evening.party.guests[0]

// What was known before the move that has just been made, so that new thoughts can stand out.
pub var known_before = @evening.party.known
var history = undo.History<Evening>.new()
var recall = Recall()

pub live on_stage = pause.current?.evening else @evening
pub live has_one_move_left = @evening.courses_to_come.is_empty() and not @evening.is_over
pub live can_undo = @history.can_undo()
pub live can_redo = @recall.next_move(@evening) is not none

task resume {
  open(calendar.opening(saves.last_opened(), saves.kept_games, saves.endings_reached))
}

// Brings back a gathering's half-played game, or else begins it.
pub fn open(chosen: Gathering) {
  if chosen.title != @gathering.title { @recall = Recall() }
  @gathering = chosen
  saves.set_last_opened(@gathering.title)
  set_out(saves.kept_games.positions(@gathering))
}

pub fn start_again() {
  set_out([Evening(@gathering)])
  keep_game()
}

// Play goes on from the last position, and Undo leads back through the others.
fn set_out(positions: [Evening]) {
  @evening = positions[positions.size - 1]
  @thinker = @gathering.insiders[0]
  @history.clear()
  for earlier in positions[..positions.size - 1] { @history.record(earlier) }
  @recall.note(@evening)
  tidy_up()
}

pub fn take_back() {
  if @history.undo(edit @evening) { keep_game() }
  tidy_up()
}

pub fn redo() {
  move = @recall.next_move(@evening) else return
  refusal = @evening.refusal(move.card(), move.people()) else return play(move)
  put_card_back()
  @hint = none
  pause.end()
  @refused_redo = RefusedRedo { move, refusal }
}

pub fn ask_for_hint() {
  put_card_back()
  pause.end()
  if @evening.is_over { return }
  @hint = advice.hint(@gathering, @evening.beats.map(beat => beat.move))
}

// Choosing the card that's already chosen puts it back.
pub fn choose_card(card: Card) {
  if @draft?.card == card or @on_stage.refusal(card, []) is not none { return put_card_back() }
  pause.end()
  if @evening.is_over { return }  // Pip or Vivian has spoken as the next course began.
  @draft = Draft { card }
  if card.move_with([]) is some(move) { play(move) }
}

pub fn put_card_back() { @draft = none }

pub fn look_inside(person: Person) { @thinker = person }

// Choosing the same person twice lets them off.
pub fn choose_person(person: Person) {
  look_inside(person)
  Draft { card, people, .. } = @draft else return
  chosen = if people.has(person) { [] } else { people + [person] }
  if @evening.refusal(card, chosen) is some(refusal) {
    @draft = Draft { card, people, refusal }
  } else if card.move_with(chosen) is some(move) {
    play(move)
  } else {
    @draft = Draft { card, people: chosen }
  }
}

pub fn can_choose(person: Person) -> Bool {
  @draft is some(draft) and @evening.refusal(draft.card, draft.people + [person]) is none
}

pub fn is_chosen(person: Person) -> Bool { @draft is some(draft) and draft.people.has(person) }

fn play(move: Move) {
  tidy_up()
  just_after = @evening.just_after(move) catch _ { panic("the move was checked") }
  @history.record(@evening)
  @evening.play(move) catch _ { panic("the move was checked") }
  @recall.note(@evening)
  keep_game()
  if @evening.ending() is some(ending) {
    saves.record_ending(Result { gathering: @gathering.title, ending })
  }

  was_toasted = move is :toast(asked) and just_after.announcement?.speaker == asked
  if move != :wait and not was_toasted { pause.begin(just_after) }
}

fn keep_game() { saves.keep_game(@gathering.title, @evening) }

// Clears away what's left of the last move.
fn tidy_up() {
  @draft = none
  @hint = none
  @refused_redo = none
  pause.end()
  @known_before = @evening.party.known
}

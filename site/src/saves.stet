// All that the browser keeps. Players' saves are under these four keys, so never change them.
import storage
import ./evening { Evening }
import ./progress { Progress, Result }
import ./shelf { Shelf }

live endings_slot = storage.slot("progress", Progress {}, from_text: Progress.from_save)
live games_slot = storage.slot("games", Shelf {}, from_text: Shelf.from_save)
live opened_in_this_tab = storage.slot("opened", "", area: :session, shows_notice: false)
live opened_in_any_tab = storage.slot("opened_last", "", shows_notice: false)

pub live endings_reached = @endings_slot.value
pub live kept_games = @games_slot.value

pub fn record_ending(reached: Result) { @endings_slot.change(it => it.record(reached)) }

pub fn keep_game(title: Str, evening: Evening) { @games_slot.change(it => it.keep(title, evening)) }

// The title of the gathering that was on screen. A new tab goes by the last that any tab opened.
pub fn last_opened() -> Text { @opened_in_this_tab.found else @opened_in_any_tab.value }

pub fn set_last_opened(title: Str) {
  @opened_in_this_tab.set(title)
  @opened_in_any_tab.set(title)
}

// A move takes effect at once, but the page pauses on it for a moment before people walk on.
import ./evening { Beat, Evening }

const length = 2400ms

// `evening` is as the move left it, still in the course in which it was made.
pub data Pause { beat: Beat, evening: Evening }

pub var current: Pause? = none

pub action begin(just_after: Evening) {
  restart if running

  beat = just_after.beats.last() else return
  @current = Pause { beat, evening: just_after }
  await sleep(length)
  end()
}

pub fn end() { @current = none }

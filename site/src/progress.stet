// What the player has achieved, which the browser keeps.
must not panic

import json { Json }
import ./endings { Ending, most_peanuts }
import ./salvage

pub data Result { gathering: Text, ending: Ending }
pub data Progress { results: List<Result> = [] }

Result is Json
pub Progress is Json

// A damaged entry costs no other. This is none if no entry can be read.
pub fn Progress.from_save(text: Str) -> Progress? {
  results = try salvage.entries<Progress, Result>(text, whole => whole.results)
  if results.is_empty() { none } else { Progress { results } }
}

pub fn Progress.record(edit self, reached: Result) {
  claim @results.has(reached)
  claim every earlier in old @results { @results.has(earlier) }
  claim every kept in @results { kept == reached or (old @results).has(kept) }

  if not @results.has(reached) { @results.push(reached) }
}

// The most peanuts that a gathering has ever earned.
pub fn Progress.peanuts(self, gathering: Str) -> Int {
  claim every kept in @results {
    if kept.gathering == gathering { kept.ending.peanuts <= result }
  }

  claim result == 0
    or (any kept in @results {
      kept.gathering == gathering and kept.ending.peanuts == result
    })

  @results.filter(it => it.gathering == gathering).map(it => it.ending.peanuts).max() else 0
}

// Every title's peanuts at once, which is far quicker than asking about thousands in turn.
pub fn Progress.tally(self) -> Tally {
  claim every title: Text { result.peanuts(title) == @peanuts(title) }

  var best = Map<Text, Int>()
  for at, reached in @results {
    invariant every kept in @results[..at] {
      kept.ending.peanuts <= (best.get(kept.gathering) else 0)
    }

    // Each title's best was earned by one of its endings.
    invariant every title, most in best {
      any kept in @results[..at] { kept.gathering == title and kept.ending.peanuts == most }
    }

    best[reached.gathering] = max(best.get(reached.gathering) else 0, reached.ending.peanuts)
  }

  Tally { best }
}

pub fn Progress.has_seen(self, ending: Ending) -> Bool { @results.any(it => it.ending == ending) }

pub type Tally { best: Map<Text, Int> }

pub fn Tally.peanuts(self, gathering: Str) -> Int { @best.get(gathering) else 0 }

pub fn Tally.is_won(self, gathering: Str) -> Bool { @peanuts(gathering) == most_peanuts }

// Tells what each move did.
import ./evening { Beat, Evening }
import ./family { Person }
import ./wording { names, they }

// A paragraph for each course in which something has happened.
pub fn so_far(evening: Evening) -> List<Text> {
  var paragraphs = evening.beats.map(beat => narrate(beat))
  made = evening.announcement else return paragraphs

  // If the current course has had no move, then Pip or Vivian burst out as it began.
  came_as_course_began = evening.course_index == evening.beats.size
  if came_as_course_began {
    return paragraphs + ["{made.speaker.title} can hold it in no longer."]
  }

  edit last = paragraphs[paragraphs.size - 1]
  if made.speaker.is_impulsive {
    last += " Then {made.speaker.title} can hold it in no longer."
  } else {
    last = "{made.speaker.title} taps a glass, and says it out loud."
  }

  paragraphs
}

fn narrate(beat: Beat) -> Text {
  match beat.move {
    :whisper(speaker, listener) => narrate_whisper(speaker, listener, beat)
    :glance(sender, receiver) => narrate_glance(sender.title, receiver.title, beat)
    :remark(speaker) => """
      {speaker.title} mutters a little too loudly. {they(beat.exchange.witnesses, "pretend")} not
      to have heard.
      """
    :toast(asked) =>
      "{asked.title} taps a glass, looks from face to face, and drinks to {safer_subject(asked)}."
    :wait => "Everyone agrees that it has been mild for the time of year."
  }
}

fn narrate_whisper(speaker: Person, listener: Person, beat: Beat) -> Text {
  reaction = if beat.newcomers.has(listener) { "had no idea" } else { "knew already" }
  var text = "{speaker.title} whispers to {listener.title}, who {reaction}. They’re allies now."
  if not beat.exchange.named.is_empty() {
    text += " {speaker.title} adds that {they(beat.exchange.named, "know")} too."
  }

  if not beat.exchange.witnesses.is_empty() {
    text += " {they(beat.exchange.witnesses, "notice")}, and can tell what it’s about."
  }

  text
}

fn narrate_glance(sender: Str, receiver: Str, beat: Beat) -> Text {
  match beat.exchange.circle.size {
    0 => "{sender} gives {receiver} a meaningful look. {receiver} recommends eye drops."
    1 => """
      {sender} gives {receiver} a meaningful look. {receiver} understands it, but {sender} can’t
      be sure of that.
      """
    else => "{sender} holds {receiver}’s eye, knowing that {receiver} knows. They’re allies now."
  }
}

// What the person who made a move is heard to say.
pub fn line(beat: Beat) -> Text {
  match beat.move {
    :whisper(speaker, _) => whispered(speaker)
    :glance(_, _) => "Ahem."
    :remark(speaker) => muttered(speaker)
    :toast(asked) => "To… er… {safer_subject(asked)}!"
    :wait => ""
  }
}

table whispered(speaker: Person) -> Str {
  :walter => "Psst. About the firm…"
  :june   => "Now don’t be upset, dear…"
  :gran   => "Come closer. Closer."
  :felix  => "You didn’t hear it from me…"
  :vivian => "Darling, brace yourself…"
  :pip    => "Guess what? It’s a secret!"
}

table muttered(speaker: Person) -> Str {
  :walter => "…and the buyers want the vats by Friday…"
  :june   => "…no more brine in the laundry, once it’s sold…"
  :gran   => "…sold, and to a mustard man…"
  :felix  => "…a sixth of the sale, less tax…"
  :vivian => "…my birthright, sold by the jar…"
  :pip    => "Don’t cry about the factory, Teddy."
}

table safer_subject(speaker: Person) -> Str {
  :walter => "the new gutters"
  :june   => "absent friends"
  :gran   => "vinegar"
  :felix  => "Gran’s good health"
  :vivian => "the theater"
  :pip    => "the cat"
}

pub table announced(speaker: Person) -> Str {
  :walter => "Everyone: I’m selling the business."
  :june   => "Shall we all talk about the sale?"
  :gran   => "The firm is sold. Do sit up."
  :felix  => "To the sale! Gran agrees."
  :vivian => "SOLD? And nobody told ME?"
  :pip    => "WE’RE SELLING THE PICKLES!"
}

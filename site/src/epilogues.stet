// The words for each ending.
import ./endings { Ending }
import ./evening { Evening }
import ./wording { names, they }

pub fn epilogue(evening: Evening) -> Text {
  made = evening.announcement else return """
    Everyone says what a lovely time they’ve had, and goes home. The elephant is given the spare
    room, and has begun to get mail.
    """
  speaker = made.speaker.title
  match evening.ending() {
    :scene => """
      Vivian has worked out that others knew, and that nobody has taken her into their confidence.
      She gives the performance of her career, with props.
      """
    :blurted => """
      So many people know that Pip decides it can’t be a secret. The grown-ups, who were all just
      about to say something, study the floor.
      """
    :left_out => """
      {speaker} speaks beautifully, to part of the family. {they(made.absent, "come")} in
      afterward to find everyone hugging, and nobody cares to go through it again.
      """
    :cold_shoulder => """
      {speaker} says it, and then the family compares notes. {they(evening.slighted(), "turn")}
      out to have heard last. It will come up every Christmas.
      """
    :bombshell => """
      {speaker} says it to the whole family, but nobody had warned {names(made.unprepared)}. All
      is forgiven in the end, though the gravy boat is past mending.
      """
    else => """
      {speaker} says it, and nobody drops a thing. “We know, dear,” they all say, and they talk
      until two. The elephant thanks them for the tea, and sees itself out.
      """
  }
}

// How to reach an ending.
pub table cause(ending: Ending) -> Str {
  :together      => """
    A toast to the whole family, when they all know already and nobody proud heard last.
    """
  :bombshell     => "A toast to the whole family, which is the first that someone has heard of it."
  :cold_shoulder => "A toast to the whole family, of whom a proud one was the last to hear."
  :left_out      => "A toast while someone is in another room."
  :blurted       => "Pip finds out that three others know."
  :scene         => "Vivian finds out that two others know, before she has an ally."
  :unspoken      => "The evening runs out before anyone says it."
}

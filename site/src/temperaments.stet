// What the player is told about each relative. The rules themselves are in nerve.stet.
import ./family { Person }
import ./nerve { Outlook }

pub table role(person: Person) -> Str {
  :walter => "Runs the firm, and dreads a fuss"
  :june   => "Walter’s wife, who hates to give anyone a shock"
  :gran   => "Guards the recipe, and her dignity"
  :felix  => "The cousin with an eye on the will"
  :vivian => "Walter’s sister, once of the stage"
  :pip    => "Seven years old"
}

pub table habit(person: Person) -> Str {
  :walter => """
    He’ll give the toast once he’s sure of an ally in the room: he has to know that they know that
    he knows. For four listeners or more, he needs two allies.
    """
  :june   => "She’ll give the toast once she knows that everyone in the room knows already."
  :gran   => "She’ll give the toast once she knows that everyone in the room knows that Walter knows."
  :felix  => """
    He’ll give the toast only with Gran in the room as his ally: he has to know that she knows
    that he knows.
    """
  :vivian => """
    She’ll make a scene as soon as she knows of two others who know, unless she has an ally by
    then. One whisper to her will do.
    """
  :pip    => "She’ll blurt it out as soon as she knows of three others who know."
}

// How near a relative is to speaking.
pub fn state_of_mind(outlook: Outlook) -> Text {
  tally = "{outlook.support().size} of {outlook.support_needed()}"
  if not outlook.mind.knows_about(outlook.person) { return "Has nothing to say yet" }
  if outlook.is_appeased() { return "Has an ally, and will behave" }
  if outlook.person.is_impulsive { return "Holding it in: {tally}" }
  if outlook.company.is_empty() { return "Has nobody to toast" }
  if outlook.is_ready() { "Ready to speak" } else { "Not ready: {tally}" }
}

// Helpers for the tests that type lines at a session.
import ./games { Month }
import ./helpers { unwrapped }
import ./sessions { Session }

// Types each of the lines between semicolons, and returns the last reply.
pub fn say(edit session: Session, lines: Str) -> Text {
  var reply = ""
  for line in lines.split(';') { reply = session.respond(line) }
  reply
}

// The same, with the reply's lines run together.
pub fn hear(edit session: Session, lines: Str) -> Text { unwrapped(say(edit session, lines)) }

// Does no more work, and lets any fruit rot.
pub fn idle_until(edit session: Session, year: Int, month: Month) {
  while session.game.year() != year or session.game.month != month { _ = session.respond("next") }
}

// Thins and picks each year, which earns enough for anything by year 10.
pub fn earn_until(edit session: Session, year: Int) {
  while session.game.year() < year { _ = say(edit session, "thin all; pick all; next") }
}

pub fn pence_and_hours(session: Session) -> (Int, Int) { (session.game.pence, session.game.hours) }

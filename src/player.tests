// Helpers for the tests that play as a user does, by typing lines.
import ./session { Session }

pub fn say(edit session: Session, line: Str) -> Text { session.reply(line).join("\n") }

// The reply to a line, without its prompt.
pub fn answer(edit session: Session, line: Str) -> Text {
  lines = session.reply(line)
  lines[..lines.size - 1].join("\n")
}

// The reply to a line, with "(map)" in place of each map.
pub fn outline(edit session: Session, line: Str) -> Text {
  lines = session.reply(line).filter(row => not row.starts_with(" ") or row.starts_with("    A B"))
  lines.map(row => if row.starts_with(" ") { "(map)" } else { "{row}" }).join("\n")
}

// Says this, and answers for each fire that it's asked about, until a spring's prompt or the end.
// It watches a fire that's less than `patience` days old, and fights any other.
pub fn play(edit session: Session, line: Str, patience: Int = 0) -> Text {
  var text = say(edit session, line)
  while session.game.phase is :deciding(fire) {
    text += "\n" + say(edit session, if fire.day < patience { "watch" } else { "fight" })
  }

  text
}

// A new session, once these lines have been typed.
pub fn after(seed: Int, lines: [Text]) -> Session {
  var session = Session.new(seed)
  for line in lines { _ = say(edit session, line) }
  session
}

// A session that's waiting for its first choice.
pub fn at_first_strike(seed: Int) -> Session { after(seed, ["next 50"]) }

pub fn with_plan(seed: Int, rules: [Text]) -> Session {
  var session = Session.new(seed)
  for rule in rules { expect say(edit session, "plan {rule}").starts_with("Rule ") }
  session
}

// Reads what the player types.
import ./game { Choice }
import ./weather { century }

pub type Years = Int where 1 <= it <= century

pub type Command =
  | nothing
  | help
  | map
  | next(years: Years, standing: Choice?)
  | stop
  | respond(Choice)
  | quit

// What to tell the player about a line that isn't a command.
pub data Mistake { advice: Text }

pub fn parse(line: Str) -> Command {
  lower = line.lower_ascii()
  words = lower.words().list()
  match words {
    [] => :nothing
    ["help" | "?"] => :help
    ["map" | "m"] => :map
    ["next" | "n", ..] => parse_next(words[1..]) else fail Mistake {
      advice: "Say next, next 10, next 10 fight or next 10 watch, with 1 to {century} years.",
    }
    ["stop"] => :stop
    ["fight" | "f"] => :respond(:fight)
    ["watch" | "w"] => :respond(:watch)
    ["quit" | "exit"] => :quit
    else => fail Mistake { advice: "I don't follow that. Say help for the commands." }
  }
}

fn parse_years(word: Str) -> Years? { Years.of(try word.to_int()) }

fn parse_next(words: [Str]) -> Command? {
  match words {
    [] => :next(1, none)
    [years] => :next(try parse_years(years), none)
    [years, choice] => :next(try parse_years(years), try Choice.from_name(choice))
    else => none
  }
}

expect parse("  NEXT 10  Watch ") == :next(10, :watch)
expect parse("n") == :next(1, none)

expect parse(
  each("next 0", "next 101", "next 5 pray", "next 99999999999999999999", "dance")
) fails Mistake { .. }

// Reads what the player types.
import ./budget { Crews }
import ./game { Choice }
import ./grid { Area, Spot }
import ./maps { Layer }
import ./plan { Action, Rule }
import ./weather { Dryness, Strength, Years, century }
import ./work { Job, Task }

pub type Command =
  | nothing
  | help
  | map
  | layer_map(Layer)
  | history_map
  | look(Spot)
  | tree
  | log
  | fire(number: Int)
  | work(Job)
  | order(Job, interval: Years)
  | orders
  | cancel(Int)
  | plan
  | add_rule(Rule)
  | drop_rule(Int)
  | crews(Crews)
  | next(years: Years, standing: Choice?)
  | stop
  | respond(Choice)
  | quit

// What to tell the player about a line that isn't a command.
pub data Mistake { advice: Text }

pub fn parse(line: Str) -> Command {
  lower = line.lower_ascii()
  words = lower.words().list()
  match words {
    [] => :nothing
    ["help" | "?"] => :help
    ["map" | "m"] => :map
    ["map" | "m", "fires"] => :history_map
    ["map" | "m", name] if Layer.from_name(name) is some(layer) => :layer_map(layer)
    ["map" | "m", ..] => fail Mistake {
      advice: "The maps are: map, map grass, map wood, map young, map crowns and map fires.",
    }
    ["look" | "l", name] if Spot.parse(name) is some(spot) => :look(spot)
    ["look" | "l", ..] => fail Mistake { advice: "Name a patch from A1 to X14, as in look U9." }
    ["tree" | "t"] => :tree
    ["log"] => :log
    ["fire", ..] => :fire(parse_number(words[1..])
      else fail Mistake { advice: "Give the fire's number, as in fire 12. Say log to list them." })
    ["thin", ..] => parse_work(:thin, words[1..])
    ["burn", ..] => parse_work(:burn, words[1..])
    ["orders"] => :orders
    ["cancel", ..] => :cancel(parse_number(words[1..]) else fail Mistake {
      advice: "Give the order's number, as in cancel 2. Say orders to list them.",
    })
    ["plan", ..] => parse_plan(words[1..]) else fail Mistake {
      advice: "Say plan, plan drop 2, or a rule, as in plan fight S1-X14 parched.",
    }
    ["crews" | "crew", ..] => parse_crews(words[1..]) else fail Mistake {
      advice: "Say how many crews to have, as in crews 3. You always keep at least one.",
    }
    ["next" | "n", ..] => parse_next(words[1..]) else fail Mistake {
      advice: "Say next, next 10, next 10 fight or next 10 watch, with 1 to {century} years.",
    }
    ["stop"] => :stop
    ["fight" | "f"] => :respond(:fight)
    ["watch" | "w"] => :respond(:watch)
    ["quit" | "exit"] => :quit
    else => fail Mistake { advice: "I don't follow that. Say help for the commands." }
  }
}

fn parse_years(word: Str) -> Years? { Years.of(try word.to_int()) }

fn parse_work(task: Task, words: [Str]) -> Command {
  if words is [name] and Area.parse(name) is some(area) { return :work(Job { task, area }) }
  if words is [name, "every", years]
      and Area.parse(name) is some(area)
      and parse_years(years) is some(interval) {
    return :order(Job { task, area }, interval)
  }

  fail Mistake {
    advice: "Name a patch or two corners, from A1 to X14, as in {task.name} U7-V12. "
      + "To repeat it, add every 10, with 1 to {century} years.",
  }
}

fn parse_number(words: [Str]) -> Int? {
  [word] = words else return none
  word.to_int()
}

fn parse_plan(words: [Str]) -> Command? {
  match words {
    [] => :plan
    ["drop", ..] => :drop_rule(try parse_number(words[1..]))
    [action, ..] => :add_rule(try parse_rule(try Action.from_name(action), words[1..]))
  }
}

// The conditions come in any order, with at most one of each kind.
fn parse_rule(action: Action, conditions: [Str]) -> Rule? {
  var rule = Rule { action }
  for word in conditions {
    if rule.area is none and Area.parse(word) is some(area) {
      rule.area = area
    } else if rule.dryness is none and Dryness.from_name(word) is some(dryness) {
      rule.dryness = dryness
    } else if rule.wind is none and Strength.from_name(word) is some(wind) {
      rule.wind = wind
    } else if word == "crowns" and not rule.needs_crowns and action != :watch {
      rule.needs_crowns = true
    } else if word == "doors" and not rule.needs_doors and action != :watch {
      rule.needs_doors = true
    } else {
      return none
    }
  }

  rule
}

fn parse_crews(words: [Str]) -> Command? {
  :crews(try Crews.of(try u8.of(try parse_number(words))))
}

fn parse_next(words: [Str]) -> Command? {
  match words {
    [] => :next(1, none)
    [years] => :next(try parse_years(years), none)
    [years, choice] => :next(try parse_years(years), try Choice.from_name(choice))
    else => none
  }
}

expect parse("  NEXT 10  Watch ") == :next(10, :watch)
expect parse("Thin U7-V12") is :work(Job { task: :thin, area }) and area.name() == "U7-V12"
expect parse(each("burn", "burn z9", "thin a1 b2")) fails Mistake { .. }
expect parse("burn a1 every 8") is :order(_, 8)
expect parse(each("burn a1 every", "burn a1 every 0", "cancel", "cancel x")) fails Mistake { .. }

expect parse("map young") == :layer_map(:young)
  and parse("look B3") == :look(Spot { column: 1, row: 2 })

expect parse(each("map rain", "look", "look a0", "fire")) fails Mistake { .. }
expect parse("plan") == :plan and parse("plan drop 2") == :drop_rule(2)

expect parse(each("plan ask doors gale dry crowns", "PLAN Ask dry crowns gale doors"))
  == :add_rule(Rule {
    action: :ask,
    dryness: :dry,
    wind: :gale,
    needs_crowns: true,
    needs_doors: true,
  })

expect parse(each("plan burn", "plan f", "plan dry", "plan fight z9")) fails Mistake { .. }
expect parse(each("plan drop", "plan drop x", "plan drop 1 2")) fails Mistake { .. }
expect parse(each("plan watch crowns", "plan watch doors")) fails Mistake { .. }

expect parse(
  "plan ask {each("a1 b2", "dry damp", "gale gale", "crowns crowns", "doors dry doors")}"
) fails Mistake { .. }

expect parse("crews 3") == :crews(3)
expect parse(each("crews", "crews 0", "crews -1", "crews 256")) fails Mistake { .. }
expect parse(each("f", "fight")) == :respond(:fight)
expect parse(each("w", "watch")) == :respond(:watch)
expect parse("n") == :next(1, none)

expect parse(
  each("next 0", "next 101", "next 5 pray", "next 99999999999999999999", "dance")
) fails Mistake { .. }

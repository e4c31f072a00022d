// Plays under generated plans, and compares what's printed with a slow model that's written from
// the rules. The model works afterward from each fire's entry in the log.
import ./fire { Fire }
import ./game { Choice, Game }
import ./grid { Area, Spot }
import ./player { play }
import ./session { Session }

type Verb = ask | fight | watch
type Level = u8 where it <= 3
type Extra = plain | crowns | doors | both

data Wish { verb: Verb, corners: (Spot, Spot)?, fuel: Level?, wind: Level?, extra: Extra }

const fuels: List<Text> = ["damp", "dry", "parched", "tinder"]
const winds: List<Text> = ["calm", "breeze", "strong", "gale"]

fn Wish.area(self) -> Area? { @corners.map(((a, b)) => Area.between(a, b)) }

fn Wish.line(self) -> Text {
  var line = "plan {@verb.name}"
  if @extra is :doors | :both { line.add(" doors") }
  if @wind is some(level) { line.add(" {winds[level]}") }
  if @area() is some(area) { line.add(" {area.name()}") }
  if @extra is :crowns | :both { line.add(" crowns") }
  if @fuel is some(level) { line.add(" {fuels[level]}") }
  line
}

// Days count from 0 here.
fn burning(fire: Fire, day: Int) -> List<Spot> {
  grid.spots.filter(spot => fire.burns.get(spot)?.day == day)
}

fn is_at_doors(fire: Fire, day: Int) -> Bool {
  homes = grid.village.filter(
    home => fire.land.at(home).ground == :homes and (fire.burns.get(home)?.day else day) >= day
  )
  burning(fire, day).any(spot => homes.any(home => home.distance_to(spot) <= 1))
}

fn is_aloft(fire: Fire, day: Int) -> Bool {
  burning(fire, day).any(spot => fire.burns[spot].flame != :surface)
}

fn Wish.fits(self, fire: Fire, day: Int) -> Bool {
  front = burning(fire, day)
  inside = front.count(spot => @area() is not some(area) or area.has(spot))
  fuel = fuels.find("{fire.weather.dryness.name}") else panic("no such fuel")
  wind = winds.find("{fire.weather.winds[day].strength.name}") else panic("no such wind")
  if @verb == :watch {
    return inside == front.size
      and fuel <= (@fuel else 3)
      and wind <= (@wind else 3)
      and not is_at_doors(fire, day)
  }

  inside > 0
    and fuel >= (@fuel else 0)
    and wind >= (@wind else 0)
    and (@extra is :plain | :doors or is_aloft(fire, day))
    and (@extra is :plain | :crowns or is_at_doors(fire, day))
}

const at_our_doors = "the fire is at our doors"

// The lookout's own reasons that hold on this day, the gravest first.
fn reasons(fire: Fire, day: Int) -> List<Text> {
  var found = List<Text>()
  if day > 0 and is_at_doors(fire, day) { found.push(at_our_doors) }
  if burning(fire, day).any(spot => grid.village.any(home => home.distance_to(spot) <= 3)) {
    found.push("the fire is closing on the village")
  }

  if is_aloft(fire, day) { found.push("the fire has climbed into the crowns") }
  if fire.weather.winds[day].strength == :gale { found.push("a gale is rising") }
  found
}

// What should be said before a fire's summary, and when the crews should have gone.
data Story { lines: List<Text> = [], was_asked: Bool = false, fought_from: Int? = none }

// The player watches any fire that's less than `patience` days old, and fights an older one.
fn story(fire: Fire, wishes: [Wish], standing: Choice?, patience: Int) -> Story {
  var told = Story {}, used = List<Text>()
  for day in 0..fire.weather.winds.size {
    if burning(fire, day).is_empty() { break }
    reason = reasons(fire, day).first_where(each => not used.has(each))
    var news: Text? = if reason is some(words) { "{words}" } else { none }

    // The call about our doors is used up only when it's made.
    used += reasons(fire, day).filter(each => each != at_our_doors)

    if told.was_asked {
      fresh = wishes.find_where(
        wish => wish.verb != :watch and wish.fits(fire, day) and not wish.fits(fire, day - 1)
      )
      if news is none {
        news = "rule {(fresh else continue) + 1} of your plan applies"
      }
    } else if wishes.find_where(wish => wish.verb == :ask and wish.fits(fire, day)) is some(at) {
      if news is none { news = "rule {at + 1} of your plan applies" }
    } else if wishes.find_where(wish => wish.verb == :fight and wish.fits(fire, day)) is some(at) {
      return Story { lines: ["Rule {at + 1} sends the crews."], fought_from: day }
    } else if wishes.any(wish => wish.verb == :watch and wish.fits(fire, day)) {
      continue
    } else if standing is some(choice) {
      if choice == :watch { continue }
      return Story { fought_from: day }
    }

    told.was_asked = true
    if news == at_our_doors { used.push(at_our_doors) }
    told.lines += if day == 0 {
      ["(strike)", "(map)"]
    } else {
      ["The lookout calls on day {day + 1}: {news else "no rule of your plan applies"}!", "(map)"]
    }

    if day >= patience { return Story { ..told, fought_from: day } }
  }

  told
}

// Keeps just the lines that the model speaks of.
fn gist(text: Str) -> List<Text> {
  var kept = List<Text>()
  for line in text.lines() {
    if line.starts_with("The lookout") or line.starts_with("Rule ") { kept.push(line) }
    if line.starts_with("Lightning") and not line.contains("finds nothing") {
      kept.push("(strike)")
    }

    if line.starts_with("    A B") { kept.push("(map)") }
    if line.starts_with("Fire ") { kept.push("(summary)") }
  }

  kept
}

// Types the wishes, and returns those that should have become rules.
fn give(edit session: Session, wishes: [Wish]) -> List<Wish> {
  var given = List<Wish>()
  for wish in wishes {
    lines = session.reply(wish.line())
    expect lines.all(line => line.size <= 78)
    if wish.verb == :watch and wish.extra != :plain {
      expect lines[0].starts_with("Say plan")
      continue
    }

    if not given.any(other => other.line() == wish.line()) { given.push(wish) }
    at = given.find_where(other => other.line() == wish.line()) else panic("it was just added")
    expect lines[0].starts_with("Rule {at + 1}: {wish.verb.name}")
  }

  given
}

// Returns the gist of all that was printed.
fn expect_as_modeled(seed: Int, wishes: [Wish], years: [Choice?], patience: Int) -> List<Text> {
  var session = Session.new(seed), printed = List<Text>()
  rules = give(edit session, wishes)
  for answer in years {
    if session.game.phase is :over(_) { break }
    first = session.game.forest.fires.size
    lines = gist(play(edit session, "next 1 {answer?.name else ""}", patience))

    forest = session.game.forest
    var standing = answer, expected = List<Text>()
    for index in first..forest.fires.size {
      fire = forest.fires[index]
      told = story(fire, rules, standing, patience)
      expect fire.fought_from == told.fought_from
      is_loss = fire.homes_lost() > 0 or forest.fatal_fire == index
      expected += told.lines
      if fire.burns.size >= 10 and (told.was_asked or is_loss) { expected.push("(map)") }
      expected.push("(summary)")
      if is_loss { standing = none }
    }

    expect lines == expected
    printed += lines
  }

  printed
}

type Patience = u8 where it <= 12

test "under any plan, each fire is answered and told of as the model says" (
  seed: Int,
  wishes: List<Wish>,
  answers: [Choice?; 12],
  patience: Patience,
) {
  set_time_limit(120s)
  _ = expect_as_modeled(seed, wishes, answers, patience)
}

fn wish(verb: Verb, extra: Extra = :plain, fuel: Level? = none, wind: Level? = none) -> Wish {
  Wish { verb, corners: none, fuel, wind, extra }
}

test "whole centuries under a plan go as the model says, and bring every kind of call" {
  set_time_limit(120s)
  wishes = [
    wish(:watch, fuel: 2),
    wish(:fight, :doors, wind: 1),
    wish(:ask, :crowns),
    wish(:ask, fuel: 2, wind: 2),
    wish(:watch, wind: 0),
  ]
  cycle: List<Choice?> = [none, :watch, :fight, none]
  var printed = List<Text>()
  for seed in 0..6 {
    printed += expect_as_modeled(seed, wishes, List.filled_by(100, year => cycle[year % 4]), 6)
  }

  for words in ["sends the", "no rule", "rule 3", "rule 4", "doors", "closing", "crowns", "gale"] {
    expect printed.any(line => line.contains(words))
  }
}

// Each of these takes some fires from a standing answer, late in their lives.
fn late_questions() -> List<Wish> {
  by_the_village = (Spot { column: 19, row: 4 }, Spot { column: 21, row: 6 })
  [wish(:ask, wind: 2), wish(:ask, :crowns), Wish { ..wish(:ask), corners: by_the_village }]
}

test "fires that I take over from a standing answer go as the model says" {
  set_time_limit(120s)
  question = late_questions()[each(0..3)]
  for seed in 0..40 {
    _ = expect_as_modeled(seed, [question], List.filled(40, :watch), 99)
  }
}

test "once a fire is put to me, it never burns on at our doors unless I've been told so" {
  set_time_limit(120s)
  question = late_questions()[each(0..3)]
  var late_calls = 0
  for seed in 0..40 {
    var session = Session.new(seed), told_of = Set<Int>()
    _ = give(edit session, [question])
    while session.game.forest.year <= 40 and session.game.phase is not :over(_) {
      var lines = session.reply("next 1 watch")
      while session.game.phase is :deciding(waiting) {
        (seen, index) = (copy waiting, session.game.forest.fires.size)
        if lines.any(line => line.contains(at_our_doors)) {
          expect not told_of.has(index) and is_at_doors(seen, seen.day)
          told_of.add(index)
          if seen.burns.any((_, burn) => 0 < burn.day < seen.day and is_at_doors(seen, burn.day)) {
            late_calls += 1
          }
        }

        lines = session.reply("watch")
        fire = session.game.forest.fires.get(index) else burning_now(session.game)
        for day in max(seen.day, 1)..fire.day {
          expect told_of.has(index) or not is_at_doors(fire, day)
        }
      }
    }
  }

  // These fires had been at our doors before I took over.
  expect late_calls > 0
}

fn burning_now(game: Game) -> Fire {
  :deciding(fire) = game.phase else panic("no fire is burning")
  fire
}

test "fires that are watched throughout end as they would have, whoever does the watching" (
  seed: Int,
  wishes: List<Wish>,
  is_standing: [Bool; 12],
) {
  set_time_limit(120s)
  var session = Session.new(seed), unplanned = Game.new(seed)
  _ = give(edit session, wishes.filter(each => each.verb != :fight))
  for stands in is_standing {
    _ = play(edit session, if stands { "next 1 watch" } else { "next 1" }, patience: 99)
  }

  unplanned.play_until(13, :watch)
  expect session.game.forest == unplanned.forest and session.game.budget == unplanned.budget
}

test "the rivals ignore the plan" {
  var session = Session.new(7), unplanned = Session.new(7)
  _ = give(edit session, [wish(:fight)])
  for _ in 0..10 {
    _ = play(edit session, "next 1")
    _ = play(edit unplanned, "next 1")
  }

  expect session.reply("quit") == unplanned.reply("quit")
}

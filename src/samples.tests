// Games, forests and fires with a past, and other helpers that the tests share.
import random
import ./command
import ./fire { Fire, Kind }
import ./forest { Forest }
import ./game { Choice, Game }
import ./grid { Area }
import ./orders { Orders }
import ./plan { Plan, no_plan }
import ./weather { Dryness, Strength, Weather, Wind, Years }
import ./work { Job, Task }

// A whole tenure under a warden who changes tack from year to year, so that its log has every kind
// of fire.
pub fn tenure(seed: Int) -> Forest {
  var game = Game.new(seed)
  while game.phase is not :over(_) {
    year = game.forest.year
    if game.phase is :spring and year % 15 == 0 {
      _ = game.do_job(job(:burn, "o4-q7")) catch _ {}
    }

    if game.phase is :deciding(fire) {
      is_watching = year % 7 == 0 or (year % 7 == 1 and fire.day == 0)
      _ = game.respond(if is_watching { Choice.watch } else { :fight })
    } else if game.phase is not :over(_) {
      _ = game.advance()
    }
  }

  game.forest
}

// The game in this year's spring, or at its end, under a warden who always makes the same choice.
pub fn played(seed: Int, year: Int, choice: Choice) -> Game {
  var game = Game.new(seed)
  game.play_until(year, choice)
  game
}

// Gives a standing order for each job, and plays to the end. `choice_before` answers the fires of
// the summer before each spring.
pub fn serve_century(
  edit game: Game,
  jobs: [Job],
  interval: Years,
  choice_before: fn(Int) -> Choice,
) {
  var orders = Orders.new()
  for each in jobs { _ = orders.give(each, interval, edit game) }
  for year in 2..=101 {
    game.play_until(year, choice_before(year))
    _ = orders.carry_out(edit game)
  }
}

// These cover the ground between the village and the middle of the mountain.
pub fn burns_upwind_of_the_village() -> List<Job> {
  ["u6-x13", "r6-t10", "r11-t14", "o5-q9", "o10-q14", "k5-n9", "k10-n14"].map(
    name => job(:burn, name)
  )
}

pub fn area(name: Str) -> Area { Area.parse(name) else panic("that's no area") }

pub fn job(task: Task, name: Str) -> Job { Job { task, area: area(name) } }

// Seed 7's forest after this many ordinary years with no fire. Its old tree is at Q5.
pub fn unburned(years: Int) -> Forest {
  var forest = Game.new(7).forest
  wait(edit forest, years)
  forest
}

pub fn wait(edit forest: Forest, years: Int) {
  var rng = random.new(1)
  for _ in 0..years { forest.close_year(:ordinary, edit rng) }
}

// A fire that's just been lit, and will have three days of a steady wind toward the east.
pub fn lit(
  forest: Forest,
  kind: Kind,
  name: Str,
  dryness: Dryness = :damp,
  strength: Strength = :calm,
) -> Fire {
  var rng = random.new(1)
  weather = Weather { dryness, winds: List.filled(3, Wind { toward: :east, strength }) }
  Fire.light(forest.year, kind, forest.land, weather, area(name), edit rng)
}

// The first of many tries at a fire in the worst weather that is `wanted` after this many days.
pub fn fierce(forest: Forest, kind: Kind, name: Str, days: Int, wanted: fn(Fire) -> Bool) -> Fire {
  weather = Weather {
    dryness: :tinder,
    winds: List.filled(3, Wind { toward: :east, strength: :gale }),
  }

  var rng = random.new(1)
  for _ in 0..200 {
    var fire = Fire.light(forest.year, kind, forest.land, weather, area(name), edit rng)
    for _ in 0..days { fire.advance(edit rng) }
    if wanted(fire) { return fire }
  }

  panic("no such fire")
}

// Seed 7's forest in 1971, just after a lightning fire has killed the old tree and nothing else.
pub fn with_dead_tree() -> Forest {
  var forest = unburned(60)
  forest.record(fierce(forest, :lightning, "q5", days: 0, fire => fire.crowned_count() == 1))
  forest
}

pub fn fought(take fire: Fire) -> Fire {
  var result = fire
  result.send_crews()
  result
}

// The plan that these rules make, each as it would be typed after `plan`.
pub fn plan_of(rules: [Text]) -> Plan {
  var result = no_plan
  for words in rules {
    :add_rule(rule) = (command.parse("plan {words}") catch _ { :nothing }) else panic("no rule")
    _ = result.add(rule)
  }

  result
}

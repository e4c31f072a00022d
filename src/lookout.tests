import ./forest { Forest }
import ./game { Game }
import ./player { after, at_first_strike, outline, say, with_plan }
import ./samples { area, played }
import ./session { Session }

// The calls that a watched fire should have brought, worked out afterward from its entry in the
// log.
fn calls_owed(fire: Fire) -> List<(Int, Alarm)> {
  var calls = List<(Int, Alarm)>(), known = Set<Alarm>()
  homes = grid.village.filter(spot => fire.land.at(spot).ground == :homes)
  for day in 0..fire.day {
    var today = List<Alarm>()
    front = fire.burns.keys().filter(spot => fire.burns[spot].day == day)
    if day > 0 and front.any(spot => homes.any(home => home.distance_to(spot) <= 1)) {
      today.push(:at_our_doors)
    }

    if fire.burns.any((spot, burn) => burn.day == day and area("t5-x14").has(spot)) {
      today.push(:near_village)
    }

    if fire.burns.any((_, burn) => burn.day == day and burn.flame != :surface) {
      today.push(:crowning)
    }

    if fire.weather.winds[day].strength == :gale { today.push(:gale) }

    // What's so on the first day is shown with the strike.
    if day > 0 and today.first_where(alarm => not known.has(alarm)) is some(alarm) {
      calls.push((day, alarm))
    }

    known.extend(today)
  }

  calls
}

// Of a fire that has come from U8 to this patch alone, on its second day.
fn earns_the_doors_alarm(forest: Forest, name: Str) -> Bool {
  spot = area(name).first
  fire = samples.fierce(forest, :lightning, "u8", days: 1, fire => fire.front() == [spot])
  alarms(fire).has(:at_our_doors)
}

// --- When the lookout calls ---

test "the lookout calls on just the days that a watched fire reaches the homes, nears the village, crowns or meets a gale" {
  var kinds = Set<Alarm>()
  for seed in 0..12 {
    // Thirty years of fighting leave a forest that can crown.
    var game = played(seed, 30, :fight), calls = List<(Int, Alarm)>()
    while game.forest.year < 60 and game.phase is not :over(_) {
      if game.phase is not :deciding(_) {
        _ = game.advance()
        continue
      }

      status = game.respond(:watch)
      if status is :waiting(:alarm(alarm)) and game.phase is :deciding(fire) {
        calls.push((fire.day, alarm))
        kinds.add(alarm)
      }

      if status is :out(index) {
        expect calls == calls_owed(game.forest.fires[index])
        calls.clear()
      }
    }
  }

  expect kinds == Set.of(Alarm.all)
}

test "the lookout never repeats an alarm" {
  var game = Game.new(each(0..5))
  while game.forest.year < 30 and game.phase is not :over(_) {
    _ = game.advance()
    var heard = List<Alarm>()
    while game.phase is :deciding(_) {
      :waiting(:alarm(alarm)) = game.respond(:watch) else continue
      expect not heard.has(alarm)
      heard.push(alarm)
    }
  }
}

// --- The call about our doors ---

test "the lookout calls when a watched fire gets next to the homes, in time to save them" {
  var session = Session.new(433)
  expect say(edit session, "next").contains("Lightning strikes U10")
  call = say(edit session, "watch")
  expect call.starts_with("\nThe lookout calls on day 2: the fire is at our doors!\n")
  expect call.contains("[.]")
    and call.ends_with("The fire is 1 patch from the village.\n> You have 2 crews. Fight or watch?")
  expect say(edit session, "fight").starts_with("Fire 1, at U10, fought from day 2: 2 patches.\n")
}

test "a fire at our doors brings one call, and none under a standing answer" {
  var asked = after(433, ["next 50", "watch"]), standing = Session.new(433)
  for text in [say(edit asked, "watch"), say(edit standing, "next 1 watch")] {
    expect text.contains("Fire 1, at U10, watched: 29 patches. 15 HOMES BURNED.")
    expect not text.contains("The lookout calls")
  }
}

test "a strike that's already next to a home doesn't use up the call" {
  var session = Session.new(39)
  expect say(edit session, "next").contains("Lightning strikes V10")
  expect say(edit session, "watch")
    .contains("The lookout calls on day 2: the fire is at our doors!")
  expect say(edit session, "fight").starts_with("Fire 1, at V10, fought from day 2: 3 patches.\n")
}

test "a fire that leaps from afar to our doors brings that call, which uses up the other" {
  var session = at_first_strike(111)
  expect say(edit session, "watch")
    .starts_with("\nThe lookout calls on day 4: the fire is at our doors!")
  expect not say(edit session, "watch").contains("closing on the village")
}

test "a fire that a standing answer has watched at our doors is put to me with that call" {
  (seed, rule, day) = each((738, "ask strong", 8), (325, "ask crowns", 4))
  var session = with_plan(seed, [rule])
  expect say(edit session, "next 1 watch")
    .starts_with("\nThe lookout calls on day {day}: the fire is at our doors!\n")
  expect outline(edit session, "watch").starts_with("(map)\nFire 1, at ")
}

test "a fire that has left our doors when it's put to me brings that call as it comes back" {
  var session = with_plan(1000, ["ask strong"])
  expect say(edit session, "next 1 watch")
    .starts_with("\nThe lookout calls on day 5: rule 1 of your plan applies!\n")
  expect say(edit session, "watch")
    .starts_with("\nThe lookout calls on day 6: the fire is at our doors!\n")
  expect say(edit session, "fight")
    .contains("Fire 1, at W13, fought from day 6: 18 patches. 5 HOMES")
}

test "a fire that's put to me beside only the homes that it has burned isn't at our doors" {
  var session = with_plan(877, ["ask strong"])
  call = say(edit session, "next 1 watch")
  expect call.starts_with("\nThe lookout calls on day 13: rule 1 of your plan applies!\n")
  expect call.contains("The fire is 1 patch from the village.")
  expect outline(edit session, "watch").starts_with("""
    (map)
    Fire 1, at R9, watched: 87 patches. 15 HOMES BURNED. It scarred the old tree.
    After that, you take things a year at a time again.
    """)
}

test "burned homes bring no call until they're rebuilt" {
  var forest = samples.unburned(0)
  forest.record(samples.lit(forest, :lightning, "w8-x9"))
  expect not earns_the_doors_alarm(forest, "v8") and earns_the_doors_alarm(forest, "v9")
  samples.wait(edit forest, 5)
  expect forest.land.at(area("w8").first).ground == :homes and earns_the_doors_alarm(forest, "v8")
}

// --- Calls that a rule of the plan brings ---

test "while I watch, the lookout calls when a fight or ask rule begins to fit, and sends no crews" {
  var session = with_plan(388, ["fight S1-X14", "ask strong"])
  expect say(edit session, "next").starts_with("\nLightning strikes N11")
  expect say(edit session, "watch")
    .starts_with("\nThe lookout calls on day 3: rule 2 of your plan applies!")
  expect say(edit session, "watch")
    .starts_with("\nThe lookout calls on day 6: rule 1 of your plan applies!")
  expect outline(edit session, "fight")
    .starts_with("(map)\nFire 1, at N11, fought from day 6: 22 patches.")
}

test "the call names the lowest rule that's new that day, by its number as it is now" {
  var session = with_plan(388, ["ask gale", "ask", "watch", "fight strong", "ask strong"])
  _ = say(edit session, "next")
  _ = say(edit session, "plan drop 1")
  expect say(edit session, "watch")
    .starts_with("\nThe lookout calls on day 3: rule 3 of your plan applies!")
}

test "a rule that already fits as I add it brings no call" {
  var session = at_first_strike(7)
  _ = say(edit session, "plan fight")
  expect outline(edit session, "watch").starts_with("(map)\nFire 1, at F8, watched: 32 patches.")
}

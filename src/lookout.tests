import ./forest { Forest }
import ./samples { area, played }

// The calls that a watched fire should have brought, worked out afterward from its entry in the
// log.
fn calls_owed(fire: Fire) -> List<(Int, Alarm)> {
  var calls = List<(Int, Alarm)>(), known = Set<Alarm>()
  homes = grid.village.filter(spot => fire.land.at(spot).ground == :homes)
  for day in 0..fire.day {
    var today = List<Alarm>()
    front = fire.burns.keys().filter(spot => fire.burns[spot].day == day)
    if day > 0 and front.any(spot => homes.any(home => home.distance_to(spot) <= 1)) {
      today.push(:at_our_doors)
    }

    if fire.burns.any((spot, burn) => burn.day == day and area("t5-x14").has(spot)) {
      today.push(:near_village)
    }

    if fire.burns.any((_, burn) => burn.day == day and burn.flame != :surface) {
      today.push(:crowning)
    }

    if fire.weather.winds[day].strength == :gale { today.push(:gale) }

    // What's so on the first day is shown with the strike.
    if day > 0 and today.first_where(alarm => not known.has(alarm)) is some(alarm) {
      calls.push((day, alarm))
    }

    known.extend(today)
  }

  calls
}

test "the lookout calls on just the days that a watched fire reaches the homes, nears the village, crowns or meets a gale" {
  var kinds = Set<Alarm>()
  for seed in 0..12 {
    // Thirty years of fighting leave a forest that can crown.
    var game = played(seed, 30, :fight), calls = List<(Int, Alarm)>()
    while game.forest.year < 60 and game.phase is not :over(_) {
      if game.phase is not :deciding(_) {
        _ = game.advance()
        continue
      }

      status = game.respond(:watch)
      if status is :waiting(:alarm(alarm)) and game.phase is :deciding(fire) {
        calls.push((fire.day, alarm))
        kinds.add(alarm)
      }

      if status is :out(index) {
        expect calls == calls_owed(game.forest.fires[index])
        calls.clear()
      }
    }
  }

  expect kinds == Set.of(Alarm.all)
}

test "burned homes bring no call until they're rebuilt" {
  var forest = samples.unburned(0)
  forest.record(samples.lit(forest, :lightning, "w8-x9"))
  expect not earns_the_doors_alarm(forest, "v8") and earns_the_doors_alarm(forest, "v9")
  samples.wait(edit forest, 5)
  expect forest.land.at(area("w8").first).ground == :homes and earns_the_doors_alarm(forest, "v8")
}

// Of a fire that has come from U8 to this patch alone, on its second day.
fn earns_the_doors_alarm(forest: Forest, name: Str) -> Bool {
  spot = area(name).first
  fire = samples.fierce(forest, :lightning, "u8", days: 1, fire => fire.front() == [spot])
  alarms(fire).has(:at_our_doors)
}

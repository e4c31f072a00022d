import random
import ./grid { Area }
import ./land { Land }
import ./patch { Patch }
import ./weather { Dryness, Strength, Weather, Wind }

const open_pines = Patch { grass: 70, wood: 25, young: 15, crowns: 55 }
const choked_pines = Patch { grass: 30, wood: 90, young: 90, crowns: 80 }

fn strike(patch: Patch, dryness: Dryness, strength: Strength, edit rng: random.Rng) -> Fire {
  weather = Weather { dryness, winds: List.filled(10, Wind { toward: :east, strength }) }
  start = Spot { column: 5, row: 7 }
  Fire.light(1, :lightning, Land.filled(patch), weather, Area.between(start, start), edit rng)
}

// Counts the fires, out of a hundred, that get to more than 15 patches.
fn escapes(patch: Patch, dryness: Dryness, strength: Strength, crews: u8) -> Int {
  var rng = random.new(1), count = 0
  for _ in 0..100 {
    var fire = strike(patch, dryness, strength, edit rng)
    while not fire.is_out() {
      fight(edit fire, crews)
      fire.advance(edit rng)
    }

    if fire.burns.size > 15 { count += 1 }
  }

  count
}

test "two crews catch nearly every fire in open pines" {
  expect escapes(open_pines, :parched, :breeze, crews: 0) > 60
  expect escapes(open_pines, :parched, :breeze, crews: 2) < 5
}

test "in choked pines and bad weather, even six crews lose most" {
  expect escapes(choked_pines, :tinder, :strong, crews: 6) > 60
}

test "crews start on the side nearest the village, and leave the crowns alone" (seed: Int) {
  var rng = random.new(seed)
  var fire = strike(choked_pines, :parched, :breeze, edit rng)
  fire.advance(edit rng)
  on_ground = fire.front().filter(spot => not fire.is_crowned(spot))
  fight(edit fire, 1)

  // A choked patch takes a crew the whole day.
  expect fire.doused.size == min(on_ground.size, 1)
  expect fire.doused.keys().first() == on_ground.min_by(spot => grid.distance_to_village(spot))
}

// How many of a row of twenty burning patches the crews put out in a day.
fn days_work(patch: Patch, strength: Strength, crews: u8, day: Int) -> Int {
  var rng = random.new(1)
  var land = Land.filled(Patch { ground: :rock })
  for column in 0..20 {
    land.set(Spot { column, row: 8 }, Patch { grass: 100, wood: 100, young: 100 })
    land.set(Spot { column, row: 7 }, patch)
  }

  weather = Weather { dryness: :tinder, winds: List.filled(2, Wind { toward: :north, strength }) }
  origin = Area.between(Spot { column: 0, row: 8 }, Spot { column: 19, row: 8 })
  var fire = Fire.light(1, :lightning, land, weather, origin, edit rng)
  for _ in 0..day { fire.advance(edit rng) }
  expect fire.front().size > 9
  fight(edit fire, crews)
  fire.doused.size
}

test "a crew does three light patches a day, and fewer in heavy fuel or a gale" {
  light = Patch { grass: 100, wood: 88 }
  heavy = Patch { grass: 100, wood: 90 }
  expect days_work(light, :strong, crews: 1, day: 1) == 3
  expect days_work(light, :strong, crews: 3, day: 1) == 9
  expect days_work(heavy, :strong, crews: 2, day: 1) == 3
  expect days_work(light, :gale, crews: 2, day: 1) == 3
  expect days_work(heavy, :gale, crews: 2, day: 1) == 2
}

test "crews do nothing on a fire's first day" {
  expect days_work(open_pines, :calm, crews: 6, day: 0) == 0
}

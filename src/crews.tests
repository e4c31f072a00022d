import random
import ./grid { Area }
import ./land { Land }
import ./patch { Patch }
import ./weather { Dryness, Strength, Weather, Wind }

const open_pines = Patch { grass: 70, wood: 25, young: 15, crowns: 55 }
const choked_pines = Patch { grass: 30, wood: 90, young: 90, crowns: 80 }

fn strike(patch: Patch, dryness: Dryness, strength: Strength, edit rng: random.Rng) -> Fire {
  weather = Weather { dryness, winds: List.filled(10, Wind { toward: :east, strength }) }
  start = Spot { column: 5, row: 7 }
  Fire.light(1, :lightning, Land.filled(patch), weather, Area.between(start, start), edit rng)
}

// Counts the fires, out of a hundred, that get to more than 15 patches.
fn escapes(patch: Patch, dryness: Dryness, strength: Strength, crews: u8) -> Int {
  var rng = random.new(1), count = 0
  for _ in 0..100 {
    var fire = strike(patch, dryness, strength, edit rng)
    while not fire.is_out() {
      fight(edit fire, crews)
      fire.advance(edit rng)
    }

    if fire.burns.size > 15 { count += 1 }
  }

  count
}

test "two crews catch nearly every fire in open pines" {
  expect escapes(open_pines, :parched, :breeze, crews: 0) > 60
  expect escapes(open_pines, :parched, :breeze, crews: 2) < 5
}

test "in choked pines and bad weather, even six crews lose most" {
  expect escapes(choked_pines, :tinder, :strong, crews: 6) > 60
}

test "crews start on the side nearest the village, and leave the crowns alone" (seed: Int) {
  var rng = random.new(seed)
  var fire = strike(choked_pines, :parched, :breeze, edit rng)
  fire.advance(edit rng)
  on_ground = fire.front().filter(spot => not fire.is_crowned(spot))
  fight(edit fire, 1)

  // A choked patch takes a crew the whole day.
  expect fire.doused.size == min(on_ground.size, 1)
  expect fire.doused.keys().first() == on_ground.min_by(spot => grid.distance_to_village(spot))
}

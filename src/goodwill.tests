import random
import ./fire { Kind }
import ./grid
import ./land { Land }
import ./patch { Patch }
import ./samples { area }
import ./weather { Weather, Wind }

// A fire that takes just this area of a meadow, which has the village at W8-X11.
fn fire_over(name: Str, kind: Kind = :lightning) -> Fire {
  var land = Land.filled(Patch { grass: 80 }), rng = random.new(1)
  for spot in grid.village { land.set(spot, Patch { ground: :homes }) }
  weather = Weather { dryness: :dry, winds: [Wind { toward: :east, strength: :calm }] }
  Fire.light(1, kind, land, weather, area(name), edit rng)
}

fn fought(name: Str) -> Fire {
  var fire = fire_over(name)
  fire.send_crews()
  fire
}

test "a fire that's fought earns praise if it's held to 15 patches" {
  expect after_fire(50, fought("a1")) == 54
  expect after_fire(50, fought("a1-o1")) == 53
  expect after_fire(50, fought("a1-p1")) == 49
  expect after_fire(99, fought("a1")) == 100
}

test "smoke costs a point for every 15 patches, and one more if it was planned" {
  expect after_fire(50, fire_over("a1-n1")) == 50
  expect after_fire(50, fire_over("a1-o3")) == 47
  expect after_fire(50, fire_over("a1", :planned)) == 49
}

test "each burned home costs a point, which outweighs any praise" {
  expect after_fire(50, fire_over("w8")) == 45
  expect after_fire(50, fire_over("v8-x9")) == 30
  expect after_fire(50, fought("w8")) == 49
  expect after_fire(3, fire_over("w8")) == 0
}

expect grant(0) == 50 and grant(neutral) == 100 and grant(100) == 150

test mood {
  19 => "angry"
  20 => "grumbling"
  39 => "grumbling"
  40 => "content"
  59 => "content"
  60 => "pleased"
  79 => "pleased"
  80 => "delighted"
}

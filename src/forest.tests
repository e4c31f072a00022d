import ./grid { Area }
import ./weather { Weather, Wind }

const tree = Spot { column: 10, row: 7 }
const far_corner = Spot { column: 0, row: 0 }
const open_pines = Patch { grass: 70, wood: 30, young: 20, crowns: 55 }

fn forest_of(patch: Patch) -> Forest { Forest { land: Land.filled(patch), old_tree: tree } }

// A fire that's rained out before it leaves the one patch.
fn Forest.burn_patch(edit self, spot: Spot, edit rng: Rng) {
  weather = Weather { dryness: :tinder, winds: [Wind { toward: :east, strength: :gale }] }
  @record(Fire.light(@year, :lightning, @land, weather, Area.between(spot, spot), edit rng))
}

test "a fire on the ground scars the tree and clears the fuel, and one elsewhere does neither" {
  var forest = forest_of(open_pines), rng = random.new(1)
  forest.burn_patch(far_corner, edit rng)
  expect forest.scars.is_empty() and forest.land.at(tree) == open_pines

  forest.close_year(:wet, edit rng)
  forest.burn_patch(tree, edit rng)
  expect forest.scars == [Scar { year: 2, fire: 1 }] and forest.is_tree_alive()
  expect forest.land.at(tree).grass == 0 and forest.land.at(tree).has_crowns()
}

test "a crown fire kills the tree, and its record ends there" {
  unburned = forest_of(Patch { grass: 100, wood: 100, young: 100, crowns: 90 })
  var forest = copy unburned, rng = random.new(1)

  // Even this ladder is only climbed about half of the time, so keep the first fire that climbs it.
  for _ in 0..20 {
    forest = copy unburned
    forest.burn_patch(tree, edit rng)
    if forest.fires[0].is_crowned(tree) { break }
  }

  expect forest.fatal_fire == 0 and not forest.land.at(tree).has_crowns()

  for _ in 0..10 { forest.close_year(:wet, edit rng) }
  forest.burn_patch(tree, edit rng)
  expect forest.fires[1].burns.has(tree)
  expect forest.scars == [Scar { year: 1, fire: 0 }] and forest.rings.is_empty()
}

test "rings follow the rain, and narrow when young trees crowd in" {
  var open = forest_of(open_pines), crowded = forest_of(Patch { ..open_pines, young: 60 })
  var rng = random.new(1)
  for climate in Climate.all {
    open.close_year(climate, edit rng)
    crowded.close_year(climate, edit rng)
  }

  expect open.rings == [:wide, :middling, :narrow]
  expect crowded.rings == [:middling, :narrow, :narrow]
}

test "the village rebuilds one patch every five years" {
  var forest = forest_of(Patch { ground: :ruins }), rng = random.new(1)
  for _ in 0..10 { forest.close_year(:wet, edit rng) }
  expect forest.land.homes() == 10
}

test "the whole village is rebuilt in the end, at the close of each fifth year" {
  var forest = forest_of(Patch { ground: :ruins }), rng = random.new(1)
  for year in 1..=50 {
    forest.close_year(:wet, edit rng)
    expect forest.land.homes() == 5 * min(year / 5, 8)
  }
}

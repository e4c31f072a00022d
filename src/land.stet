// The whole mountain, and how a new one is laid out.
import random { Rng }
import ./grid { Direction, Spot, distance_to_nearest, village }
import ./patch { Patch, homes_per_patch }
import ./weather { Climate }

pub data Land { rows: [[Patch; grid.width]; grid.height] }

pub fn Land.filled(patch: Patch) -> Land { Land { rows: [[patch; grid.width]; grid.height] } }

pub fn Land.at(self, spot: Spot) -> Patch { @rows[spot.row][spot.column] }

pub fn Land.set(edit self, spot: Spot, patch: Patch) { @rows[spot.row][spot.column] = patch }

pub fn Land.count(self, matches: fn(Patch) -> Bool) -> Int {
  grid.spots.count(spot => matches(@at(spot)))
}

pub fn Land.homes(self) -> Int { homes_per_patch * @count(patch => patch.ground == :homes) }

// A year's growth. Pine seed doesn't travel far, so the middle of a large burn stays bare for long.
pub fn Land.grow(edit self, climate: Climate, edit rng: Rng) {
  // Every patch grows, by just one year.
  claim every spot: Spot { has_grown((old self).at(spot), @at(spot), climate) }

  proof grid.spots_are_in_reading_order()
  for at, spot in grid.spots {
    invariant every each: Spot {
      if grid.position(each) < at {
        has_grown((old self).at(each), @at(each), climate)
      } else {
        @at(each) == (old self).at(each)
      }
    }

    has_seed_trees = @at(spot).has_crowns() or spot.neighbors().any(near => @at(near).has_crowns())
    is_seeded = rng.below(100) < if has_seed_trees { 70 } else { 10 }
    @set(spot, @at(spot).grown(climate, is_seeded))
  }
}

pub spec fn has_grown(was: Patch, now: Patch, climate: Climate) -> Bool {
  now == was.grown(climate, is_seeded: true) or now == was.grown(climate, is_seeded: false)
}

pub fn Land.rebuild_one_patch(edit self) {
  spot = village.first_where(spot => @at(spot).ground == :ruins) else return
  @set(spot, Patch { ground: :homes })
}

pub fn Land.generate(edit rng: Rng) -> Land {
  var land = Land.filled(Patch {})
  thickets = rng.sample(grid.spots, 5)
  meadows = rng.sample(grid.spots, 4)
  for spot in grid.spots {
    land.set(
      spot,
      if is_rocky(spot, edit rng) {
        Patch { ground: :rock }
      } else if distance_to_nearest(spot, meadows) <= rng.below(3) - 1 {
        Patch { grass: rng.between(70, 100) }
      } else {
        pines(distance_to_nearest(spot, thickets), edit rng)
      },
    )
  }

  land.carve_creek(edit rng)
  for spot in village { land.set(spot, Patch { ground: :homes }) }
  land
}

// Half of the ridge is bare, and outcrops thin out below it.
fn is_rocky(spot: Spot, edit rng: Rng) -> Bool {
  rng.below(100) < match spot.row {
    0 => 50
    1 => 20
    else => 1
  }
}

// A stand that has gone unburned for a while, and for longest near the heart of a thicket.
fn pines(distance_to_thicket: Int, edit rng: Rng) -> Patch {
  years_unburned = rng.between(4, 10) + 4 * max(4 - distance_to_thicket, 0)
  Patch {
    grass: rng.between(45, 60),
    wood: 10 + 2 * years_unburned,
    young: 2 * years_unburned,
    crowns: rng.between(45, 65),
  }
}

// The creek rises partway down the slope, so a fire can get around its head. It never steps
// diagonally, which would leave a gap that flames could cross.
fn Land.carve_creek(edit self, edit rng: Rng) {
  var column = rng.between(6, 8)
  for row in 4..grid.height {
    @set(Spot { column, row }, Patch { ground: :creek })
    if row % 2 == 1 { column += rng.between(-1, 1) }
    @set(Spot { column, row }, Patch { ground: :creek })
  }
}

test "every mountain is mostly pines, with a whole village and a creek to its foot" (seed: Int) {
  var rng = random.new(seed)
  land = Land.generate(edit rng)
  expect land.count(patch => patch.has_crowns()) > 250
  expect land.count(patch => patch.ground == :homes) == 8
  expect land.rows[grid.height - 1].any(patch => patch.ground == :creek)
}

test "young trees come back first beside the surviving pines" {
  var land = Land.filled(Patch {}), rng = random.new(1)
  land.set(Spot { column: 0, row: 0 }, Patch { crowns: 50 })
  for _ in 0..20 { land.grow(:ordinary, edit rng) }
  expect land.at(Spot { column: 1, row: 0 }).cover() == :saplings
  expect land.at(Spot { column: 9, row: 9 }).cover() == :meadow
}

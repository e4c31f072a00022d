// How likely a fire is to do each thing that it may do, in percent. These numbers are the game's
// balance. What a fire may do at all is decided in fire.stet, and doesn't depend on them.
import ./grid { Direction }
import ./patch { Patch }
import ./weather { Dryness, Wind }

// The chance that flames even get to try the fuel outside a planned burn's line.
pub const of_crossing_a_line = 15

// The chance that flames in `source` cross into `target`, which lies in that direction.
pub fn of_spread(
  source: Patch,
  is_crowning: Bool,
  target: Patch,
  direction: Direction,
  dryness: Dryness,
  wind: Wind,
) -> Int {
  // Homes stand in cleared yards, so what matters is how hot the fire beside them is.
  base = if target.ground != :homes {
    target.surface_fuel() + if is_crowning { 35 } else { 0 }
  } else if is_crowning {
    55
  } else if source.ground == :homes {
    20
  } else {
    max(source.wood + source.young - 15, 0) / 9
  }

  slope = 100 - 25 * direction.down
  reach = if direction.across != 0 and direction.down != 0 { 75 } else { 100 }
  base * dryness.percent * wind_percent(direction, wind) * slope * reach / 100_000_000
}

fn wind_percent(direction: Direction, wind: Wind) -> Int {
  agreement = direction.across * wind.toward.across + direction.down * wind.toward.down
  100
    + if direction == wind.toward {
      wind.strength.push
    } else if agreement > 0 {
      wind.strength.push / 2
    } else if agreement < 0 {
      -wind.strength.push / 3
    } else {
      0
    }
}

// The chance that a burning patch throws an ember that's still alight when it lands.
pub fn of_ember(source: Patch, is_crowning: Bool, dryness: Dryness, wind: Wind) -> Int {
  base = if is_crowning { 35 } else { source.wood / 12 }
  base * dryness.percent * wind.strength.push / 10_000
}

// The chance that flames climb a patch's own ladder into its crowns.
pub fn of_torching(patch: Patch, dryness: Dryness, wind: Wind) -> Int {
  (patch.ladder() - 75) * severity(dryness, wind) / 200
}

// The chance that a crown fire stays aloft as it enters a patch. It drops where the crowns are far
// apart and there's little heat below them.
pub fn of_crown_run(patch: Patch, dryness: Dryness, wind: Wind) -> Int {
  max(patch.crowns + patch.ladder() / 2 - 72, 0) * severity(dryness, wind) / 25
}

// This is next to nothing for dry fuel in still air, and 110 at the worst.
fn severity(dryness: Dryness, wind: Wind) -> Int {
  max(dryness.percent + wind.strength.push / 2 - 80, 0)
}

test "homes catch from woody fuel, a crown fire or each other, and not from grass" {
  homes = Patch { ground: :homes }
  still = Wind { toward: :east, strength: :calm }
  expect of_spread(Patch { grass: 100 }, false, homes, :east, :tinder, still) == 0
  expect of_spread(Patch { wood: 60, young: 60 }, false, homes, :east, :dry, still) > 0
  expect of_spread(Patch { crowns: 60 }, true, homes, :east, :dry, still) > 0
  expect of_spread(homes, false, homes, :east, :dry, still) > 0
}

test "fire runs best uphill, downwind, and through dry, heavy fuel" {
  light = Patch { grass: 60 }
  heavy = Patch { grass: 60, wood: 60 }
  still = Wind { toward: :east, strength: :calm }
  gale = Wind { toward: :east, strength: :gale }
  level = of_spread(light, false, light, :east, :dry, still)
  expect of_spread(light, false, light, :south, :dry, still) < level
  expect of_spread(light, false, light, :north, :dry, still) > level
  expect of_spread(light, false, light, :west, :dry, gale) < level
  expect of_spread(light, false, light, :east, :dry, gale) > level
  expect of_spread(light, false, light, :east, :tinder, still) > level
  expect of_spread(light, false, heavy, :east, :dry, still) > level
}

test "a crown fire runs through open pines the more readily with fuel beneath them" {
  gale = Wind { toward: :east, strength: :gale }
  (burned, slash) = (Patch { grass: 60, crowns: 50 }, Patch { grass: 60, wood: 90, crowns: 50 })
  expect slash.cover() == :open
  expect of_crown_run(burned, :tinder, gale) < of_crown_run(slash, :tinder, gale)
}

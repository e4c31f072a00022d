// How likely a fire is to do each thing that it may do, in percent. These numbers are the game's
// balance. What a fire may do at all is decided in fire.stet, and doesn't depend on them.
import ./grid { Direction }
import ./patch { Patch }
import ./weather { Dryness, Wind }

// The chance that flames in `source` cross into `target`, which lies in that direction.
pub fn of_spread(
  source: Patch,
  target: Patch,
  direction: Direction,
  dryness: Dryness,
  wind: Wind,
) -> Int {
  // Homes stand in cleared yards, so what matters is how hot the fire beside them is.
  base = if target.ground != :homes {
    target.surface_fuel()
  } else if source.ground == :homes {
    25
  } else {
    source.surface_fuel() / 4
  }

  slope = 100 - 25 * direction.down
  reach = if direction.across != 0 and direction.down != 0 { 75 } else { 100 }
  base * dryness.percent * wind_percent(direction, wind) * slope * reach / 100_000_000
}

fn wind_percent(direction: Direction, wind: Wind) -> Int {
  agreement = direction.across * wind.toward.across + direction.down * wind.toward.down
  100
    + if direction == wind.toward {
      wind.strength.push
    } else if agreement > 0 {
      wind.strength.push / 2
    } else if agreement < 0 {
      -wind.strength.push / 3
    } else {
      0
    }
}

// The chance that a burning patch throws an ember that's still alight when it lands.
pub fn of_ember(source: Patch, dryness: Dryness, wind: Wind) -> Int {
  source.wood / 5 * dryness.percent * wind.strength.push / 10_000
}

test "fire runs best uphill, downwind, and through dry, heavy fuel" {
  light = Patch { grass: 60 }
  heavy = Patch { grass: 60, wood: 60 }
  still = Wind { toward: :east, strength: :calm }
  gale = Wind { toward: :east, strength: :gale }
  level = of_spread(light, light, :east, :dry, still)
  expect of_spread(light, light, :south, :dry, still) < level
  expect of_spread(light, light, :north, :dry, still) > level
  expect of_spread(light, light, :west, :dry, gale) < level
  expect of_spread(light, light, :east, :dry, gale) > level
  expect of_spread(light, light, :east, :tinder, still) > level
  expect of_spread(light, heavy, :east, :dry, still) > level
}

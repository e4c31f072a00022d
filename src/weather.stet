// The climate and the lightning. They depend on the seed alone, so that every warden of the same
// mountain meets the same storms.
import random { Rng }
import ./grid { Direction, Spot }

pub const century = 100

pub type Year = Int where 1 <= it <= century

pub type Years = Int where 1 <= it <= century

pub table Climate | title: Str         | growth: Int {
  wet             | "a wet year"       | 3
  ordinary        | "an ordinary year" | 2
  drought         | "a drought year"   | 1
}

// `percent` scales the chance that fuel catches.
pub table Dryness | title: Str      | percent: Int {
  damp            | "damp"          | 60
  dry             | "dry"           | 85
  parched         | "parched"       | 105
  tinder          | "dry as tinder" | 130
}

// `push` is how many percent the wind adds to a fire's chances straight downwind, and `ember_reach`
// is how many patches it can carry an ember.
pub table Strength | title: Str      | push: Int | ember_reach: u8 {
  calm             | "still air"     | 0         | 0
  breeze           | "a breeze"      | 30        | 2
  strong           | "a strong wind" | 70        | 3
  gale             | "a gale"        | 120       | 4
}

pub data Wind { toward: Direction, strength: Strength }

// The weather over one fire. There's a wind for each day, and then the rain comes.
pub data Weather { dryness: Dryness, winds: List<Wind> } where winds.size >= 1

pub data Strike { spot: Spot, weather: Weather }

pub data Season { climate: Climate, strikes: List<Strike> }

// Lightning spares the village, since a warden could do nothing about that.
const wild_spots: List<Spot> = grid.spots.filter(spot => not grid.village.has(spot))

// Stream 0 of a seed is left for the mountain and its fires.
pub fn Season.of(seed: Int, year: Year) -> Season {
  var rng = random.stream(seed, year)

  // Droughts grow more common as the century goes on.
  climate = pick(edit rng, Climate.all, [30 - year / 7, 55, 15 + year / 5])
  strike_count = pick(edit rng, [0, 1, 2, 3], match climate {
    :wet => [40, 45, 15, 0]
    :ordinary => [20, 45, 30, 5]
    :drought => [0, 35, 45, 20]
  })

  var strikes = List<Strike>()
  for _ in 0..strike_count {
    spot = rng.choice(wild_spots) else panic("the map is empty")
    strikes.push(Strike { spot, weather: summer_weather(climate, edit rng) })
  }

  Season { climate, strikes }
}

fn summer_weather(climate: Climate, edit rng: Rng) -> Weather {
  dryness = pick(edit rng, Dryness.all, match climate {
    :wet => [55, 40, 5, 0]
    :ordinary => [20, 50, 25, 5]
    :drought => [0, 25, 45, 30]
  })

  days = rng.between(3, 7) + 2 * Int(dryness)
  var winds: List<Wind> = [any_wind(edit rng)]
  while winds.size < days {
    winds.push(if rng.below(4) == 0 { any_wind(edit rng) } else { winds[winds.size - 1] })
  }

  Weather { dryness, winds }
}

// A planned burn waits for a breeze away from the village, but can't count on the days after it.
pub fn Weather.for_planned_burn(climate: Climate, edit rng: Rng) -> Weather {
  dryness: Dryness = match climate {
    :wet => :damp
    :ordinary => :dry
    :drought => :parched
  }

  quiet = Wind { toward: :west, strength: :breeze }
  later = any_wind(edit rng)
  Weather { dryness, winds: [quiet, later, later, later, later] }
}

// Most winds blow from the west, toward the village.
fn any_wind(edit rng: Rng) -> Wind {
  Wind {
    toward: pick(edit rng, Direction.all, [8, 22, 32, 16, 6, 5, 6, 5]),
    strength: pick(edit rng, Strength.all, [28, 42, 22, 8]),
  }
}

fn pick<T: Copy>(edit rng: Rng, choices: [T], weights: [Int]) -> T {
  require choices.size == weights.size

  choices[rng.weighted(weights.map(weight => F64(weight))) else panic("no choice has any weight")]
}

test "a seed always gives the same season" (seed: Int, year: Year) {
  expect Season.of(seed, year) == Season.of(seed, year)
}

test "droughts are more common late in the century" {
  var early = 0, late = 0
  for seed in 0..500 {
    if Season.of(seed, 1).climate == :drought { early += 1 }
    if Season.of(seed, century).climate == :drought { late += 1 }
  }

  expect 50 < early and early * 3 < late * 2
}

test "a planned burn begins in a breeze away from the village, in fuel as dry as the year" (
  seed: Int,
) {
  var rng = random.new(seed)
  burns = Climate.all.map(climate => Weather.for_planned_burn(climate, edit rng))
  expect burns.map(burn => burn.dryness) == [:damp, :dry, :parched]
  expect burns.all(burn => burn.winds[0] == Wind { toward: :west, strength: :breeze })
}

test "lightning never strikes the village" {
  strikes = Season.of(each(0..20), each(1..=century)).strikes
  expect strikes.all(strike => grid.distance_to_village(strike.spot) > 0)
}

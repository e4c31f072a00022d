import ./patch { Patch }
import ./weather { Strength }

const deadfall = Patch { grass: 60, wood: 100 }
const open_pines = Patch { grass: 70, wood: 20, young: 10, crowns: 55 }
const choked_pines = Patch { grass: 30, wood: 90, young: 90, crowns: 80 }
const west_side = Spot { column: 5, row: 7 }

fn steady(strength: Strength, days: Size = 20) -> Weather {
  Weather { dryness: :tinder, winds: List.filled(days, Wind { toward: :east, strength }) }
}

fn burn_out(land: Land, weather: Weather, start: Spot, seed: Int) -> Fire {
  var rng = random.new(seed)
  var fire = Fire.light(1, :lightning, land, weather, Area.between(start, start), edit rng)
  while not fire.is_out() { fire.advance(edit rng) }
  fire
}

// Heavy fuel, with a creek all the way down column I.
fn divided_land() -> Land {
  var land = Land.filled(deadfall)
  for row in 0..grid.height { land.set(Spot { column: 8, row }, Patch { ground: :creek }) }
  land
}

test "lightning starts nothing where there's no fuel" {
  bare = each(Patch { ground: :rock }, Patch { ground: :ruins }, Patch { grass: 20 })
  expect burn_out(Land.filled(bare), steady(:gale), west_side, 1).burns.is_empty()
}

test "in still air, a fire burns most of its side of the creek, and stops there" {
  fire = burn_out(divided_land(), steady(:calm), west_side, each(0..10))
  expect fire.burns.size > 8 * grid.height * 3 / 4
  expect fire.burns.all((spot, _) => spot.column < 8)
}

test "a gale carries embers over the creek, but only downwind" {
  seed = each(0..10)
  expect burn_out(divided_land(), steady(:gale), west_side, seed).burns
    .any((spot, _) => spot.column > 8)
  east_side = Spot { column: 10, row: 7 }
  expect burn_out(divided_land(), steady(:gale), east_side, seed).burns
    .all((spot, _) => spot.column > 8)
}

// Each step from a patch to one that its embers lit, as (columns east, rows south).
fn ember_flights(toward: Direction, strength: Strength) -> List<(Int, Int)> {
  weather = Weather { dryness: :tinder, winds: List.filled(6, Wind { toward, strength }) }
  var flights = Set<(Int, Int)>()
  for seed in 0..20 {
    fire = burn_out(Land.filled(choked_pines), weather, Spot { column: 12, row: 7 }, seed)
    for spot, burn in fire.burns {
      if burn.cause is :ember(from) {
        flights.add((spot.column - from.column, spot.row - from.row))
      }
    }
  }

  flights.keys().sorted()
}

test "a harder wind carries embers farther" {
  expect ember_flights(:east, :calm).is_empty()
  expect ember_flights(:east, :breeze) == [(2, 0)]
  expect ember_flights(:east, :strong) == [(2, 0), (3, 0)]
  expect ember_flights(:east, :gale) == [(2, 0), (3, 0), (4, 0)]
}

test "embers fly the way that the wind is named" {
  (toward, flight) = each(
    (Direction.north, (0, -2)),
    (Direction.northeast, (2, -2)),
    (Direction.southeast, (2, 2)),
    (Direction.south, (0, 2)),
    (Direction.southwest, (-2, 2)),
    (Direction.west, (-2, 0)),
    (Direction.northwest, (-2, -2)),
  )
  expect ember_flights(toward, :breeze) == [flight]
}

test "the rain ends a fire" {
  fire = burn_out(Land.filled(deadfall), steady(:calm, days: 2), west_side, each(0..10))
  expect fire.day == 2 and fire.burns.all((spot, _) => spot.distance_to(west_side) <= 2)
}

test "under open pines, the worst weather leaves a fire on the ground" {
  fire = burn_out(Land.filled(open_pines), steady(:gale), west_side, each(0..10))
  expect fire.burns.all((_, burn) => not burn.is_crowning())
}

test "in choked pines, the same weather lifts it into the crowns" {
  fire = burn_out(Land.filled(choked_pines), steady(:gale), west_side, each(0..10))
  expect fire.burns.count((_, burn) => burn.is_crowning()) > 200
  expect fire.burns.any((_, burn) => burn.flame == :torching)
}

test "a crown fire runs only a little way into open pines if the fuel beneath them is light" {
  var land = Land.filled(open_pines)
  for spot in grid.spots.filter(spot => spot.column < 10) { land.set(spot, choked_pines) }
  for spot in grid.spots.filter(spot => spot.column == 10) {
    land.set(spot, Patch { ..open_pines, wood: 40, young: 20 })
  }

  fires = List.filled_by(10, seed => burn_out(land, steady(:strong), west_side, seed))

  // Each patch at the edge has about one chance in three, so now and then none of them crowns.
  expect fires.count(
    fire => fire.burns.any((spot, burn) => spot.column == 10 and burn.flame == :running)
  ) >= 8
  expect fires.all(
    fire => fire.burns.all((spot, burn) => spot.column < 18 or not burn.is_crowning())
  )
}

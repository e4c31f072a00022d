// One fire, a day at a time. A patch burns for the one day on which it catches, and the fire keeps
// the reason that it caught.
import random { Rng }
import ./grid { Area, Direction, Spot }
import ./land { Land }
import ./odds
import ./patch { homes_per_patch, least_ladder }
import ./weather { Weather, Wind, Year }

pub type Cause = lit | flames(from: Spot) | ember(from: Spot)

// Both `torching` and `running` are fire in the crowns. One climbed there, and one came across.
pub type Flame = surface | torching | running

pub data Burn { day: Size, cause: Cause, flame: Flame }

pub fn Burn.is_crowning(self) -> Bool { @flame != :surface }

pub type Kind = lightning | planned

pub type Fire {
  pub readonly year: Year,
  pub readonly kind: Kind,
  pub readonly land: Land,  // as it was before the fire
  pub readonly weather: Weather,
  pub readonly origin: Area,
  pub readonly day: Size = 0,
  pub readonly burns: Map<Spot, Burn> = Map(),
  pub readonly doused: Set<Spot> = Set(),  // put out by a crew before they could spread
  pub readonly fought_from: Size? = none,  // the day that crews were sent
}
  claim every _, burn in @burns { burn.day <= @day }

  // Nothing burns without fuel.
  claim every spot, _ in @burns { can_burn(@land, spot) }

  // Each patch was lit at the start, or caught from one that was burning the day before: by flames
  // if that's next to it, or by an ember if the wind was blowing its way, and hard enough.
  claim every spot, burn in @burns { explains(self, burn.cause, spot, burn.day) }

  // Fire reaches the treetops only from enough fuel below, or from the burning crowns next door.
  claim every spot, burn in @burns { explains_flame(self, burn, spot) }

  // The map can be trusted: pines that it shows as open never torch.
  claim every spot, burn in @burns {
    if burn.flame == :torching { @land.at(spot).cover() is :crowded | :choked }
  }

  // Crews put out only what's burning on the ground.
  claim every spot in @doused { @burns.get(spot) is some(burn) and burn.flame == :surface }

  // A planned burn never puts a match to a home.
  claim every spot, burn in @burns {
    if @kind == :planned and burn.cause == :lit { @land.at(spot).ground != :homes }
  }

  // What has burned stays burned, in the same way.
  claim every method {
    every spot, burn in old @burns { @burns.get(spot) == burn }
  }

// The claims' terms are written from the rules, and share nothing with the code that they check.
spec fn can_burn(land: Land, spot: Spot) -> Bool {
  patch = land.rows[spot.row][spot.column]
  patch.ground == :homes or (patch.ground == :soil and patch.grass + patch.wood + patch.young >= 30)
}

spec fn explains(fire: Fire, cause: Cause, spot: Spot, day: Int) -> Bool {
  match cause {
    :lit => day == 0 and fire.origin.has(spot)
    :flames(from) => burned_on(fire, from, day - 1) and is_beside(from, spot)
    :ember(from) => burned_on(fire, from, day - 1)
      and fire.weather.winds.get(day - 1) is some(wind)
      and is_downwind(from, spot, wind)
  }
}

spec fn explains_flame(fire: Fire, burn: Burn, spot: Spot) -> Bool {
  patch = fire.land.rows[spot.row][spot.column]
  has_treetops = patch.ground == :soil and patch.crowns >= 20
  match burn.flame {
    :surface => true
    :torching =>
      has_treetops and patch.young > 0 and patch.grass + 2 * patch.wood + 4 * patch.young >= 320
    :running => has_treetops
      and burn.cause is :flames(from)
      and fire.burns.get(from) is some(source)
      and source.flame != :surface
  }
}

spec fn burned_on(fire: Fire, spot: Spot, day: Int) -> Bool {
  fire.burns.get(spot) is some(burn) and burn.day == day and not fire.doused.has(spot)
}

spec fn is_beside(a: Spot, b: Spot) -> Bool {
  a != b and -1 <= a.column - b.column <= 1 and -1 <= a.row - b.row <= 1
}

spec fn is_downwind(from: Spot, to: Spot, wind: Wind) -> Bool {
  any steps in 2..=4 {
    steps <= longest_flight(wind.strength)
      and to.column == from.column + steps * wind.toward.across
      and to.row == from.row + steps * wind.toward.down
  }
}

spec fn longest_flight(strength: weather.Strength) -> Int {
  match strength {
    :calm => 0
    :breeze => 2
    :strong => 3
    :gale => 4
  }
}

// Lights each patch of the origin that has fuel. A planned burn goes around any homes.
pub fn Fire.light(
  year: Year,
  kind: Kind,
  land: Land,
  weather: Weather,
  origin: Area,
  edit rng: Rng,
) -> Fire {
  claim every spot: Spot {
    patch = land.at(spot)
    if origin.has(spot) and patch.ground == :soil and patch.has_fuel() { result.burns.has(spot) }
  }

  var fire = Fire { year, kind, land, weather, origin }
  spots = origin.spots()
  for at, spot in spots {
    invariant every lit in spots[..at] {
      if land.at(lit).ground == :soil and land.at(lit).has_fuel() { fire.burns.has(lit) }
    }

    if kind == :planned and land.at(spot).ground == :homes { continue }
    fire.ignite(spot, :lit, weather.winds[0], edit rng)
  }

  fire
}

// Today's wind, or none once the rain has come.
pub fn Fire.wind(self) -> Wind? { @weather.winds.get(@day) }

pub fn Fire.is_burning(self, spot: Spot) -> Bool {
  @wind() is not none
    and @burns.get(spot) is some(burn)
    and burn.day == @day
    and not @doused.has(spot)
}

pub fn Fire.front(self) -> List<Spot> {
  claim every spot in result { burned_on(self, spot, @day) }

  @burns.keys().filter(spot => @is_burning(spot))
}

pub fn Fire.is_out(self) -> Bool { @front().is_empty() }

pub fn Fire.is_crowned(self, spot: Spot) -> Bool {
  @burns.get(spot) is some(burn) and burn.is_crowning()
}

pub fn Fire.crowned_count(self) -> Size { @burns.count((_, burn) => burn.is_crowning()) }

pub fn Fire.homes_lost(self) -> Int {
  homes_per_patch * @burns.count((spot, _) => @land.at(spot).ground == :homes)
}

pub fn Fire.send_crews(edit self) { @fought_from = @fought_from else @day }

// Puts out a patch that's burning.
pub fn Fire.douse(edit self, spot: Spot) {
  require @is_burning(spot)
  proved require not @is_crowned(spot)

  @doused.add(spot)
}

// Lets the fire burn for a day.
pub fn Fire.advance(edit self, edit rng: Rng) {
  // Whatever catches does so on the new day.
  claim every spot, burn in @burns { (old @burns).has(spot) or burn.day == @day }

  wind = @wind() else return
  sources = @front()
  @day += 1
  for source in sources {
    invariant every spot in sources { burned_on(self, spot, @day - 1) }
    invariant every spot, burn in @burns { (old @burns).has(spot) or burn.day == @day }

    for direction in Direction.all { @send_flames(source, direction, wind, edit rng) }

    @send_ember(source, wind, edit rng)
  }
}

fn Fire.send_flames(edit self, source: Spot, direction: Direction, wind: Wind, edit rng: Rng) {
  proved require burned_on(self, source, @day - 1)

  target = source.moved(direction) else return
  chance = odds.of_spread(
    @land.at(source),
    @is_crowned(source),
    @land.at(target),
    direction,
    @weather.dryness,
    wind,
  )
  crosses_line = @kind == :planned and @origin.has(source)
  if crosses_line and rng.below(100) >= odds.of_crossing_a_line { return }
  if rng.below(100) < chance { @ignite(target, :flames(source), wind, edit rng) }
}

fn Fire.send_ember(edit self, source: Spot, wind: Wind, edit rng: Rng) {
  proved require burned_on(self, source, @day - 1) and @weather.winds.get(@day - 1) == wind

  if wind.strength == :calm { return }
  chance = odds.of_ember(@land.at(source), @is_crowned(source), @weather.dryness, wind)
  if rng.below(100) >= chance { return }
  target = source.moved(wind.toward, u8(rng.between(2, wind.strength.ember_reach))) else return
  @ignite(target, :ember(source), wind, edit rng)
}

fn Fire.ignite(edit self, spot: Spot, cause: Cause, wind: Wind, edit rng: Rng) {
  proved require explains(self, cause, spot, @day)
  proved require if @kind == :planned and cause == :lit { @land.at(spot).ground != :homes }

  if @burns.has(spot) or not @land.at(spot).has_fuel() { return }
  @burns[spot] = Burn { day: @day, cause, flame: @flame_at(spot, cause, wind, edit rng) }
}

fn Fire.flame_at(self, spot: Spot, cause: Cause, wind: Wind, edit rng: Rng) -> Flame {
  patch = @land.at(spot)
  if not patch.has_crowns() { return :surface }
  comes_aloft = cause is :flames(from) and @is_crowned(from)
  if comes_aloft and rng.below(100) < odds.of_crown_run(patch, @weather.dryness, wind) {
    return :running
  }

  has_ladder = patch.ladder() >= least_ladder
  if has_ladder and rng.below(100) < odds.of_torching(patch, @weather.dryness, wind) {
    return :torching
  }

  :surface
}

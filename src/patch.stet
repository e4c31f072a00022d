// One patch of the mountain, and its layers of fuel.
import ./weather { Climate }

// How full a layer is, in percent.
pub type Load = Int where 0 <= it <= 100

pub type Ground = soil | rock | creek | homes | ruins

pub data Patch {
  ground: Ground = :soil,
  grass: Load = 0,
  wood: Load = 0,    // fallen wood
  young: Load = 0,   // young trees
  crowns: Load = 0,  // the tops of the grown trees
}

pub const homes_per_patch = 5

// Below this, the crowns are too far apart to burn.
pub const least_crowns = 20

// The ladder that can lead flames into the crowns in the worst weather, and in ordinary dry
// weather.
pub const least_ladder = 80
pub const choked_ladder = 120

// The percent chance that flames next door take hold here, on level ground in still air.
pub fn Patch.surface_fuel(self) -> Int { (6 * @grass + 6 * @wood + 3 * @young) / 20 }

pub fn Patch.has_fuel(self) -> Bool {
  @ground == :homes or (@ground == :soil and @surface_fuel() >= 10)
}

pub fn Patch.has_crowns(self) -> Bool { @ground == :soil and @crowns >= least_crowns }

// How well the lower layers lead flames upward. Young trees count most, since they stand upright.
pub fn Patch.ladder(self) -> Int { @grass / 4 + @wood / 2 + @young }

// A layer stops building up once it's full.
fn plus(load: Load, gain: Size) -> Load { min(load + gain, 100) }

// The patch a year later, if nothing burns or cuts it. `is_seeded` says that seedlings took root.
pub fn Patch.grown(self, climate: Climate, is_seeded: Bool) -> Patch {
  // Left alone, the woody fuel only ever builds up.
  claim result.wood >= @wood and result.young >= @young and result.crowns >= @crowns
  claim result.ground == @ground

  if @ground != :soil { return self }

  // Grass comes back in a few years, as far as the shade lets it.
  room_for_grass = 100 - @crowns / 2 - @young / 3

  // An open stand settles at 55. Only a crowd of young trees, growing up, closes it further.
  is_filling_in = @young >= 45 or (@crowns < 55 and (@has_crowns() or @young >= 10))
  Patch {
    ground: :soil,
    grass: min(@grass + 8 * climate.growth, room_for_grass),
    wood: plus(@wood, (@crowns + @young + 20) / 70 + if climate == :drought { 1 } else { 0 }),
    young: plus(@young, if is_seeded { climate.growth } else { 0 }),
    crowns: plus(@crowns, if is_filling_in { 1 } else { 0 }),
  }
}

pub fn Patch.needs_thinning(self) -> Bool { @young >= 10 or @crowns > 60 }

// Thinning fells the young trees and opens the crowns, but leaves the slash on the ground.
pub fn Patch.thinned(self) -> Patch {
  // No ladder is left for a fire to climb.
  claim result.young == 0 and result.ladder() < least_ladder

  Patch { ..self, wood: plus(@wood, @young / 3), young: 0, crowns: min(@crowns, 50) }
}

// What a fire on the ground leaves. It clears the lower layers, and heavy fuel scorches some
// crowns.
pub fn Patch.underburned(self) -> Patch {
  claim result.grass == 0
    and result.wood <= @wood / 3
    and result.young <= max(@young / 4, @young - 40)

  if @ground == :homes { return Patch { ground: :ruins } }

  // In an old thicket many trees have outgrown a ground fire, and only a saw will shift them.
  survivors = max(@young / 4, @young - 40)
  scorched = @crowns * max(@ladder() - 60, 0) / 500
  Patch { ground: @ground, wood: @wood / 3, young: survivors, crowns: @crowns - scorched }
}

// What a crown fire leaves, which is dead trunks.
pub fn Patch.killed(self) -> Patch { Patch { ground: @ground, wood: @crowns / 3 } }

// What a patch looks like from the lookout.
pub table Cover | symbol: Char | title: Str {
  open          | '^'          | "open pines"
  crowded       | 'A'          | "crowded pines"
  choked        | 'M'          | "choked pines"
  saplings      | 't'          | "young trees"
  meadow        | '"'          | "grass"
  rock          | ' '          | "bare rock"
  creek         | '~'          | "creek"
  homes         | 'H'          | "homes"
  ruins         | '_'          | "burned homes"
}

pub fn Patch.cover(self) -> Cover {
  match @ground {
    :rock => :rock
    :creek => :creek
    :homes => :homes
    :ruins => :ruins
    :soil if not @has_crowns() => if @young >= 30 { :saplings } else { :meadow }
    :soil if @ladder() >= choked_ladder => :choked
    :soil if @ladder() >= least_ladder => :crowded
    :soil => :open
  }
}

expect each(Patch { grass: 34 }, Patch { wood: 34 }, Patch { young: 67 }).has_fuel()

expect not each(Patch { grass: 33 }, Patch { wood: 33 }, Patch { young: 66, crowns: 100 })
  .has_fuel()

expect Patch { grass: 100, wood: 100, crowns: 60 }.cover() == :open
expect Patch { wood: 40, young: 60, crowns: 60 }.cover() == :crowded
expect Patch { wood: 80, young: 80, crowns: 60 }.cover() == :choked
expect Patch { young: 80, crowns: 19 }.cover() == :saplings

expect Patch { grass: 30, wood: 90, young: 90, crowns: 75 }.killed() == Patch { wood: 25 }

test "open pines that never burn are crowded in 35 years, and choked in 55" {
  var patch = Patch { grass: 60, wood: 10, crowns: 50 }
  for year in 1..=55 {
    patch = patch.grown(:ordinary, is_seeded: year % 3 != 0)
    if year == 20 { expect patch.cover() == :open }
    if year == 35 { expect patch.cover() == :crowded }
  }

  expect patch.cover() == :choked
}

test "a choked stand needs thinning as well as a burn to stay open" {
  choked = Patch { grass: 35, wood: 90, young: 90, crowns: 75 }
  var burned = choked.underburned(), thinned = choked.thinned().underburned()
  for year in 1..=10 {
    burned = burned.grown(:ordinary, is_seeded: year % 3 != 0)
    thinned = thinned.grown(:ordinary, is_seeded: year % 3 != 0)
  }

  expect burned.cover() == :crowded and thinned.cover() == :open
}

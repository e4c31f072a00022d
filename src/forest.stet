// The forest through the years: its land, the log of its fires, and the old tree that records them.
import random { Rng }
import ./fire { Fire }
import ./grid { Spot }
import ./land { Land }
import ./patch { Patch }
import ./weather { Climate, Year, century }

const years_to_rebuild = 5

// `fire` is a position in the forest's log.
pub data Scar { year: Year, fire: Size }

pub type Ring = narrow | middling | wide

pub type Forest {
  pub readonly year: Year = 1,
  pub readonly land: Land,
  pub readonly fires: List<Fire> = [],
  pub readonly old_tree: Spot,
  pub readonly rings: List<Ring> = [],  // one for each year that the tree has lived through
  pub readonly scars: List<Scar> = [],
  pub readonly fatal_fire: Size? = none,
}
  // The log is in order of years, and has nothing from a year to come.
  claim every i, fire in @fires {
    fire.year <= @year and every earlier in @fires[..i] { earlier.year <= fire.year }
  }

  // Every scar matches a fire that reached the tree that year.
  claim every scar in @scars {
    @fires.get(scar.fire) is some(fire) and fire.year == scar.year and fire.burns.has(@old_tree)
  }

  // No fire that reached the living tree is missing from its scars, however long ago it was.
  claim every i, fire in @fires {
    if fire.burns.has(@old_tree) and not (@fatal_fire is some(fatal) and fatal < i) {
      @scars.has(Scar { year: fire.year, fire: i })
    }
  }

  // No fire leaves two scars, and the scars are in order.
  claim every i in 1..@scars.size { @scars[i - 1].fire < @scars[i].fire }

  // The tree dies only of a fire in its own crown, and no later fire scars it.
  claim if @fatal_fire is some(fatal) {
    @fires.get(fatal) is some(fire)
      and fire.burns.get(@old_tree) is some(burn)
      and burn.flame != :surface
      and every scar in @scars { scar.fire <= fatal }
  }

  // It dies of the first such fire.
  claim every i, fire in @fires {
    if fire.burns.get(@old_tree) is some(burn) and burn.flame != :surface {
      @fatal_fire is some(fatal) and fatal <= i
    }
  }

// The old tree stands in open pines, between the creek and the village.
pub fn Forest.generate(edit rng: Rng) -> Forest {
  var land = Land.generate(edit rng)
  old_tree = Spot { column: rng.between(14, 16), row: rng.between(4, 8) }
  land.set(old_tree, Patch { grass: 60, wood: 25, young: 10, crowns: 60 })
  Forest { land, old_tree }
}

pub fn Forest.is_tree_alive(self) -> Bool { @fatal_fire is none }

// Whether the fire at this position in the log burned homes or killed the old tree.
pub fn Forest.is_loss(self, index: Size) -> Bool {
  claim result == not is_harmless(self, index)

  @fires[index].homes_lost() > 0 or @fatal_fire == index
}

pub spec fn is_harmless(forest: Forest, index: Int) -> Bool {
  forest.fatal_fire != index
    and forest.fires.get(index) is some(fire)
    and every spot, _ in fire.burns { fire.land.at(spot).ground != :homes }
}

// Whether one of this year's planned burns, whoever ordered it, has caused such a loss.
pub fn Forest.has_lost_to_a_burn(self) -> Bool {
  claim result == is_after_a_bad_burn(self)

  for index, fire in reverse @fires {
    if fire.year < @year { break }
    if fire.kind == :planned and @is_loss(index) { return true }
  }

  false
}

pub spec fn is_after_a_bad_burn(forest: Forest) -> Bool {
  any index, fire in forest.fires {
    fire.year == forest.year and fire.kind == :planned and not is_harmless(forest, index)
  }
}

// The position in the log of the last fire that reached this spot.
pub fn Forest.last_fire_at(self, spot: Spot) -> Size? {
  @fires.find_last_where(fire => fire.burns.has(spot))
}

// Enters a fire that's over in the log, and leaves its marks on the land and the tree.
pub fn Forest.record(edit self, take fire: Fire) {
  require fire.year == @year and fire.land == @land
  proved require fire.year == @year and fire.land == @land

  claim @fires == old @fires + [old fire]

  // `==` ignores the order of a fire's burns, and callers' proofs need the very same fire.
  claim @fires.last() is some(logged) and identical(logged, old fire)

  // The living tree records each fire that reaches it, and its old scars stay.
  claim @scars
    == if old @fatal_fire is none and (old fire).burns.has(@old_tree) {
      old @scars + [Scar { year: @year, fire: (old @fires).size }]
    } else {
      old @scars
    }

  // What the fire didn't reach keeps all of its fuel.
  claim every spot: Spot {
    (old fire).burns.has(spot) or @land.at(spot) == (old @land).at(spot)
  }

  // What it did reach is left as its flames would leave it.
  claim every spot, burn in (old fire).burns {
    is_left_by(burn.flame, (old @land).at(spot), @land.at(spot))
  }

  @land = aftermath(fire)
  if @is_tree_alive() and fire.burns.has(@old_tree) {
    @scars.push(Scar { year: @year, fire: @fires.size })
    if fire.is_crowned(@old_tree) { @fatal_fire = @fires.size }
  }

  @fires.push(fire)
}

// Only a crown fire takes the treetops. One on the ground can do no more than scorch them.
pub spec fn is_left_by(flame: fire.Flame, was: Patch, now: Patch) -> Bool {
  now.ground == (if was.ground == :homes { :ruins } else { was.ground })
    and now.grass == 0
    and if flame != :surface {
      now.crowns == 0 and now.young == 0
    } else {
      now.wood <= was.wood / 3
        and now.young <= max(was.young / 4, was.young - 40)
        and (was.ground == :homes or 3 * was.crowns <= 4 * now.crowns <= 4 * was.crowns)
    }
}

fn aftermath(fire: Fire) -> Land {
  var land = fire.land
  for spot, burn in fire.burns {
    patch = fire.land.at(spot)
    land.set(spot, if burn.is_crowning() { patch.killed() } else { patch.underburned() })
  }

  land
}

pub fn Forest.thin(edit self, spots: [Spot]) {
  // No patch is skipped, and no other is touched.
  claim every spot in spots { is_thinned(@land.at(spot)) }
  claim every spot: Spot { spots.has(spot) or @land.at(spot) == (old @land).at(spot) }
  claim identical(self, Forest { ..old self, land: @land })

  for spot in spots { @land.set(spot, @land.at(spot).thinned()) }
}

// No young trees are left, and the fuel is short of what fire.stet's claims need for it to torch.
pub spec fn is_thinned(patch: Patch) -> Bool {
  patch.young == 0 and patch.crowns <= 50 and patch.grass + 2 * patch.wood < 320
}

// Ends the year with its growth. The century's last year has no next one.
pub fn Forest.close_year(edit self, climate: Climate, edit rng: Rng) {
  // All but the village's ruins, which may be rebuilt, get a year's growth.
  claim every spot: Spot {
    (old @land).at(spot).ground == :ruins
      or land.has_grown((old @land).at(spot), @land.at(spot), climate)
  }

  if @is_tree_alive() { @rings.push(ring(climate, @land.at(@old_tree))) }
  @land.grow(climate, edit rng)
  if @year % years_to_rebuild == 0 { @land.rebuild_one_patch() }
  if @year < century { @year += 1 }
}

// Young trees crowding around the old one take its water, as a drought does.
fn ring(climate: Climate, patch: Patch) -> Ring {
  match climate.growth - patch.young / 50 {
    3 => :wide
    2 => :middling
    else => :narrow
  }
}

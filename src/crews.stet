// What crews can do against a fire.
import random { Rng }
import ./fire { Fire }
import ./grid { Spot }

const daily_effort = 3  // for each crew

// How much of a day's effort it takes to put out a burning patch. Returns none for a crown fire,
// which nobody can get near.
fn effort_to_douse(fire: Fire, spot: Spot) -> Int? {
  if fire.is_crowned(spot) { return none }
  is_gale = fire.wind()?.strength == :gale
  1 + fire.land.at(spot).ladder() / 70 + if is_gale { 1 } else { 0 }
}

// A day's work on the burning patches, nearest the village first.
pub fn fight(edit fire: Fire, crews: u8) {
  // The crews need the first day to get there.
  if fire.day == 0 { return }

  var effort_left = Int(crews) * daily_effort
  for spot in fire.front().sorted_by(spot => grid.distance_to_village(spot)) {
    if effort_to_douse(fire, spot) is some(effort) and effort <= effort_left {
      fire.douse(spot)
      effort_left -= effort
    }
  }
}

pub fn fight_until_out(edit fire: Fire, crews: u8, edit rng: Rng) {
  claim every spot, burn in (old fire).burns { fire.burns.get(spot) == burn }

  while not fire.is_out() {
    fight(edit fire, crews)
    fire.advance(edit rng)
  }
}

// The old tree's record, and the story of the tenure that it tells.
import ./forest { Forest, Scar }
import ./report { calendar }
import ./weather

const years_per_row = 50
const long_gap = 25  // years without a fire that are worth remarking on

// A year's mark in the wood. It's none for a year that the tree hasn't finished or didn't live to
// see.
fn mark(forest: Forest, year: Int) -> Char? {
  if forest.scars.last_where(scar => scar.year == year) is some(scar) {
    return if forest.fatal_fire == scar.fire { 'X' } else { '#' }
  }

  match try forest.rings.get(year - 1) {
    :narrow => '.'
    :middling => ':'
    :wide => '|'
  }
}

// A core through the trunk, a year to a character, with the decades written above it.
fn core(forest: Forest) -> List<Text> {
  var lines = List<Text>()
  for first in 1..=weather.century by years_per_row {
    var dates = "  ", wood = "  "
    for year in first..first + years_per_row {
      wood.push_char(mark(forest, year) else break)
      if year % 10 == 1 { dates = dates.pad_end(wood.size - 1) + "{calendar(year)}" }
    }

    if not wood.is_blank() { lines += [dates, wood] }
  }

  lines
}

fn tell_scar(forest: Forest, scar: Scar) -> Text {
  fire = forest.fires[scar.fire]
  source = match fire.fought_from {
    none if fire.kind == :lightning => "Lightning at {fire.origin.name()}, and you let it burn."
    none if fire.origin.has(forest.old_tree) => "You lit this one yourself."
    none => "Your burn at {fire.origin.name()} got over its line."
    some(0) => "Lightning at {fire.origin.name()}, and your crews fought it."
    some(_) => "Lightning at {fire.origin.name()}. You watched, and then fought."
  }

  wound = if forest.fatal_fire == scar.fire {
    "It took the crown."
  } else if fire.land.at(forest.old_tree).cover() == :open {
    "A shallow scar."
  } else {
    "A deep scar."
  }

  "  {calendar(scar.year)}  {source} {wound}"
}

fn tell_gap(years: Int) -> List<Text> {
  if years < long_gap { [] } else { ["        For {years} years no fire came."] }
}

pub fn tree_record(forest: Forest) -> List<Text> {
  state = if forest.is_tree_alive() { "still standing" } else { "dead" }
  var lines: List<Text> = [
    "The old tree at {forest.old_tree.name()}, {state}. Its rings in your time:",
    "",
  ]
  rings = core(forest)
  if rings.is_empty() { return lines + ["  It has yet to add one."] }
  lines += rings + ["", "  | wide ring   : middling   . narrow   # scar   X its last fire", ""]

  var last_year = 0
  for scar in forest.scars {
    lines += tell_gap(scar.year - last_year - 1) + [tell_scar(forest, scar)]
    last_year = scar.year
  }

  if forest.scars.is_empty() { return lines + ["  No fire has scarred it."] }
  if forest.is_tree_alive() { lines += tell_gap(forest.rings.size - last_year) }
  lines
}

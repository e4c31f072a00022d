// Draws maps as lines of plain text, with the key on the right.
import ./fire { Fire }
import ./forest { Forest }
import ./grid { Spot }
import ./patch { Cover }

// The spot that's `marked` stands in brackets, so that the eye finds it.
fn draw(key: [Text], marked: Spot?, symbol_at: fn(Spot) -> Char) -> List<Text> {
  var heading = "   "
  for column in 0..grid.width { heading.add(" {grid.column_letter(column)}") }
  var lines: List<Text> = [heading]
  for row in 0..grid.height {
    var line = "{row + 1}".pad_start(3), gap = ' '
    for column in 0..grid.width {
      spot = Spot { column, row }
      line.add("{if spot == marked { '[' } else { gap }}{symbol_at(spot)}")
      gap = if spot == marked { ']' } else { ' ' }
    }

    line.add("{gap}  {key.get(row) else ""}")
    lines.push(line.trim_end())
  }

  lines
}

fn cover_key() -> List<Text> {
  key = Cover.all.filter(cover => cover != :rock).map(cover => "{cover.symbol} {cover.title}")
  key + ["@ the old tree"]
}

pub fn forest_map(forest: Forest) -> List<Text> {
  draw(cover_key() + ["", "North is up, and uphill.", "Blanks are bare rock."], none, spot => {
    if spot == forest.old_tree and forest.is_tree_alive() { return '@' }
    forest.land.at(spot).cover().symbol
  })
}

// A fire, over the forest as it stood that day. `old_tree` is none if it was dead by then.
pub fn fire_map(fire: Fire, old_tree: Spot?) -> List<Text> {
  key: List<Text> = [
    "[ ] where it began",
    "* burning now",
    ". burned on the ground",
    "# burned in the crowns",
    "",
  ]
  draw(key + cover_key(), fire.origin.first, spot => {
    if fire.is_burning(spot) { return '*' }
    if fire.is_crowned(spot) { return '#' }
    if spot == old_tree { return '@' }
    patch = fire.land.at(spot)
    if not fire.burns.has(spot) { return patch.cover().symbol }
    if patch.ground == :homes { Cover.ruins.symbol } else { '.' }
  })
}

// Draws maps as lines of plain text, with the key on the right.
import ./fire { Fire }
import ./forest { Forest }
import ./grid { Spot }
import ./patch { Cover, Patch }

pub type Layer = grass | wood | young | crowns

// The spot that's `marked` stands in brackets, so that the eye finds it.
fn draw(key: [Text], marked: Spot?, symbol_at: fn(Spot) -> Char) -> List<Text> {
  var heading = "   "
  for column in 0..grid.width { heading.add(" {grid.column_letter(column)}") }
  var lines: List<Text> = [heading]
  for row in 0..grid.height {
    var line = "{row + 1}".pad_start(3), gap = ' '
    for column in 0..grid.width {
      spot = Spot { column, row }
      line.add("{if spot == marked { '[' } else { gap }}{symbol_at(spot)}")
      gap = if spot == marked { ']' } else { ' ' }
    }

    line.add("{gap}  {key.get(row) else ""}")
    lines.push(line.trim_end())
  }

  lines
}

fn cover_key() -> List<Text> {
  key = Cover.all.filter(cover => cover != :rock).map(cover => "{cover.symbol} {cover.title}")
  key + ["@ the old tree"]
}

pub fn forest_map(forest: Forest) -> List<Text> {
  draw(cover_key() + ["", "North is up, and uphill.", "Blanks are bare rock."], none, spot => {
    if spot == forest.old_tree and forest.is_tree_alive() { return '@' }
    forest.land.at(spot).cover().symbol
  })
}

// How full one layer is in each patch, in tenths.
pub fn layer_map(forest: Forest, layer: Layer) -> List<Text> {
  title = match layer {
    :grass => "Grass"
    :wood => "Fallen wood"
    :young => "Young trees"
    :crowns => "Crowns"
  }

  draw(["{title}", ". under 10%", "1 to 9, in tenths"], none, spot => {
    patch = forest.land.at(spot)
    if patch.ground != :soil { return patch.cover().symbol }
    tenths = load_of(patch, layer) / 10
    if tenths == 0 { '.' } else { digit(min(tenths, 9)) }
  })
}

fn load_of(patch: Patch, layer: Layer) -> Int {
  match layer {
    :grass => patch.grass
    :wood => patch.wood
    :young => patch.young
    :crowns => patch.crowns
  }
}

fn digit(value: Int) -> Char { Char(u8(Int('0') + value)) }

// How long it's been since each patch burned.
pub fn history_map(forest: Forest) -> List<Text> {
  key: List<Text> = [
    "Years since a fire",
    ". under 10",
    "1 to 9, in decades",
    "- none in your time",
    "# killed by its last fire",
  ]
  draw(key, none, spot => {
    patch = forest.land.at(spot)
    if patch.ground != :soil { return patch.cover().symbol }
    fire = forest.fires[forest.last_fire_at(spot) else return '-']
    if fire.is_crowned(spot) { return '#' }
    decades = (forest.year - fire.year) / 10
    if decades == 0 { '.' } else { digit(decades) }
  })
}

// A fire, over the forest as it stood that day. `old_tree` is none if it was dead by then.
fn fire_map(fire: Fire, old_tree: Spot?) -> List<Text> {
  key: List<Text> = [
    "[ ] where it began",
    "* burning on the ground",
    "! burning in the crowns",
    ". burned on the ground",
    "# burned in the crowns",
  ]

  // The corner of a planned burn's area may be a home or a rock, which wasn't lit.
  first_lit = fire.burns.keys().first()
  draw(key + cover_key(), first_lit, spot => {
    if fire.is_burning(spot) {
      return if fire.is_crowned(spot) { '!' } else { '*' }
    }

    if fire.is_crowned(spot) { return '#' }
    if spot == old_tree { return '@' }
    patch = fire.land.at(spot)
    if not fire.burns.has(spot) { return patch.cover().symbol }
    if patch.ground == :homes { Cover.ruins.symbol } else { '.' }
  })
}

// The map of the fire at this position in the log.
pub fn past_fire_map(forest: Forest, index: Size) -> List<Text> {
  fire_map(forest.fires[index], old_tree_before(forest, index))
}

// The map of a fire that's still burning.
pub fn live_fire_map(forest: Forest, fire: Fire) -> List<Text> {
  fire_map(fire, old_tree_before(forest, forest.fires.size))
}

// Where the old tree stood, if it was alive when this fire began.
fn old_tree_before(forest: Forest, fire_index: Size) -> Spot? {
  if forest.fatal_fire is some(fatal) and fatal < fire_index { none } else { forest.old_tree }
}

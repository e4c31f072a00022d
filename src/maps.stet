// Draws maps as lines of plain text, with the key on the right.
import ./grid { Spot }
import ./land { Land }
import ./patch { Cover }

fn draw(key: [Text], symbol_at: fn(Spot) -> Char) -> List<Text> {
  var heading = "   "
  for column in 0..grid.width { heading.add(" {grid.column_letter(column)}") }
  var lines: List<Text> = [heading]
  for row in 0..grid.height {
    var line = "{row + 1}".pad_start(3)
    for column in 0..grid.width { line.add(" {symbol_at(Spot { column, row })}") }
    if key.get(row) is some(entry) { line.add("   {entry}") }
    lines.push(line.trim_end())
  }

  lines
}

pub fn forest_map(land: Land) -> List<Text> {
  key = Cover.all.filter(cover => cover != :rock).map(cover => "{cover.symbol} {cover.title}")
  draw(key + ["", "North is up, and uphill.", "Blanks are bare rock."], spot => {
    land.at(spot).cover().symbol
  })
}

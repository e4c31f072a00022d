// A close look at one patch.
import ./fire { Burn, Fire }
import ./forest { Forest }
import ./grid { Spot }
import ./patch { Load, Patch }
import ./report

// One layer, as a row of up to ten sprites, scattered so that a thin layer looks thin.
fn layer(load: Load, sprite: Str, offset: Size) -> Text {
  var row = ""
  for slot in 0..10 {
    is_filled = (slot * 7 + offset) % 10 < (load + 5) / 10
    row.add(if is_filled { sprite } else { "    " })
  }

  row
}

fn side_view(patch: Patch) -> List<Text> {
  trunks = layer(patch.crowns, " || ", 0)
  rows: List<(Text, Text)> = [
    (layer(patch.crowns, ` /\ `, 0), ""),
    (layer(patch.crowns, `/^^\`, 0), "crowns       {patch.crowns}%"),
    (trunks, ""),
    (overlay(trunks, layer(patch.young, "t  t", 3)), "young trees  {patch.young}%"),
    (overlay(trunks, layer(patch.wood, "=--=", 6)), "fallen wood  {patch.wood}%"),
    (layer(patch.grass, `""""`, 8), "grass        {patch.grass}%"),
  ]
  rows.map(((picture, label)) => "{"  {picture}   {label}".trim_end()}")
}

// The front row, with the back row showing through its gaps.
fn overlay(back: Str, front: Str) -> Text {
  var row = ""
  for at, byte in front.bytes {
    row.push_char(Char(if byte == ' ' { back[at] } else { byte }))
  }

  row
}

fn outlook(patch: Patch) -> Str {
  if not patch.has_fuel() { return "There's too little on the ground to carry a fire." }
  match patch.cover() {
    :open => "Flames can't climb to the crowns from here."
    :crowded => "In bad weather, flames can climb from here to the crowns."
    :choked => "Flames would find an easy ladder to the crowns."
    else => "It would burn, but there are no crowns to reach."
  }
}

fn how_it_burned(burn: Burn, fire: Fire) -> Text {
  cause = match burn.cause {
    :lit => if fire.kind == :planned { "lit on purpose" } else { "lit by lightning" }
    :flames(from) => "caught from {from.name()}"
    :ember(from) => "caught by an ember from {from.name()}"
  }

  flame = match burn.flame {
    :surface => "stayed on the ground"
    :torching => "climbed into the crowns"
    :running => "ran through the crowns"
  }

  "{cause}, and {flame}"
}

pub fn look(forest: Forest, spot: Spot) -> List<Text> {
  patch = forest.land.at(spot)
  with_tree = if spot == forest.old_tree and forest.is_tree_alive() {
    ", around the old tree"
  } else {
    ""
  }

  var lines: List<Text> = ["{spot.name()}: {patch.cover().title}{with_tree}"]
  if patch.ground == :soil { lines += side_view(patch) + ["{outlook(patch)}"] }
  index = forest.last_fire_at(spot) else return lines + ["No fire has reached it in your time."]
  fire = forest.fires[index]
  how = how_it_burned(fire.burns[spot], fire)
  lines + report.paragraph(
    "It last burned in {report.calendar(fire.year)}, in fire {index + 1}: {how}."
  )
}

import random
import ./game { Game }
import ./grid { Area }
import ./land { Land }
import ./patch { Patch }
import ./samples { lit, tenure, unburned }
import ./weather { Weather, Wind }

fn symbol(lines: [Text], spot: Spot) -> Char { Char(lines[spot.row + 1][4 + 2 * spot.column]) }

test "a map has its columns lettered, its rows numbered and its key beside it" {
  forest = Game.new(7).forest
  lines = forest_map(forest)
  expect lines.size == 15 and lines.all(line => line.size <= 80)
  expect lines[0] == "    A B C D E F G H I J K L M N O P Q R S T U V W X"
  expect lines[1] == `  1   ^ ^   ^   ^ ^ ^ ^ ^   ^ " ^ ^ ^ ^     " ^       ^ open pines`
  expect symbol(lines, forest.old_tree) == '@'
}

test "a fire's map shows just what it burned, and how" (seed: Int) {
  land = Land.filled(Patch { grass: 50, wood: 70, young: 70, crowns: 70 })
  weather = Weather {
    dryness: :parched,
    winds: List.filled(9, Wind { toward: :east, strength: :breeze }),
  }

  start = Spot { column: 5, row: 7 }
  var rng = random.new(seed)
  var fire = Fire.light(1, :lightning, land, weather, Area.between(start, start), edit rng)
  flame = if fire.burns[start].flame == :surface { '*' } else { '!' }
  expect fire_map(fire, none)[8].starts_with("  8 A A A A A[{flame}]A A")

  for _ in 0..4 { fire.advance(edit rng) }
  lines = fire_map(fire, none)
  for spot in grid.spots {
    expect symbol(lines, spot) == match fire.burns.get(spot) {
      none => 'A'
      some(burn) if burn.day == 4 => if burn.flame == :surface { '*' } else { '!' }
      some(burn) => if burn.flame == :surface { '.' } else { '#' }
    }
  }
}

test "a layer's map gives its load in tenths" {
  forest = Game.new(7).forest
  expect symbol(layer_map(forest, :wood), forest.old_tree) == '2'
  expect symbol(layer_map(forest, :crowns), forest.old_tree) == '6'
  expect symbol(layer_map(forest, each(Layer.all)), Spot { column: 23, row: 8 }) == 'H'
}

test "the map of past fires counts the decades since each patch burned" {
  var game = Game.new(7)
  struck = game.season.strikes[0].spot
  expect symbol(history_map(game.forest), struck) == '-'
  game.play_until(10, :fight)
  expect symbol(history_map(game.forest), struck) == '.'
  game.play_until(11, :fight)
  expect symbol(history_map(game.forest), struck) == '1'
}

// The forest's map, worked out from the layers.
fn expected_symbol(patch: Patch) -> Char {
  ladder = patch.grass / 4 + patch.wood / 2 + patch.young
  match patch.ground {
    :rock => ' '
    :creek => '~'
    :homes => 'H'
    :ruins => '_'
    :soil if patch.crowns < 20 => if patch.young >= 30 { 't' } else { '"' }
    :soil => if ladder >= 120 { 'M' } else if ladder >= 80 { 'A' } else { '^' }
  }
}

// A row with no key beside it may end early, at bare rock.
fn padded(lines: [Text]) -> List<Text> { lines.map(line => line.pad_end(52)) }

test "after a whole tenure, every map is right in every patch" {
  forest = tenure(each(0..6))
  cover = padded(forest_map(forest))
  history = padded(history_map(forest))
  layers = [Layer.grass, :wood, :young, :crowns].map(layer => padded(layer_map(forest, layer)))
  for spot in grid.spots {
    patch = forest.land.rows[spot.row][spot.column]
    has_tree = spot == forest.old_tree and forest.fatal_fire is none
    expect symbol(cover, spot) == if has_tree { '@' } else { expected_symbol(patch) }
    if patch.ground != :soil {
      expect (layers + [history]).all(lines => symbol(lines, spot) == expected_symbol(patch))
      continue
    }

    for at, load in [patch.grass, patch.wood, patch.young, patch.crowns] {
      expect symbol(layers[at], spot) == Char(".1234567899"[load / 10])
    }

    var mark: Char = '-'
    for fire in forest.fires {
      burn = fire.burns.get(spot) else continue
      mark = if burn.flame == :surface {
        Char(".123456789"[(forest.year - fire.year) / 10])
      } else {
        '#'
      }
    }

    expect symbol(history, spot) == mark
  }
}

test "a fire's map shows the homes that it burned, and not a patch that was put out as burning" {
  var fire = lit(unburned(0), :lightning, "u8-w8")
  fire.douse(Spot { column: 21, row: 7 })
  fire.douse(Spot { column: 22, row: 7 })
  expect fire_map(fire, none)[8].contains("^[*]. _ H")
}

test "a planned burn around the village isn't mapped as having begun at a home" {
  lines = fire_map(lit(unburned(0), :planned, "w8-x13"), none)
  expect not lines[8].contains("[H]") and lines[12].contains("[*]*")
}

test "a fire is mapped as having begun at one patch, which was lit" (seed: Int, a: Spot, b: Spot) {
  land = Game.new(seed).forest.land
  var rng = random.new(seed)
  weather = Weather.for_planned_burn(:drought, edit rng)
  var fire = Fire.light(1, :planned, land, weather, Area.between(a, b), edit rng)
  if fire.burns.is_empty() { return }  // Such a burn is refused, and has no map.
  fire.advance(edit rng)
  lines = padded(fire_map(fire, none))
  marked = grid.spots.filter(spot => lines[spot.row + 1][3 + 2 * spot.column] == '[')
  expect marked is [spot] and fire.burns.get(spot)?.cause == :lit
}

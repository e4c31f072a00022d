import ./game { Game }
import ./samples { tenure, unburned, with_dead_tree }

test "a patch is drawn from the side, layer by layer" {
  expect side_view(Patch { grass: 100, wood: 20, young: 50, crowns: 30 }) == [
    `   /\          /\          /\`,
    `  /^^\        /^^\        /^^\               crowns       30%`,
    `   ||          ||          ||`,
    `  t||tt  t    t||tt  t     || t  t           young trees  50%`,
    `   ||     =--= ||     =--= ||                fallen wood  20%`,
    `  """"""""""""""""""""""""""""""""""""""""   grass        100%`,
  ]
}

test "looking at a patch tells how it last burned" {
  var game = Game.new(7)
  struck = game.season.strikes[0].spot
  expect look(game.forest, struck).last() == "No fire has reached it in your time."
  game.play_until(2, :watch)
  expect look(game.forest, struck).last()
    == "It last burned in 1911, in fire 1: lit by lightning, and stayed on the ground."
}

test "after a whole tenure, each patch tells its own last fire, and how that reached it" {
  var causes = Set<Text>(), flames = Set<Text>()
  for seed in 0..4 {
    forest = tenure(seed)
    var endings = Map<Spot, Text>()
    for index, fire in forest.fires {
      for spot, burn in fire.burns {
        (cause, source) = match burn.cause {
          :lit if fire.kind == :lightning => ("lit by lightning", "")
          :lit => ("lit on purpose", "")
          :flames(from) => ("caught from ", from.name())
          :ember(from) => ("caught by an ember from ", from.name())
        }

        flame = match burn.flame {
          :surface => "stayed on the ground"
          :torching => "climbed into the crowns"
          :running => "ran through the crowns"
        }

        endings[spot] =
          "It last burned in {1910 + fire.year}, in fire {index + 1}: {cause}{source}, and {flame}."
        if forest.last_fire_at(spot) == index {
          causes.add(cause)
          flames.add(flame)
        }
      }
    }

    for spot in grid.spots {
      expect look(forest, spot)
        .join(" ")
        .ends_with(endings.get(spot) else "No fire has reached it in your time.")
    }
  }

  expect causes.size == 4 and flames.size == 3
}

test "the old tree is named in its own patch, while it lives" {
  forest = unburned(0)
  expect look(forest, forest.old_tree)[0] == "Q5: open pines, around the old tree"
  expect look(forest, Spot { column: 15, row: 4 })[0] == "P5: open pines"
  expect look(with_dead_tree(), forest.old_tree)[0] == "Q5: grass"
}

test outlook {
  Patch { grass: 20, crowns: 60 }           => "There's too little on the ground to carry a fire."
  Patch { young: 79, crowns: 60 }           => "Flames can't climb to the crowns from here."
  Patch { young: 80, crowns: 60 }           => "In bad weather, flames can climb from here to the crowns."
  Patch { wood: 80, young: 80, crowns: 60 } => "Flames would find an easy ladder to the crowns."
  Patch { grass: 80 }                       => "It would burn, but there are no crowns to reach."
}

import random
import ./samples { area, fierce, fought, lit, tenure, unburned, wait, with_dead_tree }

test "of the fires in one year, only the one that reached the old tree is said to have scarred it" {
  var forest = unburned(0)
  forest.record(lit(forest, :lightning, "a4"))
  forest.record(fought(lit(forest, :lightning, "q5")))
  forest.record(lit(forest, :planned, "a5-b6"))
  wait(edit forest, 1)
  forest.record(lit(forest, :lightning, "v8-w9"))
  expect fire_log(forest) == [
    "1911: Fire 1, at A4, watched: 1 patch.",
    "1911: Fire 2, at Q5, fought: 1 patch. It scarred the old tree.",
    "1911: Fire 3, at A5-B6, a planned burn: 4 patches.",
    "1912: Fire 4, at V8-W9, watched: 4 patches. 10 HOMES BURNED.",
  ]
}

test "one fire kills the old tree, and no later one is said to touch it" {
  var forest = with_dead_tree()
  forest.record(lit(forest, :lightning, "a4"))
  wait(edit forest, 10)
  forest.record(lit(forest, :lightning, "q5"))
  expect fire_log(forest) == [
    "1971: Fire 1, at Q5, watched: 1 patch, 1 in the crowns. IT KILLED THE OLD",
    "TREE.",
    "1971: Fire 2, at A4, watched: 1 patch.",
    "1981: Fire 3, at Q5, watched: 1 patch.",
  ]
}

test "a planned burn has escaped once it takes six patches outside its line" {
  (size, words) =
    each((6, "a planned burn: 6 patches"), (7, "a planned burn that ESCAPED: 7 patches"))
  var forest = unburned(20)
  forest.record(fierce(forest, :planned, "m8", days: 2, fire => fire.burns.size == size))
  expect fire_summary(forest, 0).starts_with("Fire 1, at M8, {words}")
}

test "a fire that was watched at first says on which day it was fought" {
  var forest = unburned(0)
  forest.record(fought(fierce(forest, :lightning, "m8", days: 2, _ => true)))
  expect fire_summary(forest, 0).starts_with("Fire 1, at M8, fought from day 3: ")
}

test "through a whole tenure, each summary tells that fire's own losses" {
  forest = tenure(each(0..6))

  // This works from the log of fires, and doesn't look at the scars.
  var is_alive = true
  for index, fire in forest.fires {
    text = fire_summary(forest, index)
    flame = if is_alive { fire.burns.get(forest.old_tree)?.flame } else { none }
    is_fatal = flame is some(:torching | :running)
    expect text.contains("It scarred the old tree.") == (flame == :surface)
    expect text.contains("IT KILLED THE OLD TREE.") == is_fatal
    if is_fatal { is_alive = false }

    homes = 5 * grid.village.count(spot => fire.burns.has(spot))
    expect if homes == 0 {
      not text.contains("HOMES")
    } else {
      text.contains(". {homes} HOMES BURNED.")
    }

    crowned = fire.burns.count((_, burn) => burn.flame != :surface)
    aloft = if crowned == 0 { "" } else { ", {crowned} in the crowns" }
    expect text.contains(": {patches(fire.burns.size)}{aloft}.")
  }
}

test "the warden is told today's wind, the rain's date and how near the front is" {
  var rng = random.new(1)
  weather = weather.Weather {
    dryness: :damp,
    winds: [
      Wind { toward: :northeast, strength: :strong },
      Wind { toward: :south, strength: :calm },
    ],
  }

  var fire = Fire.light(1, :lightning, unburned(0).land, weather, area("m9-s9"), edit rng)
  expect conditions(fire).join(" ")
    == "The fuel is damp. There's a strong wind toward the northeast, and rain is 2 days off. The fire is 4 patches from the village."

  fire.advance(edit rng)
  expect conditions(fire).join(" ").contains("The air is still, and rain is 1 day off.")
  expect alarm(:near_village, fire)
    == "The lookout calls on day 2: the fire is closing on the village!"
  expect alarm(:crowning, fire).ends_with("the fire has climbed into the crowns!")
  expect alarm(:gale, fire).ends_with("a gale is rising!")
}

test "the warden is told of a fire in the village, or in the crowns" {
  expect conditions(lit(unburned(0), :lightning, "w9"))
    .join(" ")
    .ends_with("The fire is in the village.")
  expect conditions(with_dead_tree().fires[0])
    .join(" ")
    .ends_with("It's in the crowns, where no crew can go.")
}

test "the spring's briefing gives the grant and counts the pines" {
  expect briefing(Game.new(7)) == [
    "The village (40 homes) is content, and grants you $100k.",
    "Pines: 272 open, 13 crowded, 0 choked.",
  ]
}

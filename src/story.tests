import random
import ./game { Choice, Game }
import ./samples { fierce, fought, lit, unburned, wait, with_dead_tree }

test "a new warden's tree has no record yet" {
  expect tree_record(Game.new(7).forest).last() == "  It has yet to add one."
}

test "the printed record has just the years in which fire reached the living tree" {
  var game = Game.new(each(0..8))
  game.play_until(101, each(Choice.all))
  forest = game.forest

  // This works from the log of fires, and doesn't look at the scars.
  var years = List<Int>(), has_died = false
  for fire in forest.fires {
    if has_died { break }
    burn = fire.burns.get(forest.old_tree) else continue
    years.push(1910 + fire.year)
    has_died = burn.flame != :surface
  }

  told = tree_record(forest).filter(line => line.ends_with("scar.") or line.ends_with("crown."))
  expect told.map(line => line.words().first()?.to_int() else 0) == years

  wood = core(forest)
    .filter(line => not line.bytes.any(byte => byte.is_digit()))
    .map(line => "{line.trim()}")
    .join("")
  for at, byte in wood.bytes { expect (byte is '#' | 'X') == years.has(1911 + at) }
  expect wood.ends_with("X") == has_died
  expect tree_record(forest).all(line => line.size <= 80)
}

test "each scar tells how its fire began, and what the warden did about it" {
  var forest = unburned(0)
  tree = forest.old_tree
  forest.record(lit(forest, :lightning, "a4"))
  forest.record(fought(lit(forest, :lightning, "q5")))
  wait(edit forest, 5)
  forest.record(lit(forest, :lightning, "q5"))
  wait(edit forest, 5)
  forest.record(lit(forest, :planned, "q5-r6"))
  wait(edit forest, 5)
  forest.record(fierce(forest, :planned, "p5", days: 1, fire => fire.burns.has(tree)))
  wait(edit forest, 5)
  forest.record(fought(fierce(forest, :lightning, "p5", days: 1, fire => fire.burns.has(tree))))
  expect tree_record(forest) == [
    "The old tree at Q5, still standing. Its rings in your time:",
    "",
    "  1911      1921      1931",
    "  #::::#::::#::::#::::#",
    "",
    "  | wide ring   : middling   . narrow   # scar   X its last fire",
    "",
    "  1911  Lightning at Q5, and your crews fought it. A shallow scar.",
    "  1916  Lightning at Q5, and you let it burn. A shallow scar.",
    "  1921  You lit this one yourself. A shallow scar.",
    "  1926  Your burn at P5 got over its line. A shallow scar.",
    "  1931  Lightning at P5. You watched, and then fought. A shallow scar.",
  ]
}

test "a long wait for a fire is remarked on, and leaves a deep scar" {
  var forest = unburned(35)
  forest.record(lit(forest, :lightning, "q5"))
  wait(edit forest, 25)
  told: List<Text> = [
    "        For 35 years no fire came.",
    "  1946  Lightning at Q5, and you let it burn. A deep scar.",
  ]
  expect tree_record(forest).last_items(2) == told

  wait(edit forest, 1)
  expect tree_record(forest).last_items(3) == told + ["        For 25 years no fire came."]
}

test "a dead tree's story ends with the fire that killed it" {
  var forest = with_dead_tree()
  wait(edit forest, 30)
  lines = tree_record(forest)
  expect lines[0] == "The old tree at Q5, dead. Its rings in your time:"
  expect lines.last() == "  1971  Lightning at Q5, and you let it burn. It took the crown."
}

test "a wet year's ring is drawn wide, and a drought's narrow" {
  var forest = unburned(0), rng = random.new(1)
  for climate in [weather.Climate.wet, :ordinary, :drought] { forest.close_year(climate, edit rng) }
  expect core(forest) == ["  1911", "  |:."]
  expect tree_record(forest).last() == "  No fire has scarred it."
}

import ./game { Choice, Game }

test "a new warden's tree has no record yet" {
  expect tree_record(Game.new(7).forest).last() == "  It has yet to add one."
}

test "the printed record has just the years in which fire reached the living tree" {
  var game = Game.new(each(0..8))
  game.play_until(101, each(Choice.all))
  forest = game.forest

  // This works from the log of fires, and doesn't look at the scars.
  var years = List<Int>(), has_died = false
  for fire in forest.fires {
    if has_died { break }
    burn = fire.burns.get(forest.old_tree) else continue
    years.push(1910 + fire.year)
    has_died = burn.flame != :surface
  }

  told = tree_record(forest).filter(line => line.ends_with("scar.") or line.ends_with("crown."))
  expect told.map(line => line.words().first()?.to_int() else 0) == years

  wood = core(forest)
    .filter(line => not line.bytes.any(byte => byte.is_digit()))
    .map(line => "{line.trim()}")
    .join("")
  for at, byte in wood.bytes { expect (byte is '#' | 'X') == years.has(1911 + at) }
  expect wood.ends_with("X") == has_died
  expect tree_record(forest).all(line => line.size <= 80)
}

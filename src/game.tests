import ./budget { Shortfall }
import ./patch { Patch }
import ./samples { area, job, played }

fn woody_fuel(game: Game) -> Int {
  grid.spots.sum(spot => game.forest.land.at(spot).wood + game.forest.land.at(spot).young)
}

test "putting out every fire leaves more fuel than watching them" {
  seed = each(0..10)
  expect woody_fuel(played(seed, 25, :fight)) > woody_fuel(played(seed, 25, :watch))
}

test "a game ends after its hundredth year, or when the last home burns" {
  game = played(each(0..9), century + 1, each(Choice.all))
  match game.phase {
    :over(:served) => expect game.forest.year == 100 and game.forest.land.homes() > 0
    :over(:village_lost) => expect game.forest.land.homes() == 0
    else => panic("the game isn't over")
  }
}

test "every strike on fuel waits for a choice" {
  var game = Game.new(each(0..5)), strikes = 0
  while game.forest.year < 30 and game.phase is not :over(_) {
    event = game.advance()
    if event is :struck | :fizzled(_) { strikes += 1 }
    if event is :fizzled(spot) { expect not game.forest.land.at(spot).has_fuel() }
    if event is :new_year(_) {
      expect strikes == Season.of(game.seed, game.forest.year - 1).strikes.size
      strikes = 0
    }

    while game.phase is :deciding(_) { _ = game.respond(:watch) }
  }
}

test "a fire that's watched through its calls ends just as if there had been none" {
  var game = played(each(0..6), each(1, 30), :fight), calls = 0
  while game.forest.year < 60 and game.phase is not :over(_) {
    _ = game.advance()
    :deciding(struck) = game.phase else continue
    var left_alone = copy struck, rng = copy game.rng
    while not left_alone.is_out() { left_alone.advance(edit rng) }
    while game.respond(:watch) is :waiting(:alarm(_)) { calls += 1 }
    expect game.forest.fires.last() == left_alone

    // The fires to come are the same too.
    var kept = copy game.rng
    expect kept.float() == rng.float()
  }

  expect calls > 0
}

test "a crown fire can run through open pines" {
  fire = played(153, 7, :fight).forest.fires[7]
  expect fire.burns.count(
    (spot, burn) => burn.is_crowning() and fire.land.at(spot).cover() == :open
  ) == 29
}

test "the village pays more to a warden who puts fires out" {
  seed = each(0..10)
  expect played(seed, 10, :fight).budget.grant > played(seed, 10, :watch).budget.grant
}

test "thinning turns young trees into slash, only where it's ordered" {
  var game = Game.new(7)
  before = game.forest.land
  expect game.do_job(job(:thin, "q14-s14")) == :thinned(area("q14-s14"), 3)
  expect game.budget.left() == 58
  for spot in grid.spots {
    (was, now) = (before.at(spot), game.forest.land.at(spot))
    expect if area("q14-s14").has(spot) {
      now.young == 0 and now.wood > was.wood
    } else {
      now == was
    }
  }

  expect game.do_job(job(:thin, "q14-s14")) fails NothingToDo { .. }
  expect game.do_job(job(:burn, "a1-x14")) fails Shortfall { left: 58, .. }
}

test "the old tree's patch is thinned like any other, for the same price" {
  var game = Game.new(each(0..3))
  tree = Area.between(game.forest.old_tree, game.forest.old_tree)
  expect game.do_job(Job { task: :thin, area: tree }) == :thinned(tree, 1)
  expect game.forest.land.at(game.forest.old_tree) == Patch { grass: 60, wood: 28, crowns: 50 }
  expect game.budget.spent == 4
}

test "a planned burn around the village lights no home" (seed: Int) {
  var game = Game.new(seed)
  expect game.do_job(job(:burn, "v7-x12")) == :burned(0)
  expect game.forest.fires[0].burns.all(
    (spot, burn) => burn.cause != :lit or not grid.village.has(spot)
  )
}

// Counts the burns, out of a hundred, that take more than five patches outside their line.
fn escapes(years_of_growth: Int, climate: Climate) -> Int {
  var forest = Game.new(1).forest, rng = random.new(1), count = 0
  for _ in 0..years_of_growth { forest.close_year(:ordinary, edit rng) }
  for _ in 0..100 {
    fire = planned_burn(forest, area("m8-p11"), climate, edit rng)
    if fire.burns.size > 16 + 5 { count += 1 }
  }

  count
}

test "a planned burn is safe in light fuel, and a gamble in old fuel in a drought" {
  expect escapes(0, :ordinary) < 5
  expect escapes(50, :drought) > 30
}

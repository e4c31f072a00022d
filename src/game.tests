fn played(seed: Int, year: Int, choice: Choice) -> Game {
  var game = Game.new(seed)
  game.play_until(year, choice)
  game
}

fn woody_fuel(game: Game) -> Int {
  grid.spots.sum(spot => game.forest.land.at(spot).wood + game.forest.land.at(spot).young)
}

test "putting out every fire leaves more fuel than watching them" {
  seed = each(0..10)
  expect woody_fuel(played(seed, 25, :fight)) > woody_fuel(played(seed, 25, :watch))
}

test "a game ends after its hundredth year, or when the last home burns" {
  game = played(each(0..5), century + 1, each(Choice.all))
  match game.phase {
    :over(:served) => expect game.forest.year == 100 and game.forest.land.homes() > 0
    :over(:village_lost) => expect game.forest.land.homes() == 0
    else => panic("the game isn't over")
  }
}

test "every strike on fuel waits for a choice, and the lookout never repeats an alarm" {
  var game = Game.new(each(0..5)), strikes = 0, heard = List<Alarm>()
  while game.forest.year < 30 and game.phase is not :over(_) {
    event = if game.phase is :deciding(_) { game.respond(:watch) } else { game.advance() }
    if event is :struck | :fizzled(_) { strikes += 1 }
    if event is :fizzled(spot) { expect not game.forest.land.at(spot).has_fuel() }
    if event is :struck { heard.clear() }
    if event is :alarm(alarm) {
      expect not heard.has(alarm)
      heard.push(alarm)
    }

    if event is :new_year {
      expect strikes == Season.of(game.seed, game.forest.year - 1).strikes.size
      strikes = 0
    }
  }
}

test "the village pays more to a warden who puts fires out" {
  seed = each(0..10)
  expect played(seed, 10, :fight).budget.grant > played(seed, 10, :watch).budget.grant
}

test "a player who does just what a rival does has that rival's column" {
  var game = Game.new(each(0..3))
  choice = each(Choice.all)
  game.play_until(each(1, 30, 101), choice)
  expect tally(rival(game, choice).forest) == tally(game.forest)
  expect reckoning(game).all(line => line.size <= 80)
}

test "the verdict says how the tenure ended" {
  var game = Game.new(1)
  game.play_until(30, :fight)
  expect verdict(game) == "You hand in your badge in 1940."
  game.play_until(101, :fight)
  expect verdict(game) == "The century is over. The fires came anyway, and on their own terms."
}

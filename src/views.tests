import ./game { Game }

test "a patch is drawn from the side, layer by layer" {
  expect side_view(Patch { grass: 100, wood: 20, young: 50, crowns: 30 }) == [
    `   /\          /\          /\`,
    `  /^^\        /^^\        /^^\               crowns       30%`,
    `   ||          ||          ||`,
    `  t||tt  t    t||tt  t     || t  t           young trees  50%`,
    `   ||     =--= ||     =--= ||                fallen wood  20%`,
    `  """"""""""""""""""""""""""""""""""""""""   grass        100%`,
  ]
}

test "looking at a patch tells how it last burned" {
  var game = Game.new(7)
  struck = game.season.strikes[0].spot
  expect look(game.forest, struck).last() == "No fire has reached it in your time."
  game.play_until(2, :watch)
  expect look(game.forest, struck).last()
    == "It last burned in 1911, in fire 1: lit by lightning, and stayed on the ground."
}

import ./samples { job, lit, unburned, with_dead_tree }
import ./grid

test "a player who does just what a rival does has that rival's column" {
  var game = Game.new(each(0..3))
  choice = each(Choice.all)
  game.play_until(each(1, 30, 101), choice)
  expect tally(rival(game, choice).forest) == tally(game.forest)
  expect reckoning(game).all(line => line.size <= 80)
}

test "the verdict says how the tenure ended" {
  var game = Game.new(1)
  game.play_until(30, :fight)
  expect verdict(game) == "You hand in your badge in 1940."
  game.play_until(101, :fight)
  expect verdict(game) == "The century is over. The fires came anyway, and on their own terms."
}

test "the best verdict is lost by one step past any of its limits" {
  edge = Tally {
    fires: 0,
    planned: 0,
    crowned: 100,
    homes_lost: 10,
    open: 200,
    overgrown: 0,
    tree: "",
  }

  expect judgment(edge, true).starts_with("They name the mountain after you.")
  expect judgment(edge, false).ends_with("The old tree did not.")

  is_alive = each(true, false)
  lost_forest = each(Tally { ..edge, crowned: 101 }, Tally { ..edge, open: 199 })
  expect judgment(lost_forest, is_alive).starts_with("The village remembers you fondly.")
  expect judgment(Tally { ..edge, homes_lost: 11 }, is_alive)
    .starts_with("The pines have never looked better.")
  expect judgment(Tally { ..lost_forest, homes_lost: 11 }, is_alive)
    .starts_with("The fires came anyway")
}

test "the best verdict can be earned, and goes only to a warden who earned it" {
  set_time_limit(120s)
  var winners = 0
  for seed in 0..8 {
    var game = Game.new(seed)
    burns = samples.burns_upwind_of_the_village()
    samples.serve_century(edit game, burns, 10, year => if year % 2 == 0 { :watch } else { :fight })
    forest = game.forest
    has_earned_it = game.phase == :over(:served)
      and forest.fires.sum(fire => grid.village.count(spot => fire.burns.has(spot))) <= 2
      and forest.fires.sum(fire => fire.burns.count((_, burn) => burn.flame != :surface)) <= 100
      and grid.spots.count(spot => forest.land.at(spot).cover() == :open) >= 200
      and forest.fatal_fire is none
    expect verdict(game).contains("They name the mountain after you.") == has_earned_it
    if has_earned_it { winners += 1 }
  }

  expect 0 < winners < 8
}

test "a tally adds up the log, and counts the pines that are left" {
  var forest = unburned(0)
  forest.record(lit(forest, :lightning, "w8"))
  forest.record(lit(forest, :lightning, "w9-x9"))
  forest.record(lit(forest, :planned, "q5"))
  expect tally(forest) == Tally {
    fires: 2,
    planned: 1,
    crowned: 0,
    homes_lost: 15,
    open: 272,
    overgrown: 13,
    tree: "1 scar",
  }

  expect tally(with_dead_tree()) is Tally { crowned: 1, tree, .. } and tree == "died 1971"
}

test "each number stands in its own row and column" {
  var game = Game.new(7)
  _ = game.do_job(job(:burn, "u7-v12"))
  game.play_until(61, :fight)
  columns = [
    tally(game.forest),
    tally(rival(game, :fight).forest),
    tally(rival(game, :watch).forest),
  ]
  rows = comparison(game).map(line => line.words().list().join(" "))
  expect rows == [
    "Under the same lightning You Fought all Watched all",
    "Lightning fires " + columns.map(each => "{each.fires}").join(" "),
    "Planned burns 1 0 0",
    "Homes burned " + columns.map(each => "{each.homes_lost}").join(" "),
    "Patches lost to crown fire " + columns.map(each => "{each.crowned}").join(" "),
    "Open pines left " + columns.map(each => "{each.open}").join(" "),
    "Crowded or choked pines " + columns.map(each => "{each.overgrown}").join(" "),
    "The old tree " + columns.map(each => each.tree).join(" "),
  ]
}

test "losing the last home ends the tenure on the spot" {
  var lost = 0
  for seed in 0..20 {
    var game = Game.new(seed)
    game.play_until(101, :watch)
    if game.forest.land.homes() > 0 { continue }
    lost += 1
    last = game.forest.fires[game.forest.fires.size - 1]
    expect last.homes_lost() == last.land.homes() and last.year == game.forest.year
    expect verdict(game).starts_with("In {1910 + last.year} the last home burns")
  }

  expect lost > 0
}

test "the rivals serve out the summer in which the player quits" {
  var game = Game.new(7)
  expect game.advance() == :struck
  expect rival(game, each(Choice.all)).forest.year == 2
}

test "the reckoning says that a rival lost the village" {
  var game = Game.new(8)
  game.play_until(101, :fight)
  expect game.phase == :over(:served) and rival(game, :watch).phase == :over(:village_lost)
  expect reckoning(game)
    .join(" ")
    .ends_with("The warden who watched all lost the last home in 1973, and served no longer.")
}

test "each rival's column covers all of the player's years, or says where it ends" {
  set_time_limit(120s)
  var cut_short = Set<Choice>()

  // A warden who fights everything seldom loses the village, but does with seed 171.
  for seed in List.filled_by(20, seed => seed) + [171] {
    var game = Game.new(seed)
    _ = game.do_job(job(:burn, "u7-v12"))
    for year in [30, 70, 101] {
      game.play_until(year, :fight)
      text = reckoning(game).join(" ")
      for (choice, name) in [(Choice.fight, "who fought all"), (Choice.watch, "who watched all")] {
        forest = rival(game, choice).forest
        if forest.land.homes() > 0 {
          expect forest.year >= game.forest.year and not text.contains(name)
        } else {
          expect text.contains("{name} lost the last home in {1910 + forest.year}")
          cut_short.add(choice)
        }
      }
    }
  }

  expect cut_short == Set.of(Choice.all)
}

// These tests hold the game's balance in place, by playing whole centuries on many mountains.
import ./game { Choice, Game }
import ./grid { Area }
import ./samples { burns_upwind_of_the_village, serve_century }
import ./work { Job, Task }

data Losses { homes: Int = 0, crowns: Int = 0, early_crowns: Int = 0, old_trees: Int = 0 }

// Adds up the losses on twenty mountains, with each of these jobs done every ten years.
fn losses(choice: Choice, jobs: [Job]) -> Losses {
  var total = Losses {}
  for seed in 0..20 {
    var game = Game.new(seed)
    serve_century(edit game, jobs, 10, _ => choice)
    for fire in game.forest.fires {
      total.homes += fire.homes_lost()
      total.crowns += fire.crowned_count()
      if fire.year <= 15 { total.early_crowns += fire.crowned_count() }
    }

    if not game.forest.is_tree_alive() { total.old_trees += 1 }
  }

  total
}

// Counts the old trees that die, on sixty mountains, with these standing orders all around them.
fn guarded_trees_lost(tasks: [Task]) -> Int {
  var lost = 0
  for seed in 0..60 {
    var game = Game.new(seed)
    tree = game.forest.old_tree
    area = Area.between(tree.moved(:northwest) else tree, tree.moved(:southeast) else tree)
    serve_century(edit game, tasks.map(task => Job { task, area }), 5, _ => :fight)
    if not game.forest.is_tree_alive() { lost += 1 }
  }

  lost
}

test "fighting everything works at first and then costs the forest, watching costs homes, and planned burns save both" {
  set_time_limit(120s)
  fighter = losses(:fight, [])
  watcher = losses(:watch, [])
  burner = losses(:fight, burns_upwind_of_the_village())
  expect fighter.early_crowns * 50 < fighter.crowns
  expect fighter.crowns > 4 * watcher.crowns and fighter.old_trees > 3 * watcher.old_trees
  expect watcher.homes > fighter.homes
  expect burner.homes * 5 < fighter.homes and burner.old_trees * 5 < fighter.old_trees
}

test "a thinned firebreak needs burning too" {
  set_time_limit(120s)
  expect guarded_trees_lost([:thin]) >= 5 and guarded_trees_lost([:thin, :burn]) == 0
}

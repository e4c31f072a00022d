import ./game { Choice }
import ./grid { Area }
import ./samples { job }
import ./work { Task }

test "a standing burn comes around on time, or as soon as the drought is over" {
  var game = Game.new(each(0..5)), orders = Orders {}, due = 1
  _ = orders.give(job(:burn, "m8-n9"), 6, edit game)
  for year in 1..=20 {
    game.play_until(year, :fight)
    _ = orders.carry_out(edit game)
    is_time = year >= due and game.season.climate != :drought
    if is_time { due = year + 6 }
    expect orders.list[0].due == due
    if not is_time { expect game.budget.spent == 0 }
  }

  expect game.forest.fires.count(fire => fire.kind == :planned) >= 2
}

test "an order that the budget can't meet waits, and goes first the next year" {
  var game = Game.new(7), orders = Orders {}
  expect orders.give(job(:burn, "a4-d7"), 1, edit game) is :done(_)
  expect orders.give(job(:burn, "m8-p11"), 9, edit game)
    is :waits_for_money(_, Shortfall { cost: 54, .. })
  game.play_until(2, :fight)
  expect orders.carry_out(edit game) is [:done(_), _]
  expect orders.list[1].due == 11
}

test "an order replaces the same job's, and can be canceled by its number" {
  var game = Game.new(7), orders = Orders {}
  _ = orders.give(job(:thin, "q14"), 5, edit game)
  expect orders.give(job(:thin, "q14"), 9, edit game) == :rescheduled(1)
  expect orders.cancel(each(0, 2, Int.min_value())) is none
  expect orders.cancel(1)?.interval == 9 and orders.list.is_empty()
}

test "orders are told apart by task and by area, and only the one that's named is canceled" {
  var game = Game.new(7), orders = Orders {}
  jobs = [job(:thin, "q14"), job(:burn, "q14"), job(:thin, "r14")]
  for each in jobs { _ = orders.give(each, 5, edit game) }
  expect orders.cancel(2)?.job == jobs[1]
  expect orders.list.map(order => order.job) == [jobs[0], jobs[2]]
}

test "an order that isn't needed costs nothing, and comes around again on time" {
  var game = Game.new(7), orders = Orders {}
  expect orders.give(job(:thin, "w8"), 5, edit game) is :not_needed(_)
  expect orders.list[0].due == 6 and game.budget.spent == 0
}

test "a drought holds up a standing burn, but not thinning or a burn that's ordered once" {
  var game = Game.new(7), orders = Orders {}
  game.play_until(3, :fight)
  expect game.season.climate == :drought
  expect orders.give(job(:burn, "m8"), 5, edit game) is :waits_for_rain(_)
  expect game.budget.spent == 0
  expect orders.give(job(:thin, "q14"), 5, edit game) is :done(_)
  expect game.do_job(job(:burn, "m8")) is :burned(_)
}

test "after a loss, and only then, each burn that's due waits at no cost, whatever it would cost" {
  set_time_limit(120s)
  var homes = 0, trees = 0
  for seed in 125..145 {
    // After fifty years of fighting, a burn often takes a home. Seed 140's kills the old tree.
    var game = Game.new(seed)
    game.play_until(50, :fight)
    if game.phase is not :spring or game.season.climate == :drought { continue }

    // The last three burns are affordable, too dear and not needed.
    jobs = [
      job(:burn, "n5-p7"),
      job(:burn, "v8-v11"),
      job(:thin, "k3"),
      job(:burn, "c10"),
      job(:burn, "a1-x14"),
      job(:burn, "x9"),
    ]
    var orders = Orders { list: jobs.map(each => Order { job: each, interval: 5, due: 50 }) }
    was = game
    outcomes = orders.carry_out(edit game)
    if game.phase is :over(_) { continue }

    var has_lost = false
    for at, each in jobs {
      is_held = has_lost and each.task == :burn
      expect (outcomes[at] == :waits_after_loss(each)) == is_held
      if is_held { expect orders.list[at].due == 50 }
      :done(:burned(index)) = outcomes[at] else continue
      if game.forest.fires[index].homes_lost() > 0 {
        has_lost = true
        homes += 1
      } else if game.forest.fatal_fire == index {
        has_lost = true
        trees += 1
      }
    }

    // It all comes out as if the orders that waited had never been given.
    var rest = Orders { list: orders.list.filter(order => order.due > 50) }, without = copy was
    for edit order in rest.list { order.due = 50 }
    _ = rest.carry_out(edit without)
    expect game.budget == without.budget and game.forest == without.forest
  }

  expect homes > 0 and trees > 0
}

test "a loss holds up the burns for the rest of that spring, however its burn was lit" {
  // With this start, burning V7-V12 again in year 7 takes homes.
  var game = Game.new(168), orders = Orders {}
  (risky, dear) = (job(:burn, "v7-v12"), job(:burn, "a1-x14"))
  _ = orders.give(risky, 6, edit game)
  _ = game.do_job(job(:burn, "c10-d11"))
  game.play_until(7, :fight)
  expect orders.give(dear, 6, edit game) is :waits_for_money(_, _)
  if each(false, true) {
    _ = orders.give(risky, 6, edit game)
  } else {
    _ = orders.carry_out(edit game)
  }

  expect game.forest.land.homes() == 35
  expect orders.carry_out(edit game) == [:waits_after_loss(dear)]

  // Neither a harmless burn nor canceling the order that did the harm lifts the hold.
  _ = orders.cancel(if orders.list[0].job == risky { 1 } else { 2 })
  expect orders.give(job(:burn, "c10"), 6, edit game) is :done(_)
  expect orders.carry_out(edit game) == [:waits_after_loss(dear)]

  game.play_until(8, :fight)
  expect orders.carry_out(edit game) is [:waits_for_money(_, _)]
}

// These hold the game's balance in place, over twenty mountains.
data Losses { homes: Int = 0, crowns: Int = 0, early_crowns: Int = 0, old_trees: Int = 0 }

fn losses(choice: Choice, burn_areas: [Text]) -> Losses {
  var total = Losses {}
  for seed in 0..20 {
    var game = Game.new(seed), orders = Orders {}
    for name in burn_areas { _ = orders.give(job(:burn, name), 10, edit game) }
    for year in 2..=101 {
      game.play_until(year, choice)
      _ = orders.carry_out(edit game)
    }

    for fire in game.forest.fires {
      total.homes += fire.homes_lost()
      total.crowns += fire.crowned_count()
      if fire.year <= 15 { total.early_crowns += fire.crowned_count() }
    }

    if not game.forest.is_tree_alive() { total.old_trees += 1 }
  }

  total
}

test "fighting everything works at first and then costs the forest, watching costs homes, and planned burns save both" {
  set_time_limit(120s)
  fighter = losses(:fight, [])
  watcher = losses(:watch, [])
  burner = losses(:fight, ["u6-x13", "r6-t10", "r11-t14", "o5-q9", "o10-q14", "k5-n9", "k10-n14"])
  expect fighter.early_crowns * 50 < fighter.crowns
  expect fighter.crowns > 4 * watcher.crowns and fighter.old_trees > 3 * watcher.old_trees
  expect watcher.homes > fighter.homes
  expect burner.homes * 5 < fighter.homes and burner.old_trees * 5 < fighter.old_trees
}

// Counts the old trees that die, on sixty mountains, with these standing orders all around them.
fn guarded_trees_lost(tasks: [Task]) -> Int {
  var lost = 0
  for seed in 0..60 {
    var game = Game.new(seed), orders = Orders {}
    tree = game.forest.old_tree
    area = Area.between(tree.moved(:northwest) else tree, tree.moved(:southeast) else tree)
    for task in tasks { _ = orders.give(Job { task, area }, 5, edit game) }
    for year in 2..=101 {
      game.play_until(year, :fight)
      _ = orders.carry_out(edit game)
    }

    if not game.forest.is_tree_alive() { lost += 1 }
  }

  lost
}

test "a thinned firebreak needs burning too" {
  set_time_limit(120s)
  expect guarded_trees_lost([:thin]) >= 5 and guarded_trees_lost([:thin, :burn]) == 0
}

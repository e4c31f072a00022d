import ./grid { Area }
import ./work { Task }

fn job(task: Task, name: Str) -> Job {
  Job { task, area: Area.parse(name) else panic("that's no area") }
}

test "a standing burn comes around on time, or as soon as the drought is over" {
  var game = Game.new(each(0..5)), orders = Orders {}, due = 1
  _ = orders.give(job(:burn, "m8-n9"), 6, edit game)
  for year in 1..=20 {
    game.play_until(year, :fight)
    _ = orders.carry_out(edit game)
    is_time = year >= due and game.season.climate != :drought
    if is_time { due = year + 6 }
    expect orders.list[0].due == due
    if not is_time { expect game.budget.spent == 0 }
  }

  expect game.forest.fires.count(fire => fire.kind == :planned) >= 2
}

test "an order that the budget can't meet waits, and goes first the next year" {
  var game = Game.new(7), orders = Orders {}
  expect orders.give(job(:burn, "a4-d7"), 1, edit game) is :done(_)
  expect orders.give(job(:burn, "m8-p11"), 9, edit game) is :waits_for_money(_, 54)
  game.play_until(2, :fight)
  expect orders.carry_out(edit game) is [:done(_), _]
  expect orders.list[1].due == 11
}

test "an order replaces the same job's, and can be canceled by its number" {
  var game = Game.new(7), orders = Orders {}
  _ = orders.give(job(:thin, "q14"), 5, edit game)
  expect orders.give(job(:thin, "q14"), 9, edit game) is :not_needed(_)
  expect orders.cancel(each(0, 2, Int.min_value())) is none
  expect orders.cancel(1)?.interval == 9 and orders.list.is_empty()
}

import ./player { after, answer, outline, say }
import ./samples { job }
import ./session { Session }

// Seed 168 in 1917, when the first of its standing orders has just burned homes.
fn after_a_standing_loss(later_orders: [Text]) -> (Session, Text) {
  var session = after(168, ["burn V7-V12 every 6"] + later_orders)
  text = say(edit session, "next 20 fight")
  (session, text)
}

// --- When an order is tried ---

test "a standing burn comes around on time, or as soon as the drought is over" {
  var game = Game.new(each(0..5)), orders = Orders {}, due = 1
  _ = orders.give(job(:burn, "m8-n9"), 6, edit game)
  for year in 1..=20 {
    game.play_until(year, :fight)
    _ = orders.carry_out(edit game)
    is_time = year >= due and game.season.climate != :drought
    if is_time { due = year + 6 }
    expect orders.list[0].due == due
    if not is_time { expect game.budget.spent == 0 }
  }

  expect game.forest.fires.count(fire => fire.kind == :planned) >= 2
}

test "a standing order is carried out during a run of years" {
  var session = Session.new(7)
  expect say(edit session, "thin q14-s14 every 12").starts_with("Thinned 3 patches at Q14-S14.")
  expect say(edit session, "orders").starts_with("1. thin Q14-S14 every 12: next in 1923")
  expect say(edit session, "next 13 fight").count("Thinned") == 1
  expect say(edit session, "cancel 1").starts_with("Canceled the order to thin Q14-S14.")
  expect say(edit session, "next 13 fight").count("Thinned") == 0
}

test "an order that the budget can't meet waits, and goes first the next year" {
  var game = Game.new(7), orders = Orders {}
  expect orders.give(job(:burn, "a4-d7"), 1, edit game) is :done(_)
  expect orders.give(job(:burn, "m8-p11"), 9, edit game)
    is :waits_for_money(_, Shortfall { cost: 54, .. })
  game.play_until(2, :fight)
  expect orders.carry_out(edit game) is [:done(_), _]
  expect orders.list[1].due == 11
}

test "an order that isn't needed costs nothing, and comes around again on time" {
  var game = Game.new(7), orders = Orders {}
  expect orders.give(job(:thin, "w8"), 5, edit game) is :not_needed(_)
  expect orders.list[0].due == 6 and game.budget.spent == 0
}

test "a drought holds up a standing burn, but not thinning or a burn that's ordered once" {
  var game = Game.new(7), orders = Orders {}
  game.play_until(3, :fight)
  expect game.season.climate == :drought
  expect orders.give(job(:burn, "m8"), 5, edit game) is :waits_for_rain(_)
  expect game.budget.spent == 0
  expect orders.give(job(:thin, "q14"), 5, edit game) is :done(_)
  expect game.do_job(job(:burn, "m8")) is :burned(_)
}

// --- Listing, changing and canceling orders ---

test "an order that's waiting is listed as overdue" {
  var session = Session.new(7)
  expect say(edit session, "burn a1-x14 every 5").starts_with("The order to burn A1-X14 waits:")
  expect say(edit session, "orders").starts_with("1. burn A1-X14 every 5: overdue")
}

test "a burn with nothing to light is listed at no cost, until its fuel grows back" {
  var session = after(7, ["burn W8-X11 every 3", "burn C3 every 6", "burn U7-V12 every 8"])
  expect answer(edit session, "orders") == """
    1. burn W8-X11 every 3: next in 1914, and $0k as it stands
    2. burn C3 every 6: next in 1917, and $0k as it stands
    3. burn U7-V12 every 8: next in 1919, and $0k as it stands
    """
  _ = say(edit session, "next 3 fight")
  expect answer(edit session, "orders").ends_with("next in 1919, and $42k as it stands")
}

test "an order that's given again before it's due just gets a new date, and can be canceled by its number" {
  var game = Game.new(7), orders = Orders {}
  _ = orders.give(job(:thin, "q14"), 5, edit game)
  expect orders.give(job(:thin, "q14"), 9, edit game) == :rescheduled(1)
  expect orders.cancel(each(0, 2, Int.min_value())) is none
  expect orders.cancel(1)?.interval == 9 and orders.list.is_empty()
}

test "orders are told apart by task and by area, and only the one that's named is canceled" {
  var game = Game.new(7), orders = Orders {}
  jobs = [job(:thin, "q14"), job(:burn, "q14"), job(:thin, "r14")]
  for each in jobs { _ = orders.give(each, 5, edit game) }
  expect orders.cancel(2)?.job == jobs[1]
  expect orders.list.map(order => order.job) == [jobs[0], jobs[2]]
}

test "an order that's given again counts from its last time, and is tried only if that makes it due" {
  var session = after(7, ["burn U7-V12 every 8", "thin Q14-S14 every 5", "next 3 fight"])
  expect say(edit session, "burn U7-V12 every 20") == """
    1. burn U7-V12 every 20: next in 1931, and $42k as it stands
    > $84k to spend, and 2 crews paid. Thin, burn, crews or next?
    """
  expect answer(edit session, "burn V12-U7 every 4")
    == "1. burn U7-V12 every 4: next in 1915, and $42k as it stands"
  expect answer(edit session, "burn U7-V12 every 3")
    == "Fire 6, at U7-V12, a planned burn: 12 patches."
  expect answer(edit session, "orders") == """
    1. thin Q14-S14 every 5: next in 1916, and $0k as it stands
    2. burn U7-V12 every 3: next in 1917, and $0k as it stands
    """
}

test "an order that wasn't needed counts from then, and an overdue one that's given again is new" {
  var session = after(7, ["thin Q14-S14 every 2", "burn U7-V12 every 2"])
  expect answer(edit session, "thin Q14-S14 every 2")
    == "1. thin Q14-S14 every 2: next in 1913, and $0k as it stands"
  expect say(edit session, "next 2 fight").contains("There's no need to thin Q14-S14 this time.")
  expect answer(edit session, "burn U7-V12 every 20")
    == "The order to burn U7-V12 waits for the drought to end."
  expect answer(edit session, "thin Q14-S14 every 9")
    == "1. thin Q14-S14 every 9: next in 1922, and $0k as it stands"
  expect answer(edit session, "orders") == """
    1. thin Q14-S14 every 9: next in 1922, and $0k as it stands
    2. burn U7-V12 every 20: overdue, and $42k as it stands
    """
}

// --- Letting crews go ---

test "an overdue order is tried again when crews are let go, and not when they're kept, hired or refused" {
  var session = after(7, ["crews 4", "burn U6-X13 every 8"])
  expect answer(edit session, "crews 3")
    == "The order to burn U6-X13 waits: it costs $78k, and you have $55k."
  expect answer(edit session, "crews 3") == "" and answer(edit session, "crews 4") == ""
  expect answer(edit session, "crews 9") == "That costs $75k, and you have $40k left this year."
  expect say(edit session, "crews 1") == """
    Fire 1, at U6-X13, a planned burn: 26 patches.
    > $7k to spend, and 1 crew paid. Thin, burn, crews or next?
    """
  expect answer(edit session, "orders")
    == "1. burn U6-X13 every 8: next in 1919, and $0k as it stands"
  expect answer(edit session, "crews 2") == "That costs $15k, and you have $7k left this year."
}

test "the longest overdue order has first call on the wages, and keeps its number" {
  var session = after(1, [
    "crews 4",
    "burn V6-V14 every 2",
    "burn C3-F5 every 6",
    "next 1 watch",
    "crews 5",
    "next 1 watch",
  ])
  expect answer(edit session, "crews 3") == """
    Fire 4, at C3-F5, a planned burn: 13 patches.
    The order to burn V6-V14 waits: it costs $30k, and you have $8k.
    """
  expect answer(edit session, "orders") == """
    1. burn V6-V14 every 2: overdue, and $30k as it stands
    2. burn C3-F5 every 6: next in 1919, and $0k as it stands
    """
}

test "orders of one year are tried as they're listed, and a cheap one may pass a dear one" {
  var session = after(1, ["crews 6"])
  for area in ["A1-X14", "K3-L4", "C10-D12", "V7-V10"] {
    _ = say(edit session, "burn {area} every 5")
  }

  _ = say(edit session, "cancel 2")
  expect answer(edit session, "crews 5") == """
    The order to burn A1-X14 waits: it costs $909k, and you have $25k.
    Fire 1, at C10-D12, a planned burn: 7 patches.
    The order to burn V7-V10 waits: it costs $18k, and you have $1k.
    """
  expect answer(edit session, "orders") == """
    1. burn A1-X14 every 5: overdue, and $888k as it stands
    2. burn C10-D12 every 5: next in 1916, and $0k as it stands
    3. burn V7-V10 every 5: overdue, and $18k as it stands
    """
}

test "saved wages pay for thinning in a drought, but a burn still waits" {
  var session = after(10, ["crews 6", "burn V7-V12 every 8", "thin V7-V12 every 10"])
  expect answer(edit session, "crews 4") == """
    The order to burn V7-V12 waits for the drought to end.
    Thinned 5 patches at V7-V12.
    """
  expect answer(edit session, "orders") == """
    1. burn V7-V12 every 8: overdue, and $24k as it stands
    2. thin V7-V12 every 10: next in 1921, and $0k as it stands
    """
}

test "with no order overdue, letting crews go prints only the prompt" {
  var session = after(11, ["crews 4"])
  expect answer(edit session, "crews 3") == ""
  for line in ["burn V7-V9 every 1", "burn C10-D10 every 3"] { _ = say(edit session, line) }
  expect answer(edit session, "crews 2") == ""
  expect say(edit session, "next 1 watch").contains("Fire 3, at V7-V9, a planned burn: 2 patches.")
  expect say(edit session, "crews 1")
    == "> $74k to spend, and 1 crew paid. Thin, burn, crews or next?"
  expect answer(edit session, "orders") == """
    1. burn V7-V9 every 1: next in 1913, and $0k as it stands
    2. burn C10-D10 every 3: next in 1914, and $12k as it stands
    """
}

test "no order is tried during a fire, and a burn that saved wages pay for is mapped if it escapes" {
  var session = after(494, ["crews 5", "burn U7-V12 every 8", "next"])
  expect answer(edit session, "crews 1") == "There's a fire to see to first."
  _ = say(edit session, "fight")
  expect outline(edit session, "crews 3") == """
    (map)
    Fire 2, at U7-V12, a planned burn that ESCAPED: 21 patches.
    > $17k to spend, and 3 crews paid. Thin, burn, crews or next?
    """
  expect answer(edit session, "orders")
    == "1. burn U7-V12 every 8: next in 1920, and $0k as it stands"
}

test "an order that's tried again is priced as the land now stands, and is done just once" {
  var session = after(10, ["crews 6", "thin V7-V12 every 10", "thin V7-V8"])
  expect say(edit session, "crews 5") == """
    Thinned 3 patches at V7-V12.
    > $5k to spend, and 5 crews paid. Thin, burn, crews or next?
    """
  expect answer(edit session, "crews 4") == ""
  expect answer(edit session, "orders")
    == "1. thin V7-V12 every 10: next in 1921, and $0k as it stands"
}

test "an order that's no longer needed when it's tried again is next due its interval from now" {
  var session = after(7, ["crews 6", "thin Q14-T14 every 5", "thin Q14-S14 every 9"])
  expect answer(edit session, "crews 4") == """
    Thinned 4 patches at Q14-T14.
    There's no need to thin Q14-S14 this time.
    """
  expect answer(edit session, "orders").contains("2. thin Q14-S14 every 9: next in 1920")
}

test "if saved wages pay for a burn that takes the last home, the tenure ends at once" {
  years: List<Text> = List.filled(37, "next 1 fight")
  var session = after(1018, years + ["crews 7", "burn V7-X12 every 8", "thin C10-D11 every 8"])
  text = say(edit session, "crews 1")
  expect text.starts_with("Fire 48, at V7-X12, a planned burn: 12 patches. 5 HOMES BURNED.\n\n===")
  expect text.count("In 1948 the last home burns") == 1 and not text.contains("C10-D11")
}

// --- The wait after a loss ---

test "after a loss, and only then, each burn that's due waits at no cost, whatever it would cost" {
  set_time_limit(120s)
  var homes = 0, trees = 0
  for seed in 125..145 {
    // After fifty years of fighting, a burn often takes a home. Seed 140's kills the old tree.
    var game = Game.new(seed)
    game.play_until(50, :fight)
    if game.phase is not :spring or game.season.climate == :drought { continue }

    // The last three burns are affordable, too dear and not needed.
    jobs = [
      job(:burn, "n5-p7"),
      job(:burn, "v8-v11"),
      job(:thin, "k3"),
      job(:burn, "c10"),
      job(:burn, "a1-x14"),
      job(:burn, "x9"),
    ]
    var orders = Orders { list: jobs.map(each => Order { job: each, interval: 5, due: 50 }) }
    was = game
    outcomes = orders.carry_out(edit game)
    if game.phase is :over(_) { continue }

    var has_lost = false
    for at, each in jobs {
      is_held = has_lost and each.task == :burn
      expect (outcomes[at] == :waits_after_loss(each)) == is_held
      if is_held { expect orders.list[at].due == 50 }
      :done(:burned(index)) = outcomes[at] else continue
      if game.forest.fires[index].homes_lost() > 0 {
        has_lost = true
        homes += 1
      } else if game.forest.fatal_fire == index {
        has_lost = true
        trees += 1
      }
    }

    // It all comes out as if the orders that waited had never been given.
    var rest = Orders { list: orders.list.filter(order => order.due > 50) }, without = copy was
    for edit order in rest.list { order.due = 50 }
    _ = rest.carry_out(edit without)
    expect game.budget == without.budget and game.forest == without.forest
  }

  expect homes > 0 and trees > 0
}

test "a loss holds up the burns for the rest of that spring, however its burn was lit" {
  // With this start, burning V7-V12 again in year 7 takes homes.
  var game = Game.new(168), orders = Orders {}
  (risky, dear) = (job(:burn, "v7-v12"), job(:burn, "a1-x14"))
  _ = orders.give(risky, 6, edit game)
  _ = game.do_job(job(:burn, "c10-d11"))
  game.play_until(7, :fight)
  expect orders.give(dear, 6, edit game) is :waits_for_money(_, _)
  if each(false, true) {
    _ = orders.give(risky, 6, edit game)
  } else {
    _ = orders.carry_out(edit game)
  }

  expect game.forest.land.homes() == 35
  expect orders.carry_out(edit game) == [:waits_after_loss(dear)]

  // Neither a harmless burn nor canceling the order that did the harm lifts the hold.
  _ = orders.cancel(if orders.list[0].job == risky { 1 } else { 2 })
  expect orders.give(job(:burn, "c10"), 6, edit game) is :done(_)
  expect orders.carry_out(edit game) == [:waits_after_loss(dear)]

  game.play_until(8, :fight)
  expect orders.carry_out(edit game) is [:waits_for_money(_, _)]
}

test "a standing burn's loss holds up the other burns for a year, but not the thinning" {
  (stopped, text) = after_a_standing_loss(["burn C10-D11 every 6", "thin K3 every 6"])
  expect text.ends_with("""
    Fire 7, at V7-V12, a planned burn: 8 patches. 5 HOMES BURNED.
    After that, you take things a year at a time again.
    The order to burn C10-D11 waits, after that loss.
    Thinned 1 patch at K3.
    > $53k to spend, and 2 crews paid. Thin, burn, crews or next?
    """)

  var session = copy stopped
  expect say(edit session, "orders")
    .contains("2. burn C10-D11 every 6: overdue, and $18k as it stands")
  expect say(edit session, "next 1 fight")
    .contains("Fire 10, at C10-D11, a planned burn: 5 patches.")
}

test "a burn that's ordered at the prompt goes ahead after a loss, standing or not" {
  var session = after_a_standing_loss(["burn C10-D11 every 6"]).0
  expect say(edit session, each("burn C10-D11", "burn C10-D11 every 6"))
    .starts_with("Fire 8, at C10-D11")
}

test "an overdue burn that's given again is lit even after a loss, and a canceled one is forgotten" {
  var session = after(4833, ["crews 5", "burn U10-V13 every 5", "burn V7-V9", "crews 1"])
  (line, listed) =
    ("burn U10-V13 every 9", "1. burn U10-V13 every 9: next in 1920, and $0k as it stands")
  expect answer(edit session, line)
    == "Fire 2, at U10-V13, a planned burn: 9 patches. 5 HOMES BURNED."
  expect answer(edit session, line) == listed
  expect answer(edit session, "cancel 1") == "Canceled the order to burn U10-V13."
  expect answer(edit session, line) == "There's no need to burn U10-V13 this time."
  expect answer(edit session, "orders") == listed
}

test "letting crews go doesn't light a burn that waits after a loss" {
  var session = after_a_standing_loss(["burn C10-D11 every 6"]).0
  expect answer(edit session, "crews 1") == "The order to burn C10-D11 waits, after that loss."
}

test "a loss that saved wages paid for holds up the other burns, however many more crews go" {
  var session =
    after(38, ["next 10 fight", "crews 7", "burn V7-V12 every 8", "burn C10-D11 every 8"])
  expect answer(edit session, "crews 4") == """
    Fire 9, at V7-V12, a planned burn: 7 patches. 5 HOMES BURNED.
    The order to burn C10-D11 waits, after that loss.
    """
  expect answer(edit session, "crews 1") == "The order to burn C10-D11 waits, after that loss."
}

test "the loss of a burn that was ordered just once holds up a standing burn, but not thinning" {
  var session =
    after(962, ["next 10 fight", "crews 5", "burn C10-F12 every 8", "thin C10-F12 every 8"])
  expect answer(edit session, "burn V7-V12").ends_with("5 HOMES BURNED.")
  expect answer(edit session, "crews 1")
    == "The order to burn C10-F12 waits, after that loss.\nThinned 10 patches at C10-F12."
}

test "after my own burn's loss, a burn at the prompt goes ahead, and the standing one next spring" {
  var session = after(4833, ["crews 5", "burn U10-V13 every 5"])
  expect answer(edit session, "burn V7-V9").ends_with("5 HOMES BURNED.")
  expect answer(edit session, "crews 1") == "The order to burn U10-V13 waits, after that loss."
  expect answer(edit session, "orders") == "1. burn U10-V13 every 5: overdue, and $30k as it stands"
  expect answer(edit session, "burn C3-D4 every 6")
    == "Fire 2, at C3-D4, a planned burn: 6 patches."
  expect answer(edit session, "next 1 fight")
    .ends_with("Fire 4, at U10-V13, a planned burn: 10 patches.")
}

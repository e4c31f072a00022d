import ./player { after, answer, at_first_strike, play, say }
import ./session { Session }

// --- A run that meets no loss ---

test "a standing answer is used for those years, and no longer" {
  var session = Session.new(7)
  expect not say(edit session, "next 5 fight").contains("Fight or watch?")
  expect session.game.forest.year == 6 and session.game.phase == :spring
  expect say(edit session, "next 50").ends_with("> You have 2 crews. Fight or watch?")
}

test "stop ends a run of years at the coming spring" {
  var session = at_first_strike(7)
  year = session.game.forest.year
  expect answer(edit session, "thin Q14") == "There's a fire to see to first."
  expect answer(edit session, "stop") == "You'll be asked for orders each spring."
  _ = play(edit session, "fight")
  expect session.game.forest.year == year + 1
}

test "once a run of years is over, a burn that escapes is mapped as usual" {
  var session = after(13, ["next 25 fight"])
  expect session.game.forest.year == 26
  text = say(edit session, "burn q3-t7")
  expect text.contains("ESCAPED") and text.contains("[ ] where it began")
}

// --- A loss ends a run ---

test "a loss ends a run of years, and the standing answer with it" {
  var session = Session.new(6)
  text = say(edit session, "next 100 watch")
  expect text.count("BURNED.") == 1 and text.contains("you take things a year at a time again.")
  expect session.game.phase is not :over(_) and session.run is none
}

test "homes that a standing burn takes end a run of years too" {
  var cases = 0
  for seed in 0..20 {
    var session = after(seed, ["burn v7-v12 every 25", "next 100 fight"])
    fires = session.game.forest.fires
    loss = fires.find_where(fire => fire.homes_lost() > 0) else continue
    if fires[loss].kind != :planned or fires[loss].year == 1 { continue }
    cases += 1
    expect fires.size == loss + 1 and session.game.forest.year == fires[loss].year
  }

  expect cases > 0
}

test "the old tree's death ends a run of years, even if no home burns" {
  line = each("next 100 fight", "next 100")
  var lone_deaths = 0
  for seed in 0..6 {
    var session = Session.new(seed), text = ""
    while session.game.forest.is_tree_alive() and session.game.phase is not :over(_) {
      text = say(edit session, if session.game.phase == :spring { line } else { "fight" })
    }

    forest = session.game.forest
    fatal = forest.fatal_fire else continue
    if forest.fires[fatal].homes_lost() > 0 or forest.fires[fatal].year == 100 { continue }
    lone_deaths += 1
    expect forest.fires.size == fatal + 1
    expect text.contains("After that, you take things a year at a time again.")

    _ = play(edit session, "fight")
    expect session.game.forest.year == forest.fires[fatal].year + 1
  }

  expect lone_deaths >= 2
}

test "a standing burn's loss in the last spring of a run brings the briefing, and says that it ended" {
  var session = after(3, ["burn v7-v12 every 25"])
  (_, some(spring)) =
    play(edit session, "next 26").cut_text("== 1936, year 26") else panic("it ended earlier")
  expect session.game.forest.year == 26 and spring.contains("a planned burn: 8 patches. 5 HOMES")
  expect spring.contains("The village (40 homes) is")
  expect spring.contains("After that, you take things a year at a time again.")
}

test "however a run of years ends, just that spring is briefed, and an early end is explained" {
  set_time_limit(120s)
  (years, answer) = (each(25, 26, 27), each("", "fight", "watch"))
  for seed in 0..13 {
    var session = after(seed, ["burn v7-v12 every 25"])
    text = play(edit session, "next {years} {answer}")
    year = session.game.forest.year
    (_, some(spring)) = text.cut_text("year {year} of 100") else panic("it has no heading")
    expect text.count("grants you") == 1 and spring.contains("grants you")
    if year < 1 + years { expect text.count("a year at a time again") == 1 }
  }
}

test "a run of years that loses the last home ends in the reckoning, and I can only look around" {
  var session = Session.new(1314)
  text = say(edit session, "next 3 watch")
  expect text.contains("40 HOMES BURNED. It\nscarred the old tree.\n\n=====")
  expect text.ends_with("""
    The warden who watched all lost the last home in 1912, and served no longer.
    > Your time is over. Look around, or quit.
    """)
  expect answer(edit session, "watch") == "Nothing is burning."
  expect answer(edit session, each("next 3 watch", "next", "thin Q14"))
    == "You're no longer the warden."
  expect answer(edit session, "plan watch") == "Rule 1: watch."
  expect answer(edit session, "log").starts_with("1911: Fire 1, at S3, watched: 1 patch.")
}

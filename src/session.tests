import ./grid { Area, Spot }
import ./player { after, answer, at_first_strike, outline, play, say }
import ./work { Task }

// A session that's waiting for a choice about a fire that has just reached the old tree.
fn with_fire_at_the_tree() -> Session {
  session = after(26, ["next 50", "watch"])
  expect session.game.phase is :deciding(fire) and fire.is_burning(session.game.forest.old_tree)
  session
}

test "a strike shows the map and the weather, and waits" {
  var session = Session.new(7)
  text = say(edit session, "next 50")
  expect text.contains("Lightning strikes")
    and text.contains("[*]")
    and text.contains("The fuel is")
  expect text.ends_with("> You have 2 crews. Fight or watch?")
  expect say(edit session, "next")
    == "There's a fire to see to first.\n> You have 2 crews. Fight or watch?"
  expect say(edit session, "fight").contains("Fire 1, at")
    and session.game.forest.fires[0].fought_from == 0
}

test "there's nothing to fight in spring" {
  var session = Session.new(7)
  expect say(edit session, "fight").starts_with("Nothing is burning.\n")
}

test "crews are paid from the budget, and stay on from year to year" {
  var session = Session.new(7)
  expect say(edit session, "crews 7")
    .starts_with("That costs $75k, and you have $70k left this year.")
  expect say(edit session, "crews 4").starts_with("> $40k to spend, and 4 crews paid.")
  expect say(edit session, "next 3 fight").contains("4 crews paid")
}

test "a run of years says when crews are let go, goes on, and doesn't hire them back" {
  var session = after(93, ["crews 6"])
  text = say(edit session, "next 3 watch")
  expect text.contains("=\nThe grant can't pay 6 crews, so you're down to 5.\nFire 3, at N13")
  expect text.count("can't pay") == 1 and text.contains("grants you $90k.")
  expect text.ends_with("> $15k to spend, and 5 crews paid. Thin, burn, crews or next?")
}

test "crews that are let go are told of between the briefing and the standing orders" {
  var session = after(93, ["crews 6", "thin X14 every 2"])
  expect say(edit session, "next 2 watch").ends_with("""
    Pines: 277 open, 2 crowded, 0 choked.
    The grant can't pay 6 crews, so you're down to 5.
    There's no need to thin X14 this time.
    > $14k to spend, and 5 crews paid. Thin, burn, crews or next?
    """)
  expect say(edit session, "crews 1")
    == "> $74k to spend, and 1 crew paid. Thin, burn, crews or next?"
}

test "the warden is told in each spring that loses crews, and in no other" {
  set_time_limit(120s)
  var most_let_go = 0
  for seed in 0..20 {
    var session = Session.new(seed)
    while session.game.forest.year < 40 and session.game.phase is not :over(_) {
      _ = say(edit session, "crews {session.game.budget.grant / 15}")
      before = session.game.budget.crews
      text = play(edit session, "next 1 watch")
      kept = session.game.budget.crews
      expect text.lines().filter(line => line.contains("can't pay")).join("")
        == if kept == before {
          ""
        } else {
          "The grant can't pay {before} crews, so you're down to {kept}."
        }

      most_let_go = max(most_let_go, Int(before - kept))
    }
  }

  expect most_let_go > 1
}

test "a standing order is carried out in the springs that are skipped" {
  var session = Session.new(7)
  expect say(edit session, "thin q14-s14 every 12").starts_with("Thinned 3 patches at Q14-S14.")
  expect say(edit session, "orders").starts_with("1. thin Q14-S14 every 12: next in 1923")
  expect say(edit session, "next 13 fight").count("Thinned") == 1
  expect say(edit session, "cancel 1").starts_with("Canceled the order to thin Q14-S14.")
  expect say(edit session, "next 13 fight").count("Thinned") == 0
}

test "a burn with nothing to light is listed at no cost, until its fuel grows back" {
  var session = after(7, ["burn W8-X11 every 3", "burn C3 every 6", "burn U7-V12 every 8"])
  expect answer(edit session, "orders") == """
    1. burn W8-X11 every 3: next in 1914, and $0k as it stands
    2. burn C3 every 6: next in 1917, and $0k as it stands
    3. burn U7-V12 every 8: next in 1919, and $0k as it stands
    """
  _ = say(edit session, "next 3 fight")
  expect answer(edit session, "orders").ends_with("next in 1919, and $42k as it stands")
}

test "an order that's given again counts from its last time, and is tried only if that makes it due" {
  var session = after(7, ["burn U7-V12 every 8", "thin Q14-S14 every 5", "next 3 fight"])
  expect say(edit session, "burn U7-V12 every 20") == """
    1. burn U7-V12 every 20: next in 1931, and $42k as it stands
    > $84k to spend, and 2 crews paid. Thin, burn, crews or next?
    """
  expect answer(edit session, "burn V12-U7 every 4")
    == "1. burn U7-V12 every 4: next in 1915, and $42k as it stands"
  expect answer(edit session, "burn U7-V12 every 3")
    == "Fire 6, at U7-V12, a planned burn: 12 patches."
  expect answer(edit session, "orders") == """
    1. thin Q14-S14 every 5: next in 1916, and $0k as it stands
    2. burn U7-V12 every 3: next in 1917, and $0k as it stands
    """
}

test "an order that wasn't needed counts from then, and an overdue one that's given again is new" {
  var session = after(7, ["thin Q14-S14 every 2", "burn U7-V12 every 2"])
  expect answer(edit session, "thin Q14-S14 every 2")
    == "1. thin Q14-S14 every 2: next in 1913, and $0k as it stands"
  expect say(edit session, "next 2 fight").contains("There's no need to thin Q14-S14 this time.")
  expect answer(edit session, "burn U7-V12 every 20")
    == "The order to burn U7-V12 waits for the drought to end."
  expect answer(edit session, "thin Q14-S14 every 9")
    == "1. thin Q14-S14 every 9: next in 1922, and $0k as it stands"
  expect answer(edit session, "orders") == """
    1. thin Q14-S14 every 9: next in 1922, and $0k as it stands
    2. burn U7-V12 every 20: overdue, and $42k as it stands
    """
}

test "an order that's waiting is listed as overdue" {
  var session = Session.new(7)
  expect say(edit session, "burn a1-x14 every 5").starts_with("The order to burn A1-X14 waits:")
  expect say(edit session, "orders").starts_with("1. burn A1-X14 every 5: overdue")
}

test "a large fire that was answered in person is mapped when it's out" {
  var session = at_first_strike(7)
  (map, some(_)) = say(edit session, "watch").cut_text("Fire 1, at F8, watched: 32 patches.")
    else panic("no summary")
  expect map.contains("[.]")
}

test "the log lists past fires, and each can be mapped again" {
  var session = Session.new(7)
  expect say(edit session, "fire 1").starts_with("There's no fire 1 in the log.")
  _ = say(edit session, "next 1 watch")
  expect say(edit session, "log").starts_with("1911: Fire 1, at F8, watched:")
  expect say(edit session, "fire 1").contains("[.]")
  expect say(edit session, each("fire 0", "fire -9223372036854775808"))
    .starts_with("There's no fire")
}

test "a past fire's map shows the old tree only if it was alive then" {
  var session = Session.new(1)
  while session.game.phase is not :over(_) { _ = play(edit session, "next 100 fight") }
  forest = session.game.forest
  fatal = forest.fatal_fire else panic("the tree survived")
  expect fatal + 1 < forest.fires.size
  for index in 0..forest.fires.size {
    row = session.reply("fire {index + 1}")[forest.old_tree.row + 1]
    expect (row[4 + 2 * forest.old_tree.column] == '@') == (index < fatal)
  }
}

test "the reckoning is told once, at the end or on quitting" {
  var early = Session.new(7)
  expect say(edit early, "quit").contains("You hand in your badge in 1911.") and early.has_quit

  var session = Session.new(7), text = ""
  while session.game.phase is not :over(_) { text += play(edit session, "next 100 fight") }
  expect text.count("The century is over.") == 1 and text.contains("The old tree at")
  expect say(edit session, each("next", "burn a4", "crews 1"))
    .starts_with("You're no longer the warden.")
  expect say(edit session, "quit") == ""
}

test "a fire that has reached the old tree scars it, even if the warden quits" {
  var session = with_fire_at_the_tree()
  expect say(edit session, "quit").contains("and you let it burn. A shallow scar.")
}

test "homes that have burned are in the reckoning, even if the warden quits during their fire" {
  var session = after(9, ["next 45 fight", "next 100", "watch", "watch"])
  expect session.game.forest.fires.sum(fire => fire.homes_lost()) == 5
  expect session.game.phase is :deciding(fire) and fire.homes_lost() == 10
  expect say(edit session, "quit").words().list().join(" ").contains("Homes burned 15 ")
}

test "the old tree's story says when it leaves out a fire that has reached the tree" {
  var reached = with_fire_at_the_tree(), spared = at_first_strike(7)
  expect say(edit reached, "tree").starts_with("The fire has reached it.")
  expect say(edit spared, "tree").starts_with("The old tree at Q5")
}

// Seed 168 in 1917, when the first of its standing orders has just burned homes.
fn after_a_standing_loss(later_orders: [Text]) -> (Session, Text) {
  var session = after(168, ["burn V7-V12 every 6"] + later_orders)
  text = say(edit session, "next 20 fight")
  (session, text)
}

test "a standing burn's loss holds up the other burns for a year, but not the thinning" {
  (stopped, text) = after_a_standing_loss(["burn C10-D11 every 6", "thin K3 every 6"])
  expect text.ends_with("""
    Fire 7, at V7-V12, a planned burn: 8 patches. 5 HOMES BURNED.
    After that, you take things a year at a time again.
    The order to burn C10-D11 waits, after that loss.
    Thinned 1 patch at K3.
    > $53k to spend, and 2 crews paid. Thin, burn, crews or next?
    """)

  var session = copy stopped
  expect say(edit session, "orders")
    .contains("2. burn C10-D11 every 6: overdue, and $18k as it stands")
  expect say(edit session, "next 1 fight")
    .contains("Fire 10, at C10-D11, a planned burn: 5 patches.")
}

test "a burn that's ordered at the prompt goes ahead after a loss, standing or not" {
  var session = after_a_standing_loss(["burn C10-D11 every 6"]).0
  expect say(edit session, each("burn C10-D11", "burn C10-D11 every 6"))
    .starts_with("Fire 8, at C10-D11")
}

test "looking at a patch in the fire says that the picture is from before it" {
  var session = at_first_strike(7)
  expect say(edit session, "look f8").starts_with("The fire has reached it.")
  expect say(edit session, "look a4").starts_with("A4: ")
}

test "an overdue order is tried again when crews are let go, and not when they're kept, hired or refused" {
  var session = after(7, ["crews 4", "burn U6-X13 every 8"])
  expect answer(edit session, "crews 3")
    == "The order to burn U6-X13 waits: it costs $78k, and you have $55k."
  expect answer(edit session, "crews 3") == "" and answer(edit session, "crews 4") == ""
  expect answer(edit session, "crews 9") == "That costs $75k, and you have $40k left this year."
  expect say(edit session, "crews 1") == """
    Fire 1, at U6-X13, a planned burn: 26 patches.
    > $7k to spend, and 1 crew paid. Thin, burn, crews or next?
    """
  expect answer(edit session, "orders")
    == "1. burn U6-X13 every 8: next in 1919, and $0k as it stands"
  expect answer(edit session, "crews 2") == "That costs $15k, and you have $7k left this year."
}

test "the longest overdue order has first call on the wages, and keeps its number" {
  var session = after(1, [
    "crews 4",
    "burn V6-V14 every 2",
    "burn C3-F5 every 6",
    "next 1 watch",
    "crews 5",
    "next 1 watch",
  ])
  expect answer(edit session, "crews 3") == """
    Fire 4, at C3-F5, a planned burn: 13 patches.
    The order to burn V6-V14 waits: it costs $30k, and you have $8k.
    """
  expect answer(edit session, "orders") == """
    1. burn V6-V14 every 2: overdue, and $30k as it stands
    2. burn C3-F5 every 6: next in 1919, and $0k as it stands
    """
}

test "orders of one year are tried as they're listed, and a cheap one may pass a dear one" {
  var session = after(1, ["crews 6"])
  for area in ["A1-X14", "K3-L4", "C10-D12", "V7-V10"] {
    _ = say(edit session, "burn {area} every 5")
  }

  _ = say(edit session, "cancel 2")
  expect answer(edit session, "crews 5") == """
    The order to burn A1-X14 waits: it costs $909k, and you have $25k.
    Fire 1, at C10-D12, a planned burn: 7 patches.
    The order to burn V7-V10 waits: it costs $18k, and you have $1k.
    """
  expect answer(edit session, "orders") == """
    1. burn A1-X14 every 5: overdue, and $888k as it stands
    2. burn C10-D12 every 5: next in 1916, and $0k as it stands
    3. burn V7-V10 every 5: overdue, and $18k as it stands
    """
}

test "saved wages pay for thinning in a drought, but a burn still waits" {
  var session = after(10, ["crews 6", "burn V7-V12 every 8", "thin V7-V12 every 10"])
  expect answer(edit session, "crews 4") == """
    The order to burn V7-V12 waits for the drought to end.
    Thinned 5 patches at V7-V12.
    """
  expect answer(edit session, "orders") == """
    1. burn V7-V12 every 8: overdue, and $24k as it stands
    2. thin V7-V12 every 10: next in 1921, and $0k as it stands
    """
}

test "with no order overdue, letting crews go prints only the prompt" {
  var session = after(11, ["crews 4"])
  expect answer(edit session, "crews 3") == ""
  for line in ["burn V7-V9 every 1", "burn C10-D10 every 3"] { _ = say(edit session, line) }
  expect answer(edit session, "crews 2") == ""
  expect say(edit session, "next 1 watch").contains("Fire 3, at V7-V9, a planned burn: 2 patches.")
  expect say(edit session, "crews 1")
    == "> $74k to spend, and 1 crew paid. Thin, burn, crews or next?"
  expect answer(edit session, "orders") == """
    1. burn V7-V9 every 1: next in 1913, and $0k as it stands
    2. burn C10-D10 every 3: next in 1914, and $12k as it stands
    """
}

test "no order is tried during a fire, and a burn that saved wages pay for is mapped if it escapes" {
  var session = after(494, ["crews 5", "burn U7-V12 every 8", "next"])
  expect answer(edit session, "crews 1") == "There's a fire to see to first."
  _ = say(edit session, "fight")
  expect outline(edit session, "crews 3") == """
    (map)
    Fire 2, at U7-V12, a planned burn that ESCAPED: 21 patches.
    > $17k to spend, and 3 crews paid. Thin, burn, crews or next?
    """
  expect answer(edit session, "orders")
    == "1. burn U7-V12 every 8: next in 1920, and $0k as it stands"
}

test "an order that's tried again is priced as the land now stands, and is done just once" {
  var session = after(10, ["crews 6", "thin V7-V12 every 10", "thin V7-V8"])
  expect say(edit session, "crews 5") == """
    Thinned 3 patches at V7-V12.
    > $5k to spend, and 5 crews paid. Thin, burn, crews or next?
    """
  expect answer(edit session, "crews 4") == ""
  expect answer(edit session, "orders")
    == "1. thin V7-V12 every 10: next in 1921, and $0k as it stands"
}

test "an order that's no longer needed when it's tried again is next due its interval from now" {
  var session = after(7, ["crews 6", "thin Q14-T14 every 5", "thin Q14-S14 every 9"])
  expect answer(edit session, "crews 4") == """
    Thinned 4 patches at Q14-T14.
    There's no need to thin Q14-S14 this time.
    """
  expect answer(edit session, "orders").contains("2. thin Q14-S14 every 9: next in 1920")
}

test "letting crews go doesn't light a burn that waits after a loss" {
  var session = after_a_standing_loss(["burn C10-D11 every 6"]).0
  expect answer(edit session, "crews 1") == "The order to burn C10-D11 waits, after that loss."
}

test "a loss that saved wages paid for holds up the other burns, however many more crews go" {
  var session =
    after(38, ["next 10 fight", "crews 7", "burn V7-V12 every 8", "burn C10-D11 every 8"])
  expect answer(edit session, "crews 4") == """
    Fire 9, at V7-V12, a planned burn: 7 patches. 5 HOMES BURNED.
    The order to burn C10-D11 waits, after that loss.
    """
  expect answer(edit session, "crews 1") == "The order to burn C10-D11 waits, after that loss."
}

test "the loss of a burn that was ordered just once holds up a standing burn, but not thinning" {
  var session =
    after(962, ["next 10 fight", "crews 5", "burn C10-F12 every 8", "thin C10-F12 every 8"])
  expect answer(edit session, "burn V7-V12").ends_with("5 HOMES BURNED.")
  expect answer(edit session, "crews 1")
    == "The order to burn C10-F12 waits, after that loss.\nThinned 10 patches at C10-F12."
}

test "after my own burn's loss, a burn at the prompt goes ahead, and the standing one next spring" {
  var session = after(4833, ["crews 5", "burn U10-V13 every 5"])
  expect answer(edit session, "burn V7-V9").ends_with("5 HOMES BURNED.")
  expect answer(edit session, "crews 1") == "The order to burn U10-V13 waits, after that loss."
  expect answer(edit session, "orders") == "1. burn U10-V13 every 5: overdue, and $30k as it stands"
  expect answer(edit session, "burn C3-D4 every 6")
    == "Fire 2, at C3-D4, a planned burn: 6 patches."
  expect answer(edit session, "next 1 fight")
    .ends_with("Fire 4, at U10-V13, a planned burn: 10 patches.")
}

test "if saved wages pay for a burn that takes the last home, the tenure ends at once" {
  years: List<Text> = List.filled(37, "next 1 fight")
  var session = after(1018, years + ["crews 7", "burn V7-X12 every 8", "thin C10-D11 every 8"])
  text = say(edit session, "crews 1")
  expect text.starts_with("Fire 48, at V7-X12, a planned burn: 12 patches. 5 HOMES BURNED.\n\n===")
  expect text.count("In 1948 the last home burns") == 1 and not text.contains("C10-D11")
}

test "the example in README.md plays as it's shown" {
  var session = Session.new(7)
  expect say(edit session, "look Q14").starts_with("Q14: crowded pines\n")
  expect say(edit session, "thin Q14-S14") == """
    Thinned 3 patches at Q14-S14.
    > $58k to spend, and 2 crews paid. Thin, burn, crews or next?
    """
  expect say(edit session, "burn U7-V12 every 8") == """
    Fire 1, at U7-V12, a planned burn: 13 patches.
    > $16k to spend, and 2 crews paid. Thin, burn, crews or next?
    """
  expect outline(edit session, "next") == """

    Lightning strikes F8, in open pines.
    (map)
    The fuel is dry. There's a breeze toward the northwest, and rain is 7 days
    off. The fire is 17 patches from the village.
    > You have 2 crews. Fight or watch?
    """
  expect say(edit session, "watch")
    .starts_with("Fire 2, at F8, watched: 9 patches.\n\n== 1912, year 2")
  expect say(edit session, "next 20 fight").contains("Pines: 153 open, 121 crowded, 11 choked.")
  expect answer(edit session, "tree")
    .ends_with("1912  Lightning at R5, and your crews fought it. A shallow scar.")
  expect say(edit session, "quit").ends_with("""
    You hand in your badge in 1932.

    Under the same lightning                 You    Fought all   Watched all
      Lightning fires                         28            28            25
      Planned burns                            3             0             0
      Homes burned                             0             0            15
      Patches lost to crown fire               0             0             0
      Open pines left                        153           115           276
      Crowded or choked pines                132           170             9
      The old tree                        1 scar        1 scar       2 scars
    """)
}

test "a line that does nothing gets its reason, and costs nothing" {
  (line, reason) = each(
    ("dance", "I don't follow that. Say help for the commands."),
    ("look Z9", "Name a patch from A1 to X14, as in look U9."),
    ("map rain", "The maps are: map, map grass, map wood, map young, map crowns and map fires."),
    ("fire", "Give the fire's number, as in fire 12. Say log to list them."),
    ("log", "There have been no fires in your time."),
    ("thin W8", "Nothing there needs thinning."),
    ("burn A1", "There isn't enough fuel there to carry a burn."),
    ("burn A1-X14", "That costs $900k, and you have $70k left this year."),
    ("crews 0", "Say how many crews to have, as in crews 3. You always keep at least one."),
    ("cancel", "Give the order's number, as in cancel 2. Say orders to list them."),
    ("cancel 1", "There's no order 1."),
    ("orders", "You have no standing orders. Give one as in burn U7-V12 every 8."),
    ("next 101", "Say next, next 10, next 10 fight or next 10 watch, with 1 to 100 years."),
  )
  var session = Session.new(7)
  expect answer(edit session, line) == reason and session.game.budget.left() == 70
}

test "an empty line gets just the prompt" {
  var session = Session.new(7)
  expect say(edit session, "") == "> $70k to spend, and 2 crews paid. Thin, burn, crews or next?"
}

test "a job that can't be read gets advice about its own task" {
  var session = Session.new(7)
  (line, task) = each(("thin", "thin"), ("burn A1 every 0", "burn"))
  expect answer(edit session, line) == """
    Name a patch or two corners, from A1 to X14, as in {task} U7-V12. To repeat it,
    add every 10, with 1 to 100 years.
    """
}

test "until a fire is out, only the map shows it" {
  var session = with_fire_at_the_tree()
  expect answer(edit session, "tree").ends_with("No fire has scarred it.")
  expect answer(edit session, "look Q6").ends_with("No fire has reached it in your time.")
  expect answer(edit session, "log") == "There have been no fires in your time."
  expect say(edit session, "map").contains("\n  9 ^ ^ ^ ^ ^ ^ ^ ^ ^ ~ ^ ^ ^ * * * ^ ^ ^ ^ ^ ^ H H ")
  expect say(edit session, "quit").starts_with("""
    You leave with the fire still burning.
    Fire 1, at O5, watched: 45 patches. It scarred the old tree.
    """)
}

test "a crown fire's path shows in the log, in the maps and in a look at its last patch" {
  var session = after(153, ["next 5 fight"])
  summary = "Fire 8, at D10, fought: 67 patches, 40 in the crowns."
  expect say(edit session, "map").contains("\n  3 ^ ^ ^ A A A A ^ ")
  expect say(edit session, "next 1 fight").starts_with(summary)
  expect answer(edit session, "log").ends_with("1916: {summary}")
  expect say(edit session, "fire 8").contains("\n  3 ^ # # . A A A ^ ")
  expect say(edit session, "map fires").contains("\n  3 - # # . - - - - ")
  expect say(edit session, "map crowns").contains("\n  3 5 . . 5 5 6 5 6 ")
  expect answer(edit session, "look B3")
    .ends_with("It last burned in 1916, in fire 8: caught from C4, and ran through the crowns.")
}

test "an overdue burn that's given again is lit even after a loss, and a canceled one is forgotten" {
  var session = after(4833, ["crews 5", "burn U10-V13 every 5", "burn V7-V9", "crews 1"])
  (line, listed) =
    ("burn U10-V13 every 9", "1. burn U10-V13 every 9: next in 1920, and $0k as it stands")
  expect answer(edit session, line)
    == "Fire 2, at U10-V13, a planned burn: 9 patches. 5 HOMES BURNED."
  expect answer(edit session, line) == listed
  expect answer(edit session, "cancel 1") == "Canceled the order to burn U10-V13."
  expect answer(edit session, line) == "There's no need to burn U10-V13 this time."
  expect answer(edit session, "orders") == listed
}

test "a standing burn and a plan can see out a century, and earn the best verdict" {
  var session = after(8, ["crews 1", "burn U6-X13 every 8", "plan watch", "plan fight doors"])
  text = say(edit session, "next 100")
  expect text.contains("The century is over. They name the mountain after you.")
  expect text.contains("  Lightning fires                        105           118            66\n")
  expect text.contains("  Planned burns                            8             0             0\n")
}

// Anything that a player might type, with areas small enough to be paid for.
type Typed =
  | job(Task, corner: Spot, across: Few, down: Few, interval: Few)
  | crews(Few)
  | next(Few, Choice?)
  | answer(Choice)
  | look(Spot)
  | fire(Few)
  | cancel(Few)
  | word(Word)
  | noise(Text)

type Few = u8 where it <= 6

table Word | text: Str {
  map      | "map"
  wood     | "map wood"
  fires    | "map fires"
  tree     | "tree"
  log      | "log"
  orders   | "orders"
  stop     | "stop"
  help     | "help"
}

fn Typed.line(self) -> Text {
  match self {
    :job(task, corner, across, down, interval) => {
      east = corner.moved(:east, across) else corner
      area = Area.between(corner, east.moved(:south, down) else east)
      "{task.name} {area.name()}" + if interval > 0 { " every {interval}" } else { "" }
    }
    :crews(count) => "crews {count}"
    :next(years, choice) => "next {3 * years} {choice?.name else ""}"
    :answer(choice) => "{choice.name}"
    :look(spot) => "look {spot.name()}"
    :fire(number) => "fire {number}"
    :cancel(number) => "cancel {number}"
    :word(word) => "{word.text}"
    :noise(text) => text
  }
}

test "whatever is typed, the reply fits the screen and ends with a prompt" (
  seed: Int,
  script: List<Typed>,
) {
  set_time_limit(120s)
  var session = Session.new(seed)
  expect session.opening().all(line => line.size <= 80)
  for typed in script {
    lines = session.reply(typed.line())
    if session.has_quit { return }
    expect lines.last()?.starts_with("> ") == true
    expect lines.all(line => line.size <= 80 and line.is_ascii() and not line.has('\n'))
    expect session.game.budget.left() >= 0
  }
}

// Expects that the warden chose the answer to each lightning fire that this command saw out.
fn expect_only_chosen_answers(was: Game, command: Command, now: Game) {
  var has_lost = false, answered = 0
  for index in was.forest.fires.size..now.forest.fires.size {
    fire = now.forest.fires[index]
    if fire.kind == :lightning {
      answered += 1
      match command {
        :respond(choice) => {
          :deciding(waiting) = was.phase else panic("a fire was answered before it struck")
          expect answered == 1 and fire.origin == waiting.origin
          expect fire.fought_from == if choice == :fight { some(waiting.day) } else { none }
        }
        :next(years, some(choice)) => {
          expect fire.year < was.forest.year + years and not has_lost
          expect fire.fought_from == if choice == :fight { some(0) } else { none }
        }
        else => panic("nobody was asked about fire {index + 1}")
      }
    }

    if fire.homes_lost() > 0 or now.forest.fatal_fire == index { has_lost = true }
  }
}

test "whatever is typed, no fire is answered without the warden's word, and a refusal costs nothing" (
  seed: Int,
  script: List<Typed>,
) {
  set_time_limit(120s)
  var session = Session.new(seed)
  for typed in script {
    order = command.parse(typed.line()) catch _ { Command.nothing }
    was = session.game
    var is_refused = false
    _ = session.obey(order) catch _ {
      is_refused = true
      List<Text>()
    }

    expect_only_chosen_answers(was, order, session.game)
    if is_refused {
      expect session.game.budget == was.budget and session.game.forest == was.forest
    }
  }
}

import ./grid { Area, Spot }
import ./plan { Action }
import ./player { after, answer, at_first_strike, outline, play, say }
import ./work { Task }

// A session that's waiting for a choice about a fire that has just reached the old tree.
fn with_fire_at_the_tree() -> Session {
  session = after(26, ["next 50", "watch"])
  expect session.game.phase is :deciding(fire) and fire.is_burning(session.game.forest.old_tree)
  session
}

// Each kind of line that a player might type short of quitting, with areas small enough to be paid
// for.
type Typed =
  | job(Task, corner: Spot, across: Few, down: Few, interval: Few)
  | crews(Few)
  | next(Few, Choice?)
  | answer(Choice)
  | look(Spot)
  | fire(Few)
  | cancel(Few)
  | rule(Action, Condition, Condition)
  | drop(Few)
  | word(Word)
  | noise(Text)

type Few = u8 where it <= 6

table Condition | text: Str {
  blank         | ""
  area          | "S1-X14"
  dry           | "dry"
  tinder        | "tinder"
  breeze        | "breeze"
  gale          | "gale"
  crowns        | "crowns"
  doors         | "doors"
}

table Word | text: Str {
  map      | "map"
  wood     | "map wood"
  fires    | "map fires"
  tree     | "tree"
  log      | "log"
  orders   | "orders"
  plan     | "plan"
  stop     | "stop"
  help     | "help"
}

fn Typed.line(self) -> Text {
  match self {
    :job(task, corner, across, down, interval) => {
      east = corner.moved(:east, across) else corner
      area = Area.between(corner, east.moved(:south, down) else east)
      "{task.name} {area.name()}" + if interval > 0 { " every {interval}" } else { "" }
    }
    :crews(count) => "crews {count}"
    :next(years, choice) => "next {3 * years} {choice?.name else ""}"
    :answer(choice) => "{choice.name}"
    :look(spot) => "look {spot.name()}"
    :fire(number) => "fire {number}"
    :cancel(number) => "cancel {number}"
    :rule(action, first, second) => "plan {action.name} {first.text} {second.text}"
    :drop(number) => "plan drop {number}"
    :word(word) => "{word.text}"
    :noise(text) => text
  }
}

// Expects that the warden chose the answer to each lightning fire that this command saw out.
fn expect_only_chosen_answers(was: Game, command: Command, now: Game) {
  var has_lost = false, answered = 0
  for index in was.forest.fires.size..now.forest.fires.size {
    fire = now.forest.fires[index]
    if fire.kind == :lightning {
      answered += 1
      match command {
        :respond(choice) => {
          :deciding(waiting) = was.phase else panic("a fire was answered before it struck")
          expect answered == 1 and fire.origin == waiting.origin
          expect fire.fought_from == if choice == :fight { some(waiting.day) } else { none }
        }
        :next(years, some(choice)) => {
          expect fire.year < was.forest.year + years and not has_lost
          expect fire.fought_from == if choice == :fight { some(0) } else { none }
        }
        else => panic("nobody was asked about fire {index + 1}")
      }
    }

    if fire.homes_lost() > 0 or now.forest.fatal_fire == index { has_lost = true }
  }
}

// --- Whole games ---

test "the example in README.md plays as it's shown" {
  var session = Session.new(7)
  expect say(edit session, "look Q14").starts_with("Q14: crowded pines\n")
  expect say(edit session, "thin Q14-S14") == """
    Thinned 3 patches at Q14-S14.
    > $58k to spend, and 2 crews paid. Thin, burn, crews or next?
    """
  expect say(edit session, "burn U7-V12 every 8") == """
    Fire 1, at U7-V12, a planned burn: 13 patches.
    > $16k to spend, and 2 crews paid. Thin, burn, crews or next?
    """
  expect outline(edit session, "next") == """

    Lightning strikes F8, in open pines.
    (map)
    The fuel is dry. There's a breeze toward the northwest, and rain is 7 days
    off. The fire is 17 patches from the village.
    > You have 2 crews. Fight or watch?
    """
  expect say(edit session, "watch")
    .starts_with("Fire 2, at F8, watched: 9 patches.\n\n== 1912, year 2")
  expect say(edit session, "next 20 fight").contains("Pines: 153 open, 121 crowded, 11 choked.")
  expect answer(edit session, "tree")
    .ends_with("1912  Lightning at R5, and your crews fought it. A shallow scar.")
  expect say(edit session, "quit").ends_with("""
    You hand in your badge in 1932.

    Under the same lightning                 You    Fought all   Watched all
      Lightning fires                         28            28            25
      Planned burns                            3             0             0
      Homes burned                             0             0            15
      Patches lost to crown fire               0             0             0
      Open pines left                        153           115           276
      Crowded or choked pines                132           170             9
      The old tree                        1 scar        1 scar       2 scars
    """)
}

test "a standing burn and a plan can see out a century, and earn the best verdict" {
  var session = after(8, ["crews 1", "burn U6-X13 every 8", "plan watch", "plan fight doors"])
  text = say(edit session, "next 100")
  expect text.contains("The century is over. They name the mountain after you.")
  expect text.contains("  Lightning fires                        105           118            66\n")
  expect text.contains("  Planned burns                            8             0             0\n")
}

// --- Lines that do nothing ---

test "an empty line gets just the prompt" {
  var session = Session.new(7)
  expect say(edit session, "") == "> $70k to spend, and 2 crews paid. Thin, burn, crews or next?"
}

test "a line that does nothing gets its reason, and costs nothing" {
  (line, reason) = each(
    ("dance", "I don't follow that. Say help for the commands."),
    ("look Z9", "Name a patch from A1 to X14, as in look U9."),
    ("map rain", "The maps are: map, map grass, map wood, map young, map crowns and map fires."),
    ("fire", "Give the fire's number, as in fire 12. Say log to list them."),
    ("log", "There have been no fires in your time."),
    ("thin W8", "Nothing there needs thinning."),
    ("burn A1", "There isn't enough fuel there to carry a burn."),
    ("burn A1-X14", "That costs $900k, and you have $70k left this year."),
    ("crews 0", "Say how many crews to have, as in crews 3. You always keep at least one."),
    ("cancel", "Give the order's number, as in cancel 2. Say orders to list them."),
    ("cancel 1", "There's no order 1."),
    ("orders", "You have no standing orders. Give one as in burn U7-V12 every 8."),
    ("next 101", "Say next, next 10, next 10 fight or next 10 watch, with 1 to 100 years."),
  )
  var session = Session.new(7)
  expect answer(edit session, line) == reason and session.game.budget.left() == 70
}

test "a job that can't be read gets advice about its own task" {
  var session = Session.new(7)
  (line, task) = each(("thin", "thin"), ("burn A1 every 0", "burn"))
  expect answer(edit session, line) == """
    Name a patch or two corners, from A1 to X14, as in {task} U7-V12. To repeat it,
    add every 10, with 1 to 100 years.
    """
}

test "there's nothing to fight in spring" {
  var session = Session.new(7)
  expect say(edit session, "fight").starts_with("Nothing is burning.\n")
}

// --- Paying the crews ---

test "crews are paid from the budget, and stay on from year to year" {
  var session = Session.new(7)
  expect say(edit session, "crews 7")
    .starts_with("That costs $75k, and you have $70k left this year.")
  expect say(edit session, "crews 4").starts_with("> $40k to spend, and 4 crews paid.")
  expect say(edit session, "next 3 fight").contains("4 crews paid")
}

test "a run of years says when crews are let go, goes on, and doesn't hire them back" {
  var session = after(93, ["crews 6"])
  text = say(edit session, "next 3 watch")
  expect text.contains("=\nThe grant can't pay 6 crews, so you're down to 5.\nFire 3, at N13")
  expect text.count("can't pay") == 1 and text.contains("grants you $90k.")
  expect text.ends_with("> $15k to spend, and 5 crews paid. Thin, burn, crews or next?")
}

test "crews that are let go are told of between the briefing and the standing orders" {
  var session = after(93, ["crews 6", "thin X14 every 2"])
  expect say(edit session, "next 2 watch").ends_with("""
    Pines: 277 open, 2 crowded, 0 choked.
    The grant can't pay 6 crews, so you're down to 5.
    There's no need to thin X14 this time.
    > $14k to spend, and 5 crews paid. Thin, burn, crews or next?
    """)
  expect say(edit session, "crews 1")
    == "> $74k to spend, and 1 crew paid. Thin, burn, crews or next?"
}

test "the warden is told in each spring that loses crews, and in no other" {
  set_time_limit(120s)
  var most_let_go = 0
  for seed in 0..20 {
    var session = Session.new(seed)
    while session.game.forest.year < 40 and session.game.phase is not :over(_) {
      _ = say(edit session, "crews {session.game.budget.grant / 15}")
      before = session.game.budget.crews
      text = play(edit session, "next 1 watch")
      kept = session.game.budget.crews
      expect text.lines().filter(line => line.contains("can't pay")).join("")
        == if kept == before {
          ""
        } else {
          "The grant can't pay {before} crews, so you're down to {kept}."
        }

      most_let_go = max(most_let_go, Int(before - kept))
    }
  }

  expect most_let_go > 1
}

// --- Seeing a fire ---

test "a strike shows the map and the weather, and waits" {
  var session = Session.new(7)
  text = say(edit session, "next 50")
  expect text.contains("Lightning strikes")
    and text.contains("[*]")
    and text.contains("The fuel is")
  expect text.ends_with("> You have 2 crews. Fight or watch?")
  expect say(edit session, "next")
    == "There's a fire to see to first.\n> You have 2 crews. Fight or watch?"
  expect say(edit session, "fight").contains("Fire 1, at")
    and session.game.forest.fires[0].fought_from == 0
}

test "a large fire that was answered in person is mapped when it's out" {
  var session = at_first_strike(7)
  (map, some(_)) = say(edit session, "watch").cut_text("Fire 1, at F8, watched: 32 patches.")
    else panic("no summary")
  expect map.contains("[.]")
}

test "until a fire is out, only the map shows it" {
  var session = with_fire_at_the_tree()
  expect answer(edit session, "tree").ends_with("No fire has scarred it.")
  expect answer(edit session, "look Q6").ends_with("No fire has reached it in your time.")
  expect answer(edit session, "log") == "There have been no fires in your time."
  expect say(edit session, "map").contains("\n  9 ^ ^ ^ ^ ^ ^ ^ ^ ^ ~ ^ ^ ^ * * * ^ ^ ^ ^ ^ ^ H H ")
  expect say(edit session, "quit").starts_with("""
    You leave with the fire still burning.
    Fire 1, at O5, watched: 45 patches. It scarred the old tree.
    """)
}

test "looking at a patch in the fire says that the picture is from before it" {
  var session = at_first_strike(7)
  expect say(edit session, "look f8").starts_with("The fire has reached it.")
  expect say(edit session, "look a4").starts_with("A4: ")
}

test "the old tree's story says when it leaves out a fire that has reached the tree" {
  var reached = with_fire_at_the_tree(), spared = at_first_strike(7)
  expect say(edit reached, "tree").starts_with("The fire has reached it.")
  expect say(edit spared, "tree").starts_with("The old tree at Q5")
}

test "the log lists past fires, and each can be mapped again" {
  var session = Session.new(7)
  expect say(edit session, "fire 1").starts_with("There's no fire 1 in the log.")
  _ = say(edit session, "next 1 watch")
  expect say(edit session, "log").starts_with("1911: Fire 1, at F8, watched:")
  expect say(edit session, "fire 1").contains("[.]")
  expect say(edit session, each("fire 0", "fire -9223372036854775808"))
    .starts_with("There's no fire")
}

test "a past fire's map shows the old tree only if it was alive then" {
  var session = Session.new(1)
  while session.game.phase is not :over(_) { _ = play(edit session, "next 100 fight") }
  forest = session.game.forest
  fatal = forest.fatal_fire else panic("the tree survived")
  expect fatal + 1 < forest.fires.size
  for index in 0..forest.fires.size {
    row = session.reply("fire {index + 1}")[forest.old_tree.row + 1]
    expect (row[4 + 2 * forest.old_tree.column] == '@') == (index < fatal)
  }
}

test "a crown fire's path shows in the log, in the maps and in a look at its last patch" {
  var session = after(153, ["next 5 fight"])
  summary = "Fire 8, at D10, fought: 67 patches, 40 in the crowns."
  expect say(edit session, "map").contains("\n  3 ^ ^ ^ A A A A ^ ")
  expect say(edit session, "next 1 fight").starts_with(summary)
  expect answer(edit session, "log").ends_with("1916: {summary}")
  expect say(edit session, "fire 8").contains("\n  3 ^ # # . A A A ^ ")
  expect say(edit session, "map fires").contains("\n  3 - # # . - - - - ")
  expect say(edit session, "map crowns").contains("\n  3 5 . . 5 5 6 5 6 ")
  expect answer(edit session, "look B3")
    .ends_with("It last burned in 1916, in fire 8: caught from C4, and ran through the crowns.")
}

// --- The end of a tenure ---

test "the reckoning is told once, at the end or on quitting" {
  var early = Session.new(7)
  expect say(edit early, "quit").contains("You hand in your badge in 1911.") and early.has_quit

  var session = Session.new(7), text = ""
  while session.game.phase is not :over(_) { text += play(edit session, "next 100 fight") }
  expect text.count("The century is over.") == 1 and text.contains("The old tree at")
  expect say(edit session, each("next", "burn a4", "crews 1"))
    .starts_with("You're no longer the warden.")
  expect say(edit session, "quit") == ""
}

test "a fire that has reached the old tree scars it, even if the warden quits" {
  var session = with_fire_at_the_tree()
  expect say(edit session, "quit").contains("and you let it burn. A shallow scar.")
}

test "homes that have burned are in the reckoning, even if the warden quits during their fire" {
  var session = after(9, ["next 45 fight", "next 100", "watch", "watch"])
  expect session.game.forest.fires.sum(fire => fire.homes_lost()) == 5
  expect session.game.phase is :deciding(fire) and fire.homes_lost() == 10
  expect say(edit session, "quit").words().list().join(" ").contains("Homes burned 15 ")
}

// --- Whatever is typed ---

test "whatever is typed, the reply fits the screen and ends with a prompt" (
  seed: Int,
  script: List<Typed>,
) {
  set_time_limit(120s)
  var session = Session.new(seed)
  expect session.opening().all(line => line.size <= 80)
  for typed in script {
    lines = session.reply(typed.line())
    if session.has_quit { return }
    expect lines.last()?.starts_with("> ") == true
    expect lines.all(line => line.size <= 80 and line.is_ascii() and not line.has('\n'))
    expect session.game.budget.left() >= 0
  }
}

test "whatever is typed but a rule, no fire is answered without the warden's word, and a refusal costs nothing" (
  seed: Int,
  script: List<Typed>,
) {
  set_time_limit(120s)
  var session = Session.new(seed)
  for typed in script {
    order = command.parse(typed.line()) catch _ { Command.nothing }

    // A rule would answer fires too, and plan_model.tests checks those answers.
    if order is :add_rule(_) { continue }
    was = session.game
    var is_refused = false
    _ = session.obey(order) catch _ {
      is_refused = true
      List<Text>()
    }

    expect_only_chosen_answers(was, order, session.game)
    if is_refused {
      expect session.game.budget == was.budget and session.game.forest == was.forest
    }
  }
}

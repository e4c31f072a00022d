import random
import ./player { answer, at_first_strike, outline, play, say, with_plan }
import ./samples { area, fierce, lit, plan_of, unburned }
import ./session { Session }

fn fits(rule: Text, fire: Fire) -> Bool { plan_of([rule]).ruling(fire) is not none }

// --- Which rules fit ---

test "fighting or asking needs any of the fire in the area, and watching needs all of it" {
  fire = lit(unburned(0), :lightning, "m8-n8")
  action = each("fight", "ask")
  expect fits("{action} n8-x14", fire) and not fits("{action} o8-x14", fire)
  expect fits("watch m8-n8", fire) and not fits("watch n8-x14", fire)
}

test "a rule looks only at the patches that are burning that day" {
  fire = fierce(unburned(0), :lightning, "m8", days: 1, fire => fire.front() == [area("n8").first])
  expect fits("watch n8", fire) and not fits("fight m8", fire)
}

test "fighting or asking needs at least that weather, and watching at most" {
  fire = lit(unburned(0), :lightning, "m8", :parched, :breeze)
  words: List<Text> = ["damp", "dry", "parched", "tinder", "calm", "breeze", "strong", "gale"]
  action = each("fight", "ask")
  expect words.filter(word => fits("{action} {word}", fire)).join(" ")
    == "damp dry parched calm breeze"
  expect words.filter(word => fits("watch {word}", fire)).join(" ")
    == "parched tinder breeze strong gale"
  expect fits("{action} m8 dry calm", fire) and not fits("{action} m8 dry gale", fire)
}

test "a fire is in the crowns only while it's burning there" {
  var rng = random.new(1), days_aloft = 0, days_after = 0
  struck = lit(unburned(10), :lightning, "v4", :parched, :calm)  // in a small thicket
  for _ in 0..500 {
    var fire = copy struck
    while not fire.is_out() {
      is_aloft = fire.burns.any((_, burn) => burn.day == fire.day and burn.flame != :surface)
      expect fits("fight crowns", fire) == is_aloft
      if is_aloft { days_aloft += 1 } else if fire.crowned_count() > 0 { days_after += 1 }
      fire.advance(edit rng)
    }
  }

  expect days_aloft > 0 and days_after > 0
}

test "a fire is at our doors in or next to a home, even on day 1, and no watch rule fits it then" {
  (name, is_at_doors) =
    each(("w8", true), ("v7", true), ("x12", true), ("u8", false), ("v6", false))
  fire = lit(unburned(0), :lightning, name)
  expect fits("ask doors", fire) == is_at_doors and fits("watch", fire) == not is_at_doors
}

test "a home that has burned has no doors, whether in this fire or in an earlier one" {
  var forest = unburned(0)
  front = [area("v7").first]
  expect fits("watch", fierce(forest, :lightning, "w8", days: 1, fire => fire.front() == front))
  forest.record(lit(forest, :lightning, "w8"))
  expect fits("watch", lit(forest, :lightning, "v7"))
}

test "asking comes before fighting, fighting before watching, and then the lowest rule" {
  fire = lit(unburned(0), :lightning, "m8")
  rules: List<Text> = ["ask gale", "watch", "fight a1", "fight m8", "fight", "ask calm", "ask"]
  expect plan_of(rules).ruling(fire) == Ruling { action: :ask, number: 6 }
  expect plan_of(rules[..5]).ruling(fire) == Ruling { action: :fight, number: 4 }
  expect plan_of(rules[..3]).ruling(fire) == Ruling { action: :watch, number: 2 }
  expect plan_of(rules[..1]).ruling(fire) is none
}

// --- Changing the plan ---

test "rules are printed in the table's words and order, and renumbered when one is dropped" {
  var session = Session.new(7)
  expect answer(edit session, "plan") == "You have no plan."
  expect answer(edit session, "plan watch") == "Rule 1: watch."
  for line in ["Plan FIGHT strong x14-s1", "plan fight S1-X14 strong"] {
    expect answer(edit session, line)
      == "Rule 2: fight if any of it is in S1-X14 and there's at least a strong wind."
  }

  expect answer(edit session, "plan ask doors crowns gale tinder Q7") == """
    Rule 3: ask if any of it is in Q7 and the fuel is at least dry as tinder and
    there's at least a gale and it's in the crowns and it's at our doors.
    """
  expect answer(edit session, "plan watch calm damp A1-R14")
    .starts_with("Rule 4: watch if all of it")
  expect answer(edit session, "plan watch") == "Rule 1: watch."
  for line in ["plan watch crowns", "plan fight dry parched", "plan burn", "plan drop"] {
    expect answer(edit session, line)
      == "Say plan, plan drop 2, or a rule, as in plan fight S1-X14 parched."
  }

  for number in [5, 0, Int.min_value()] {
    expect answer(edit session, "plan drop {number}") == "There's no rule {number}."
  }

  expect answer(edit session, "plan drop 2") == "Dropped rule 2."
  expect answer(edit session, "plan") == """
    Rule 1: watch.
    Rule 2: ask if any of it is in Q7 and the fuel is at least dry as tinder and
    there's at least a gale and it's in the crowns and it's at our doors.
    Rule 3: watch if all of it is in A1-R14 and the fuel is at most damp and
    there's at most still air.
    """
}

test "the plan can be changed during a fire or after the end, and that changes nothing else" {
  var session = at_first_strike(7)
  if each(false, true) {
    while session.game.phase is not :over(_) { _ = play(edit session, "next 100 fight") }
  }

  before = session.game
  expect answer(edit session, "plan fight") == "Rule 1: fight."
  expect answer(edit session, "plan") == "Rule 1: fight."
  expect answer(edit session, "plan drop 1") == "Dropped rule 1."
  expect session.game.phase == before.phase and session.game.forest == before.forest
}

test "each rule that help shows can be typed" {
  var session = Session.new(7)
  examples = session.reply("help")
    .filter(line => ["watch", "fight", "ask"].any(action => line.starts_with("  plan {action}")))
  expect examples.size == 4
  for line in examples {
    expect say(edit session, line.trim().cut_text("  ").0).starts_with("Rule ")
  }
}

// --- Playing under a plan ---

test "a plan watches in silence, says when it sends the crews, and asks before it fights" {
  var session =
    with_plan(28, ["watch", "fight doors", "fight V7-X12", "fight crowns", "ask crowns tinder"])
  text = outline(edit session, "next 8")
  expect text.contains("""
    =
    Rule 2 sends the crews.
    Fire 1, at T13, fought from day 8: 19 patches.
    Fire 2, at H8, watched: 27 patches.
    """)
  expect text.contains("""
    Rule 4 sends the crews.
    Fire 5, at L11, fought from day 7: 31 patches, 2 in the crowns.
    """)
  expect text.contains("""
    Fire 10, at N5, watched: 1 patch.

    The lookout calls on day 6: the fire has climbed into the crowns!
    (map)
    """)
  expect text.count("(map)") == 1 and text.ends_with("Fight or watch?")
}

test "a plan doesn't watch a strike at our doors, and a new rule doesn't answer once I'm asked" {
  var session = with_plan(39, ["watch"])
  expect outline(edit session, "next")
    .starts_with("\nLightning strikes V10, in open pines.\n(map)\n")
  expect answer(edit session, "plan fight doors") == "Rule 2: fight if it's at our doors."
  expect say(edit session, "watch")
    .starts_with("\nThe lookout calls on day 2: the fire is at our doors!")
  expect say(edit session, "fight").starts_with("""
    Fire 1, at V10, fought from day 2: 3 patches.
    Fire 2, at H8, watched: 93 patches, 2 in the crowns.
    """)
}

test "a fire that outgrows the plan is put to me, and then gets its closing map" {
  var session = with_plan(91, ["watch A1-R14 parched"])
  expect outline(edit session, "next").starts_with("""
    Fire 1, at F9, watched: 1 patch.

    The lookout calls on day 6: no rule of your plan applies!
    (map)
    The fuel is dry. There's a gale toward the northeast, and rain is 3 days off.
    """)
  expect outline(edit session, "fight")
    .starts_with("(map)\nFire 2, at O4, fought from day 6: 16 patches.")
}

test "an ask rule takes one fire from a standing answer, whose run goes on afterward" {
  var session = with_plan(108, ["ask O5-Q9"])
  expect say(edit session, "next 3 watch").contains("calls on day 5: rule 1 of your plan applies!")
  expect say(edit session, "watch").contains("calls on day 8: the fire is closing on the village!")
  text = outline(edit session, "watch")
  expect text.starts_with("(map)\nFire 2, at O11, watched: 73 patches. It scarred the old tree.")
  expect text.contains("=\nFire 3, at T5, watched: 2 patches.\n\n== 1914")
  expect session.game.forest.year == 4 and session.game.phase == :spring
}

test "a standing answer decides the days on which no rule fits" {
  var session = with_plan(56, ["watch dry breeze", "fight gale"])
  lines = session.reply("next 4 fight").filter(line => not line.is_empty() and line[0] != '=')
  expect lines[..8].join("\n") == """
    Fire 1, at K12, fought: 1 patch.
    Fire 2, at J5, fought: 4 patches.
    Fire 3, at P1, watched: 11 patches.
    Fire 4, at M3, fought from day 3: 3 patches.
    Fire 5, at R13, watched: 16 patches.
    Fire 6, at J4, fought from day 4: 5 patches.
    Rule 2 sends the crews.
    Fire 7, at F6, fought from day 2: 2 patches.
    """
}

test "a loss is mapped and ends the standing answer, but the plan stays" {
  var session = with_plan(433, ["watch"])
  expect outline(edit session, "next 5 watch").starts_with("""
    (map)
    Fire 1, at U10, watched: 29 patches. 15 HOMES BURNED.
    After that, you take things a year at a time again.
    Fire 2, at I3, watched: 44 patches.
    Fire 3, at R7, watched: 16 patches.

    == 1912
    """)
  expect answer(edit session, "plan") == "Rule 1: watch."
}

test "a planned burn ignores the plan" {
  var planned = with_plan(7, [each("fight", "ask", "watch")]), plain = Session.new(7)
  expect say(edit planned, "burn U7-V12") == say(edit plain, "burn U7-V12")
}

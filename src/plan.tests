import random
import ./samples { area, fierce, lit, plan_of, unburned }

fn fits(rule: Text, fire: Fire) -> Bool { plan_of([rule]).ruling(fire) is not none }

test "fighting or asking needs any of the fire in the area, and watching needs all of it" {
  fire = lit(unburned(0), :lightning, "m8-n8")
  action = each("fight", "ask")
  expect fits("{action} n8-x14", fire) and not fits("{action} o8-x14", fire)
  expect fits("watch m8-n8", fire) and not fits("watch n8-x14", fire)
}

test "a rule looks only at the patches that are burning that day" {
  fire = fierce(unburned(0), :lightning, "m8", days: 1, fire => fire.front() == [area("n8").first])
  expect fits("watch n8", fire) and not fits("fight m8", fire)
}

test "fighting or asking needs at least that weather, and watching at most" {
  fire = lit(unburned(0), :lightning, "m8", :parched, :breeze)
  words: List<Text> = ["damp", "dry", "parched", "tinder", "calm", "breeze", "strong", "gale"]
  action = each("fight", "ask")
  expect words.filter(word => fits("{action} {word}", fire)).join(" ")
    == "damp dry parched calm breeze"
  expect words.filter(word => fits("watch {word}", fire)).join(" ")
    == "parched tinder breeze strong gale"
  expect fits("{action} m8 dry calm", fire) and not fits("{action} m8 dry gale", fire)
}

test "a fire is in the crowns only while it's burning there" {
  var rng = random.new(1), days_aloft = 0, days_after = 0
  struck = lit(unburned(10), :lightning, "v4", :parched, :calm)  // in a small thicket
  for _ in 0..500 {
    var fire = copy struck
    while not fire.is_out() {
      is_aloft = fire.burns.any((_, burn) => burn.day == fire.day and burn.flame != :surface)
      expect fits("fight crowns", fire) == is_aloft
      if is_aloft { days_aloft += 1 } else if fire.crowned_count() > 0 { days_after += 1 }
      fire.advance(edit rng)
    }
  }

  expect days_aloft > 0 and days_after > 0
}

test "a fire is at our doors in or next to a home, even on day 1, and no watch rule fits it then" {
  (name, is_at_doors) =
    each(("w8", true), ("v7", true), ("x12", true), ("u8", false), ("v6", false))
  fire = lit(unburned(0), :lightning, name)
  expect fits("ask doors", fire) == is_at_doors and fits("watch", fire) == not is_at_doors
}

test "a home that has burned has no doors, whether in this fire or in an earlier one" {
  var forest = unburned(0)
  front = [area("v7").first]
  expect fits("watch", fierce(forest, :lightning, "w8", days: 1, fire => fire.front() == front))
  forest.record(lit(forest, :lightning, "w8"))
  expect fits("watch", lit(forest, :lightning, "v7"))
}

test "asking comes before fighting, fighting before watching, and then the lowest rule" {
  fire = lit(unburned(0), :lightning, "m8")
  rules: List<Text> = ["ask gale", "watch", "fight a1", "fight m8", "fight", "ask calm", "ask"]
  expect plan_of(rules).ruling(fire) == Ruling { action: :ask, number: 6 }
  expect plan_of(rules[..5]).ruling(fire) == Ruling { action: :fight, number: 4 }
  expect plan_of(rules[..3]).ruling(fire) == Ruling { action: :watch, number: 2 }
  expect plan_of(rules[..1]).ruling(fire) is none
}

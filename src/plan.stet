// The warden's fire plan: rules that say when to fight, when to watch and when to ask.
import ./fire { Fire }
import ./grid { Area, Direction, Spot }
import ./weather { Dryness, Strength }

pub type Action = ask | fight | watch

// A watch rule's area, dryness and wind are the most that it allows. Another's are the least that
// it needs.
pub data Rule {
  action: Action,
  area: Area? = none,
  dryness: Dryness? = none,
  wind: Strength? = none,
  needs_crowns: Bool = false,
  needs_doors: Bool = false,
}

// What the rules can see of a fire on one day.
type Sighting {
  front: List<Spot>,
  dryness: Dryness,
  wind: Strength,
  is_in_crowns: Bool,
  is_at_our_doors: Bool,
}

fn Sighting.of(fire: Fire, day: Size) -> Sighting {
  claim result.is_at_our_doors == is_at_our_doors(fire, day)
  claim every rule: Rule { rule.fits(result) == is_fit(rule, fire, day) }

  front = fire.burns.filter_map((spot, burn) => if burn.day == day { some(spot) } else { none })
  Sighting {
    front,
    dryness: fire.weather.dryness,
    wind: fire.weather.winds[day].strength,
    is_in_crowns: front.any(spot => fire.is_crowned(spot)),
    is_at_our_doors: fits_doors(fire, day),
  }
}

// Whether the fire is at our doors on this day, for a rule's `doors` and for the lookout.
pub fn fits_doors(fire: Fire, day: Size) -> Bool {
  claim result == is_at_our_doors(fire, day)

  fire.burns.any((spot, burn) => burn.day == day and is_at_a_door(fire, spot, day))
}

fn is_at_a_door(fire: Fire, spot: Spot, day: Size) -> Bool {
  claim result == is_by_a_standing_home(fire, spot, day)

  has_home(fire, spot, day)
    or Direction.all.any(way => spot.moved(way) is some(near) and has_home(fire, near, day))
}

// The fire's land still shows the homes that it burned on earlier days, but they no longer stand.
fn has_home(fire: Fire, spot: Spot, day: Size) -> Bool {
  fire.land.at(spot).ground == :homes
    and not (fire.burns.get(spot) is some(burn) and burn.day < day)
}

fn Rule.fits(self, today: Sighting) -> Bool {
  if @action == :watch {
    if @area is some(area) and not today.front.all(spot => area.has(spot)) { return false }
    if @dryness is some(most) and Int(today.dryness) > Int(most) { return false }
    if @wind is some(most) and Int(today.wind) > Int(most) { return false }
    return not today.is_at_our_doors
  }

  if @area is some(area) and not today.front.any(spot => area.has(spot)) { return false }
  if @dryness is some(least) and Int(today.dryness) < Int(least) { return false }
  if @wind is some(least) and Int(today.wind) < Int(least) { return false }
  (today.is_in_crowns or not @needs_crowns) and (today.is_at_our_doors or not @needs_doors)
}

// What a plan says to do today, and the number of the rule that says so.
pub data Ruling { action: Action, number: Int }

// A rule's number is its position here, counting from 1.
pub type Plan { pub readonly rules: List<Rule> = [] }

pub const no_plan = Plan {}

// Adds the rule unless it's there already, and returns its number.
pub fn Plan.add(edit self, rule: Rule) -> Int {
  claim @rules == if (old @rules).has(rule) { old @rules } else { old @rules + [rule] }
  claim @rules.get(result - 1) == rule

  if @rules.find(rule) is some(at) { return at + 1 }
  @rules.push(rule)
  @rules.size
}

// Returns the rule that had this number.
pub fn Plan.drop(edit self, number: Int) -> Rule? {
  if 1 <= number <= @rules.size { @rules.remove(number - 1) } else { none }
}

// Asking comes before fighting, and fighting before watching. Returns none if no rule fits.
pub fn Plan.ruling(self, fire: Fire) -> Ruling? {
  claim result?.action == decision(self, fire)

  // It names the lowest of the rules that say so.
  claim if result is some(Ruling { action, number }) {
    1 <= number <= @rules.size and every at, rule in @rules[..number] {
      (rule.action == action and is_fit(rule, fire, fire.day)) == (at == number - 1)
    }
  }

  if @rules.is_empty() { return none }
  today = Sighting.of(fire, fire.day)
  @first_to(:ask, today) else @first_to(:fight, today) else @first_to(:watch, today)
}

fn Plan.first_to(self, action: Action, today: Sighting) -> Ruling? {
  at = try @rules.find_where(rule => rule.action == action and rule.fits(today))
  Ruling { action, number: at + 1 }
}

// The number of the lowest fight or ask rule that fits today, and didn't the day before.
pub fn Plan.newly_fitting(self, fire: Fire) -> Int? {
  require fire.day > 0

  claim (result is none) == not has_news(self, fire)

  if @rules.is_empty() { return none }
  (today, yesterday) = (Sighting.of(fire, fire.day), Sighting.of(fire, fire.day - 1))
  at = try @rules.find_where(
    rule => rule.action != :watch and rule.fits(today) and not rule.fits(yesterday)
  )
  at + 1
}

// The claims' terms are written from the rules, and share nothing with the code that they check.
pub spec fn decision(plan: Plan, fire: Fire) -> Action? {
  if says(plan, :ask, fire) { return :ask }
  if says(plan, :fight, fire) { return :fight }
  if says(plan, :watch, fire) { :watch } else { none }
}

// A rule with this action fits today.
pub spec fn says(plan: Plan, action: Action, fire: Fire) -> Bool {
  any rule in plan.rules { rule.action == action and is_fit(rule, fire, fire.day) }
}

// A fight or ask rule fits today that didn't yesterday.
pub spec fn has_news(plan: Plan, fire: Fire) -> Bool {
  any rule in plan.rules {
    rule.action != :watch and is_fit(rule, fire, fire.day) and not is_fit(rule, fire, fire.day - 1)
  }
}

spec fn is_fit(rule: Rule, fire: Fire, day: Int) -> Bool {
  wind = fire.weather.winds.get(day) else return false
  (fuel, force) = (Int(fire.weather.dryness), Int(wind.strength))
  if rule.action == :watch {
    (if rule.area is some(area) { is_all_in(area, fire, day) })
      and (if rule.dryness is some(most) { fuel <= Int(most) })
      and (if rule.wind is some(most) { force <= Int(most) })
      and not is_at_our_doors(fire, day)
  } else {
    (if rule.area is some(area) { is_any_in(area, fire, day) })
      and (if rule.dryness is some(least) { fuel >= Int(least) })
      and (if rule.wind is some(least) { force >= Int(least) })
      and (if rule.needs_crowns { is_aloft(fire, day) })
      and (if rule.needs_doors { is_at_our_doors(fire, day) })
  }
}

spec fn is_all_in(area: Area, fire: Fire, day: Int) -> Bool {
  every spot, burn in fire.burns { burn.day != day or area.has(spot) }
}

spec fn is_any_in(area: Area, fire: Fire, day: Int) -> Bool {
  any spot, burn in fire.burns { burn.day == day and area.has(spot) }
}

spec fn is_aloft(fire: Fire, day: Int) -> Bool {
  any _, burn in fire.burns { burn.day == day and burn.flame != :surface }
}

pub spec fn is_at_our_doors(fire: Fire, day: Int) -> Bool {
  any spot, burn in fire.burns { burn.day == day and is_by_a_standing_home(fire, spot, day) }
}

spec fn is_by_a_standing_home(fire: Fire, spot: Spot, day: Int) -> Bool {
  any home: Spot {
    fire.land.at(home).ground == :homes
      and (if fire.burns.get(home) is some(burn) { burn.day >= day })
      and -1 <= home.column - spot.column <= 1
      and -1 <= home.row - spot.row <= 1
  }
}

// The warden's fire plan: rules that say when to fight, when to watch and when to ask.
import ./fire { Fire }
import ./grid { Area, Spot }
import ./weather { Dryness, Strength }

pub type Action = ask | fight | watch

// A watch rule's area, dryness and wind are the most that it allows. Another's are the least that
// it needs.
pub data Rule {
  action: Action,
  area: Area? = none,
  dryness: Dryness? = none,
  wind: Strength? = none,
  needs_crowns: Bool = false,
  needs_doors: Bool = false,
}

// What the rules can see of a fire on one day.
pub type Sighting {
  front: List<Spot>,
  dryness: Dryness,
  wind: Strength,
  is_in_crowns: Bool,
  is_at_our_doors: Bool,
}

pub fn Sighting.of(fire: Fire) -> Sighting {
  wind = fire.wind() else panic("the fire is out")
  front = fire.front()
  Sighting {
    front,
    dryness: fire.weather.dryness,
    wind: wind.strength,
    is_in_crowns: front.any(spot => fire.is_crowned(spot)),
    is_at_our_doors: front.any(spot => is_at_a_door(fire, spot)),
  }
}

// The fire's land still shows the homes that it burned on earlier days, but they no longer stand.
fn is_at_a_door(fire: Fire, spot: Spot) -> Bool {
  is_standing_home(fire, spot)
    or grid.Direction.all.any(way => spot.moved(way) is some(near) and is_standing_home(fire, near))
}

fn is_standing_home(fire: Fire, spot: Spot) -> Bool {
  fire.land.at(spot).ground == :homes
    and not (fire.burns.get(spot) is some(burn) and burn.day < fire.day)
}

fn Rule.fits(self, today: Sighting) -> Bool {
  if @action == :watch {
    if @area is some(area) and not today.front.all(spot => area.has(spot)) { return false }
    if @dryness is some(most) and Int(today.dryness) > Int(most) { return false }
    if @wind is some(most) and Int(today.wind) > Int(most) { return false }
    return not today.is_at_our_doors
  }

  if @area is some(area) and not today.front.any(spot => area.has(spot)) { return false }
  if @dryness is some(least) and Int(today.dryness) < Int(least) { return false }
  if @wind is some(least) and Int(today.wind) < Int(least) { return false }
  (today.is_in_crowns or not @needs_crowns) and (today.is_at_our_doors or not @needs_doors)
}

// What a plan says to do today, and the number of the rule that says so.
pub data Ruling { action: Action, number: Int }

// A rule's number is its position here, counting from 1.
pub type Plan { pub readonly rules: List<Rule> = [] }

pub fn Plan.new() -> Plan { Plan {} }

// Adds the rule unless it's there already, and returns its number.
pub fn Plan.add(edit self, rule: Rule) -> Int {
  claim @rules == if (old @rules).has(rule) { old @rules } else { old @rules + [rule] }
  claim @rules.get(result - 1) == rule

  if @rules.find(rule) is some(at) { return at + 1 }
  @rules.push(rule)
  @rules.size
}

// Returns the rule that had this number.
pub fn Plan.drop(edit self, number: Int) -> Rule? {
  if 1 <= number <= @rules.size { @rules.remove(number - 1) } else { none }
}

// Asking comes before fighting, and fighting before watching. Returns none if no rule fits.
pub fn Plan.ruling(self, fire: Fire) -> Ruling? {
  today = Sighting.of(fire)
  @first_to(:ask, today) else @first_to(:fight, today) else @first_to(:watch, today)
}

fn Plan.first_to(self, action: Action, today: Sighting) -> Ruling? {
  at = try @rules.find_where(rule => rule.action == action and rule.fits(today))
  Ruling { action, number: at + 1 }
}

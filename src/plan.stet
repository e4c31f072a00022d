// The warden's fire plan: rules that say when to fight, when to watch and when to ask.
import ./grid { Area }
import ./weather { Dryness, Strength }

pub type Action = ask | fight | watch

// A watch rule's area, dryness and wind are the most that it allows. Another's are the least that
// it needs.
pub data Rule {
  action: Action,
  area: Area? = none,
  dryness: Dryness? = none,
  wind: Strength? = none,
  needs_crowns: Bool = false,
  needs_doors: Bool = false,
}

// A rule's number is its position here, counting from 1.
pub type Plan { pub readonly rules: List<Rule> = [] }

pub fn Plan.new() -> Plan { Plan {} }

// Adds the rule unless it's there already, and returns its number.
pub fn Plan.add(edit self, rule: Rule) -> Int {
  claim @rules == if (old @rules).has(rule) { old @rules } else { old @rules + [rule] }
  claim @rules.get(result - 1) == rule

  if @rules.find(rule) is some(at) { return at + 1 }
  @rules.push(rule)
  @rules.size
}

// Returns the rule that had this number.
pub fn Plan.drop(edit self, number: Int) -> Rule? {
  if 1 <= number <= @rules.size { @rules.remove(number - 1) } else { none }
}

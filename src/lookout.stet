// The lookout, who says when a fire that's being watched needs another choice.
import random { Rng }
import ./fire { Fire }
import ./grid
import ./plan { Plan, has_news, is_at_our_doors }

// Of the alarms that arise on one day, the call names the first.
pub type Alarm = at_our_doors | near_village | crowning | gale

// Why a fire is waiting for a choice.
pub type Reason =
  | struck
  | alarm(Alarm)
  | rule_applies(number: Int)
  | burned_a_day  // which is as long as a proxy's answer lasts

// Who gives an answer about a fire.
pub type Responder =
  | warden(read Plan)  // in person, and wants a call if a fight or ask rule begins to fit
  | proxy              // a rule of the plan, or a standing answer

// What the lookout remembers about one fire.
pub type Lookout { pub readonly answered: List<Alarm> = [] }

pub fn Lookout.new() -> Lookout { Lookout {} }

// An answer uses up the alarms that the fire has as it's given. But the one about our doors is kept
// for the warden to hear in person.
pub fn Lookout.note_answer(edit self, fire: Fire, responder: Responder) {
  claim every alarm: Alarm {
    @answered.has(alarm)
      == ((old @answered).has(alarm)
        or (has_earned(fire, alarm) and (alarm != :at_our_doors or responder is :warden(_))))
  }

  for alarm in alarms(fire) {
    if alarm != :at_our_doors or responder is :warden(_) { @answered.push_unique(alarm) }
  }
}

// Lets the fire burn until it needs another choice, and says why. Returns none once it's out.
pub fn Lookout.watch(self, edit fire: Fire, responder: Responder, edit rng: Rng) -> Reason? {
  // The fire keeps what it had burned, and each alarm that lasts.
  claim every spot, burn in (old fire).burns { fire.burns.get(spot) == burn }
  claim every alarm: Alarm {
    if alarm != :at_our_doors and has_earned(old fire, alarm) { has_earned(fire, alarm) }
  }

  // The call about our doors comes before any other.
  claim if result is not none {
    (result == :alarm(:at_our_doors)) == (is_at_our_doors_after_day_1(fire) and not @has_warned())
  }

  // Flames don't creep into a home until someone has chosen to watch the fire there.
  claim @has_warned()
    or is_at_our_doors_after_day_1(old fire)
    or not has_crept_into_a_home(fire, (old fire).day)

  while not fire.is_out() {
    invariant identical(fire, old fire) or every alarm: Alarm {
      if has_earned(fire, alarm) { @answered.has(alarm) }
    }

    invariant fire.day == (old fire).day
      or (responder is :warden(rules) and not has_news(rules, fire))

    invariant @has_warned()
      or is_at_our_doors_after_day_1(old fire)
      or not (is_at_our_doors_after_day_1(fire) or has_crept_into_a_home(fire, (old fire).day))

    spec yesterday = fire
    fire.advance(edit rng)
    proof flames_threaten_first(yesterday, fire, (old fire).day)
    if fire.is_out() { break }
    if @reason_to_call(fire, responder) is some(reason) { return reason }
  }

  none
}

fn Lookout.reason_to_call(self, fire: Fire, responder: Responder) -> Reason? {
  if alarms(fire).first_where(alarm => not @answered.has(alarm)) is some(alarm) {
    return :alarm(alarm)
  }

  match responder {
    :warden(rules) => :rule_applies(try rules.newly_fitting(fire))
    :proxy => :burned_a_day
  }
}

// The alarms that a fire has earned. It keeps each for good, but for the one about our doors, which
// it has only on the days that it's there.
fn alarms(fire: Fire) -> List<Alarm> {
  claim every alarm: Alarm { result.has(alarm) == has_earned(fire, alarm) }
  claim if is_at_our_doors_after_day_1(fire) { result.first() == :at_our_doors }

  Alarm.all.filter(alarm => match alarm {
    :at_our_doors => fire.day > 0 and plan.fits_doors(fire, fire.day)
    :near_village => fire.burns.any((spot, _) => grid.distance_to_village(spot) <= 3)
    :crowning => fire.crowned_count() > 0
    :gale => fire.weather.winds.first_items(fire.day + 1).any(wind => wind.strength == :gale)
  })
}

// The claims' terms are written from the rules, and share nothing with the code that they check.
// Columns T to X of rows 5 to 14 are within 3 patches of the village.
pub spec fn has_earned(fire: Fire, alarm: Alarm) -> Bool {
  match alarm {
    :at_our_doors => is_at_our_doors_after_day_1(fire)
    :near_village => any spot, _ in fire.burns { spot.column >= 19 and spot.row >= 4 }
    :crowning => any _, burn in fire.burns { burn.flame != :surface }
    :gale => any day, wind in fire.weather.winds { day <= fire.day and wind.strength == :gale }
  }
}

// The day that the player knows as day 1 is the strike's, which a Fire counts as 0.
pub spec fn is_at_our_doors_after_day_1(fire: Fire) -> Bool {
  fire.day >= 1 and is_at_our_doors(fire, fire.day)
}

// The warden has answered the call about our doors.
pub spec fn Lookout.has_warned(self) -> Bool { @answered.has(:at_our_doors) }

// Whether a watched fire may burn for another day, if it was as `seen` when the answer was given.
pub spec fn may_burn_on(fire: Fire, seen: Fire, responder: Responder, was_warned: Bool) -> Bool {
  // It's not near the village, in the crowns or in a gale, unless it had already come to that.
  has_no_new_alarm = every alarm: Alarm {
    if alarm != :at_our_doors and has_earned(fire, alarm) { has_earned(seen, alarm) }
  }

  // Until the warden has answered it at our doors, it burns on there only for the very day that an
  // answer was given.
  is_allowed_at_doors = was_warned
    or (is_at_our_doors_after_day_1(seen) and (fire.day == seen.day or responder is :warden(_)))

  // A proxy's answer is for one day, and the warden's lasts until a fight or ask rule begins to
  // fit.
  is_still_answered =
    fire.day == seen.day or (responder is :warden(rules) and not has_news(rules, fire))

  has_no_new_alarm
    and (is_allowed_at_doors or not is_at_our_doors_after_day_1(fire))
    and is_still_answered
}

// Since that day a home has caught from flames next door, later than the strike's own could have
// reached it.
pub spec fn has_crept_into_a_home(fire: Fire, since: Int) -> Bool {
  any spot, burn in fire.burns {
    fire.land.at(spot).ground == :homes and burn.cause is :flames(_) and burn.day > max(since, 1)
  }
}

// Flames that take a home were beside it the day before.
proof fn flames_threaten_first(yesterday: Fire, today: Fire, since: Int) {
  require today.land == yesterday.land and today.day == yesterday.day + 1
  require every spot, burn in yesterday.burns { today.burns.get(spot) == burn }
  require every spot, burn in today.burns { yesterday.burns.has(spot) or burn.day == today.day }

  claim if has_crept_into_a_home(today, since) {
    has_crept_into_a_home(yesterday, since) or is_at_our_doors_after_day_1(yesterday)
  }
}

// The warden's century, as a series of small steps. It prints nothing: each step returns what
// happened.
import random { Rng }
import ./budget { Budget, Crews }
import ./crews
import ./fire { Fire }
import ./forest { Forest }
import ./goodwill { Goodwill }
import ./grid { Area, Spot }
import ./lookout {
  Alarm, Lookout, Reason, Responder, has_crept_into_a_home, is_at_our_doors_after_day_1,
}
import ./plan { no_plan }
import ./weather { Climate, Season, Strike, Weather, century }
import ./work { Job, NothingToDo }

const burn_crews = 2  // They come with a planned burn, and put out what gets over its line.

pub type Choice = fight | watch

pub type Ending = served | village_lost

pub type Phase =
  | spring
  | summer
  | deciding(Fire)  // waiting for the warden to fight or watch
  | over(Ending)

// What the passing of time brings.
pub type Event =
  | fizzled(Spot)  // lightning found nothing to burn
  | struck
  | new_year(crews_before: Crews)  // the new grant may not pay for them all
  | ended

// What a job did.
pub type Work =
  | thinned(area: Area, count: Size)
  | burned(index: Size)  // the fire's position in the forest's log

// How a fire stands after an answer.
pub type FireStatus =
  | waiting(Reason)
  | out(index: Size)  // its position in the forest's log

pub type Game {
  pub readonly seed: Int,
  pub readonly forest: Forest,
  pub readonly season: Season,
  pub readonly phase: Phase = :spring,
  pub readonly goodwill: Goodwill = goodwill.neutral,
  pub readonly budget: Budget = Budget.new(goodwill.grant(goodwill.neutral), 2),
  pub readonly lookout: Lookout = Lookout.new(),  // for the latest fire
  strikes_seen: Size = 0,
  rng: Rng,
}
  // The fire that waits for a choice is this year's, in the forest as it stands.
  claim if @phase is :deciding(fire) { fire.year == @forest.year and fire.land == @forest.land }

  // No crews have been sent to it.
  claim if @phase is :deciding(fire) { fire.fought_from is none }

  // The lookout counts an alarm as answered only if this fire has earned it. It may have left our
  // doors since.
  claim if @phase is :deciding(fire) {
    every alarm: Alarm {
      if alarm != :at_our_doors and @lookout.answered.has(alarm) { lookout.has_earned(fire, alarm) }
    }
  }

  // A year has one grant, and what's spent of it stays spent.
  claim every method {
    @forest.year > (old @forest).year
      or (@forest.year == (old @forest).year
        and @budget.grant == (old @budget).grant
        and @budget.spent >= (old @budget).spent)
  }

pub fn Game.new(seed: Int) -> Game {
  var rng = random.stream(seed, 0)
  forest = Forest.generate(edit rng)
  Game { seed, forest, season: Season.of(seed, 1), rng }
}

pub fn Game.set_crews(edit self, count: Crews) {
  require @phase is :spring

  claim if fails { identical(self, old self) } else { @budget.crews == count }
  claim is_same_but_for_crews(self, old self)

  @budget.set_crews(count)
}

// The money that's left follows from the crews.
pub spec fn is_same_but_for_crews(now: Game, was: Game) -> Bool {
  identical(now, Game { ..was, budget: now.budget })
    and now.budget.grant == was.budget.grant
    and now.budget.spent == was.budget.spent
}

pub fn Game.do_job(edit self, job: Job) -> Work {
  require @phase is :spring

  // A job that's refused changes nothing at all, and none changes the grant.
  claim if fails { identical(self, old self) }
  claim @budget.grant == (old @budget).grant

  // The price that's quoted is what a warden who can afford it pays, even for a job that's refused.
  claim if job.cost((old @forest).land) <= (old @budget).left() {
    @budget.spent - (old @budget).spent == job.cost((old @forest).land)
  }

  // It never leaves a fire waiting for the warden.
  claim @phase is not :deciding(_)

  // It's refused only if there's nothing to do, or too little money.
  claim fails
    == (job.spots((old @forest).land).is_empty()
      or job.cost((old @forest).land) > (old @budget).left())

  // A burn is one fire in the log, is judged by the village, and lights every patch that was paid
  // for.
  claim if succeeds and job.task == :burn {
    @forest.fires.size == (old @forest).fires.size + 1
      and @forest.fires.last() is some(fire)
      and fire.kind == :planned
      and @goodwill == goodwill.after_fire(old @goodwill, fire)
      and every spot in job.spots((old @forest).land) { fire.burns.has(spot) }
  }

  // It's lit only in the area that was ordered, and changes no patch that it didn't reach.
  claim if succeeds and job.task == :burn {
    @forest.fires.last() is some(fire) and fire.origin == job.area and is_just_after(@forest, fire)
  }

  // The village has no opinion of thinning.
  claim job.task == :burn or @goodwill == old @goodwill

  // A burn gets this year's weather, so one in a drought is a gamble.
  claim before Weather.for_planned_burn(climate, _) { climate == (old @season).climate }

  // Thinning does every patch of its area that needs it, the old tree's too, and touches no other.
  claim if succeeds and job.task == :thin {
    every spot: Spot {
      was = (old @forest).land.at(spot)
      if job.area.has(spot) and was.ground == :soil and (was.young >= 10 or was.crowns > 60) {
        forest.is_thinned(@forest.land.at(spot))
      } else {
        @forest.land.at(spot) == was
      }
    }
  }

  spots = job.spots(@forest.land)
  if spots.is_empty() { fail NothingToDo { task: job.task } }
  @budget.pay(job.cost(@forest.land))
  match job.task {
    :thin => {
      @forest.thin(spots)
      :thinned(job.area, spots.size)
    }
    :burn => :burned(@record(planned_burn(@forest, job.area, @season.climate, edit @rng)))
  }
}

fn planned_burn(forest: Forest, area: Area, climate: Climate, edit rng: Rng) -> Fire {
  claim before crews.fight(_, count) { count == 2 }
  claim result.origin == area
  claim result.kind == :planned and result.year == forest.year and result.land == forest.land
  claim every spot: Spot {
    patch = forest.land.at(spot)
    if area.has(spot) and patch.ground == :soil and patch.has_fuel() { result.burns.has(spot) }
  }

  weather = Weather.for_planned_burn(climate, edit rng)
  var fire = Fire.light(forest.year, :planned, forest.land, weather, area, edit rng)
  crews.fight_until_out(edit fire, burn_crews, edit rng)
  fire
}

// Lets time pass until the next strike or the end of the year.
pub fn Game.advance(edit self) -> Event {
  require @phase is :spring | :summer

  // Lightning that finds fuel always waits for the warden's choice, and burns nothing before it.
  claim @forest.fires == old @forest.fires
  claim if result is :fizzled(spot) { not (old @forest).land.at(spot).has_fuel() }
  claim (result == :struck) == (@phase is :deciding(_))
  claim if old @strikes_seen < (old @season).strikes.size {
    @strikes_seen == old @strikes_seen + 1 and (result is :struck | :fizzled(_))
  }

  // A strike changes neither the land nor the village's mind.
  claim if result is :struck | :fizzled(_) {
    @forest.land == (old @forest).land and @goodwill == old @goodwill
  }

  // Time alone never takes wood, young trees or crowns from the forest.
  claim every spot: Spot {
    (was, now) = ((old @forest).land.at(spot), @forest.land.at(spot))
    if was.ground == :soil {
      now.ground == :soil
        and now.wood >= was.wood
        and now.young >= was.young
        and now.crowns >= was.crowns
    }
  }

  // The growth is that of the year that's ending.
  claim before Forest.close_year(_, climate, _) { climate == (old @season).climate }

  // Each year's end adds to the fallen wood under the pines, until that layer is full.
  claim if result is :new_year(_) | :ended {
    every spot: Spot {
      (was, now) = ((old @forest).land.at(spot), @forest.land.at(spot))
      if was.ground == :soil and was.crowns + was.young >= 50 {
        now.wood > was.wood or now.wood == 100
      }
    }
  }

  // The storms are the seed's, whatever the warden has done, and each fire starts where one struck.
  claim if result is :new_year(_) {
    @season == Season.of(@seed, @forest.year) and @strikes_seen == 0
  }

  claim if @phase is :deciding(fire) {
    (old @season).strikes.get(old @strikes_seen) is some(strike)
      and fire.origin == Area { first: strike.spot, last: strike.spot }
      and fire.weather == strike.weather
      and fire.day == 0
      and not @lookout.has_warned()
  }

  // Each spring's grant comes from the goodwill that's left after the winter.
  claim if result is :new_year(_) {
    @goodwill == goodwill.after_winter(old @goodwill)
      and @budget.grant == 50 + @goodwill
      and @budget.spent == 0
  }

  // Only a new year lets crews go, and only those that its grant can't pay.
  claim if result is :new_year(crews_before) {
    crews_before == (old @budget).crews
      and Int(@budget.crews) == min(Int(crews_before), @budget.grant / 15)
  } else {
    @budget.crews == (old @budget).crews
  }

  strike = @season.strikes.get(@strikes_seen) else return @close_year()
  @strikes_seen += 1
  @strike(strike)
}

fn Game.strike(edit self, strike: Strike) -> Event {
  if not @forest.land.at(strike.spot).has_fuel() {
    @phase = :summer
    return :fizzled(strike.spot)
  }

  origin = Area.between(strike.spot, strike.spot)
  @phase =
    :deciding(Fire.light(@forest.year, :lightning, @forest.land, strike.weather, origin, edit @rng))
  @lookout = Lookout.new()
  :struck
}

fn Game.close_year(edit self) -> Event {
  is_last_year = @forest.year == century
  @forest.close_year(@season.climate, edit @rng)
  if is_last_year {
    @phase = :over(:served)
    return :ended
  }

  @goodwill = goodwill.after_winter(@goodwill)
  crews_before = @budget.crews
  @budget = Budget.new(goodwill.grant(@goodwill), crews_before)
  @season = Season.of(@seed, @forest.year)
  @strikes_seen = 0
  @phase = :spring
  :new_year(crews_before)
}

// Fights the fire until it's out, or watches it until it's out or needs another choice.
pub fn Game.respond(
  edit self,
  choice: Choice,
  responder: Responder = :warden(no_plan),
) -> FireStatus {
  require @phase is :deciding(_)

  // Neither choice costs any money.
  claim @budget == old @budget

  // A fire that's fought gets all the crews that are paid for, and one that's watched gets none.
  claim before crews.fight(_, count) { choice == :fight and count == (old @budget).crews }

  // The fire either waits for another choice, or goes into the log and is judged by the village.
  claim if result is :waiting(_) {
    choice == :watch
      and @phase is :deciding(_)
      and identical(@forest, old @forest)
      and @goodwill == old @goodwill
  }

  claim if result is :out(_) {
    @forest.fires.size == (old @forest).fires.size + 1
      and @forest.fires.last() is some(fire)
      and @goodwill == goodwill.after_fire(old @goodwill, fire)
  }

  claim if result is :out(_) {
    @forest.fires.last() is some(fire) and is_just_after(@forest, fire)
  }

  // The log, and so the village, takes it for fought only if it was.
  claim if result is :out(_) {
    @forest.fires.last() is some(fire) and (fire.fought_from is not none) == (choice == :fight)
  }

  // Nothing that it had burned is forgotten, and it goes into the log only once it's out.
  claim if old @phase is :deciding(seen) {
    if @phase is :deciding(fire) {
      is_later_state(fire, seen)
    } else {
      @forest.fires.last() is some(fire) and is_later_state(fire, seen) and fire.is_out()
    }
  }

  // A watched fire never burns on past a reason for the lookout to call.
  claim before Fire.advance(burning, _) {
    choice == :fight
      or (old @phase is :deciding(seen)
        and lookout.may_burn_on(burning, seen, responder, (old @lookout).has_warned()))
  }

  // Only the warden in person, about a fire that's at our doors, can use up that call.
  claim old @phase is :deciding(seen)
    and @lookout.has_warned()
      == ((old @lookout).has_warned()
        or (responder is :warden(_) and is_at_our_doors_after_day_1(seen)))

  // On each day that it waits there, the call says so, whatever else has happened.
  claim (result == :waiting(:alarm(:at_our_doors))) == owes_a_warning(self)

  // Until someone chooses to watch it there, only an ember or the strike's own flames can cost the
  // warden a home.
  claim if choice == :watch
      and old @phase is :deciding(seen)
      and not ((old @lookout).has_warned() or is_at_our_doors_after_day_1(seen)) {
    if @phase is :deciding(fire) {
      not has_crept_into_a_home(fire, seen.day)
    } else {
      @forest.fires.last() is some(fire) and not has_crept_into_a_home(fire, seen.day)
    }
  }

  :deciding(waiting) = @phase else panic("no fire is burning")
  var fire = waiting
  @lookout.note_answer(fire, responder)
  match choice {
    :fight => {
      fire.send_crews()
      crews.fight_until_out(edit fire, @budget.crews, edit @rng)
    }
    :watch => if @lookout.watch(edit fire, responder, edit @rng) is some(reason) {
      @phase = :deciding(fire)
      return :waiting(reason)
    }
  }

  @phase = :summer
  :out(@record(fire))
}

// A fire is waiting at our doors, and the warden has yet to answer a call about that.
pub spec fn owes_a_warning(game: Game) -> Bool {
  game.phase is :deciding(fire)
    and is_at_our_doors_after_day_1(fire)
    and not game.lookout.has_warned()
}

// The warden walks away from a fire. It burns no further, and goes into the log as it stands.
pub fn Game.abandon_fire(edit self) {
  require @phase is :deciding(_)

  claim @phase is not :deciding(_)
  claim if old @phase is :deciding(seen) {
    @forest.fires == (old @forest).fires + [seen] and is_just_after(@forest, seen)
  }

  :deciding(waiting) = @phase else panic("no fire is burning")
  fire = waiting
  @phase = :summer
  _ = @record(fire)
}

// What the fire didn't reach is as it was, and what it did is as its flames would leave it.
spec fn is_just_after(now: Forest, fire: Fire) -> Bool {
  (every spot: Spot {
    fire.burns.has(spot) or now.land.at(spot) == fire.land.at(spot)
  })
    and every spot, burn in fire.burns {
      forest.is_left_by(burn.flame, fire.land.at(spot), now.land.at(spot))
    }
}

// It's the same fire, and still has each patch that it had burned.
spec fn is_later_state(fire: Fire, earlier: Fire) -> Bool {
  fire.origin == earlier.origin
    and every spot, burn in earlier.burns { fire.burns.get(spot) == burn }
}

// Returns the fire's position in the log.
fn Game.record(edit self, take fire: Fire) -> Size {
  proved require @phase is :spring | :summer
  proved require fire.year == @forest.year and fire.land == @forest.land

  claim @forest.fires.last() is some(logged) and identical(logged, old fire)
  claim is_just_after(@forest, old fire)

  // A fire ends the tenure only by leaving no home standing.
  claim @phase == if @forest.land.homes() == 0 { :over(:village_lost) } else { old @phase }

  @goodwill = goodwill.after_fire(@goodwill, fire)
  @forest.record(fire)
  if @forest.land.homes() == 0 { @phase = :over(:village_lost) }
  @forest.fires.size - 1
}

// Plays on until the given year's spring or the end, making the same choice for every fire.
pub fn Game.play_until(edit self, year: Int, choice: Choice) {
  while @forest.year < year and @phase is not :over(_) {
    if @phase is :deciding(_) { _ = @respond(choice) } else { _ = @advance() }
  }
}

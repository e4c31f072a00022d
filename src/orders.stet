// Standing orders: jobs that come around again every so many years.
import ./budget { Shortfall }
import ./forest { is_harmless }
import ./game { Event, Game }
import ./weather { Year, Years }
import ./work { Job, NothingToDo }

pub data Order { job: Job, interval: Years, due: Int }

pub type Outcome =
  | done(Event)
  | not_needed(Job)
  | waits_for_money(Job, Shortfall)
  | waits_for_rain(Job)
  | waits_after_loss(Job)

pub type Orders {
  pub readonly list: List<Order> = [],
  loss_year: Year? = none,  // when a standing burn last burned homes or killed the old tree
}

pub fn Orders.new() -> Orders { Orders {} }

// Gives an order, in place of any for the same job, and tries it at once.
pub fn Orders.give(edit self, job: Job, interval: Years, edit game: Game) -> Outcome {
  var order = Order { job, interval, due: game.forest.year }
  outcome = order.attempt(edit game)
  if outcome.is_loss(game) { @loss_year = game.forest.year }
  @list.retain(other => other.job != job)
  @list.push(order)
  outcome
}

// Returns the order that had this number, counting from 1.
pub fn Orders.cancel(edit self, number: Int) -> Order? {
  if 1 <= number <= @list.size { @list.remove(number - 1) } else { none }
}

// Tries each order that's due. The one that has waited longest has first call on the money.
pub fn Orders.carry_out(edit self, edit game: Game) -> List<Outcome> {
  // No fire is lit after one that has burned a home or killed the old tree.
  claim every index in (old game).forest.fires.size..game.forest.fires.size - 1 {
    is_harmless(game.forest, index)
  }

  var outcomes = List<Outcome>()
  for at in List.filled_by(@list.size, at => at).sorted_by(at => @list[at].due) {
    invariant every index in (old game).forest.fires.size..game.forest.fires.size {
      is_harmless(game.forest, index)
        or (@loss_year == game.forest.year and index == game.forest.fires.size - 1)
    }

    // A burn that escapes can end the game.
    if @list[at].due > game.forest.year or game.phase is not :spring { break }
    outcome = if @loss_year == game.forest.year and @list[at].job.task == :burn {
      Outcome.waits_after_loss(@list[at].job)
    } else {
      @list[at].attempt(edit game)
    }

    if outcome.is_loss(game) { @loss_year = game.forest.year }
    outcomes.push(outcome)
  }

  outcomes
}

fn Outcome.is_loss(self, game: Game) -> Bool {
  self is :done(:fire_out(index)) and game.forest.is_loss(index)
}

fn Order.attempt(edit self, edit game: Game) -> Outcome {
  // It reports the one fire that it may light, and leaves the earlier ones as they were.
  claim if result is :done(:fire_out(index)) {
    (old @job).task == :burn
      and index == (old game).forest.fires.size
      and game.forest.fires.size == index + 1
  } else {
    game.forest.fires.size == (old game).forest.fires.size
  }

  claim every index: Size {
    if is_harmless((old game).forest, index) { is_harmless(game.forest, index) }
  }

  // Only the warden in person may gamble on a burn in a drought.
  if @job.task == :burn and game.season.climate == :drought { return :waits_for_rain(@job) }
  outcome = Outcome.done(game.do_job(@job)) catch failure {
    match failure {
      Shortfall(short) => return :waits_for_money(@job, short)
      NothingToDo(_) => Outcome.not_needed(@job)
    }
  }

  @due = game.forest.year + @interval
  outcome
}

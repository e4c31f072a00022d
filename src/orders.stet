// Standing orders: jobs that come around again every so many years.
import ./budget { Shortfall }
import ./forest { is_after_a_bad_burn, is_harmless }
import ./game { Game, Work }
import ./weather { Years }
import ./work { Job, NothingToDo }

// An order that isn't overdue was last carried out, or wasn't needed, one interval before it's due.
pub data Order { job: Job, interval: Years, due: Int }

// It's overdue from the spring that it falls due until it goes ahead.
pub fn Order.is_overdue(self, year: Int) -> Bool { @due <= year }

pub type Outcome =
  | done(Work)
  | not_needed(Job)
  | rescheduled(number: Int)
  | waits_for_money(Job, Shortfall)
  | waits_for_rain(Job)
  | waits_after_loss(Job)

pub type Orders { pub readonly list: List<Order> = [] }
  // No job has two orders.
  claim every at, order in @list {
    every earlier in @list[..at] { earlier.job != order.job }
  }

pub fn Orders.new() -> Orders { Orders {} }

// Gives an order, in place of any for the same job, and tries it at once. But if that one isn't
// overdue, and wouldn't be due by now with this interval, it only gets the interval and a new date.
pub fn Orders.give(edit self, job: Job, interval: Years, edit game: Game) -> Outcome {
  claim if is_no_sooner(old self, job, interval, old game) { identical(game, old game) }

  // An order that only gets a new date keeps its number, and nothing else happens.
  claim if result is :rescheduled(number) {
    identical(game, old game)
      and @list.size == (old @list).size
      and (old @list).get(number - 1) is some(was)
      and was.job == job
      and every at, order in @list {
        if at == number - 1 {
          order.job == job
            and order.interval == interval
            and order.due - interval == was.due - was.interval
            and min(order.due, was.due) > game.forest.year
        } else {
          order == (old @list)[at]
        }
      }
  }

  year = game.forest.year
  if @list.find_where(had => had.job == job) is some(at) {
    had = @list[at]
    changed = Order { job, interval, due: had.due - had.interval + interval }
    if not had.is_overdue(year) and not changed.is_overdue(year) {
      @list[at] = changed
      return :rescheduled(at + 1)
    }

    _ = @list.remove(at)
  }

  var order = Order { job, interval, due: year }
  outcome = order.attempt(edit game)
  @list.push(order)
  outcome
}

// The job has an order that isn't overdue, and this interval is at least as long as its own.
pub spec fn is_no_sooner(orders: Orders, job: Job, interval: Int, game: Game) -> Bool {
  any order in orders.list {
    order.job == job and order.due > game.forest.year and interval >= order.interval
  }
}

// Returns the order that had this number, counting from 1.
pub fn Orders.cancel(edit self, number: Int) -> Order? {
  if 1 <= number <= @list.size { @list.remove(number - 1) } else { none }
}

// Tries each order that's due. The one that has waited longest has first call on the money.
pub fn Orders.carry_out(edit self, edit game: Game) -> List<Outcome> {
  // No fire is lit after one that has burned a home or killed the old tree.
  claim every index in (old game).forest.fires.size..game.forest.fires.size - 1 {
    is_harmless(game.forest, index)
  }

  // Nor is any lit if the log already has such a burn this year.
  claim if is_after_a_bad_burn((old game).forest) {
    game.forest.fires.size == (old game).forest.fires.size
  }

  // Only an order that's due is tried, and each that goes ahead is due no longer.
  claim before Order.attempt(order, now) { order.due <= now.forest.year }
  claim result.count(outcome => outcome.has_gone_ahead())
    == (old self).due_count(old game) - @due_count(game)

  // Each keeps its number, and at most is put off for its own interval from this year.
  claim is_put_off(@list, old @list, game.forest.year)
  claim game.forest.year == (old game).forest.year

  // If none goes ahead nothing changes, and the game changes only by work that's paid for.
  claim result.any(outcome => outcome.has_gone_ahead())
    or (self == old self and identical(game, old game))
  claim game.budget.spent > (old game).budget.spent
    or (identical(game, old game) and not result.any(outcome => outcome is :done(_)))
  claim game.phase is not :deciding(_) or identical(game, old game)

  var outcomes = List<Outcome>(), has_lost = game.forest.has_lost_to_a_burn()
  for at in List.filled_by(@list.size, at => at).sorted_by(at => @list[at].due) {
    invariant every index in (old game).forest.fires.size..game.forest.fires.size {
      is_harmless(game.forest, index) or (has_lost and index == game.forest.fires.size - 1)
    }

    invariant outcomes.count(outcome => outcome.has_gone_ahead())
      == (old self).due_count(old game) - @due_count(game)

    // A burn that escapes can end the game.
    if not @list[at].is_overdue(game.forest.year) or game.phase is not :spring { break }
    outcome = if has_lost and @list[at].job.task == :burn {
      Outcome.waits_after_loss(@list[at].job)
    } else {
      @list[at].attempt(edit game)
    }

    // Searching the log for every order would be slow, and only a burn can change what it says.
    if outcome is :done(:burned(_)) { has_lost = game.forest.has_lost_to_a_burn() }
    outcomes.push(outcome)
  }

  outcomes
}

spec fn Orders.due_count(self, game: Game) -> Int {
  @list.count(order => order.due <= game.forest.year)
}

// Each order is as it was, or else was due and is now due its interval from this year.
spec fn is_put_off(now: [Order], was: [Order], year: Int) -> Bool {
  now.size == was.size and every at, order in was {
    now[at].job == order.job
      and now[at].interval == order.interval
      and (now[at].due == order.due or (order.due <= year and now[at].due == year + order.interval))
  }
}

spec fn Outcome.has_gone_ahead(self) -> Bool { self is :done(_) | :not_needed(_) }

fn Order.attempt(edit self, edit game: Game) -> Outcome {
  // It reports the one fire that it may light, and leaves the earlier ones as they were.
  claim if result is :done(:burned(index)) {
    (old @job).task == :burn
      and index == (old game).forest.fires.size
      and game.forest.fires.size == index + 1
      and game.forest.fires[index].kind == :planned
      and game.forest.fires[index].year == game.forest.year
  } else {
    game.forest.fires.size == (old game).forest.fires.size
  }

  claim every index: Size {
    if is_harmless((old game).forest, index) { is_harmless(game.forest, index) }
  }

  // One that goes ahead is next due its interval from this year, and one that waits stays due.
  claim @job == old @job and @interval == old @interval
  claim game.forest.year == (old game).forest.year
  claim @due == if result.has_gone_ahead() { game.forest.year + @interval } else { old @due }

  // It changes the game only by work that it pays for.
  claim if result is :done(_) {
    game.budget.spent > (old game).budget.spent and game.phase is not :deciding(_)
  } else {
    identical(game, old game)
  }

  // Only a burn that's ordered just once may gamble on a drought. A standing one waits, even as
  // it's given.
  if @job.task == :burn and game.season.climate == :drought { return :waits_for_rain(@job) }
  outcome = Outcome.done(game.do_job(@job)) catch failure {
    match failure {
      Shortfall(short) => return :waits_for_money(@job, short)
      NothingToDo(_) => Outcome.not_needed(@job)
    }
  }

  @due = game.forest.year + @interval
  outcome
}

// Standing orders: jobs that come around again every so many years.
import ./budget { Shortfall }
import ./game { Event, Game }
import ./weather { Years }
import ./work { Job, NothingToDo }

pub data Order { job: Job, interval: Years, due: Int }

pub type Outcome =
  | done(Event)
  | not_needed(Job)
  | waits_for_money(Job, Shortfall)
  | waits_for_rain(Job)

pub type Orders { pub readonly list: List<Order> = [] }

pub fn Orders.new() -> Orders { Orders {} }

// Gives an order, in place of any for the same job, and tries it at once.
pub fn Orders.give(edit self, job: Job, interval: Years, edit game: Game) -> Outcome {
  var order = Order { job, interval, due: game.forest.year }
  outcome = order.attempt(edit game)
  @list.retain(other => other.job != job)
  @list.push(order)
  outcome
}

// Returns the order that had this number, counting from 1.
pub fn Orders.cancel(edit self, number: Int) -> Order? {
  if 1 <= number <= @list.size { @list.remove(number - 1) } else { none }
}

// Tries each order that's due. The one that has waited longest has first call on the money.
pub fn Orders.carry_out(edit self, edit game: Game) -> List<Outcome> {
  var outcomes = List<Outcome>()
  for at in List.filled_by(@list.size, at => at).sorted_by(at => @list[at].due) {
    // A burn that escapes can end the game.
    if @list[at].due > game.forest.year or game.phase is not :spring { break }
    outcomes.push(@list[at].attempt(edit game))
  }

  outcomes
}

fn Order.attempt(edit self, edit game: Game) -> Outcome {
  // Only the warden in person may gamble on a burn in a drought.
  if @job.task == :burn and game.season.climate == :drought { return :waits_for_rain(@job) }
  outcome = Outcome.done(game.do_job(@job)) catch failure {
    match failure {
      Shortfall(short) => return :waits_for_money(@job, short)
      NothingToDo(_) => Outcome.not_needed(@job)
    }
  }

  @due = game.forest.year + @interval
  outcome
}

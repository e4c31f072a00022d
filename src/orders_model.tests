// Plays random springs, and checks each order and `crews` against a slow model that's written from
// the rules.
import random { Rng }
import ./budget { Crews, Shortfall }
import ./game { Game }
import ./player { play }
import ./samples
import ./session { Session }
import ./work { Job, NothingToDo, Task }

// `last` is the year that it was last carried out or wasn't needed.
data Standing { job: Job, interval: Int, due: Int, last: Int? = none }

type Result = done | loss | not_needed | too_dear | drought | held

type Model {
  game: Game,
  orders: List<Standing> = [],
  has_lost: Bool = false,  // to any planned burn, this spring
}

fn Model.try_order(edit self, at: Size, is_in_person: Bool) -> Result {
  job = @orders[at].job
  if job.task == :burn and @has_lost and not is_in_person { return :held }
  if job.task == :burn and @game.season.climate == :drought { return :drought }
  result = @do_job(job)
  if result == :too_dear { return result }
  @orders[at].last = @game.forest.year
  @orders[at].due = @game.forest.year + @orders[at].interval
  result
}

fn Model.do_job(edit self, job: Job) -> Result {
  (homes, had_tree) = (@game.forest.land.homes(), @game.forest.is_tree_alive())
  _ = @game.do_job(job) catch failure {
    return if failure is Shortfall(_) { :too_dear } else { :not_needed }
  }

  if @game.forest.land.homes() == homes and @game.forest.is_tree_alive() == had_tree {
    return :done
  }

  @has_lost = true
  :loss
}

fn Model.try_overdue(edit self) -> List<Result> {
  var results = List<Result>()
  for year in 1..=@game.forest.year {
    for at in 0..@orders.size {
      if @orders[at].due == year and @game.phase is :spring { results.push(@try_order(at, false)) }
    }
  }

  results
}

// Returns the order's position if it only gets a new date.
fn Model.give(edit self, job: Job, interval: Int) -> Size? {
  year = @game.forest.year
  for at in 0..@orders.size {
    edit order = @orders[at]
    if order.job != job or order.due <= year { continue }
    last = order.last else panic("an order that has never gone ahead is overdue")
    if last + interval <= year { continue }
    order.interval = interval
    order.due = last + interval
    return at
  }

  @orders.retain(order => order.job != job)
  @orders.push(Standing { job, interval, due: @game.forest.year })
  _ = @try_order(@orders.size - 1, true)
  none
}

fn Model.set_crews(edit self, count: Crews) -> List<Result> {
  had = @game.budget.crews
  @game.set_crews(count) catch _ { return [] }
  if count < had { @try_overdue() } else { [] }
}

fn Model.next_year(edit self) {
  @game.play_until(@game.forest.year + 1, :fight)
  @has_lost = false
  _ = @try_overdue()
}

fn Model.listing(self) -> List<Text> {
  List.filled_by(@orders.size, at => {
    order = @orders[at]
    timing = if order.due > @game.forest.year { "next in {1910 + order.due}" } else { "overdue" }
    var price = 0
    for index, _ in order.job.spots(@game.forest.land) {
      price += if order.job.task == :thin { 4 } else if index == 0 { 6 + 3 } else { 3 }
    }

    "{at + 1}. {order.job.name()} every {order.interval}: {timing}, and ${price}k as it stands"
  })
}

// What a reply says became of each order. A fire's summary may be wrapped.
fn told(reply: [Text]) -> List<Result> {
  var reports = List<Text>()
  for line in reply.filter(row => not row.starts_with(" ") and not row.starts_with("> ")) {
    if ["Fire ", "Th"].any(start => line.starts_with(start)) {
      reports.push(line)
    } else if not reports.is_empty() {
      reports[reports.size - 1] += " {line}"
    }
  }

  reports.filter_map(text => result_in(text))
}

fn result_in(text: Str) -> Result? {
  if text.contains("HOMES") or text.contains("KILLED") { return :loss }
  if text.starts_with("Fire ") or text.starts_with("Thinned ") { return :done }
  if text.starts_with("There's no need") { return :not_needed }
  if text.contains("waits: it costs") { return :too_dear }
  if text.ends_with("the drought to end.") { return :drought }
  if text.ends_with("after that loss.") { :held } else { none }
}

// These overlap, and some are by the homes or the old tree.
const areas: List<Text> = ["v7-v12", "v8-v9", "u9-v11", "o5-q9", "c10-d11", "c10", "a1-x14"]

fn any_job(edit rng: Rng) -> Job {
  task: Task = if rng.below(3) == 0 { :thin } else { :burn }
  samples.job(task, areas[rng.below(areas.size)])
}

test "any mix of jobs, orders, cancels, crews and years goes as the slow model says" {
  set_time_limit(120s)
  var seen = Set<Result>(), new_dates = 0
  for seed in 0..240 {
    var session = Session.new(seed), model = Model { game: Game.new(seed) }, rng = random.new(seed)

    // The fuel builds up first, so that burns cause losses.
    for _ in 0..seed % 80 {
      _ = play(edit session, "next 1 fight")
      model.next_year()
    }

    // Some wardens begin with a risky burn of their own.
    if seed >= 200 and model.game.phase is :spring {
      job = samples.job(:burn, "v8-v11")
      _ = session.reply(job.name())
      _ = model.do_job(job)
    }

    // With the grant tied up in wages, the four orders that come first have to wait.
    if model.game.phase is not :spring { continue }
    most = u8((model.game.budget.grant - model.game.budget.spent) / 15)
    _ = session.reply("crews {most}")
    _ = model.set_crews(most)

    for step in 0..100 {
      if model.game.phase is not :spring { break }
      match if step < 4 { 3 } else { rng.below(10) } {
        0 => {
          _ = play(edit session, "next 1 fight")
          model.next_year()
        }
        1 => {
          job = any_job(edit rng)
          _ = session.reply(job.name())
          _ = model.do_job(job)
        }
        2 => {
          _ = session.reply("cancel 1")
          if not model.orders.is_empty() { _ = model.orders.remove(0) }
        }
        3..=5 => {
          (job, interval) = (any_job(edit rng), rng.between(1, 9))
          lines = session.reply("{job.name()} every {interval}")
          if model.give(job, interval) is some(at) {
            expect lines.size == 2 and lines[0] == model.listing()[at]
            new_dates += 1
          }
        }
        else => {
          count = u8(1 + rng.below(9))
          results = model.set_crews(count)
          lines = session.reply("crews {count}")
          if model.game.phase is :spring { expect told(lines) == results }
          seen.extend(results)
        }
      }

      expect session.game.budget == model.game.budget and session.game.forest == model.game.forest
      listed = session.reply("orders").filter(line => line.contains(" as it stands"))
      expect listed == model.listing()
    }
  }

  expect seen == Set.of(Result.all) and new_dates > 0
}

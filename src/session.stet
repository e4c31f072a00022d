// The conversation: acts on a line from the player, and returns the lines to print. What they say
// of the game is worded in report.stet.
import ./budget { Crews, Shortfall }
import ./command { Command, Mistake }
import ./ending
import ./game { Choice, Game, is_same_but_for_crews, owes_a_warning }
import ./lookout { Reason }
import ./maps
import ./orders { Orders, Outcome, is_no_sooner }
import ./plan { Plan, Ruling, decision, is_at_our_doors, no_plan, says }
import ./report
import ./run { Run }
import ./story
import ./views
import ./work { NothingToDo }

const help_text: [u8] = embed "help.txt"

pub type Session {
  pub readonly game: Game,
  pub readonly has_quit: Bool = false,
  pub readonly run: Run? = none,
  orders: Orders = Orders.new(),
  plan: Plan = no_plan,
}
  // Only the player's own line can begin a run of years, and so give a standing answer.
  claim every method except [reply, obey] { @run is none or @run == old @run }

pub fn Session.new(seed: Int) -> Session { Session { game: Game.new(seed) } }

pub fn Session.opening(self) -> List<Text> {
  spring = report.year_heading(@game) + report.briefing(@game)
  report.welcome(@game.seed) + maps.forest_map(@game.forest) + spring + [report.prompt(@game)]
}

pub fn Session.reply(edit self, line: Str) -> List<Text> {
  was_warden = @game.phase is not :over(_)
  var lines = @obey(command.parse(line)) catch failure {
    report.paragraph(match failure {
      Mistake(mistake) => mistake.advice
      NothingToDo(idle) => "{report.nothing_to_do(idle.task)}"
      Shortfall(short) => report.shortfall(short)
    })
  }

  if was_warden and (@has_quit or @game.phase is :over(_)) { lines += @step_down() }
  if @has_quit { lines } else { lines + [report.prompt(@game)] }
}

// Leaves any fire that's burning, and gives the reckoning.
fn Session.step_down(edit self) -> List<Text> {
  var lines = List<Text>()
  if @game.phase is :deciding(_) {
    @game.abandon_fire()
    lines.push("You leave with the fire still burning.")
    lines += report.paragraph(report.fire_summary(@game.forest, @game.forest.fires.size - 1))
  }

  lines += ["", "=".repeat(78)]
  lines += story.tree_record(@game.forest)
  lines + [""] + ending.reckoning(@game)
}

fn Session.obey(edit self, command: Command) -> List<Text> {
  // A fire gets only an answer that the player has typed: now, as a rule or for this run of years.
  claim before Game.respond(game, choice, responder) {
    (command == :respond(choice) and Game.respond never called)
      or (responder is :proxy and match command {
        :next(_, standing) => is_provided_for(game, choice, old @plan, standing)
        :respond(_) => is_provided_for(game, choice, old @plan, (old @run)?.answer)
        else => false
      })
  }

  // Any answer but the line's own is to a fire that has struck since the line was typed. So nothing
  // answers for the warden about a fire that was waiting at the prompt.
  claim before Game.respond(_, choice, responder) {
    (command == :respond(choice)
        and Game.respond never called
        and responder is :warden(rules)
        and rules == old @plan)
      or last Game.advance returned :struck
  }

  // If the line leaves a fire waiting at our doors, the lookout has said so, now or earlier.
  claim if owes_a_warning(@game) {
    identical(@game, old @game) or report.alarm(:at_our_doors) called
  }

  // Making an order rarer, before it's due, never spends money or changes the land.
  claim if command is :order(job, interval)
      and is_no_sooner(old @orders, job, interval, old @game) {
    identical(@game, old @game)
  }

  // An answer to one fire never becomes a standing one.
  claim @run is none
    or @run == old @run
    or (command is :next(_, standing) and @run?.answer == standing)

  match command {
    :nothing => []
    :help => help_text.utf8_lossy().lines().map(line => "{line}")
    :map => if @game.phase is :deciding(fire) {
      maps.live_fire_map(@game.forest, fire)
    } else {
      maps.forest_map(@game.forest)
    }
    :layer_map(layer) => maps.layer_map(@game.forest, layer)
    :history_map => maps.history_map(@game.forest)
    :look(spot) => report.before_the_fire(@game, spot) + views.look(@game.forest, spot)
    :tree => if @game.forest.is_tree_alive() {
      report.before_the_fire(@game, @game.forest.old_tree) + story.tree_record(@game.forest)
    } else {
      story.tree_record(@game.forest)
    }
    :log => report.fire_log(@game.forest)
    :fire(number) => {
      if not 1 <= number <= @game.forest.fires.size {
        fail Mistake { advice: "There's no fire {number} in the log." }
      }

      maps.past_fire_map(@game.forest, number - 1) + report.dated_summary(@game.forest, number - 1)
    }
    :work(job) => {
      @insist_on_spring()
      @wrap_up_job(:done(@game.do_job(job)))
    }
    :order(job, interval) => {
      @insist_on_spring()
      @wrap_up_job(@orders.give(job, interval, edit @game))
    }
    :orders => report.order_list(@orders, @game)
    :cancel(number) => {
      order = @orders.cancel(number) else fail Mistake { advice: "There's no order {number}." }
      ["Canceled the order to {order.job.name()}."]
    }
    :plan => report.rule_list(@plan)
    :add_rule(rule) => {
      number = @plan.add(rule)
      report.rule(@plan, number)
    }
    :drop_rule(number) => {
      if @plan.drop(number) is none { fail Mistake { advice: "There's no rule {number}." } }
      ["Dropped rule {number}."]
    }
    :crews(count) => {
      @insist_on_spring()
      @set_crews(count)
    }
    :next(years, standing) => {
      @insist_on_spring()
      @run = Run.new(@game.forest.year, years, standing)
      @carry_on()
    }
    :stop => {
      @run = none
      ["You'll be asked for orders each spring."]
    }
    :respond(choice) => {
      if @game.phase is not :deciding(_) { fail Mistake { advice: "Nothing is burning." } }
      lines = match @game.respond(choice, :warden(@plan)) {
        :waiting(reason) => @ask_about_fire(reason)
        :out(index) => @wrap_up_fire(index, was_asked: true)
      }

      lines + @carry_on()
    }
    :quit => {
      @has_quit = true
      []
    }
  }
}

// The plan says to do this today, or else no rule fits and the standing answer does.
spec fn is_provided_for(game: Game, choice: Choice, rules: Plan, standing: Choice?) -> Bool {
  game.phase is :deciding(fire) and match decision(rules, fire) {
    some(:ask) => false
    some(:fight) => choice == :fight
    some(:watch) => choice == :watch
    none => standing == choice
  }
}

fn Session.insist_on_spring(self) {
  if @game.phase is :deciding(_) { fail Mistake { advice: "There's a fire to see to first." } }
  if @game.phase is :over(_) { fail Mistake { advice: "You're no longer the warden." } }
}

// The wages that are saved go to the orders that are overdue.
fn Session.set_crews(edit self, count: Crews) -> List<Text> {
  // No order is tried unless crews are let go.
  claim if fails or count >= (old @game).budget.crews {
    @orders == old @orders and is_same_but_for_crews(@game, old @game)
  }

  // Unless some work is paid for, the game changes only in its crews and their wages.
  claim @game.budget.spent > (old @game).budget.spent or is_same_but_for_crews(@game, old @game)

  had = @game.budget.crews
  @game.set_crews(count)
  if count < had { @carry_out_orders() } else { [] }
}

// Goes on until the game needs the player.
fn Session.carry_on(edit self) -> List<Text> {
  claim before Game.respond(game, choice, responder) {
    responder is :proxy and is_provided_for(game, choice, old @plan, (old @run)?.answer)
  }

  // It answers only fires that strike as it goes, and never one that's waiting for the warden.
  claim before Game.respond { last Game.advance returned :struck }

  claim if owes_a_warning(@game) {
    identical(@game, old @game) or report.alarm(:at_our_doors) called
  }

  var lines = List<Text>()
  loop {
    invariant @run is none or @run == old @run

    match @game.phase {
      :over(_) | :deciding(_) => return lines
      :spring if @run is none => return lines
      :spring | :summer => {}
    }

    lines += match @game.advance() {
      :fizzled(spot) => [report.fizzle(spot)]
      :struck => @follow_plan()
      :new_year(crews_before) => @begin_year(crews_before)
      :ended => []
    }
  }
}

// Takes a new fire a day at a time, until it's out or has been put to the warden.
fn Session.follow_plan(edit self) -> List<Text> {
  proved require not owes_a_warning(@game)

  // Without a standing answer to do so, it never watches a fire that's at our doors, and sends
  // crews only on a day when a fight rule fits.
  claim before Game.respond(game, choice) {
    (old @run)?.answer == choice
      or (game.phase is :deciding(fire) and match choice {
        :watch => not is_at_our_doors(fire, fire.day)
        :fight => says(old @plan, :fight, fire)
      })
  }

  // It gives no answer once it has asked the warden.
  claim before Game.respond { Session.ask_about_fire never called }

  // A fire that it puts to the warden at our doors comes with that call.
  claim if owes_a_warning(@game) { report.alarm(:at_our_doors) called }

  var lines = List<Text>(), reason = Reason.struck
  loop {
    invariant if owes_a_warning(@game) { reason == :alarm(:at_our_doors) }

    :deciding(fire) = @game.phase else panic("no fire is burning")
    choice: Choice = match @plan.ruling(fire) {
      some(Ruling { action: :ask, number }) =>
        return @ask_about_fire(if reason is :burned_a_day { :rule_applies(number) } else { reason })
      some(Ruling { action: :fight, number }) => {
        lines.push("Rule {number} sends the crews.")
        :fight
      }
      some(Ruling { action: :watch, .. }) => :watch
      none => @run?.answer else return @ask_about_fire(reason)
    }

    match @game.respond(choice, :proxy) {
      :waiting(next) => reason = next
      :out(index) => return lines + @wrap_up_fire(index, was_asked: false)
    }
  }
}

// Ends a run of years that's complete, and carries out the standing orders.
fn Session.begin_year(edit self, crews_before: Crews) -> List<Text> {
  claim @game.phase is not :deciding(_) or identical(@game, old @game)

  if @run is some(run) and not run.covers(@game.forest.year) { @run = none }

  // The briefing is from before the work, but only the work shows whether the run ends here.
  briefing = report.briefing(@game)
  var lines = List<Text>()
  crews = @game.budget.crews
  if crews < crews_before { lines.push(report.layoff(crews_before, crews)) }
  lines += @carry_out_orders()
  heading = report.year_heading(@game)
  if @run is none { heading + briefing + lines } else { heading + lines }
}

fn Session.carry_out_orders(edit self) -> List<Text> {
  claim @game.budget.spent > (old @game).budget.spent or identical(@game, old @game)
  claim @game.phase is not :deciding(_) or identical(@game, old @game)

  var lines = List<Text>()
  for outcome in @orders.carry_out(edit @game) { lines += @wrap_up_job(outcome) }
  lines
}

// Reports what became of a job, and ends any run of years if it caused a loss.
fn Session.wrap_up_job(edit self, outcome: Outcome) -> List<Text> {
  claim identical(@game, old @game)

  summary = report.outcome(outcome, @orders, @game)
  :done(:burned(index)) = outcome else return summary
  lines = summary + @end_run_on_loss(index)
  is_worth_a_map = report.has_escaped(@game.forest.fires[index]) and @run?.answer is none
  if is_worth_a_map { maps.past_fire_map(@game.forest, index) + lines } else { lines }
}

// Reports a lightning fire that's out, and ends any run of years if it caused a loss.
fn Session.wrap_up_fire(edit self, index: Size, was_asked: Bool) -> List<Text> {
  lines = report.paragraph(report.fire_summary(@game.forest, index)) + @end_run_on_loss(index)
  forest = @game.forest
  is_worth_a_map = forest.fires[index].burns.size >= 10 and (was_asked or forest.is_loss(index))
  if is_worth_a_map { maps.past_fire_map(forest, index) + lines } else { lines }
}

// The warden would want to think again after a loss.
fn Session.end_run_on_loss(edit self, fire_index: Size) -> List<Text> {
  if not @game.forest.is_loss(fire_index) { return [] }
  was_cut_short = @run is some(run) and run.would_be_missed(@game)
  @run = none
  if was_cut_short { ["After that, you take things a year at a time again."] } else { [] }
}

fn Session.ask_about_fire(self, reason: Reason) -> List<Text> {
  claim if reason == :alarm(:at_our_doors) { report.alarm(:at_our_doors) called }

  :deciding(fire) = @game.phase else panic("no fire is burning")
  headline: List<Text> = ["", report.headline(reason, fire)]
  headline + maps.live_fire_map(@game.forest, fire) + report.conditions(fire)
}

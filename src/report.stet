// Puts the game into words.
import unicode/wrapping
import ./budget { Shortfall }
import ./fire { Fire }
import ./forest { Forest }
import ./game { Game }
import ./goodwill
import ./grid { Spot }
import ./lookout { Alarm, Reason }
import ./orders { Orders, Outcome }
import ./patch { Cover }
import ./plan { Plan }
import ./weather { Wind }
import ./work { Task }

const first_calendar_year = 1911

pub fn calendar(year: Int) -> Int { first_calendar_year + year - 1 }

pub fn paragraph(text: Str) -> List<Text> { wrapping.at_spaces(text, 78.0, row => F64(row.size)) }

pub fn patches(count: Int) -> Text { count.with_noun("patch", "patches") }

pub fn welcome(seed: Int) -> List<Text> {
  story =
    "You are the new warden of a dry mountain forest, with a village at its edge and one pine "
      + "that is older than anyone can say. The village wants every fire put out. But whatever "
      + "doesn't burn this year is still there the next, with a little more on top."
  advice = "Each spring, spend the budget (try burn U7-V12), and say next. Each summer, fight or "
    + "watch what the lightning starts. Say help for all the commands."
  title: List<Text> = ["A CENTURY OF LIGHTNING (seed {seed})", ""]
  title + paragraph(story) + [""] + paragraph(advice) + [""]
}

pub fn year_heading(game: Game) -> List<Text> {
  year = game.forest.year
  title = "== {calendar(year)}, year {year} of {weather.century}: {game.season.climate.title} "
  ["", title.pad_end(78, '=')]
}

pub fn prompt(game: Game) -> Text {
  (left, paid) = (money(game.budget.left()), crews(game.budget.crews))
  match game.phase {
    :spring | :summer => "> {left} to spend, and {paid} paid. Thin, burn, crews or next?"
    :deciding(_) => "> You have {paid}. Fight or watch?"
    :over(_) => "> Your time is over. Look around, or quit."
  }
}

pub fn money(thousands: Int) -> Text { "${thousands}k" }

pub fn crews(count: Int) -> Text { count.with_noun("crew", "crews") }

pub fn layoff(before: Int, kept: Int) -> Text {
  "The grant can't pay {crews(before)}, so you're down to {kept}."
}

pub fn shortfall(short: Shortfall) -> Text {
  "That costs {money(short.cost)}, and you have {money(short.left)} left this year."
}

pub table nothing_to_do(task: Task) -> Str {
  :thin => "Nothing there needs thinning."
  :burn => "There isn't enough fuel there to carry a burn."
}

// The state of things in spring.
pub fn briefing(game: Game) -> List<Text> {
  land = game.forest.land
  stands = [Cover.open, :crowded, :choked].map(
    cover => "{land.count(patch => patch.cover() == cover)} {cover.name}"
  )
  [
    "The village ({land.homes()} homes) is {goodwill.mood(game.goodwill)}, and grants you {money(game.budget.grant)}.",
    "Pines: {stands.join(", ")}.",
  ]
}

// What became of a job or a standing order.
pub fn outcome(what: Outcome, orders: Orders, game: Game) -> List<Text> {
  match what {
    :done(:thinned(area, count)) => ["Thinned {patches(count)} at {area.name()}."]
    :done(:burned(index)) => paragraph(fire_summary(game.forest, index))
    :not_needed(job) => ["There's no need to {job.name()} this time."]
    :rescheduled(number) => [order(orders, number, game)]
    :waits_for_money(job, Shortfall { cost, left }) => [
      "The order to {job.name()} waits: it costs {money(cost)}, and you have {money(left)}.",
    ]
    :waits_for_rain(job) => ["The order to {job.name()} waits for the drought to end."]
    :waits_after_loss(job) => ["The order to {job.name()} waits, after that loss."]
  }
}

fn order(orders: Orders, number: Int, game: Game) -> Text {
  shown = orders.list[number - 1]
  timing = if shown.is_overdue(game.forest.year) {
    "overdue"
  } else {
    "next in {calendar(shown.due)}"
  }

  cost = money(shown.job.cost(game.forest.land))
  "{number}. {shown.job.name()} every {shown.interval}: {timing}, and {cost} as it stands"
}

pub fn order_list(orders: Orders, game: Game) -> List<Text> {
  if orders.list.is_empty() {
    return ["You have no standing orders. Give one as in burn U7-V12 every 8."]
  }

  List.filled_by(orders.list.size, at => order(orders, at + 1, game))
}

pub fn rule(plan: Plan, number: Int) -> List<Text> {
  shown = plan.rules[number - 1]
  (share, bound) = if shown.action == :watch { ("all", "at most") } else { ("any", "at least") }
  var clauses = List<Text>()
  if shown.area is some(area) { clauses.push("{share} of it is in {area.name()}") }
  if shown.dryness is some(dryness) { clauses.push("the fuel is {bound} {dryness.title}") }
  if shown.wind is some(wind) { clauses.push("there's {bound} {wind.title}") }
  if shown.needs_crowns { clauses.push("it's in the crowns") }
  if shown.needs_doors { clauses.push("it's at our doors") }
  condition = if clauses.is_empty() { "" } else { " if {clauses.join(" and ")}" }
  paragraph("Rule {number}: {shown.action.name}{condition}.")
}

pub fn rule_list(plan: Plan) -> List<Text> {
  if plan.rules.is_empty() { return ["You have no plan."] }
  List.filled_by(plan.rules.size, at => at + 1).flat_map(number => rule(plan, number))
}

fn wind_phrase(wind: Wind) -> Text {
  if wind.strength == :calm { return "The air is still" }
  "There's {wind.strength.title} toward the {wind.toward.name}"
}

// What the warden knows when choosing. Tomorrow's wind is left out on purpose.
pub fn conditions(fire: Fire) -> List<Text> {
  wind = fire.wind() else panic("the fire is out")
  front = fire.front()
  distance = front.map(spot => grid.distance_to_village(spot)).min() else panic("the fire is out")
  nearness = if distance == 0 { "in the village" } else { "{patches(distance)} from the village" }
  aloft = if front.any(spot => fire.is_crowned(spot)) {
    " It's in the crowns, where no crew can go."
  } else {
    ""
  }

  days_left = (fire.weather.winds.size - fire.day).with_noun("day", "days")
  paragraph(
    "The fuel is {fire.weather.dryness.title}. {wind_phrase(wind)}, and rain is {days_left} off. The fire is {nearness}.{aloft}"
  )
}

pub fn fizzle(spot: Spot) -> Text {
  "Lightning strikes {spot.name()}, and finds nothing to burn."
}

// Says why a fire is put to the warden.
pub fn headline(reason: Reason, fire: Fire) -> Text {
  match reason {
    :struck => strike(fire)
    :alarm(raised) => alarm(raised, fire)
    :rule_applies(number) => call("rule {number} of your plan applies", fire)
    :burned_a_day => call("no rule of your plan applies", fire)
  }
}

fn strike(fire: Fire) -> Text {
  "Lightning strikes {fire.origin.first.name()}, in {fire.land.at(fire.origin.first).cover().title}."
}

fn alarm(reason: Alarm, fire: Fire) -> Text {
  news = match reason {
    :at_our_doors => "the fire is at our doors"
    :near_village => "the fire is closing on the village"
    :crowning => "the fire has climbed into the crowns"
    :gale => "a gale is rising"
  }

  call(news, fire)
}

fn call(news: Str, fire: Fire) -> Text { "The lookout calls on day {fire.day + 1}: {news}!" }

// The land only takes a fire's marks once it's out, so a view of a patch may need this note.
pub fn before_the_fire(game: Game, spot: Spot) -> List<Text> {
  if game.phase is :deciding(fire) and fire.burns.has(spot) {
    ["The fire has reached it. This is how it stood before."]
  } else {
    []
  }
}

// A little fire just over the line is to be expected.
pub fn has_escaped(fire: Fire) -> Bool {
  fire.burns.count((spot, _) => not fire.origin.has(spot)) > 5
}

// One sentence on the fire at this position in the log.
pub fn fire_summary(forest: Forest, index: Size) -> Text {
  fire = forest.fires[index]
  response = match fire.fought_from {
    none if fire.kind == :planned => if has_escaped(fire) {
      "a planned burn that ESCAPED"
    } else {
      "a planned burn"
    }
    none => "watched"
    some(0) => "fought"
    some(day) => "fought from day {day + 1}"
  }

  var text = "Fire {index + 1}, at {fire.origin.name()}, {response}: {patches(fire.burns.size)}"
  if fire.crowned_count() > 0 { text.add(", {fire.crowned_count()} in the crowns") }
  text.add(".")
  if fire.homes_lost() > 0 { text.add(" {fire.homes_lost()} HOMES BURNED.") }
  if forest.fatal_fire == index {
    text.add(" IT KILLED THE OLD TREE.")
  } else if forest.scars.any(scar => scar.fire == index) {
    text.add(" It scarred the old tree.")
  }

  text
}

pub fn dated_summary(forest: Forest, index: Size) -> List<Text> {
  paragraph("{calendar(forest.fires[index].year)}: {fire_summary(forest, index)}")
}

pub fn fire_log(forest: Forest) -> List<Text> {
  if forest.fires.is_empty() { return ["There have been no fires in your time."] }
  List.filled_by(forest.fires.size, index => index).flat_map(index => dated_summary(forest, index))
}

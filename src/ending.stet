// The reckoning at the end of a tenure, beside what two single-minded wardens would have made of
// the same lightning.
import ./forest { Forest }
import ./game { Choice, Game }
import ./report { calendar }

data Tally {
  fires: Int,
  planned: Int,
  crowned: Int,
  homes_lost: Int,
  open: Int,
  overgrown: Int,
  tree: Text,
}

fn tally(forest: Forest) -> Tally {
  Tally {
    fires: forest.fires.count(fire => fire.kind == :lightning),
    planned: forest.fires.count(fire => fire.kind == :planned),
    crowned: forest.fires.sum(fire => fire.crowned_count()),
    homes_lost: forest.fires.sum(fire => fire.homes_lost()),
    open: forest.land.count(patch => patch.cover() == :open),
    overgrown: forest.land.count(patch => patch.cover() is :crowded | :choked),
    tree: if forest.fatal_fire is some(fatal) {
      "died {calendar(forest.fires[fatal].year)}"
    } else {
      forest.scars.size.with_noun("scar", "scars")
    },
  }
}

// A warden who does no spring work and always makes the same choice, for as long as the player
// served.
fn rival(game: Game, choice: Choice) -> Game {
  var other = Game.new(game.seed)
  other.play_until(game.forest.year + if game.phase is :spring { 0 } else { 1 }, choice)
  other
}

fn row(label: Str, tallies: [Tally], cell: fn(Tally) -> Text) -> Text {
  label.pad_end(30) + tallies.map(each => cell(each).pad_start(14)).join("")
}

fn comparison(game: Game) -> List<Text> {
  (fighter, watcher) = (rival(game, :fight), rival(game, :watch))
  tallies = [tally(game.forest), tally(fighter.forest), tally(watcher.forest)]
  rows: List<Text> = [
    "Under the same lightning".pad_end(30) + "           You    Fought all   Watched all",
    row("  Lightning fires", tallies, each => "{each.fires}"),
    row("  Planned burns", tallies, each => "{each.planned}"),
    row("  Homes burned", tallies, each => "{each.homes_lost}"),
    row("  Patches lost to crown fire", tallies, each => "{each.crowned}"),
    row("  Open pines left", tallies, each => "{each.open}"),
    row("  Crowded or choked pines", tallies, each => "{each.overgrown}"),
    row("  The old tree", tallies, each => each.tree),
  ]
  rows + tell_of_lost_village("fought", fighter) + tell_of_lost_village("watched", watcher)
}

// Such a rival's column stops at that year, so it would mislead without this.
fn tell_of_lost_village(habit: Str, other: Game) -> List<Text> {
  if other.phase != :over(:village_lost) { return [] }
  year = calendar(other.forest.year)
  ["", "The warden who {habit} all lost the last home in {year}, and served no longer."]
}

table epitaph(has_kept_homes: Bool, has_kept_forest: Bool, is_tree_alive: Bool) -> Str {
  true  | true  | true  => "They name the mountain after you. The old tree keeps its own account."
  true  | true  | false => "The village and the pines both came through. The old tree did not."
  true  | false | _     => "The village remembers you fondly. The next warden, who inherits the forest, will not."
  false | true  | _     => "The pines have never looked better. The people who rebuilt their homes see it differently."
  false | false | _     => "The fires came anyway, and on their own terms."
}

fn judgment(own: Tally, is_tree_alive: Bool) -> Str {
  epitaph(own.homes_lost <= 10, own.crowned <= 100 and own.open >= 200, is_tree_alive)
}

fn verdict(game: Game) -> Text {
  year = calendar(game.forest.year)
  if game.phase == :over(:village_lost) {
    return "In {year} the last home burns, and nobody comes back to need a warden."
  }

  if game.phase is not :over(_) { return "You hand in your badge in {year}." }
  "The century is over. {judgment(tally(game.forest), game.forest.is_tree_alive())}"
}

pub fn reckoning(game: Game) -> List<Text> {
  // It counts from the log, so every fire has to be in there by now.
  proved require game.phase is not :deciding(_)

  report.paragraph(verdict(game)) + [""] + comparison(game)
}

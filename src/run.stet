// A run of years, as in `next 10 fight`: springs that pass without a prompt, and any standing
// answer for their fires.
import ./game { Choice, Game }
import ./weather { Years }

pub type Run {
  end_year: Int,  // it ends as this year's spring begins
  pub readonly answer: Choice?,
}

pub fn Run.new(this_year: Int, years: Years, answer: Choice?) -> Run {
  Run { end_year: this_year + years, answer }
}

pub fn Run.covers(self, year: Int) -> Bool { year < @end_year }

// Whether the warden would notice if it ended now, by being asked something sooner.
pub fn Run.would_be_missed(self, game: Game) -> Bool {
  match game.phase {
    :spring => true
    :summer | :deciding(_) => @answer is not none or @covers(game.forest.year + 1)
    :over(_) => false
  }
}

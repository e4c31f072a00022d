// The spring's work, and what it costs.
import ./grid { Area, Spot }
import ./land { Land }
import ./patch { Patch }

// Prices are in thousands of dollars. A burn's setup pays for its line and the people who hold it.
pub table Task | setup: u8 | price_per_patch: u8 {
  thin         | 0         | 4
  burn         | 6         | 3
}

pub data Job { task: Task, area: Area }

pub fn Job.name(self) -> Text { "{@task.name} {@area.name()}" }

// The area has no patch that the task would change.
pub data NothingToDo { task: Task }

fn Task.applies_to(self, patch: Patch) -> Bool {
  patch.ground == :soil and match self {
    :thin => patch.needs_thinning()
    :burn => patch.has_fuel()
  }
}

// The patches that the job would change, which are the only ones that are paid for.
pub fn Job.spots(self, land: Land) -> List<Spot> {
  claim every spot: Spot {
    result.has(spot) == (@area.has(spot) and @task.applies_to(land.at(spot)))
  }

  @area.spots().filter(spot => @task.applies_to(land.at(spot)))
}

pub fn Job.cost(self, land: Land) -> Size {
  // These are the prices that `help` gives. A job with nothing to do needs no setup.
  claim result == match (@task, @spots(land).size) {
    (_, 0) => 0
    (:thin, count) => 4 * count
    (:burn, count) => 6 + 3 * count
  }

  count = @spots(land).size
  if count == 0 { 0 } else { Int(@task.setup) + Int(@task.price_per_patch) * count }
}

test "only the patches that need the work are paid for" {
  var land = Land.filled(Patch { grass: 60, crowns: 50 })
  land.set(Spot { column: 0, row: 0 }, Patch { ground: :homes })
  land.set(Spot { column: 1, row: 0 }, Patch { grass: 60, young: 40, crowns: 50 })
  area = Area.between(Spot { column: 0, row: 0 }, Spot { column: 1, row: 1 })
  expect Job { task: :thin, area }.cost(land) == 4
  expect Job { task: :burn, area }.cost(land) == 6 + 3 * 3
}

// Grades a puzzle, by whether the two guesses that pupils make would get it right.
import ./plumbing { Height, Pipe, System, Tank }
import ./water { Outcome }

pub type Level = easy | medium | hard

// A puzzle's level, and the tank that each guess picks.
pub data Grade { level: Level, lowest_rim: Size, lowest_pipe: Size }

// Whether this is the top tank, or unplugged pipes lead to it from there.
spec fn is_open_to_top(tanks: [Tank], index: Int) -> Bool {
  decreases max(index, 0)

  pipe = tanks.get(index)?.feed else return index == 0
  not pipe.is_plugged and pipe.source < index and is_open_to_top(tanks, pipe.source)
}

spec fn is_lowest_rim(tanks: [Tank], guess: Int) -> Bool {
  0 <= guess < tanks.size and is_open_to_top(tanks, guess) and every index, tank in tanks {
    if is_open_to_top(tanks, index) { tanks[guess].rim <= tank.rim }
  }
}

// Whether each pipe on the way from the top tank to this one is its tank's lowest unplugged outlet.
spec fn is_on_lowest_way(tanks: [Tank], index: Int) -> Bool {
  decreases max(index, 0)

  pipe = tanks.get(index)?.feed else return index == 0
  not pipe.is_plugged
    and pipe.source < index
    and is_on_lowest_way(tanks, pipe.source)
    and every tank in tanks {
      if tank.feed is some(other) and other.source == pipe.source {
        other.is_plugged or pipe.outlet <= other.outlet
      }
    }
}

spec fn is_lowest_pipe(tanks: [Tank], guess: Int) -> Bool {
  0 <= guess < tanks.size and is_on_lowest_way(tanks, guess) and every tank in tanks {
    if tank.feed is some(pipe) and pipe.source == guess { pipe.is_plugged }
  }
}

pub fn grade(outcome: Outcome) -> Grade {
  spec tanks = outcome.water.system.tanks
  spec answer = outcome.overflowing
  claim is_lowest_rim(tanks, result.lowest_rim) and is_lowest_pipe(tanks, result.lowest_pipe)
  claim (result.level is :easy) == (result.lowest_rim == answer and result.lowest_pipe == answer)
  claim (result.level is :hard)
    == (result.lowest_rim != answer and result.lowest_pipe != answer and every tank in tanks {
      if tank.feed is some(pipe) and pipe.is_plugged {
        outcome.water.levels[pipe.source] > pipe.outlet
      }
    })

  system = outcome.water.system
  (by_rim, by_pipe) = (lowest_rim(system), lowest_pipe(system))
  level = level_for(
    is_rim_right: by_rim == outcome.overflowing,
    is_pipe_right: by_pipe == outcome.overflowing,
    do_plugs_hold: does_every_plug_hold_water(outcome),
  )

  Grade { level, lowest_rim: by_rim, lowest_pipe: by_pipe }
}

table level_for(is_rim_right: Bool, is_pipe_right: Bool, do_plugs_hold: Bool) -> Level {
  true  | true  | _    => :easy
  false | false | true => :hard
  _     | _     | _    => :medium
}

// Of the top tank and all that unplugged pipes lead to from it, returns the one with the lowest
// rim.
fn lowest_rim(system: System) -> Size {
  claim is_lowest_rim(system.tanks, result)

  var is_open = List<Bool>(), lowest: Size = 0
  for index, tank in system.tanks {
    invariant every other in 0..index {
      is_open[other] == is_open_to_top(system.tanks, other)
        and if is_open[other] { system.tanks[lowest].rim <= system.tanks[other].rim }
    }

    // A tank comes after the one that feeds it.
    is_open.push(index == 0 or (tank.open_feed() is some(pipe) and is_open[pipe.source]))
    if is_open[index] and tank.rim < system.tanks[lowest].rim { lowest = index }
  }

  lowest
}

// Starts at the top tank, and keeps taking the lowest unplugged outlet until a tank has none.
fn lowest_pipe(system: System) -> Size {
  claim is_lowest_pipe(system.tanks, result)

  var at: Size = 0
  while below_lowest_outlet(system, at) is some(next) { at = next }
  at
}

// Returns the tank that the lowest unplugged outlet of `source` leads to.
fn below_lowest_outlet(system: System, source: Size) -> Size? {
  var below: Size? = none, lowest: Height = 0
  for index, tank in system.tanks {
    invariant if below is some(best) {
      best < index and system.tanks[best].open_feed() == Pipe { source, outlet: lowest }
    }

    invariant every other in system.tanks[..index] {
      if other.open_feed() is some(pipe) and pipe.source == source {
        below is not none and lowest <= pipe.outlet
      }
    }

    pipe = tank.open_feed() else continue
    if pipe.source == source and (below is none or pipe.outlet < lowest) {
      below = index
      lowest = pipe.outlet
    }
  }

  below
}

fn does_every_plug_hold_water(outcome: Outcome) -> Bool {
  for tank in outcome.water.system.tanks {
    pipe = tank.feed else continue
    if pipe.is_plugged and outcome.water.levels[pipe.source] <= pipe.outlet { return false }
  }

  true
}

// Grades a puzzle, by whether the two guesses that pupils make would get it right.
import ./plumbing { System }
import ./water { Outcome }

pub type Level = easy | medium | hard

// A puzzle's level, and the tank that each guess picks.
pub data Grade { level: Level, lowest_rim: Size, lowest_pipe: Size }

pub fn grade(outcome: Outcome) -> Grade {
  system = outcome.water.system
  (by_rim, by_pipe) = (lowest_rim(system), lowest_pipe(system))
  level = level_for(
    is_rim_right: by_rim == outcome.overflowing,
    is_pipe_right: by_pipe == outcome.overflowing,
    do_plugs_hold: does_every_plug_hold_water(outcome),
  )

  Grade { level, lowest_rim: by_rim, lowest_pipe: by_pipe }
}

table level_for(is_rim_right: Bool, is_pipe_right: Bool, do_plugs_hold: Bool) -> Level {
  true  | true  | _    => :easy
  false | false | true => :hard
  _     | _     | _    => :medium
}

// Of the top tank and all that unplugged pipes lead to from it, returns the one with the lowest
// rim.
fn lowest_rim(system: System) -> Size {
  var is_open = List<Bool>(), lowest: Size = 0
  for index, tank in system.tanks {
    // A tank comes after the one that feeds it.
    is_open.push(index == 0 or (tank.open_feed() is some(pipe) and is_open[pipe.source]))
    if is_open[index] and tank.rim < system.tanks[lowest].rim { lowest = index }
  }

  lowest
}

// Starts at the top tank, and keeps taking the lowest unplugged outlet until a tank has none.
fn lowest_pipe(system: System) -> Size {
  var at: Size = 0
  while below_lowest_outlet(system, at) is some(next) { at = next }
  at
}

// Returns the tank that the lowest unplugged outlet of `source` leads to.
fn below_lowest_outlet(system: System, source: Size) -> Size? {
  var below: Size? = none, lowest = 0
  for index, tank in system.tanks {
    pipe = tank.open_feed() else continue
    if pipe.source == source and (below is none or pipe.outlet < lowest) {
      below = index
      lowest = pipe.outlet
    }
  }

  below
}

fn does_every_plug_hold_water(outcome: Outcome) -> Bool {
  for tank in outcome.water.system.tanks {
    pipe = tank.feed else continue
    if pipe.is_plugged and outcome.water.levels[pipe.source] <= pipe.outlet { return false }
  }

  true
}

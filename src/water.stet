// Follows a slow trickle through a system of tanks, from one event to the next.
//
// A trickle has time to settle, so it always ends up on the lowest surface that it can reach. If
// several tanks have that level, they're joined by flooded pipes, and rise together.
import ./plumbing { Height, System, Tank, front_to_back }

// The tanks in `rising` take in `milliliters` between them, and reach `level`.
pub data Event { rising: List<Size>, level: Height, milliliters: Int }

// The state of the water, between two events.
pub type Water {
  pub readonly system: System,
  pub readonly levels: List<Height>,  // A dry tank's level is its floor.
  pub readonly poured: Int,           // in milliliters
}
  claim @levels.size == @system.tanks.size
  // The water poured in equals the water held.
  claim @poured == held(@system.tanks, @levels)
  claim every index, tank in @system.tanks { tank.floor <= @levels[index] <= tank.rim }
  // A tank is only above an open outlet if the tank below has backed up to the same level.
  claim every index, tank in @system.tanks {
    if tank.feed is some(pipe) and not pipe.is_plugged and @levels[pipe.source] > pipe.outlet {
      @levels[index] == @levels[pipe.source]
    }
  }
  // Water only gets into a tank through an open pipe whose outlet it has reached, and never stands
  // higher there than in the tank that it came from.
  claim every index, tank in @system.tanks {
    if tank.feed is some(pipe) and @levels[index] > tank.floor {
      not pipe.is_plugged
        and @levels[pipe.source] >= pipe.outlet
        and @levels[pipe.source] >= @levels[index]
    }
  }

spec fn held_in(tank: Tank, level: Int) -> Int { (level - tank.floor) * tank.width * front_to_back }

spec fn held(tanks: [Tank], levels: [Height]) -> Int {
  range_list(0, tanks.size).sum(index => held_in(tanks[index], levels[index]))
}

// `water` is the state at the moment that the tank `overflowing` reaches its rim.
pub data Outcome { events: List<Event>, water: Water, overflowing: Size }

pub fn pour_until_overflow(system: System) -> Outcome {
  claim terminates
  claim result.water.system == system
  claim result.overflowing < system.tanks.size
    and result.water.levels[result.overflowing] == system.tanks[result.overflowing].rim
  claim result.events.sum(event => event.milliliters) == result.water.poured

  var water = Water { system, levels: system.tanks.map(tank => tank.floor), poured: 0 }
  var events = List<Event>()
  loop {
    decreases held(system.tanks, system.tanks.map(tank => tank.rim)) - water.poured

    if water.full_tank() is some(overflowing) { return Outcome { events, water, overflowing } }
    events.push(water.advance())
  }
}

fn Water.full_tank(self) -> Size? {
  for index, tank in @system.tanks {
    if @levels[index] == tank.rim { return index }
  }

  none
}

// Whether the trickle has a way into this tank.
fn Water.is_reached(self, index: Size) -> Bool {
  pipe = @system.tanks[index].feed else return true
  not pipe.is_plugged and @levels[pipe.source] >= pipe.outlet
}

fn Water.lowest_reached_level(self) -> Height {
  claim every index, level in @levels {
    if @is_reached(index) { result <= level }
  }

  claim any index, level in @levels { @is_reached(index) and result == level }

  var lowest = @levels[0]
  for index, level in @levels {
    if @is_reached(index) { lowest = min(lowest, level) }
  }

  lowest
}

// Returns the first height above `low` at which something changes: the rising water meets a rim, an
// open outlet, or the level of the tanks that feed it.
fn Water.next_stop(self, low: Height) -> Height {
  proved require every index, level in @levels {
    if @is_reached(index) { low <= level }
  }

  proved require every index, tank in @system.tanks { @levels[index] < tank.rim }
  claim result > low
  claim every index, tank in @system.tanks {
    if @is_reached(index) {
      result <= tank.rim and (@levels[index] == low or result <= @levels[index])
    } else if tank.open_feed() is some(pipe) and @is_reached(pipe.source) {
      result <= pipe.outlet
    }
  }

  var stop = @system.tanks[0].rim
  for index, tank in @system.tanks {
    if @is_reached(index) {
      stop = min(stop, if @levels[index] == low { tank.rim } else { @levels[index] })
    } else if tank.open_feed() is some(pipe) and @is_reached(pipe.source) {
      stop = min(stop, pipe.outlet)
    }
  }

  stop
}

// Pours in just enough water to bring about the next event.
fn Water.advance(edit self) -> Event {
  proved require every index, tank in @system.tanks { @levels[index] < tank.rim }
  claim @system == old @system
  claim result.milliliters > 0 and @poured == old @poured + result.milliliters

  low = @lowest_reached_level()
  level = @next_stop(low)
  var rising = List<Size>(), levels = copy @levels, milliliters = 0
  for index, tank in @system.tanks {
    invariant levels.size == @levels.size
    invariant every other in 0..levels.size {
      is_raised = other < index and @is_reached(other) and @levels[other] == low
      levels[other] == if is_raised { level } else { @levels[other] }
    }

    invariant held(@system.tanks, levels) == @poured + milliliters

    if @is_reached(index) and @levels[index] == low {
      rising.push(index)
      spec before = levels
      levels[index] = level
      proof raising_one_tank(@system.tanks, before, levels, index)
      milliliters += (level - low) * tank.width * front_to_back
    }
  }

  @levels = levels
  @poured += milliliters
  Event { rising, level, milliliters }
}

proof fn raising_one_tank(tanks: [Tank], before: [Height], after: [Height], raised: Int) {
  require before.size == tanks.size and after.size == tanks.size and 0 <= raised < tanks.size
  require every index in 0..tanks.size { index == raised or before[index] == after[index] }
  claim held(tanks, after) - held(tanks, before)
    == (after[raised] - before[raised]) * tanks[raised].width * front_to_back

  sum_differs_at(
    range_list(0, tanks.size),
    raised,
    index => held_in(tanks[index], before[index]),
    index => held_in(tanks[index], after[index]),
  )
}

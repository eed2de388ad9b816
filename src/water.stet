// Follows a slow trickle through a system of tanks, from one event to the next.
//
// A trickle has time to settle, so it always ends up on the lowest surface that it can reach. If
// several tanks have that level, they're joined by flooded pipes, and rise together.
import ./account { is_true_account, is_true_of, levels_after, one_more_event }
import ./legibility { is_legible, min_gap }
import ./plumbing { Height, System, Tank, front_to_back }

pub type Change =
  | starts_to_fill  // The tank that feeds it has reached its pipe's outlet.
  | backs_up        // It has reached its own feed's outlet, and joins the tank that feeds it.
  | overflows

// When the rising water gets to `level`, `change` happens to `tank`.
pub data Stop { tank: Size, change: Change, level: Height }

// The tanks in `rising` take in `milliliters` between them, which brings them to `stop`.
pub data Event { rising: List<Size>, milliliters: Int, stop: Stop }

// The state of the water, between two events.
pub type Water {
  pub readonly system: System,
  pub readonly levels: List<Height>,  // A dry tank's level is its floor.
  pub readonly poured: Int,           // in milliliters
}
  claim @levels.size == @system.tanks.size
  // The water poured in equals the water held.
  claim @poured == held(@system.tanks, @levels)
  claim every index, tank in @system.tanks { tank.floor <= @levels[index] <= tank.rim }
  // A tank is only above an open outlet if the tank below has backed up to the same level.
  claim every index, tank in @system.tanks {
    if tank.feed is some(pipe) and not pipe.is_plugged and @levels[pipe.source] > pipe.outlet {
      @levels[index] == @levels[pipe.source]
    }
  }
  // Water only gets into a tank through an open pipe whose outlet it has reached, and never stands
  // higher there than in the tank that it came from.
  claim every index, tank in @system.tanks {
    if tank.feed is some(pipe) and @levels[index] > tank.floor {
      not pipe.is_plugged
        and @levels[pipe.source] >= pipe.outlet
        and @levels[pipe.source] >= @levels[index]
    }
  }
  // Water only pauses at the height of a rim or an outlet.
  claim every index, tank in @system.tanks {
    @levels[index] == tank.floor or is_mark(@system.tanks, @levels[index])
  }

spec fn is_mark(tanks: [Tank], height: Int) -> Bool {
  any tank in tanks {
    tank.rim == height or (tank.feed is some(pipe) and pipe.outlet == height)
  }
}

pub spec fn held_in(tank: Tank, level: Int) -> Int {
  (level - tank.floor) * tank.width * front_to_back
}

pub spec fn held(tanks: [Tank], levels: [Height]) -> Int {
  range_list(0, tanks.size).sum(index => held_in(tanks[index], levels[index]))
}

// `water` is the state at the moment that the tank `overflowing` reaches its rim.
pub type Outcome {
  pub readonly events: List<Event>,
  pub readonly water: Water,
  pub readonly overflowing: Size,
}
  // The events say what happened, and lead from empty tanks to the final levels.
  claim is_true_account(@water.system.tanks, @events)
  claim @water.levels == levels_after(@water.system.tanks, @events)

pub fn pour_until_overflow(system: System) -> Outcome {
  claim terminates
  claim result.water.system == system
  claim result.overflowing < system.tanks.size
    and result.water.levels[result.overflowing] == system.tanks[result.overflowing].rim
  claim result.events.sum(event => event.milliliters) == result.water.poured

  // There's no tie, and no near miss.
  claim if is_legible(system.tanks) {
    every index, tank in system.tanks {
      index == result.overflowing or result.water.levels[index] <= tank.rim - min_gap
    }
  }

  // The last event is the answer's overflow, and no other event is called one.
  claim if is_legible(system.tanks) {
    result.events.last() is some(last)
      and last.stop.change is :overflows
      and last.stop.tank == result.overflowing
  }

  claim every at in 0..result.events.size - 1 { result.events[at].stop.change is not :overflows }

  var water = Water { system, levels: system.tanks.map(tank => tank.floor), poured: 0 }
  var events = List<Event>()
  loop {
    decreases held(system.tanks, system.tanks.map(tank => tank.rim)) - water.poured
    invariant water.system == system
    invariant water.levels == levels_after(system.tanks, events)
    invariant is_true_account(system.tanks, events)
    invariant events.sum(event => event.milliliters) == water.poured
    invariant every at in 0..events.size - 1 { events[at].stop.change is not :overflows }
    invariant if events.last() is some(last) {
      water.has_stopped_at(last.stop)
    } else {
      every index, tank in system.tanks { water.levels[index] < tank.rim }
    }

    if water.full_tank() is some(overflowing) { return Outcome { events, water, overflowing } }
    event = water.advance()
    prove water.levels == levels_after(system.tanks, events + [event])
    proof one_more_event(system.tanks, events, event)
    events.push(event)

    // The loop ends because each event adds water, and the tanks can only hold so much.
    proof full_tanks_hold_most(system.tanks, water.levels)
  }
}

// Whether the water stands where `stop` leaves it: only a tank with its rim at that height is full.
spec fn Water.has_stopped_at(self, stop: Stop) -> Bool {
  tank = @system.tanks.get(stop.tank) else return false
  is_there = if stop.change is :overflows {
    stop.level == tank.rim and @levels[stop.tank] == tank.rim
  } else {
    tank.feed?.outlet == stop.level
  }

  is_there and every index, other in @system.tanks {
    @levels[index] < other.rim or other.rim == stop.level
  }
}

fn Water.full_tank(self) -> Size? {
  claim if result is some(full) {
    full < @levels.size and @levels[full] == @system.tanks[full].rim
  } else {
    every index, tank in @system.tanks { @levels[index] < tank.rim }
  }

  for index, tank in @system.tanks {
    if @levels[index] == tank.rim { return index }
  }

  none
}

// Whether the trickle has a way into this tank.
fn Water.is_reached(self, index: Size) -> Bool {
  pipe = @system.tanks[index].feed else return true
  not pipe.is_plugged and @levels[pipe.source] >= pipe.outlet
}

fn Water.lowest_reached_level(self) -> Height {
  claim every index, level in @levels {
    if @is_reached(index) { result <= level }
  }

  claim any index, level in @levels { @is_reached(index) and result == level }

  var lowest = @levels[0]
  for index, level in @levels {
    if @is_reached(index) { lowest = min(lowest, level) }
  }

  lowest
}

fn Water.is_rising(self, index: Size, low: Height) -> Bool {
  @is_reached(index) and @levels[index] == low
}

// Returns the first rim or open outlet that the water at `low` meets as it rises.
fn Water.next_stop(self, low: Height) -> Stop {
  proved require any index in 0..@levels.size { @is_rising(index, low) }
  proved require every index, tank in @system.tanks { @levels[index] < tank.rim }
  claim result.level > low and is_mark(@system.tanks, result.level)
  claim result.tank < @levels.size and @stop_at(result.tank, low) == result
  claim every index, tank in @system.tanks {
    if @is_rising(index, low) { result.level <= tank.rim }
  }

  claim every index, tank in @system.tanks {
    if tank.open_feed() is some(pipe) and pipe.outlet > low {
      if @is_rising(index, low) or @is_rising(pipe.source, low) { result.level <= pipe.outlet }
    }
  }

  var first: Stop? = none
  for index in 0..@levels.size {
    invariant every earlier in 0..index {
      if @stop_at(earlier, low) is some(stop) { first is some(best) and best.level <= stop.level }
    }

    stop = @stop_at(index, low) else continue
    if first is some(best) and best.level <= stop.level { continue }
    first = stop
  }

  first else panic("a rising tank has a rim")
}

// Returns the next thing that the water rising from `low` could do to this tank.
fn Water.stop_at(self, index: Size, low: Height) -> Stop? {
  require index < @levels.size
  claim never panics

  tank = @system.tanks[index]
  if tank.open_feed() is some(pipe) and pipe.outlet > low {
    if @is_rising(pipe.source, low) {
      return Stop { tank: index, change: :starts_to_fill, level: pipe.outlet }
    }

    if @is_rising(index, low) and pipe.outlet < tank.rim {
      return Stop { tank: index, change: :backs_up, level: pipe.outlet }
    }
  }

  if @is_rising(index, low) {
    Stop { tank: index, change: :overflows, level: tank.rim }
  } else {
    none
  }
}

// Pours in just enough water to bring about the next event.
fn Water.advance(edit self) -> Event {
  proved require every index, tank in @system.tanks { @levels[index] < tank.rim }
  claim @system == old @system and @has_stopped_at(result.stop)
  claim result.milliliters > 0 and @poured == old @poured + result.milliliters
  claim is_true_of(@system.tanks, old @levels, result)
  claim every index, level in @levels {
    level == if result.rising.has(index) { result.stop.level } else { (old @levels)[index] }
  }

  low = @lowest_reached_level()
  stop = @next_stop(low)
  var rising = List<Size>(), levels = copy @levels, milliliters = 0
  for index, tank in @system.tanks {
    invariant levels.size == @levels.size
    invariant every other in 0..levels.size {
      is_raised = other < index and @is_rising(other, low)
      levels[other] == if is_raised { stop.level } else { @levels[other] }
    }

    invariant held(@system.tanks, levels) == @poured + milliliters

    // Each rising tank takes some water, which is why every event does.
    invariant milliliters >= rising.size
    invariant every other in rising { other < index and @is_rising(other, low) }
    invariant every other in 0..index {
      if @is_rising(other, low) { rising.has(other) }
    }

    invariant every at in 1..rising.size { rising[at - 1] < rising[at] }

    if @is_rising(index, low) {
      rising.push(index)
      spec before = levels
      levels[index] = stop.level
      proof raising_one_tank(@system.tanks, before, levels, index)
      milliliters += (stop.level - low) * tank.width * front_to_back
    }
  }

  @levels = levels
  @poured += milliliters
  Event { rising, milliliters, stop }
}

proof fn raising_one_tank(tanks: [Tank], before: [Height], after: [Height], raised: Int) {
  require before.size == tanks.size and after.size == tanks.size and 0 <= raised < tanks.size
  require every index in 0..tanks.size { index == raised or before[index] == after[index] }
  claim held(tanks, after) - held(tanks, before)
    == (after[raised] - before[raised]) * tanks[raised].width * front_to_back

  sum_differs_at(
    range_list(0, tanks.size),
    raised,
    index => held_in(tanks[index], before[index]),
    index => held_in(tanks[index], after[index]),
  )
}

proof fn full_tanks_hold_most(tanks: [Tank], levels: [Height]) {
  require levels.size == tanks.size, every index, tank in tanks { levels[index] <= tank.rim }
  claim held(tanks, levels) <= held(tanks, tanks.map(tank => tank.rim))
}

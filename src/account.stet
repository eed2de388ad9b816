// What it means for a list of events to be a true account of the water. The key's steps are told
// from the events, so the solver proves this of them. Nothing here runs, or calls the solver.
import ./plumbing { Height, Tank }
import ./water { Event, held }

// Returns the levels that a reader gets by starting with empty tanks, and for each event raising
// just the tanks that it names to the height that it names.
pub spec fn levels_after(tanks: [Tank], events: [Event]) -> [Height] {
  claim result.size == tanks.size

  last = events.last() else return tanks.map(tank => tank.floor)
  before = levels_after(tanks, events[..events.size - 1])
  range_list(0, tanks.size)
    .map(index => if last.rising.has(index) { last.stop.level } else { before[index] })
}

// Whether this event is what happens next, when the water stands at `before`.
pub spec fn is_true_of(tanks: [Tank], before: [Height], event: Event) -> Bool {
  before.size == tanks.size
    and names_the_rising_tanks(tanks, before, event)
    and names_the_change(tanks, before, event)
}

// The rising tanks are the lowest of all that the water has a way into, and each is named once.
spec fn names_the_rising_tanks(tanks: [Tank], before: [Height], event: Event) -> Bool {
  rising = event.rising
  before.size == tanks.size
    and rising.size > 0
    and every at in 1..rising.size { rising[at - 1] < rising[at] }
    and every index in rising {
      index < tanks.size
        and has_way_in(tanks, before, index)
        and before[index] < event.stop.level
        and every other in 0..tanks.size {
          if has_way_in(tanks, before, other) {
            if rising.has(other) {
              before[other] == before[index]
            } else {
              before[other] > before[index]
            }
          }
        }
    }
}

spec fn has_way_in(tanks: [Tank], levels: [Height], index: Int) -> Bool {
  pipe = tanks.get(index)?.feed else return index == 0
  not pipe.is_plugged and pipe.source < levels.size and levels[pipe.source] >= pipe.outlet
}

spec fn names_the_change(tanks: [Tank], before: [Height], event: Event) -> Bool {
  index = event.stop.tank
  if index >= tanks.size or before.size != tanks.size { return false }
  tank = tanks[index]
  match event.stop.change {
    // The water reaches the outlet of an open pipe, and the tank at its other end is still dry.
    :starts_to_fill => tank.feed is some(pipe)
      and not pipe.is_plugged
      and event.stop.level == pipe.outlet
      and event.rising.has(pipe.source)
      and not event.rising.has(index)
      and before[index] == tank.floor

    // The tank rises to the level at which its source has been waiting.
    :backs_up => tank.feed is some(pipe)
      and not pipe.is_plugged
      and event.stop.level == pipe.outlet
      and event.rising.has(index)
      and not event.rising.has(pipe.source)
      and before.get(pipe.source) == pipe.outlet

    :overflows => event.rising.has(index) and event.stop.level == tank.rim
  }
}

// Whether each event is true of the levels that those before it led to, and the rain so far is
// always what the tanks hold.
pub spec fn is_true_account(tanks: [Tank], events: [Event]) -> Bool {
  every at, event in events {
    so_far = events[..at + 1]
    is_true_of(tanks, levels_after(tanks, events[..at]), event)
      and so_far.sum(each => each.milliliters) == held(tanks, levels_after(tanks, so_far))
  }
}

pub proof fn one_more_event(tanks: [Tank], events: [Event], event: Event) {
  require is_true_account(tanks, events), is_true_of(tanks, levels_after(tanks, events), event)
  require events.sum(each => each.milliliters) + event.milliliters
    == held(tanks, levels_after(tanks, events + [event]))
  claim is_true_account(tanks, events + [event])
}

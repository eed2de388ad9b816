// Puts a puzzle's solution into words, for the key.
import ./account { levels_after }
import ./liters
import ./puzzle { Puzzle }
import ./water { Event, held, held_in }

// `poured` is all the rain so far, in liters.
pub data Step { sentence: Text, poured: Text }

pub fn steps(puzzle: Puzzle) -> List<Step> {
  var told = List<Step>()
  for at, poured in rain_so_far(puzzle) {
    event = puzzle.outcome.events[at]
    told.push(Step { sentence: sentence(puzzle, event), poured: liters.text(poured) })
  }

  told
}

// Returns the milliliters that have been poured in by the end of each event.
fn rain_so_far(puzzle: Puzzle) -> List<Int> {
  spec tanks = puzzle.outcome.water.system.tanks
  spec events = puzzle.outcome.events
  claim result.size == events.size

  // At every step, that's what the tanks hold.
  claim every at, amount in result { amount == held(tanks, levels_after(tanks, events[..at + 1])) }

  var amounts = List<Int>(), poured = 0
  for at, event in puzzle.outcome.events {
    invariant amounts.size == at and poured == events[..at].sum(each => each.milliliters)

    poured += event.milliliters
    amounts.push(poured)
  }

  amounts
}

fn sentence(puzzle: Puzzle, event: Event) -> Text {
  rising = event.rising.map(index => "{puzzle.letter(index)}").sorted().join(", ")
  ending = if event.rising.size == 1 { "s" } else { "" }
  tank = event.stop.tank
  match event.stop.change {
    :starts_to_fill => "{rising} rise{ending} and drain{ending} into {puzzle.letter(tank)}."
    :backs_up => {
      pipe = puzzle.layout[tank].tank.feed else panic("only a tank with a feed can back up")
      "{rising} back{ending} up and join{ending} {puzzle.letter(pipe.source)}."
    }
    :overflows if event.rising.size == 1 => "{rising} fills and overflows."
    :overflows => "{rising} rise, and {puzzle.letter(tank)} overflows."
  }
}

// Returns the liters in each wet tank, and their sum.
pub fn water_held(puzzle: Puzzle) -> Text {
  all = holdings(puzzle)
  terms = all.map(each => "{puzzle.letter(each.tank)} {liters.text(each.milliliters)}")
  "{terms.sorted().join(" + ")} = {liters.text(all.sum(each => each.milliliters))}"
}

data Holding { tank: Size, milliliters: Int }

// Returns what each wet tank holds. It's worked out from the levels, so that a reader can check it
// against the rain that was poured in.
fn holdings(puzzle: Puzzle) -> List<Holding> {
  spec tanks = puzzle.outcome.water.system.tanks
  spec levels = puzzle.outcome.water.levels
  claim result.sum(each => each.milliliters) == puzzle.outcome.water.poured
  claim every each in result {
    each.tank < tanks.size
      and each.milliliters > 0
      and each.milliliters == held_in(tanks[each.tank], levels[each.tank])
  }

  // No tank is listed twice, so with that sum, no wet one is left out.
  claim every at in 1..result.size { result[at - 1].tank < result[at].tank }

  var all = List<Holding>()
  for index, placed in puzzle.layout {
    invariant all.sum(each => each.milliliters)
      == range_list(0, index).sum(at => held_in(tanks[at], levels[at]))
    invariant every each in all { each.tank < index }

    if not puzzle.is_wet(index) { continue }
    milliliters = placed.tank.holds(puzzle.outcome.water.levels[index])
    all.push(Holding { tank: index, milliliters })
  }

  all
}

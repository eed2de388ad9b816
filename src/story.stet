// Puts a puzzle's solution into words, for the key.
import ./liters
import ./puzzle { Puzzle }
import ./water { Event }

// `poured` is all the rain so far, in liters.
pub data Step { sentence: Text, poured: Text }

pub fn steps(puzzle: Puzzle) -> List<Step> {
  var told = List<Step>(), poured = 0
  for event in puzzle.outcome.events {
    poured += event.milliliters
    told.push(Step { sentence: sentence(puzzle, event), poured: liters.text(poured) })
  }

  told
}

fn sentence(puzzle: Puzzle, event: Event) -> Text {
  rising = event.rising.map(index => "{puzzle.letter(index)}").sorted().join(", ")
  ending = if event.rising.size == 1 { "s" } else { "" }
  tank = event.stop.tank
  match event.stop.change {
    :starts_to_fill => "{rising} rise{ending} and drain{ending} into {puzzle.letter(tank)}."
    :backs_up => {
      pipe = puzzle.layout[tank].tank.feed else panic("only a tank with a feed can back up")
      "{rising} back{ending} up and join{ending} {puzzle.letter(pipe.source)}."
    }
    :overflows if event.rising.size == 1 => "{rising} fills and overflows."
    :overflows => "{rising} rise, and {puzzle.letter(tank)} overflows."
  }
}

// Returns the liters in each wet tank, and their sum. It's worked out from the levels, so that a
// reader can check it against the rain that was poured in.
pub fn water_held(puzzle: Puzzle) -> Text {
  var terms = List<Text>(), total = 0
  for index, placed in puzzle.layout {
    if not puzzle.is_wet(index) { continue }
    milliliters = placed.tank.holds(puzzle.outcome.water.levels[index])
    terms.push("{puzzle.letter(index)} {liters.text(milliliters)}")
    total += milliliters
  }

  "{terms.sorted().join(" + ")} = {liters.text(total)}"
}

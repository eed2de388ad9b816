import ./model
import ./plumbing { Height, Pipe, Tank }

test "a puzzle's answer is the model's, and depends on its plugs" (
  number: Number,
  count: TankCount,
) {
  puzzle = make(number, count)
  var tanks = puzzle.layout.map(placed => placed.tank)
  prediction = model.predict(tanks)
  expect tanks.size == count
  expect puzzle.outcome.overflowing == prediction.overflowing
  expect puzzle.outcome.water.poured == prediction.milliliters
  expect count <= 2 * prediction.wetting_order.size < 2 * count
  expect tanks.count(tank => tank.feed?.is_plugged == true) == if count < 10 { 2 } else { 3 }

  // The system branches: some tank has two outlets.
  sources = tanks.filter_map(tank => tank.feed?.source)
  expect Set.of(sources).size < sources.size

  for edit tank in tanks {
    if edit tank.feed is some(pipe) { pipe.is_plugged = false }
  }

  expect model.predict(tanks).overflowing != prediction.overflowing
}

test "each tank has its own letter" {
  puzzle = make(1, 12)
  expect List.filled_by(12, index => puzzle.letter(index)).sorted() == "ABCDEFGHJKLM".char_list()
}

test "always guessing one letter doesn't pay" {
  var wins = Map<Char, Int>()
  for number in 0..100 {
    puzzle = make(number, 8)
    wins.increment(puzzle.letter(puzzle.outcome.overflowing))
  }

  expect wins.size >= 6 and wins.all((_, times) => times <= 33)
}

fn fork(first_outlet: Height, second_outlet: Height) -> List<Placed> {
  tanks = [
    Tank { width: 50, floor: 100, rim: 200 },
    Tank { width: 50, floor: 0, rim: 50, feed: Pipe { source: 0, outlet: first_outlet } },
    Tank { width: 50, floor: 20, rim: 70, feed: Pipe { source: 0, outlet: second_outlet } },
  ]
  tanks.map(tank => Placed { tank, left: 0 })
}

test "a tie or a near tie is discarded" {
  expect Puzzle.of(1, fork(150, each(141, 150, 159))) is none
  expect Puzzle.of(1, fork(150, 160))?.outcome.overflowing == 1
  expect Puzzle.of(1, fork(150, 140))?.outcome.overflowing == 2
}

import fnv
import ./model
import ./plumbing { Height }
import ./samples { fork }

test "a puzzle's answer is the model's, and depends on its plugs" (
  number: Number,
  count: TankCount,
) {
  puzzle = make(number, count)
  var tanks = puzzle.tanks()
  prediction = model.predict(tanks)
  expect tanks.size == count
  expect puzzle.outcome.overflowing == prediction.overflowing
  expect puzzle.outcome.water.poured == prediction.milliliters
  expect count <= 2 * prediction.wetting_order.size < 2 * count
  expect tanks.count(tank => tank.feed?.is_plugged == true) == if count < 10 { 2 } else { 3 }

  // The system branches: some tank has two outlets.
  sources = tanks.filter_map(tank => tank.feed?.source)
  expect Set.of(sources).size < sources.size

  for edit tank in tanks {
    if edit tank.feed is some(pipe) { pipe.is_plugged = false }
  }

  expect model.predict(tanks).overflowing != prediction.overflowing
}

test "by the model, a puzzle has a tank that backs up, and a false trail" (
  number: Number,
  count: TankCount,
) {
  tanks = make(number, count).tanks()
  prediction = model.predict(tanks)
  var has_backed_up = false, has_false_trail = false
  for index, tank in tanks {
    pipe = tank.feed else continue
    if pipe.is_plugged or not prediction.wetting_order.has(pipe.source) { continue }
    if prediction.levels[index] >= pipe.outlet { has_backed_up = true }
    if prediction.levels[pipe.source] < pipe.outlet { has_false_trail = true }
  }

  expect has_backed_up and has_false_trail
}

test "each tank has its own letter" {
  puzzle = make(1, 12)
  expect List.filled_by(12, index => puzzle.letter(index)).sorted() == "ABCDEFGHJKLM".char_list()
}

test "always guessing one letter doesn't pay" {
  var wins = Map<Char, Int>()
  for number in 0..100 {
    puzzle = make(number, 8)
    wins.increment(puzzle.letter(puzzle.outcome.overflowing))
  }

  expect wins.size >= 6 and wins.all((_, times) => times <= 33)
}

fn puzzle_with_outlets(first: Height, second: Height) -> Puzzle? {
  Puzzle.of(1, fork((first, 50), (second, 70)).map(tank => Placed { tank, left: 0 }))
}

test "a tie or a near tie is discarded" {
  expect puzzle_with_outlets(150, each(141, 150, 159)) is none
  expect puzzle_with_outlets(150, 160)?.outcome.overflowing == 1
  expect puzzle_with_outlets(150, 140)?.outcome.overflowing == 2
}

// Lists all that makes one puzzle differ from another, with a line for each tank, wet or dry.
fn described(puzzle: Puzzle) -> Text {
  var lines = List<Text>()
  for index, placed in puzzle.layout {
    Tank { width, floor, rim, feed } = placed.tank
    var line = "{puzzle.letter(index)} at {placed.left}, {width} wide, {floor} to {rim}"
    if feed is some(pipe) {
      line.add(if pipe.is_plugged { ", plugged" } else { ", open" })
      line.add(" from {puzzle.letter(pipe.source)} at {pipe.outlet} by")
      for point in placed.route { line.add(" {point.x},{point.y}") }
    }

    lines.push(line)
  }

  lines.join("\n")
}

// A teacher may come back for the key to a sheet that was printed long ago. So if either of the
// next two tests fails, mend the generator, and not the test.
test "a puzzle number keeps every tank, pipe, plug and letter" {
  expect described(make(1, 6)) == """
    B at 66, 80 wide, 280 to 380
    D at 143, 60 wide, 140 to 260, open from B at 310 by 146,313 193,313 193,264
    E at 245, 75 wide, 70 to 170, open from D at 150 by 203,153 245,153
    F at 371, 60 wide, 40 to 140, plugged from E at 110 by 320,113 371,113
    C at 122, 65 wide, 30 to 120, plugged from E at 90 by 245,93 187,93
    A at 8, 70 wide, 120 to 240, open from D at 180 by 143,183 99,183 99,163 78,163
    """
}

// Returns a checksum of the first puzzles of this size, and of some with long numbers.
fn fingerprint(count: TankCount) -> u32 {
  numbers = List.filled_by(30, at => at) + [999_999, 1 << 32, Int.max_value()]
  fnv.hash_32(numbers.map(number => described(make(number, count))).join("\n\n"))
}

test fingerprint {
  6  => 2592513174
  7  => 3744078646
  8  => 3337674044
  9  => 2203062941
  10 => 3429391667
  11 => 3970364411
  12 => 568813366
}

// These tests read a sheet as a pupil would. They work out the tanks and what feeds them from where
// the shapes are in the SVG, and solve that with the model.
import ./growth { TankCount }
import ./model
import ./plumbing { Pipe, Tank }
import ./puzzle { Number, make }

// A point in the picture, with y measured up from the roof.
type Spot = (Int, Int)

// The inside of a tank.
data Vessel { left: Int, right: Int, floor: Int, rim: Int }

fn Vessel.contains(self, spot: Spot) -> Bool {
  @left <= spot.0 <= @right and @floor <= spot.1 <= @rim
}

// Returns the text of each element with this class, from there to the end of its line.
fn elements(svg: Str, class: Str) -> List<Text> {
  svg.lines().filter_map(line => line.cut_text("class=\"{class}\"").1).map(rest => "{rest}")
}

fn between(text: Str, start: Str, end: Str) -> Text {
  rest = text.cut_text(start).1 else panic("no {start} in {text}")
  "{rest.cut_text(end).0}"
}

fn number_in(text: Str) -> Int { text.to_int() else panic("{text} isn't a number") }
fn attribute(element: Str, name: Str) -> Int { number_in(between(element, " {name}=\"", "\"")) }

fn spot_at(element: Str, x: Str, y: Str) -> Spot {
  (attribute(element, x), 400 - attribute(element, y))
}

fn spot_in(pair: Str, separator: Str) -> Spot {
  numbers = pair.split_text(separator).map(part => number_in(part))
  (numbers[0], 400 - numbers[1])
}

fn polylines(svg: Str, class: Str) -> List<List<Spot>> {
  elements(svg, class)
    .map(element => between(element, "points=\"", "\"").words().map(pair => spot_in(pair, ",")))
}

// A tank's outline is 2 wide, so its inside begins 1 from the line's center.
fn vessels(svg: Str) -> List<Vessel> {
  polylines(svg, "tank").map(line => Vessel {
    left: line[0].0 + 1,
    right: line[3].0 - 1,
    floor: line[1].1 + 1,
    rim: line[0].1,
  })
}

// Returns each spot along a line of level and upright runs.
fn trace_line(line: [Spot]) -> List<Spot> {
  var spots: List<Spot> = [line[0]], at = line[0]
  for corner in line {
    while at != corner {
      at = (at.0 + (corner.0 - at.0).sign(), at.1 + (corner.1 - at.1).sign())
      spots.push(at)
    }
  }

  spots
}

// Returns the tank that catches water which is let go at `spot`.
fn catcher(all: [Vessel], spot: Spot) -> Int {
  for y in reverse 0..=spot.1 {
    if all.find_where(vessel => vessel.contains((spot.0, y))) is some(index) { return index }
  }

  panic("water falls on the roof")
}

fn tanks_as_drawn(svg: Str) -> List<Tank> {
  all = vessels(svg)
  plugs = elements(svg, "plug").map(plug => spot_in(between(plug, "translate(", ")"), " "))
  var tanks = all.map(vessel => Tank {
    width: vessel.right - vessel.left,
    floor: vessel.floor,
    rim: vessel.rim,
  })

  for line in polylines(svg, "pipe") {
    source = all.find_where(vessel => vessel.contains(line[0])) else panic("a pipe starts nowhere")
    is_plugged = trace_line(line).any(spot => plugs.has(spot))

    // The bore is 6 wide, so its lower edge is 3 below its center.
    tanks[catcher(all, line[line.size - 1])].feed = Pipe {
      source,
      outlet: line[0].1 - 3,
      is_plugged,
    }
  }

  funnel_x = number_in(between(elements(svg, "rain")[0], "translate(", " "))
  expect catcher(all, (funnel_x, 400)) == 0 and tanks.count(tank => tank.feed is none) == 1
  tanks
}

fn letter_in(svg: Str, vessel: Vessel) -> Text {
  [letter] = elements(svg, "letter").filter(text => vessel.contains(spot_at(text, "x", "y"))) else {
    panic("a tank needs exactly one letter")
  }

  between(letter, ">", "<")
}

test "the key has the answer and the levels for the question's picture" (
  number: Number,
  count: TankCount,
) {
  made = make(number, count)
  (asked, answered) = (question(made), key(made))
  all = vessels(asked)
  tanks = tanks_as_drawn(asked)
  prediction = model.predict(tanks)
  expect tanks.size == count and tanks_as_drawn(answered) == tanks

  winner = all[prediction.overflowing]
  expect answered.contains("Key: tank {letter_in(asked, winner)} overflows first.")
  expect winner.contains(spot_at(elements(answered, "answer")[0], "cx", "cy"))
  expect all.all(vessel => letter_in(answered, vessel) == letter_in(asked, vessel))

  var levels = all.map(vessel => vessel.floor)
  for pool in elements(answered, "pool") {
    (left, level) = spot_at(pool, "x", "y")
    index = catcher(all, (left, level))
    expect left == all[index].left and left + attribute(pool, "width") == all[index].right
    expect level - attribute(pool, "height") == all[index].floor
    levels[index] = level
  }

  expect levels == prediction.levels
  total = liters.text(prediction.milliliters)
  expect answered.contains(" = {total} L<") and answered.contains("Poured in:</tspan> {total} L<")
  expect elements(asked, "pool").is_empty() and elements(asked, "answer").is_empty()
}

// Returns the words of each text on the sheet, in the order that they're written.
fn texts(svg: Str) -> List<Text> {
  svg.lines().filter_map(line => line.cut_text("<text").1).map(rest => {
    rest.split('<').map(part => "{part.cut('>').1 else ""}").join("")
  })
}

// Widths and heights are such that a puzzle's amounts all come to whole quarters of a liter.
fn in_quarters(milliliters: Int) -> Text {
  expect milliliters >= 1000 and milliliters % 250 == 0
  "{milliliters / 1000}{["", "¼", "½", "¾"][milliliters % 1000 / 250]}"
}

// Says what ends the stage `at`, going by which tanks rise in the next one.
fn sentence_for(tanks: [Tank], letters: [Text], prediction: model.Prediction, at: Int) -> Text {
  pool = prediction.stages[at].pool
  names = pool.map(index => letters[index]).sorted().join(", ")
  is_one = pool.size == 1
  next = prediction.stages.get(at + 1) else {
    if is_one { return "{names} fills and overflows." }
    return "{names} rise, and {letters[prediction.overflowing]} overflows."
  }

  if not next.pool.has(pool[0]) {
    verbs = if is_one { "rises and drains" } else { "rise and drain" }
    return "{names} {verbs} into {letters[next.pool[0]]}."
  }

  feed = tanks[pool[0]].feed else panic("the top tank can't back up")
  verbs = if is_one { "backs up and joins" } else { "back up and join" }
  "{names} {verbs} {letters[feed.source]}."
}

test "the key's steps and liters are those of the question's picture" (
  number: Number,
  count: TankCount,
) {
  made = make(number, count)
  asked = question(made)
  tanks = tanks_as_drawn(asked)
  letters = vessels(asked).map(vessel => letter_in(asked, vessel))
  prediction = model.predict(tanks)

  var expected: List<Text> = ["What happens, and the rain so far"]
  for at, stage in prediction.stages {
    sentence = sentence_for(tanks, letters, prediction, at)
    expected.push("{at + 1}. {sentence} ({in_quarters(stage.poured)} L)")
  }

  terms = prediction.wetting_order.map(index => {
    depth = prediction.levels[index] - tanks[index].floor
    "{letters[index]} {in_quarters(depth * tanks[index].width * 45)}"
  })

  total = in_quarters(prediction.milliliters)
  expected.push("Held: {terms.sorted().join(" + ")} = {total} L")
  expected.push("Poured in: {total} L")
  expected.push("Heights are in cm. Every tank is 45 cm from front to back.")
  expect texts(key(made)).last_items(expected.size) == expected
}

test "outlets and rims are at least 4 mm apart on paper" (number: Number, count: TankCount) {
  svg = question(make(number, count))
  expect svg.contains(`width="190mm" height="256mm" viewBox="0 0 475 640"`)

  tanks = tanks_as_drawn(svg)
  heights = (tanks.map(tank => tank.rim) + tanks.filter_map(tank => tank.feed?.outlet)).sorted()
  for index in 1..heights.size {
    expect (heights[index] - heights[index - 1]) * 256 >= 4 * 640
  }
}

fn is_near(a: Spot, b: Spot) -> Bool { (a.0 - b.0).abs() < 12 and (a.1 - b.1).abs() < 12 }

test "nothing is off the page, crossed or hidden" (number: Number, count: TankCount) {
  svg = question(make(number, count))
  all = vessels(svg)
  pipes = polylines(svg, "pipe").map(line => trace_line(line))
  outlines = polylines(svg, "tank").map(line => trace_line(line))
  for lines in [pipes, outlines] {
    for spots in lines {
      expect spots.all(((x, y)) => -1 <= x <= 441 and 0 <= y <= 400)
    }
  }

  for index, spots in outlines {
    for other, vessel in all {
      expect other == index or not spots.any(spot => vessel.contains(spot))
    }
  }

  for index, spots in pipes {
    expect not spots[1..spots.size - 1].any(spot => all.any(vessel => vessel.contains(spot)))
    for other in pipes[..index] { expect not spots.any(a => other.any(b => is_near(a, b))) }
  }
}

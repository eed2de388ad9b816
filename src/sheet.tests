// These tests read the tanks back out of a sheet, and solve them with the model.
import ./growth { TankCount }
import ./model
import ./plumbing { Tank }
import ./puzzle { Number, make }
import ./reader {
  attribute, between, catcher, elements, is_within, letter_in, polylines, spot_at, tanks_as_drawn,
  texts, trace_line, vessels,
}

test "the key has the answer and the levels for the question's picture" (
  number: Number,
  count: TankCount,
) {
  made = make(number, count)
  (asked, answered) = (question(made), key(made))
  all = vessels(asked)
  tanks = tanks_as_drawn(asked)
  prediction = model.predict(tanks)
  expect tanks.size == count and tanks_as_drawn(answered) == tanks

  winner = all[prediction.overflowing]
  expect answered.contains("Key: tank {letter_in(asked, winner)} overflows first.")
  expect winner.contains(spot_at(elements(answered, "answer")[0], "cx", "cy"))
  expect all.all(vessel => letter_in(answered, vessel) == letter_in(asked, vessel))

  var levels = all.map(vessel => vessel.floor)
  for pool in elements(answered, "pool") {
    (left, level) = spot_at(pool, "x", "y")
    index = catcher(all, (left, level))
    expect left == all[index].left and left + attribute(pool, "width") == all[index].right
    expect level - attribute(pool, "height") == all[index].floor
    levels[index] = level
  }

  expect levels == prediction.levels
  total = liters.text(prediction.milliliters)
  expect answered.contains(" = {total} L<") and answered.contains("Poured in:</tspan> {total} L<")
  expect elements(asked, "pool").is_empty() and elements(asked, "answer").is_empty()
}

// Widths and heights are such that a puzzle's amounts all come to whole quarters of a liter.
fn in_quarters(milliliters: Int) -> Text {
  expect milliliters >= 1000 and milliliters % 250 == 0
  "{milliliters / 1000}{["", "¼", "½", "¾"][milliliters % 1000 / 250]}"
}

// Says what ends the stage `at`, going by which tanks rise in the next one.
fn sentence_for(tanks: [Tank], letters: [Text], prediction: model.Prediction, at: Int) -> Text {
  pool = prediction.stages[at].pool
  names = pool.map(index => letters[index]).sorted().join(", ")
  is_one = pool.size == 1
  next = prediction.stages.get(at + 1) else {
    if is_one { return "{names} fills and overflows." }
    return "{names} rise, and {letters[prediction.overflowing]} overflows."
  }

  if not next.pool.has(pool[0]) {
    verbs = if is_one { "rises and drains" } else { "rise and drain" }
    return "{names} {verbs} into {letters[next.pool[0]]}."
  }

  feed = tanks[pool[0]].feed else panic("the top tank can't back up")
  verbs = if is_one { "backs up and joins" } else { "back up and join" }
  "{names} {verbs} {letters[feed.source]}."
}

test "the key's steps and liters are those of the question's picture" (
  number: Number,
  count: TankCount,
) {
  made = make(number, count)
  asked = question(made)
  tanks = tanks_as_drawn(asked)
  letters = vessels(asked).map(vessel => letter_in(asked, vessel))
  prediction = model.predict(tanks)

  var expected: List<Text> = ["What happens, and the rain so far"]
  for at, stage in prediction.stages {
    sentence = sentence_for(tanks, letters, prediction, at)
    expected.push("{at + 1}. {sentence} ({in_quarters(stage.poured)} L)")
  }

  terms = prediction.wetting_order.map(index => {
    depth = prediction.levels[index] - tanks[index].floor
    "{letters[index]} {in_quarters(depth * tanks[index].width * 45)}"
  })

  total = in_quarters(prediction.milliliters)
  expected.push("Held: {terms.sorted().join(" + ")} = {total} L")
  expected.push("Poured in: {total} L")
  expected.push("Heights are in cm. Every tank is 45 cm from front to back.")
  expect texts(key(made)).last_items(expected.size) == expected
}

test "the key's steps read down one column, and then the next" (number: Number, count: TankCount) {
  places = key(make(number, count))
    .lines()
    .filter(line => line.contains(" L)<"))
    .map(line => (attribute(line, "x"), attribute(line, "y")))
  expect places.size > 2 and places.is_sorted()
}

test "both sheets say which puzzle they are, and the question's words give nothing away" {
  made = make(4_071, 11)
  for svg in [question(made), key(made)] { expect texts(svg).has("Puzzle 4071, with 11 tanks") }

  words = texts(question(made)).filter(text => text.contains(" "))
  expect words == [
    "Which rain barrel fills first?",
    "Follow the water. Which tank overflows first?",
    "Puzzle 4071, with 11 tanks",
    "Every tank starts empty. The rain is a slow trickle, and only the funnel catches it.",
    "The pipes are so thin that they hold no water. Water gets into a pipe at its lower edge.",
    "Each line on the wall is level, so use the lines to compare heights.",
    "This is a plug. No water gets past it.",
    "The first tank to overflow is",
  ]

  // The plug that those words point to is drawn as the wall's plugs are.
  shapes = ["legend", "plug"].map(class => between(elements(question(made), class)[0], ">", "</g>"))
  expect shapes[0] == shapes[1]
}

test "outlets and rims are at least 4 mm apart on paper" (number: Number, count: TankCount) {
  svg = question(make(number, count))
  expect svg.contains(`width="190mm" height="256mm" viewBox="0 0 475 640"`)

  tanks = tanks_as_drawn(svg)
  heights = (tanks.map(tank => tank.rim) + tanks.filter_map(tank => tank.feed?.outlet)).sorted()
  for index in 1..heights.size {
    expect (heights[index] - heights[index - 1]) * 256 >= 4 * 640
  }
}

test "nothing is off the page, crossed or hidden" (number: Number, count: TankCount) {
  svg = question(make(number, count))
  all = vessels(svg)
  pipes = polylines(svg, "pipe").map(line => trace_line(line))
  outlines = polylines(svg, "tank").map(line => trace_line(line))
  for lines in [pipes, outlines] {
    for spots in lines {
      expect spots.all(((x, y)) => -1 <= x <= 441 and 0 <= y <= 400)
    }
  }

  for index, spots in outlines {
    for other, vessel in all {
      expect other == index or not spots.any(spot => vessel.contains(spot))
    }
  }

  for index, spots in pipes {
    expect not spots[1..spots.size - 1].any(spot => all.any(vessel => vessel.contains(spot)))
    for other in pipes[..index] {
      expect not spots.any(a => other.any(b => is_within(a, b, 11)))
    }
  }
}

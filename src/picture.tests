// These tests check what a reader sees in the picture on each sheet.
import ./growth { TankCount }
import ./model
import ./paint { Dot, Frame, Look, Painting, look_of, paint }
import ./puzzle { Number, make }
import ./reader {
  Spot, attribute, between, catcher, funnel_x, is_within, letter_in, plug_spots, polylines, spot_at,
  tanks_as_drawn, trace_line, vessels,
}
import ./sheet

fn lines_with(svg: Str, part: Str) -> List<Text> {
  svg.lines().filter(line => line.contains(part)).map(line => "{line}")
}

test "the picture has the puzzle's tanks, lettered from left to right" (
  number: Number,
  count: TankCount,
) {
  made = make(number, count)
  svg = sheet.question(made)
  expect tanks_as_drawn(svg) == made.tanks()

  in_order = vessels(svg).sorted_by(vessel => ((vessel.left + vessel.right) / 2, -vessel.rim))
  expect in_order.map(vessel => letter_in(svg, vessel)).join("") == "ABCDEFGHJKLM"[..count]
}

test "the key shows the true width of each wet tank" (number: Number, count: TankCount) {
  svg = sheet.key(make(number, count))
  wet = model.predict(tanks_as_drawn(svg)).wetting_order
  labels = lines_with(svg, " cm wide<")
  expect labels.size == wet.size
  for index, vessel in vessels(svg) {
    inside = labels.filter(label => vessel.contains(spot_at(label, "x", "y")))
    expected: List<Text> = if wet.has(index) {
      ["{vessel.right - vessel.left} cm wide"]
    } else {
      []
    }

    expect inside.map(label => between(label, ">", "<")) == expected
  }
}

test "the wall has a level line every 10 cm, and the true height on both sides every 50" {
  made = make(1, 9)
  svg = if each(false, true) { sheet.key(made) } else { sheet.question(made) }
  rules = lines_with(svg, "<line").filter(line => attribute(line, "x1") < 0)
  expect rules.map(line => spot_at(line, "x1", "y1")) == List.filled_by(41, at => (-4, 10 * at))
  expect rules.map(line => spot_at(line, "x2", "y2")) == List.filled_by(41, at => (444, 10 * at))

  var left = List<Int>(), right = List<Int>()
  for label in lines_with(svg, "<text") {
    height = between(label, ">", "<").to_int() else continue

    // A label is centered on its line, so the feet of its digits are a little lower.
    (x, feet) = spot_at(label, "x", "y")
    expect height == feet + 2
    if x < 0 { left.push(height) }
    if x > 440 { right.push(height) }
  }

  expect left == [50, 100, 150, 200, 250, 300, 350, 400] and right == left
}

test "every floor, rim and outlet is on one of the wall's lines" (
  number: Number,
  count: TankCount,
) {
  for tank in tanks_as_drawn(sheet.question(make(number, count))) {
    expect tank.floor % 10 == 0 and tank.rim % 10 == 0 and (tank.feed?.outlet else 0) % 10 == 0
  }
}

fn on_page(painting: Painting, spot: Spot) -> Dot {
  (painting.scene.0 + F64(spot.0), painting.scene.1 + 400.0 - F64(spot.1))
}

// Returns how the sheet looks at `spot`, or a little to the right of it and above.
fn look(painting: Painting, spot: Spot, right: F64 = 0.0, up: F64 = 0.0) -> Look {
  (x, y) = on_page(painting, spot)
  painting.look_at((x + right, y - up))
}

fn both_sheets(number: Number, count: TankCount) -> List<Text> {
  made = make(number, count)
  [sheet.question(made), sheet.key(made)]
}

fn expect_plugs_in_view(number: Number, count: TankCount) {
  for svg in both_sheets(number, count) {
    painting = paint(svg)
    expect plug_spots(svg).size == if count < 10 { 2 } else { 3 }
    for plug in plug_spots(svg) {
      expect look(painting, plug) == :white
      for along in -5..=5 {
        for side in [-5.0, 5.0] {
          expect look(painting, plug, side, F64(along)) == :red
          expect look(painting, plug, F64(along), side) == :red
        }
      }
    }
  }
}

test "every plug is in full view, with its cross" (number: Number, count: TankCount) {
  expect_plugs_in_view(number, count)
}

test "the overflow doesn't cover a plug that's just below the rim" {
  expect_plugs_in_view(1_001_368_525, 11)
}

test "the question's pipes are in full view, and open from end to end" (
  number: Number,
  count: TankCount,
) {
  svg = sheet.question(make(number, count))
  painting = paint(svg)
  all_plugs = plug_spots(svg)
  for line in polylines(svg, "pipe") {
    spots = trace_line(line)
    for at, spot in spots {
      if all_plugs.any(plug => is_within(plug, spot, 6)) { continue }
      expect look(painting, spot) == :white
      if at == 0 or line[1..line.size - 1].any(bend => is_within(bend, spot, 4)) { continue }

      // The bore ends 3 from the center, which is where the outlet is taken to be.
      (right, up) = if spots[at - 1].1 == spot.1 { (0.0, 1.0) } else { (1.0, 0.0) }
      for side in [-1.0, 1.0] {
        expect look(painting, spot, 2.9 * side * right, 2.9 * side * up) == :white
        expect look(painting, spot, 3.1 * side * right, 3.1 * side * up) == :dark
      }
    }
  }
}

test "the question's tanks are in full view, and only open where a pipe joins them" (
  number: Number,
  count: TankCount,
) {
  svg = sheet.question(make(number, count))
  painting = paint(svg)
  mouths = polylines(svg, "pipe").flat_map(line => [line[0], line[line.size - 1]])
  for line in polylines(svg, "tank") {
    for spot in trace_line(line) {
      is_mouth = mouths.any(mouth => is_within(mouth, spot, 3))
      expect look(painting, spot) == if is_mouth { :white } else { :dark }
    }
  }
}

test "the wall's lines show through every tank in the question" (number: Number, count: TankCount) {
  svg = sheet.question(make(number, count))
  painting = paint(svg)
  for vessel in vessels(svg) {
    for height in vessel.floor + 10..vessel.rim by 10 {
      brightness = [height - 1, height, height + 1].map(
        y => painting.color_at(on_page(painting, (vessel.left + 3, y))).sum()
      )
      expect brightness[1] + 40.0 < min(brightness[0], brightness[2])
    }
  }
}

test "an open pipe leads from the funnel into the top tank" (number: Number, count: TankCount) {
  svg = sheet.question(make(number, count))
  painting = paint(svg)
  for height in vessels(svg)[0].rim - 2..=400 {
    across = [-4, 0, 4].map(aside => look(painting, (funnel_x(svg) + aside, height)))
    expect across == [:dark, :pale, :dark]
  }
}

fn expect_texts_in_view(number: Number, count: TankCount) {
  for svg in both_sheets(number, count) {
    coats = paint(svg).coats
    for at, coat in coats {
      Frame { left, top, right, bottom } = coat.frame
      expect 0.0 <= left and right <= 475.0 and 0.0 <= top and bottom <= 640.0
      if coat.words.is_empty() { continue }
      expect look_of(coat.color) == :dark
      behind = Painting { coats: coats[..at] }
      expect behind.look_at(((left + right) / 2.0, (top + bottom) / 2.0)) != :dark
      if coats[at + 1..].any(later => later.frame.overlaps(coat.frame)) {
        panic("something covers {coat.words}")
      }
    }
  }
}

test "all is on the page, and no text is covered or faint" (number: Number, count: TankCount) {
  expect_texts_in_view(number, count)
}

test "the overflow doesn't cover a height at the wall's edge" {
  expect_texts_in_view(8_444_071_586_006_955_519, 7)
}

fn expect_true_water_in_pipes(number: Number, count: TankCount) {
  svg = sheet.key(make(number, count))
  (painting, tanks, plugs_at) = (paint(svg), tanks_as_drawn(svg), plug_spots(svg))
  levels = model.predict(tanks).levels
  for line in polylines(svg, "pipe") {
    fed = catcher(vessels(svg), line[line.size - 1])
    pipe = tanks[fed].feed else panic("a pipe leads to it")
    is_reached = levels[pipe.source] >= pipe.outlet
    spots = trace_line(line)
    var is_past_plug = false
    for at, spot in spots {
      if plugs_at.any(plug => is_within(plug, spot, 6)) {
        is_past_plug = true
        continue
      }

      if not is_reached or is_past_plug {
        for (right, up) in [(0.0, 0.0), (0.0, -2.0), (0.0, 2.0)] {
          expect look(painting, spot, right, up) != :water
        }

        continue
      }

      // Water runs along the bottom, and fills the bore where it's under the water that stands in
      // it.
      expect look(painting, spot, up: -2.0) == :water
      surface = levels[if pipe.is_plugged { pipe.source } else { fed }]
      is_at_corner = line.any(corner => is_within(corner, spot, 4))
      if is_at_corner or spot.1 == surface { continue }
      (right, up) = if spots[at - 1].1 == spot.1 { (0.0, 2.0) } else { (2.0, 0.0) }
      expect look(painting, spot, right, up) == if spot.1 < surface { :water } else { :white }
    }
  }
}

test "the key shows water in just the pipes that it reaches, and none past a plug" (
  number: Number,
  count: TankCount,
) {
  expect_true_water_in_pipes(number, count)
}

test "a falling trickle stays out of the mouth of a dry pipe" { expect_true_water_in_pipes(9, 9) }

test "the key shows each tank's water up to its level, and no drop in a dry one" (
  number: Number,
  count: TankCount,
) {
  svg = sheet.key(make(number, count))
  painting = paint(svg)
  levels = model.predict(tanks_as_drawn(svg)).levels
  water_coats = painting.coats.filter(coat => look_of(coat.color) == :water)
  for index, vessel in vessels(svg) {
    if levels[index] == vessel.floor {
      (left, top) = on_page(painting, (vessel.left, vessel.rim))
      (right, bottom) = on_page(painting, (vessel.right, vessel.floor))
      expect not water_coats.any(coat => coat.frame.overlaps(Frame { left, top, right, bottom }))
    }

    // This is clear of the labels, and of a stream, which is 3 or 10 cm from the side.
    for height in vessel.floor + 9..vessel.rim {
      for x in [vessel.left + 5, vessel.right - 5] {
        expect (look(painting, (x, height), up: 0.6) == :water) == (height < levels[index])
      }
    }
  }
}

test "the key hides no part of a tank or a pipe, except with water" (
  number: Number,
  count: TankCount,
) {
  made = make(number, count)
  svg = sheet.question(made)
  (asked, answered) = (paint(svg), paint(sheet.key(made)))
  pipe_edges = polylines(svg, "pipe")
    .flat_map(line => trace_line(line))
    .flat_map(((x, y)) => [(x - 4, y - 4), (x + 4, y + 4)])
  for spot in polylines(svg, "tank").flat_map(line => trace_line(line)) + pipe_edges {
    if look(asked, spot) == :dark { expect look(answered, spot) is :dark | :water }
  }
}

test "the key draws each surface at its level, and the spill at the answer's rim" (
  number: Number,
  count: TankCount,
) {
  svg = sheet.key(make(number, count))
  (all, prediction) = (vessels(svg), model.predict(tanks_as_drawn(svg)))
  surfaces = lines_with(svg, "<line")
    .filter(line => attribute(line, "x1") >= 0)
    .map(line => (spot_at(line, "x1", "y1"), spot_at(line, "x2", "y2")))
  expect surfaces == prediction.wetting_order.sorted().map(index => {
    level = prediction.levels[index]
    ((all[index].left, level), (all[index].right, level))
  })

  (painting, winner) = (paint(svg), all[prediction.overflowing])
  for x in [winner.left - 3, winner.right + 3] { expect look(painting, (x, winner.rim)) == :water }
}

test "in the key, water falls from each running pipe to the pool, and never through a floor" (
  number: Number,
  count: TankCount,
) {
  svg = sheet.key(make(number, count))
  (painting, all) = (paint(svg), vessels(svg))
  levels = model.predict(tanks_as_drawn(svg)).levels
  mouths = polylines(svg, "pipe").map(line => line[line.size - 1])
  for (x, y) in mouths + [(funnel_x(svg), all[0].rim)] {
    fed = catcher(all, (x, y))
    if levels[fed] == all[fed].floor { continue }

    // A stream that comes in at the side falls 3 cm clear of it.
    expect [x - 3, x, x + 3].any(column => {
      every height in levels[fed]..y - 3 { look(painting, (column, height)) == :water }
    })
  }

  for vessel in all {
    for x in vessel.left..=vessel.right { expect look(painting, (x, vessel.floor - 1)) == :dark }
  }
}

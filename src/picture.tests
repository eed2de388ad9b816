// These tests check what a reader sees in the picture on each sheet.
import ./growth { TankCount }
import ./model
import ./puzzle { Number, make }
import ./reader { attribute, between, letter_in, spot_at, tanks_as_drawn, vessels }
import ./sheet

fn lines_with(svg: Str, part: Str) -> List<Text> {
  svg.lines().filter(line => line.contains(part)).map(line => "{line}")
}

test "the picture has the puzzle's tanks, lettered from left to right" (
  number: Number,
  count: TankCount,
) {
  made = make(number, count)
  svg = sheet.question(made)
  expect tanks_as_drawn(svg) == made.layout.map(placed => placed.tank)

  in_order = vessels(svg).sorted_by(vessel => ((vessel.left + vessel.right) / 2, -vessel.rim))
  expect in_order.map(vessel => letter_in(svg, vessel)).join("") == "ABCDEFGHJKLM"[..count]
}

test "the key shows the true width of each wet tank" (number: Number, count: TankCount) {
  svg = sheet.key(make(number, count))
  wet = model.predict(tanks_as_drawn(svg)).wetting_order
  labels = lines_with(svg, " cm wide<")
  expect labels.size == wet.size
  for index, vessel in vessels(svg) {
    inside = labels.filter(label => vessel.contains(spot_at(label, "x", "y")))
    expected: List<Text> = if wet.has(index) {
      ["{vessel.right - vessel.left} cm wide"]
    } else {
      []
    }

    expect inside.map(label => between(label, ">", "<")) == expected
  }
}

test "the wall has a level line every 10 cm, and the true height on both sides every 50" {
  made = make(1, 9)
  svg = if each(false, true) { sheet.key(made) } else { sheet.question(made) }
  rules = lines_with(svg, "<line").filter(line => attribute(line, "x1") < 0)
  expect rules.map(line => spot_at(line, "x1", "y1")) == List.filled_by(41, at => (-4, 10 * at))
  expect rules.map(line => spot_at(line, "x2", "y2")) == List.filled_by(41, at => (444, 10 * at))

  var left = List<Int>(), right = List<Int>()
  for label in lines_with(svg, "<text") {
    height = between(label, ">", "<").to_int() else continue

    // A label is centered on its line, so the feet of its digits are a little lower.
    (x, feet) = spot_at(label, "x", "y")
    expect height == feet + 2
    if x < 0 { left.push(height) }
    if x > 440 { right.push(height) }
  }

  expect left == [50, 100, 150, 200, 250, 300, 350, 400] and right == left
}

test "every floor, rim and outlet is on one of the wall's lines" (
  number: Number,
  count: TankCount,
) {
  for tank in tanks_as_drawn(sheet.question(make(number, count))) {
    expect tank.floor % 10 == 0 and tank.rim % 10 == 0 and (tank.feed?.outlet else 0) % 10 == 0
  }
}

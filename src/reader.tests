// Reads a sheet as a pupil would, for tests. It works out the tanks and what feeds them from where
// the shapes are in the SVG.
import ./plumbing { Pipe, Tank }

// A point in the picture, with y measured up from the roof.
pub type Spot = (Int, Int)

// Whether the spots are at most `reach` apart, both across and up.
pub fn is_within(a: Spot, b: Spot, reach: Int) -> Bool {
  (a.0 - b.0).abs() <= reach and (a.1 - b.1).abs() <= reach
}

// The inside of a tank.
pub data Vessel { left: Int, right: Int, floor: Int, rim: Int }

pub fn Vessel.contains(self, spot: Spot) -> Bool {
  @left <= spot.0 <= @right and @floor <= spot.1 <= @rim
}

// Returns the text of each element with this class, from there to the end of its line.
pub fn elements(svg: Str, class: Str) -> List<Text> {
  svg.lines().filter_map(line => line.cut_text("class=\"{class}\"").1).map(rest => "{rest}")
}

pub fn between(text: Str, start: Str, end: Str) -> Text {
  rest = text.cut_text(start).1 else panic("no {start} in {text}")
  "{rest.cut_text(end).0}"
}

fn number_in(text: Str) -> Int { text.to_int() else panic("{text} isn't a number") }
pub fn attribute(element: Str, name: Str) -> Int { number_in(between(element, " {name}=\"", "\"")) }

pub fn spot_at(element: Str, x: Str, y: Str) -> Spot {
  (attribute(element, x), 400 - attribute(element, y))
}

fn spot_in(pair: Str, separator: Str) -> Spot {
  numbers = pair.split_text(separator).map(part => number_in(part))
  (numbers[0], 400 - numbers[1])
}

pub fn polylines(svg: Str, class: Str) -> List<List<Spot>> {
  elements(svg, class)
    .map(element => between(element, "points=\"", "\"").words().map(pair => spot_in(pair, ",")))
}

// A tank's outline is 2 wide, so its inside begins 1 from the line's center.
pub fn vessels(svg: Str) -> List<Vessel> {
  polylines(svg, "tank").map(line => Vessel {
    left: line[0].0 + 1,
    right: line[3].0 - 1,
    floor: line[1].1 + 1,
    rim: line[0].1,
  })
}

pub fn plug_spots(svg: Str) -> List<Spot> {
  elements(svg, "plug").map(plug => spot_in(between(plug, "translate(", ")"), " "))
}

pub fn funnel_x(svg: Str) -> Int {
  number_in(between(elements(svg, "rain")[0], "translate(", " "))
}

// Returns each spot along a line of level and upright runs.
pub fn trace_line(line: [Spot]) -> List<Spot> {
  var spots: List<Spot> = [line[0]], at = line[0]
  for corner in line {
    while at != corner {
      at = (at.0 + (corner.0 - at.0).sign(), at.1 + (corner.1 - at.1).sign())
      spots.push(at)
    }
  }

  spots
}

// Returns the tank that catches water which is let go at `spot`.
pub fn catcher(all: [Vessel], spot: Spot) -> Int {
  for y in reverse 0..=spot.1 {
    if all.find_where(vessel => vessel.contains((spot.0, y))) is some(index) { return index }
  }

  panic("water falls on the roof")
}

pub fn tanks_as_drawn(svg: Str) -> List<Tank> {
  all = vessels(svg)
  plugs = plug_spots(svg)
  var tanks = all.map(vessel => Tank {
    width: vessel.right - vessel.left,
    floor: vessel.floor,
    rim: vessel.rim,
  })

  for line in polylines(svg, "pipe") {
    source = all.find_where(vessel => vessel.contains(line[0])) else panic("a pipe starts nowhere")
    is_plugged = trace_line(line).any(spot => plugs.has(spot))

    // The bore is 6 wide, so its lower edge is 3 below its center.
    tanks[catcher(all, line[line.size - 1])].feed = Pipe {
      source,
      outlet: line[0].1 - 3,
      is_plugged,
    }
  }

  expect catcher(all, (funnel_x(svg), 400)) == 0 and tanks.count(tank => tank.feed is none) == 1
  tanks
}

pub fn letter_in(svg: Str, vessel: Vessel) -> Text {
  [letter] = elements(svg, "letter").filter(text => vessel.contains(spot_at(text, "x", "y"))) else {
    panic("a tank needs exactly one letter")
  }

  between(letter, ">", "<")
}

// Returns the words of each text on the sheet, in the order that they're written.
pub fn texts(svg: Str) -> List<Text> {
  svg.lines().filter_map(line => line.cut_text("<text").1).map(rest => {
    rest.split('<').map(part => "{part.cut('>').1 else ""}").join("")
  })
}

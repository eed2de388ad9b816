// Draws a puzzle's wall of tanks as SVG. One unit is a centimeter, and the origin is at the top
// left corner of the wall. The rain is drawn above that, and the roof below the wall.
import markup
import ./growth { line_spacing }
import ./layout { Placed, Point, bracket_height, pipe_bore, wall_height, wall_width }
import ./plumbing { Pipe }
import ./puzzle { Puzzle }

pub const ink = "#23303d"
const water_blue = "#3d9be0"
const pool_blue = "#8ccaf5"
const highlight = "#ffd54a"

// Returns the system before any water has run into it.
pub fn empty(puzzle: Puzzle) -> Html {
  plumbing: Html = "{tanks(puzzle)}{pipes(puzzle)}{plugs(puzzle)}{rain(puzzle.layout[0])}"
  "{wall()}{plumbing}{heights()}{letters(puzzle)}"
}

// Returns the system at the moment of the first overflow.
pub fn filled(puzzle: Puzzle) -> Html {
  plumbing: Html = "{tanks(puzzle)}{pipes(puzzle)}{water(puzzle)}{rain(puzzle.layout[0])}"

  // The plugs and heights come after the overflow, which may spill across one.
  "{wall()}{plumbing}{overflow(puzzle)}{plugs(puzzle)}{heights()}{letters(puzzle)}{widths(puzzle)}"
}

// Converts a height to SVG's y, which runs downward.
fn y_of(height: Int) -> Int { wall_height - height }

fn points(route: [Point]) -> Text { route.map(point => "{point.x},{y_of(point.y)}").join(" ") }

// The wall is boarded, so that a reader can follow a height across the page.
fn wall() -> Html {
  var parts = List<Html>()
  for height in 0..wall_height by line_spacing {
    shade = if height % (2 * line_spacing) == 0 { "#f3ead8" } else { "#fbf6ea" }
    parts.push("""
      <rect x="-4" y="{y_of(height + line_spacing)}" width="{wall_width + 8}" height="{line_spacing}" fill="{shade}"/>

      """)
  }

  for height in 0..=wall_height by line_spacing {
    y = y_of(height)
    parts.push("""
      <line x1="-4" y1="{y}" x2="{wall_width + 4}" y2="{y}" stroke="#cdbf9f" stroke-width="0.4"/>

      """)
  }

  "{parts}{roof()}"
}

fn heights() -> Html {
  var parts = List<Html>()
  for height in 50..=wall_height by 50 {
    y = y_of(height)
    parts.push("""
      <text x="-6" y="{y + 2}" font-size="6" text-anchor="end" fill="#7d7155">{height}</text>
      <text x="{wall_width + 6}" y="{y + 2}" font-size="6" fill="#7d7155">{height}</text>

      """)
  }

  Html.join(parts)
}

fn roof() -> Html {
  var tiles = List<Html>()
  for x in 0..=wall_width by 11 {
    tiles.push("""
      <circle cx="{x}" cy="{wall_height + 7}" r="5.5"/>
      """)
  }

  """
    <g fill="#c8785a" stroke="#8f4c36" stroke-width="0.6">{tiles}
    <rect x="-8" y="{wall_height + 1}" width="{wall_width + 16}" height="5" rx="2"/></g>

    """
}

// A tank's sides are drawn just outside it, so its water is exactly as wide and deep as it looks.
fn tanks(puzzle: Puzzle) -> Html { Html.join(puzzle.layout.map(placed => tank(placed))) }

fn tank(placed: Placed) -> Html {
  (left, right) = (placed.left - 1, placed.right() + 1)
  (rim, base) = (placed.tank.rim, placed.tank.floor - 1)
  outline = [
    Point { x: left, y: rim },
    Point { x: left, y: base },
    Point { x: right, y: base },
    Point { x: right, y: rim },
  ]
  """
    {bracket(left + 3, base, 1)}{bracket(right - 3, base, -1)}
    <polyline class="tank" points="{points(outline)}" fill="#fff" fill-opacity="0.55" stroke="{ink}" stroke-width="2" stroke-linejoin="round"/>

    """
}

fn bracket(x: Int, top: Int, heading: Int) -> Html {
  corners = [
    Point { x, y: top },
    Point { x: x + heading * bracket_height, y: top },
    Point { x, y: top + 1 - bracket_height },
  ]
  """
    <polygon points="{points(corners)}" fill="#a08c6c"/>
    """
}

// The bore is drawn over the tanks' sides, which opens them at each end of the pipe.
fn pipes(puzzle: Puzzle) -> Html {
  var parts = List<Html>()
  for placed in puzzle.layout[1..] {
    parts.push("""
      <polyline class="pipe" points="{points(placed.route)}" fill="none" stroke="{ink}" stroke-width="{pipe_bore + 3}" stroke-linejoin="round"/>
      {line_along(placed.route, "#fff", pipe_bore)}
      """)
  }

  Html.join(parts)
}

fn line_along(route: [Point], color: Str, width: Int) -> Html {
  """
    <polyline points="{points(route)}" fill="none" stroke="{color}" stroke-width="{width}" stroke-linejoin="round"/>

    """
}

fn plugs(puzzle: Puzzle) -> Html {
  var parts = List<Html>()
  for placed in puzzle.layout {
    if placed.tank.feed is some(pipe) and pipe.is_plugged {
      at = plug_position(placed)
      parts.push(plug("plug", at.x, y_of(at.y)))
    }
  }

  Html.join(parts)
}

// A plug goes halfway along the pipe's first run.
fn plug_position(placed: Placed) -> Point {
  Point { x: (placed.route[0].x + placed.route[1].x) / 2, y: placed.route[0].y }
}

// The cross keeps a plug plain to see on a black-and-white copy.
pub fn plug(class: Str, x: Int, y: Int) -> Html {
  """
    <g class="{class}" transform="translate({x} {y})"><rect x="-6" y="-7" width="12" height="14" rx="2" fill="#c62828" stroke="{ink}"/><path d="M-3 -3.5L3 3.5M3 -3.5L-3 3.5" stroke="#fff" stroke-width="1.8" stroke-linecap="round"/></g>

    """
}

// The rain comes down near one side of the top tank, clear of its letter and of the page's edge.
fn rain_x(top: Placed) -> Int {
  if top.middle() < wall_width / 2 { top.right() - 10 } else { top.left + 10 }
}

// A cloud rains into a funnel, whose pipe ends just inside the top tank.
fn rain(top: Placed) -> Html {
  x = rain_x(top)
  mouth = top.tank.rim - 3
  funnel_pipe = [Point { x, y: wall_height + 2 }, Point { x, y: mouth }]
  """
    <g class="rain" transform="translate({x} 0)">
    <path d="M-24 -31l-2 6M-14 -29l-2 7M-4 -31l-2 6M6 -29l-2 7M16 -31l-2 6M26 -29l-2 7M-19 -22l-1 4M-8 -21l-1 4M1 -21l-1 4M13 -21l-1 4" stroke="{water_blue}" stroke-width="1.5" stroke-linecap="round"/>
    <path d="M-26 -33a9 9 0 0 1 -1 -18a13 11 0 0 1 23 -6a12 10 0 0 1 21 4a10 10 0 0 1 10 20z" fill="#c9d6e2" stroke="{ink}" stroke-width="1.2" stroke-linejoin="round"/>
    <path d="M-31 -16L-4 -2h8L31 -16" fill="#dcecf9" stroke="{ink}" stroke-width="1.5" stroke-linejoin="round"/>
    </g>
    {line_along(funnel_pipe, ink, pipe_bore + 3)}{line_along(funnel_pipe, "#dcecf9", pipe_bore)}
    <path transform="translate({x} {y_of(mouth)})" d="M0 3q5 8 0 8q-5 0 0 -8" fill="{water_blue}"/>

    """
}

fn letters(puzzle: Puzzle) -> Html {
  var parts = List<Html>()
  for index, placed in puzzle.layout {
    y = middle_y(placed)
    parts.push("""
      <text class="letter" x="{placed.middle()}" y="{y + 6}" font-size="17" font-weight="bold" text-anchor="middle">{puzzle.letter(index)}</text>

      """)
  }

  Html.join(parts)
}

fn middle_y(placed: Placed) -> Int { y_of((placed.tank.floor + placed.tank.rim) / 2) }

// With the widths, a reader can check the amounts.
fn widths(puzzle: Puzzle) -> Html {
  var parts = List<Html>()
  for index, placed in puzzle.layout {
    if not puzzle.is_wet(index) { continue }
    parts.push("""
      <text x="{placed.middle()}" y="{y_of(placed.tank.floor) - 3}" font-size="6" text-anchor="middle">{placed.tank.width} cm wide</text>

      """)
  }

  Html.join(parts)
}

fn water(puzzle: Puzzle) -> Html {
  levels = puzzle.outcome.water.levels
  var parts = List<Html>()
  for index, placed in puzzle.layout {
    if puzzle.is_wet(index) { parts.push(pool(placed, levels[index])) }
    if placed.tank.feed is some(pipe) {
      parts.push(water_in_pipe(placed, pipe, levels[pipe.source], levels[index]))
    } else {
      x = rain_x(placed)
      parts.push(stream([Point { x, y: wall_height }], levels[index]))
    }
  }

  Html.join(parts)
}

fn pool(placed: Placed, level: Int) -> Html {
  y = y_of(level)
  """
    <rect class="pool" x="{placed.left}" y="{y}" width="{placed.tank.width}" height="{level - placed.tank.floor}" fill="{pool_blue}"/>
    <line x1="{placed.left}" y1="{y}" x2="{placed.right()}" y2="{y}" stroke="#1565a8"/>

    """
}

// `upper` and `lower` are the levels in the tanks at the pipe's two ends.
fn water_in_pipe(placed: Placed, pipe: Pipe, upper: Int, lower: Int) -> Html {
  if upper < pipe.outlet { return "" }
  if pipe.is_plugged {
    return line_along([placed.route[0], plug_position(placed)], pool_blue, pipe_bore)
  }

  // A trickle runs along the bottom of the pipe, until it meets the water that stands in it.
  var trickle = placed.route.map(point => Point { x: point.x, y: point.y - 2 })

  // If it has to fall, it first clears the tank's side, which may have another pipe's mouth in it.
  (before, end) = (trickle[trickle.size - 2], trickle[trickle.size - 1])
  if end.y > lower and end.x != before.x {
    trickle.push(Point { x: end.x + 3 * (end.x - before.x).sign(), y: end.y })
  }

  "{stream(trickle, lower)}{line_along(part_below(placed.route, lower), pool_blue, pipe_bore)}"
}

// Draws a thin stream along `route`, and from its end down to `level` if that's lower.
fn stream(route: [Point], level: Int) -> Html {
  end = route[route.size - 1]
  line_along(route + [Point { x: end.x, y: min(end.y, level) }], water_blue, 2)
}

// Returns the part of a downhill route that's under `level`.
fn part_below(route: [Point], level: Int) -> List<Point> {
  first = route.find_where(point => point.y < level) else return []
  if first == 0 { return route }
  [Point { x: route[first].x, y: level }] + route[first..]
}

// Rings the letter of the tank that overflows, and spills water over its sides.
fn overflow(puzzle: Puzzle) -> Html {
  placed = puzzle.layout[puzzle.outcome.overflowing]
  rim = y_of(placed.tank.rim)
  """
    <circle class="answer" cx="{placed.middle()}" cy="{middle_y(placed)}" r="12" fill="{highlight}" stroke="{ink}" stroke-width="1.5"/>
    <g fill="none" stroke="{water_blue}" stroke-width="2.5" stroke-linecap="round">
    <path transform="translate({placed.left} {rim})" d="M3 0Q-6 -5 -6 7m0 5v2"/>
    <path transform="translate({placed.right()} {rim})" d="M-3 0Q6 -5 6 7m0 5v2"/></g>

    """
}

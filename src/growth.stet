// Grows a random branching layout, by hanging one tank at a time from those already there.
import random { Rng }
import ./layout {
  Placed, Point, bounds, center, has_room, pipe_bore, tanks_of, wall_height, wall_width,
}
import ./legibility { is_legible }
import ./plumbing { Height, Pipe, Tank }

// More tanks than this are too cramped on one sheet, and fewer don't make a maze.
pub type TankCount = Int where 6 <= it <= 12

// Floors, rims and outlets are at multiples of this height, so a sheet can rule a line at each.
pub const line_spacing = 10

// After this many proposals, it's quicker to start again than to look for the last free corner.
const proposals_per_layout = 4000

// The fewer the tanks, the larger they are, so that they fill the wall.
table smallest_tank(count: TankCount) -> (Int, Int) {
  6..=7 => (60, 80)
  8..=9 => (50, 70)
  10    => (45, 60)
  else  => (40, 50)
}

type Shape =
  | straight  // level, into the side of the next tank
  | stepped   // out, down, and then into the side
  | spout     // out and down, to pour in from above

type Builder { rng: Rng, count: TankCount, layout: List<Placed> = [] }

// Returns a layout with no plugs yet, or none if this try got stuck or left much of the wall bare.
pub fn grow(seed: u64, count: TankCount) -> List<Placed>? {
  claim if result is some(grown) { grown.size == count }

  var builder = Builder { rng: random.new(seed), count }
  builder.place_top_tank()
  for _ in 0..proposals_per_layout {
    builder.try_to_add_tank()
    if builder.layout.size == count { break }
  }

  var layout = take builder.layout
  if layout.size != count or not fills_the_wall(layout) { return none }
  center(edit layout)
  layout
}

fn fills_the_wall(layout: [Placed]) -> Bool {
  area = bounds(layout)
  area.bottom <= wall_height / 10 and area.right - area.left >= wall_width * 3 / 4
}

fn Builder.place_top_tank(edit self) {
  (width, height) = @pick_size()
  rim = wall_height - line_spacing * @rng.between(1, 3)
  left = @rng.between(wall_width / 8, wall_width * 7 / 8 - width)
  @layout.push(Placed { tank: Tank { width, floor: rim - height, rim }, left })
}

fn Builder.try_to_add_tank(edit self) {
  new = @propose(@rng.below(@layout.size)) else return
  if has_room(@layout, new) and is_legible(tanks_of(@layout) + [new.tank]) { @layout.push(new) }
}

// Returns a tank that's fed from `source` and stands lower, without looking at what's in its way.
fn Builder.propose(edit self, source: Size) -> Placed? {
  above = @layout[source].tank
  outlet = @pick_line(above.floor + line_spacing, above.rim - line_spacing)
  (width, height) = @pick_size()

  heading = @pick_heading()
  start = Point {
    x: if heading > 0 { @layout[source].right() } else { @layout[source].left },
    y: outlet + pipe_bore / 2,
  }

  corner = Point { x: start.x + heading * @rng.between(20, 50), y: start.y }
  drop = @pick_line(20, 110)
  inlet_depth = @pick_line(line_spacing, height - 2 * line_spacing)

  (route, left, floor): (List<Point>, Int, Int) = match @pick_shape() {
    :straight => {
      end = Point { x: corner.x + heading * 10, y: corner.y }
      ([start, end], left_beyond(end, heading, width), outlet - inlet_depth)
    }
    :stepped => {
      turn = @pick_heading()
      bend = Point { x: corner.x, y: corner.y - drop }
      end = Point { x: bend.x + turn * @rng.between(18, 35), y: bend.y }
      ([start, corner, bend, end], left_beyond(end, turn, width), outlet - drop - inlet_depth)
    }
    :spout => {
      rim = outlet - drop

      // The stream falls near one wall, which leaves the middle free for the tank's letter.
      inset = if @pick_heading() > 0 { 10 } else { width - 10 }
      ([start, corner, Point { x: corner.x, y: rim + 4 }], corner.x - inset, rim - height)
    }
  }

  if floor >= above.floor { return none }
  tank = Tank {
    width,
    floor: try Height.of(floor),
    rim: floor + height,
    feed: Pipe { source, outlet },
  }

  Placed { tank, left, route }
}

// Returns the left edge of a tank whose near wall is at the end of a pipe.
fn left_beyond(end: Point, heading: Int, width: Int) -> Int {
  if heading > 0 { end.x } else { end.x - width }
}

// Only a tank that's level with its source can back up, so those are proposed most often.
fn Builder.pick_shape(edit self) -> Shape {
  match @rng.below(5) {
    0 => :spout
    1 | 2 => :stepped
    else => :straight
  }
}

// Returns 1 for the right, or -1 for the left.
fn Builder.pick_heading(edit self) -> Int { 2 * @rng.below(2) - 1 }

fn Builder.pick_line(edit self, low: Int, high: Int) -> Int {
  line_spacing * @rng.between(low / line_spacing, high / line_spacing)
}

// Returns a width and a height.
fn Builder.pick_size(edit self) -> (Int, Int) {
  (width, height) = smallest_tank(@count)
  (width + 5 * @rng.below(5), @pick_line(height, height + 40))
}

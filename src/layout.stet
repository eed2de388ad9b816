// Where tanks and pipes are on the wall, and whether they keep clear of each other. Everything is
// in centimeters, with x running to the right and y upward.
import ./plumbing { Tank }

pub const wall_width = 440
pub const wall_height = 400

pub const pipe_bore = 6
pub const bracket_height = 8

// The space to leave around each tank and pipe. It's enough for a plug, which is wider than a pipe.
const clearance = 10

pub data Point { x: Int, y: Int }

// `route` is the center line of the pipe that feeds the tank, in level and upright runs. It's empty
// for the tank that catches the rain.
pub data Placed { tank: Tank, left: Int, route: List<Point> = [] }

pub fn Placed.right(self) -> Int { @left + @tank.width }
pub fn Placed.middle(self) -> Int { @left + @tank.width / 2 }

pub fn tanks_of(layout: [Placed]) -> List<Tank> {
  claim result.size == layout.size and every at, placed in layout { result[at] == placed.tank }

  layout.map(placed => placed.tank)
}

pub data Area { left: Int, right: Int, bottom: Int, top: Int }

fn Area.is_clear_of(self, other: Area) -> Bool {
  @right + clearance <= other.left
    or other.right + clearance <= @left
    or @top + clearance <= other.bottom
    or other.top + clearance <= @bottom
}

fn Area.is_on_wall(self) -> Bool {
  0 <= @left and @right <= wall_width and 0 <= @bottom and @top <= wall_height
}

// The tank that catches the rain needs open sky above it.
fn Placed.body(self) -> Area {
  Area {
    left: @left,
    right: @right(),
    bottom: @tank.floor - bracket_height,
    top: if @tank.feed is none { wall_height } else { @tank.rim },
  }
}

// Returns the area of each straight run of the feed pipe.
fn Placed.runs(self) -> List<Area> {
  var runs = List<Area>()
  for index in 1..@route.size {
    (from, to) = (@route[index - 1], @route[index])
    runs.push(Area {
      left: min(from.x, to.x) - pipe_bore / 2,
      right: max(from.x, to.x) + pipe_bore / 2,
      bottom: min(from.y, to.y) - pipe_bore / 2,
      top: max(from.y, to.y) + pipe_bore / 2,
    })
  }

  runs
}

// Whether `new` and its pipe are on the wall, and clear of all that's there. A pipe may only touch
// its source with its first run, and the tank that it feeds with its last.
pub fn has_room(layout: [Placed], new: Placed) -> Bool {
  body = new.body()
  if not body.is_on_wall() or layout.any(other => not body.is_clear_of(other.body())) {
    return false
  }

  runs = new.runs()
  for index, run in runs {
    if not run.is_on_wall() or (index < runs.size - 1 and not run.is_clear_of(body)) {
      return false
    }

    for other_index, other in layout {
      is_leaving = index == 0 and new.tank.feed?.source == other_index
      if not is_leaving and not run.is_clear_of(other.body()) { return false }
    }
  }

  layout.all(
    other => other.runs()
      .all(taken => taken.is_clear_of(body) and runs.all(run => run.is_clear_of(taken)))
  )
}

// Returns the smallest area that holds every tank and pipe.
pub fn bounds(layout: [Placed]) -> Area {
  require layout.size > 0

  var all = layout[0].body()
  for placed in layout {
    for area in placed.runs() + [placed.body()] {
      all = Area {
        left: min(all.left, area.left),
        right: max(all.right, area.right),
        bottom: min(all.bottom, area.bottom),
        top: max(all.top, area.top),
      }
    }
  }

  all
}

// Slides the layout sideways to the middle of the wall.
pub fn center(edit layout: List<Placed>) {
  require layout.size > 0

  area = bounds(layout)
  shift = (wall_width - area.right - area.left) / 2
  for edit placed in layout {
    placed.left += shift
    for edit point in placed.route { point.x += shift }
  }
}

// A slow model of the trickle, for tests to compare with. It shares no code with the solver: it
// follows the water down from the top tank, and adds one centimeter at a time. It assumes that no
// two outlets or rims are at one height.
import ./plumbing { Tank }

// A spell during which the same tanks rise, and all the milliliters poured in by its end.
pub data Stage { pool: List<Int>, poured: Int }

pub data Prediction {
  levels: List<Int>,
  milliliters: Int,
  wetting_order: List<Int>,
  stages: List<Stage>,
  overflowing: Int,
}

pub fn predict(tanks: [Tank]) -> Prediction {
  var levels: List<Int> = tanks.map(tank => Int(tank.floor))
  var milliliters = 0, wetting_order = List<Int>(), stages = List<Stage>()
  loop {
    var pool = joined_to(tanks, levels, 0)
    while drain_of(tanks, levels, pool) is some(lower) { pool = joined_to(tanks, levels, lower) }

    for index in pool {
      wetting_order.push_unique(index)
      levels[index] += 1
      milliliters += tanks[index].width * 45
    }

    if stages.last()?.pool == pool { _ = stages.pop() }
    stages.push(Stage { pool, poured: milliliters })

    if pool.first_where(index => levels[index] == tanks[index].rim) is some(overflowing) {
      return Prediction { levels, milliliters, wetting_order, stages, overflowing }
    }
  }
}

// Returns `top` and the tanks below it that have backed up to its level.
fn joined_to(tanks: [Tank], levels: [Int], top: Int) -> List<Int> {
  var pool: List<Int> = [top]
  for index in top + 1..tanks.size {
    if is_wet_from(tanks[index], levels, pool) and levels[index] == levels[top] { pool.push(index) }
  }

  pool
}

// Returns a tank that the pool can still drain into.
fn drain_of(tanks: [Tank], levels: [Int], pool: [Int]) -> Int? {
  for index, tank in tanks {
    if is_wet_from(tank, levels, pool) and not pool.has(index) { return index }
  }

  none
}

fn is_wet_from(tank: Tank, levels: [Int], pool: [Int]) -> Bool {
  pipe = tank.feed else return false
  pool.has(pipe.source) and not pipe.is_plugged and levels[pipe.source] >= pipe.outlet
}

// Returns the unplugged outlets of `source`, lowest first, as the tanks that they lead to.
fn outlets_of(tanks: [Tank], source: Int) -> List<Int> {
  var outlets = List<(Int, Int)>()
  for index, tank in tanks {
    if tank.feed is some(pipe) and pipe.source == source and not pipe.is_plugged {
      outlets.push((pipe.outlet, index))
    }
  }

  outlets.sorted().map(((_, index)) => index)
}

pub fn guess_lowest_rim(tanks: [Tank], top: Int = 0) -> Int {
  below = outlets_of(tanks, top).map(next => guess_lowest_rim(tanks, next))
  (below + [top]).sorted_by(index => tanks[index].rim)[0]
}

pub fn guess_lowest_pipe(tanks: [Tank], top: Int = 0) -> Int {
  next = outlets_of(tanks, top).first() else return top
  guess_lowest_pipe(tanks, next)
}

pub fn level_of(tanks: [Tank]) -> Text {
  prediction = predict(tanks)
  guesses = [guess_lowest_rim(tanks), guess_lowest_pipe(tanks)]
  if guesses.all(guess => guess == prediction.overflowing) { return "easy" }

  plugs = tanks.filter_map(tank => tank.feed).filter(pipe => pipe.is_plugged)
  do_all_hold = plugs.all(pipe => prediction.levels[pipe.source] > pipe.outlet)
  if do_all_hold and not guesses.has(prediction.overflowing) { "hard" } else { "medium" }
}

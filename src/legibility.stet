// Decides whether a reader could tell a system's heights apart on paper.
import ./plumbing { Height, Tank }

// A sheet is drawn at 1:25, so this is 4 mm on paper.
pub const min_gap = 10

// Whether every rim and outlet, plugged or not, is clearly above or below every other, and every
// tank has some depth. This rules out ties too, since a tie needs two of them at one height.
pub fn is_legible(tanks: [Tank]) -> Bool {
  every index, tank in tanks {
    is_clear_by_itself(tank)
      and every earlier in 0..index { are_clear_of_each_other(tank, tanks[earlier]) }
  }
}

fn is_clear_by_itself(tank: Tank) -> Bool {
  tank.rim - tank.floor >= min_gap and is_feed_apart(tank, tank.rim)
}

fn are_clear_of_each_other(a: Tank, b: Tank) -> Bool {
  are_apart(a.rim, b.rim)
    and is_feed_apart(a, b.rim)
    and is_feed_apart(b, a.rim)
    and if b.feed is some(pipe) { is_feed_apart(a, pipe.outlet) } else { true }
}

fn is_feed_apart(tank: Tank, height: Height) -> Bool {
  pipe = tank.feed else return true
  are_apart(pipe.outlet, height)
}

fn are_apart(a: Height, b: Height) -> Bool { (a - b).abs() >= min_gap }

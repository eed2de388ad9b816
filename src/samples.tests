// Small systems of tanks, for tests to build by hand.
import ./plumbing { Height, Pipe, Tank }

pub const top = Tank { width: 10, floor: 100, rim: 200 }

pub fn fed(
  source: Size,
  outlet: Height,
  floor: Height,
  rim: Height,
  is_plugged: Bool = false,
) -> Tank {
  Tank { width: 20, floor, rim, feed: Pipe { source, outlet, is_plugged } }
}

// The top tank feeds two others. Each pair is an outlet and the rim that it leads to, and
// `is_plugged` is for the second pipe.
pub fn fork(
  first: (Height, Height),
  second: (Height, Height),
  is_plugged: Bool = false,
) -> List<Tank> {
  [top, fed(0, first.0, 0, first.1), fed(0, second.0, 0, second.1, is_plugged)]
}

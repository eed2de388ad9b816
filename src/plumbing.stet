// A system of tanks and pipes, with only the facts that decide where water goes. Lengths are in
// centimeters, and heights are measured up from the roof that the tanks stand on.

// Ten meters is far more than a sheet can show.
pub type Height = Int where 0 <= it <= 1000
pub type Width = Int where 1 <= it <= 1000

// Every tank measures this much from front to back.
pub const front_to_back = 45

// A pipe leaves the wall of the tank `source`, and never climbs. Water enters it at `outlet`, which
// is the height of its lower edge.
pub data Pipe { source: Size, outlet: Height, is_plugged: Bool = false }

// `feed` is the pipe that leads into the tank, or none for the tank that catches the rain.
pub data Tank { width: Width, floor: Height, rim: Height, feed: Pipe? = none } where floor < rim

// A tank is known by its index. The rain runs into tank 0.
pub data System { tanks: List<Tank> }
  where tanks.size > 0 and every index in 0..tanks.size { is_fed_from_above(tanks, index) }

fn is_fed_from_above(tanks: [Tank], index: Int) -> Bool {
  tank = tanks.get(index) else return false
  pipe = tank.feed else return index == 0
  pipe.source < index
    and tanks[pipe.source].floor < pipe.outlet < tanks[pipe.source].rim
    and tank.floor < pipe.outlet
}

// Returns the tank's feed pipe, if it has one that isn't plugged.
pub fn Tank.open_feed(self) -> Pipe? {
  if @feed is some(pipe) and not pipe.is_plugged { pipe } else { none }
}

// Returns how many milliliters the tank holds when its water stands at `level`.
pub fn Tank.holds(self, level: Height) -> Int { (level - @floor) * @width * front_to_back }

expect Tank { width: 50, floor: 100, rim: 180 }.holds(120) == 45_000

import ./plumbing { Height, Pipe }

// A tank that's 50 wide and 60 tall, fed from tank 0 along `corners`.
fn tank_at(left: Int, floor: Height, corners: [(Int, Int)]) -> Placed {
  Placed {
    tank: Tank {
      width: 50,
      floor,
      rim: floor + 60,
      feed: Pipe { source: 0, outlet: corners[0].1 - 3 },
    },
    left,
    route: corners.map(((x, y)) => Point { x, y }),
  }
}

const top = Placed { tank: Tank { width: 50, floor: 300, rim: 380 }, left: 100 }
const neighbor = tank_at(190, 280, [(150, 323), (190, 323)])

test "a pipe may touch the tanks at its two ends" {
  expect has_room([top], neighbor)
  below = tank_at(100, 200, [(100, 333), (70, 333), (70, 223), (100, 223)])
  expect has_room([top, neighbor], below)
}

test "a tank has to be on the wall" {
  expect has_room([top], tank_at(390, 280, [(150, 323), (390, 323)]))
  expect not has_room([top], tank_at(391, 280, [(150, 323), (391, 323)]))
}

test "a tank has to be clear of other tanks and pipes" {
  expect not has_room([top], tank_at(155, 280, [(150, 323), (155, 323)]))
  far = tank_at(350, 280, [(150, 313), (350, 313)])
  expect not has_room([top, far], tank_at(200, 300, [(150, 343), (200, 343)]))
}

test "a pipe may not cross another" {
  crossing = tank_at(160, 100, [(150, 353), (170, 353), (170, 165)])
  expect has_room([top], crossing)
  expect not has_room([top, neighbor], crossing)
}

test "a pipe may not pass through a tank, even one of its own" {
  expect not has_room([top, neighbor], tank_at(300, 310, [(150, 343), (300, 343)]))
  expect not has_room([top], tank_at(20, 270, [(150, 353), (170, 353), (170, 313), (70, 313)]))
  expect not has_room([top], tank_at(160, 200, [(150, 353), (180, 353), (180, 223), (210, 223)]))
}

test "centering moves tanks and pipes together" {
  var layout: List<Placed> = [top, neighbor]
  center(edit layout)
  expect layout == [Placed { ..top, left: 150 }, tank_at(240, 280, [(200, 323), (240, 323)])]
}

import ./plumbing { System }

fn first_grown(seed: u32, count: TankCount) -> List<Placed> {
  var rng = random.new(seed)
  loop {
    if grow(rng.next(), count) is some(layout) { return layout }
  }
}

test "a layout is a legible system, with room for each tank" (seed: u32, count: TankCount) {
  layout = first_grown(seed, count)
  system = System { tanks: tanks_of(layout) }
  expect system.tanks.size == count and is_legible(system.tanks)
  for index, placed in layout { expect has_room(layout[..index], placed) }
}

test "each tank stands lower than its source, and no pipe climbs" (seed: u32, count: TankCount) {
  layout = first_grown(seed, count)
  for placed in layout {
    pipe = placed.tank.feed else continue
    expect placed.tank.floor < layout[pipe.source].tank.floor
    for index in 1..placed.route.size { expect placed.route[index].y <= placed.route[index - 1].y }
  }
}

test "at least one try in ten succeeds, for every count" {
  count = each(6..=12)
  var grown = 0
  for seed in 0..100 {
    if grow(u64(seed), count) is not none { grown += 1 }
  }

  expect grown >= 10
}

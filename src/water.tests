import ./plumbing { Pipe }

fn fed(source: Size, outlet: Height, floor: Height, rim: Height, is_plugged: Bool = false) -> Tank {
  Tank { width: 20, floor, rim, feed: Pipe { source, outlet, is_plugged } }
}

const top = Tank { width: 10, floor: 100, rim: 200 }

test "a lone tank fills to its rim" {
  outcome = pour_until_overflow(System { tanks: [top] })
  expect outcome.events == [Event { rising: [0], level: 200, milliliters: 45_000 }]
  expect outcome.overflowing == 0
}

test "the lower outlet takes all of the water" {
  outcome = pour_until_overflow(System { tanks: [top, fed(0, 150, 0, 50), fed(0, 120, 0, 90)] })
  expect outcome.water.levels == [120, 0, 90]
  expect outcome.overflowing == 2
}

test "water rises past a plugged outlet" {
  tanks = [top, fed(0, 150, 0, 50), fed(0, 120, 0, 90, is_plugged: true), fed(2, 30, 0, 20)]
  outcome = pour_until_overflow(System { tanks })
  expect outcome.water.levels == [150, 50, 0, 0]
  expect outcome.overflowing == 1
}

test "a tank backs up, and then the two rise together to the next outlet" {
  outcome = pour_until_overflow(System { tanks: [top, fed(0, 150, 0, 50), fed(0, 120, 80, 160)] })
  expect outcome.events == [
    Event { rising: [0], level: 120, milliliters: 9_000 },
    Event { rising: [2], level: 120, milliliters: 36_000 },
    Event { rising: [0, 2], level: 150, milliliters: 40_500 },
    Event { rising: [1], level: 50, milliliters: 45_000 },
  ]
  expect outcome.water.poured == 130_500
  expect outcome.overflowing == 1
}

test "the top tank overflows if the one that it feeds is taller" {
  outcome = pour_until_overflow(System { tanks: [top, fed(0, 120, 80, 210)] })
  expect outcome.water.levels == [200, 200]
  expect outcome.overflowing == 0
}

import ./plumbing { Pipe }

fn fed(source: Size, outlet: Height, floor: Height, rim: Height, is_plugged: Bool = false) -> Tank {
  Tank { width: 20, floor, rim, feed: Pipe { source, outlet, is_plugged } }
}

const top = Tank { width: 10, floor: 100, rim: 200 }

test "a lone tank fills to its rim" {
  outcome = pour_until_overflow(System { tanks: [top] })
  expect outcome.events == [
    Event {
      rising: [0],
      milliliters: 45_000,
      stop: Stop { tank: 0, change: :overflows, level: 200 },
    },
  ]
  expect outcome.overflowing == 0
}

test "the lower outlet takes all of the water" {
  outcome = pour_until_overflow(System { tanks: [top, fed(0, 150, 0, 50), fed(0, 120, 0, 90)] })
  expect outcome.water.levels == [120, 0, 90]
  expect outcome.overflowing == 2
}

test "water rises past a plugged outlet" {
  tanks = [top, fed(0, 150, 0, 50), fed(0, 120, 0, 90, is_plugged: true), fed(2, 30, 0, 20)]
  outcome = pour_until_overflow(System { tanks })
  expect outcome.water.levels == [150, 50, 0, 0]
  expect outcome.overflowing == 1
}

test "a tank backs up, and then the two rise together to the next outlet" {
  outcome = pour_until_overflow(System { tanks: [top, fed(0, 150, 0, 50), fed(0, 120, 80, 160)] })
  expect outcome.events == [
    Event {
      rising: [0],
      milliliters: 9_000,
      stop: Stop { tank: 2, change: :starts_to_fill, level: 120 },
    },
    Event {
      rising: [2],
      milliliters: 36_000,
      stop: Stop { tank: 2, change: :backs_up, level: 120 },
    },
    Event {
      rising: [0, 2],
      milliliters: 40_500,
      stop: Stop { tank: 1, change: :starts_to_fill, level: 150 },
    },
    Event {
      rising: [1],
      milliliters: 45_000,
      stop: Stop { tank: 1, change: :overflows, level: 50 },
    },
  ]
  expect outcome.water.poured == 130_500
  expect outcome.overflowing == 1
}

test "the top tank overflows if the one that it feeds is taller" {
  outcome = pour_until_overflow(System { tanks: [top, fed(0, 120, 80, 210)] })
  expect outcome.water.levels == [200, 200]
  expect outcome.overflowing == 0
}

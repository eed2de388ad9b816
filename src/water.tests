import random
import ./model
import ./plumbing { Pipe }
import ./samples { fed, top }

test "a lone tank fills to its rim" {
  outcome = pour_until_overflow(System { tanks: [top] })
  expect outcome.events == [
    Event {
      rising: [0],
      milliliters: 45_000,
      stop: Stop { tank: 0, change: :overflows, level: 200 },
    },
  ]
  expect outcome.overflowing == 0
}

test "the lower outlet takes all of the water" {
  outcome = pour_until_overflow(System { tanks: [top, fed(0, 150, 0, 50), fed(0, 120, 0, 90)] })
  expect outcome.water.levels == [120, 0, 90]
  expect outcome.overflowing == 2
}

test "water rises past a plugged outlet" {
  tanks = [top, fed(0, 150, 0, 50), fed(0, 120, 0, 90, is_plugged: true), fed(2, 30, 0, 20)]
  outcome = pour_until_overflow(System { tanks })
  expect outcome.water.levels == [150, 50, 0, 0]
  expect outcome.overflowing == 1
}

test "a tank backs up, and then the two rise together to the next outlet" {
  outcome = pour_until_overflow(System { tanks: [top, fed(0, 150, 0, 50), fed(0, 120, 80, 160)] })
  expect outcome.events == [
    Event {
      rising: [0],
      milliliters: 9_000,
      stop: Stop { tank: 2, change: :starts_to_fill, level: 120 },
    },
    Event {
      rising: [2],
      milliliters: 36_000,
      stop: Stop { tank: 2, change: :backs_up, level: 120 },
    },
    Event {
      rising: [0, 2],
      milliliters: 40_500,
      stop: Stop { tank: 1, change: :starts_to_fill, level: 150 },
    },
    Event {
      rising: [1],
      milliliters: 45_000,
      stop: Stop { tank: 1, change: :overflows, level: 50 },
    },
  ]
  expect outcome.water.poured == 130_500
  expect outcome.overflowing == 1
}

test "the top tank overflows if the one that it feeds is taller" {
  outcome = pour_until_overflow(System { tanks: [top, fed(0, 120, 80, 210)] })
  expect outcome.water.levels == [200, 200]
  expect outcome.overflowing == 0
}

// Returns a legible system of up to 16 tanks, which needn't fit on a sheet.
fn random_system(seed: Int) -> System {
  var rng = random.new(seed)
  var tanks: List<Tank> = [Tank { width: rng.between(1, 90), floor: 500, rim: 700 }]
  for _ in 0..40 {
    source = rng.below(tanks.size)
    outlet = rng.between(tanks[source].floor + 1, tanks[source].rim - 1)
    floor = max(outlet - rng.between(1, 150), 0)
    tanks.push(Tank {
      width: rng.between(1, 90),
      floor,
      rim: min(floor + rng.between(30, 300), 1000),
      feed: Pipe { source, outlet, is_plugged: rng.below(5) == 0 },
    })

    if tanks.size > 16 or not is_legible(tanks) { _ = tanks.pop() }
  }

  System { tanks }
}

test "the events end where a centimeter at a time does, and fill tanks in the same order" (
  seed: Int,
) {
  system = random_system(seed)
  outcome = pour_until_overflow(system)
  var wetting_order: List<Int> = [0], stages = List<model.Stage>(), poured = 0
  for event in outcome.events {
    poured += event.milliliters
    stages.push(model.Stage { pool: event.rising.map(index => Int(index)), poured })
    if event.stop.change is :starts_to_fill { wetting_order.push(event.stop.tank) }
  }

  expect model.predict(system.tanks) == model.Prediction {
    levels: outcome.water.levels.map(level => Int(level)),
    milliliters: outcome.water.poured,
    wetting_order,
    stages,
    overflowing: outcome.overflowing,
  }
}

test "the random systems include large pools" {
  var largest = 0
  for seed in 0..50 {
    for event in pour_until_overflow(random_system(seed)).events {
      largest = max(largest, event.rising.size)
    }
  }

  expect largest >= 4
}

import ./layout { Placed }
import ./plumbing { Height, Pipe, Tank }
import ./puzzle { make }

// B catches the rain. It drains into C on its right, and from higher up into A on its left.
fn example(rim_of_c: Height) -> Puzzle {
  a = Tank { width: 20, floor: 0, rim: 50, feed: Pipe { source: 0, outlet: 150 } }
  b = Tank { width: 10, floor: 100, rim: 200 }
  c = Tank { width: 25, floor: 80, rim: rim_of_c, feed: Pipe { source: 0, outlet: 120 } }
  layout = [
    Placed { tank: b, left: 100 },
    Placed { tank: a, left: 0 },
    Placed { tank: c, left: 200 },
  ]
  Puzzle.of(1, layout) else panic("the example is legible")
}

test "tells each event, with the rain so far" {
  expect steps(example(160)) == [
    Step { sentence: "B rises and drains into C.", poured: "9" },
    Step { sentence: "C backs up and joins B.", poured: "54" },
    Step { sentence: "B, C rise and drain into A.", poured: "101¼" },
    Step { sentence: "A fills and overflows.", poured: "146¼" },
  ]
  expect water_held(example(160)) == "A 45 + B 22½ + C 78¾ = 146¼"
}

test "says which of the joined tanks overflows, and leaves out a dry one" {
  expect steps(example(140)).last()
    == Step { sentence: "B, C rise, and C overflows.", poured: "85½" }
  expect water_held(example(140)) == "B 18 + C 67½ = 85½"
}

// A teacher may come back for the key to a sheet that was printed long ago. So if this fails, a
// change to the generator has given every puzzle number a new meaning.
test "a puzzle number keeps its meaning" {
  expect water_held(make(1, 6)) == "B 108 + D 81 + E 337½ = 526½"
  expect water_held(make(1, 9)) == "C 29¼ + D 189 + F 189 + G 204¾ + H 189 = 801"
  expect water_held(make(1, 12)) == "D 112½ + G 99 + H 20¼ + J 36 + K 54 + M 108 = 429¾"
}

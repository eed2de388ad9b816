import ./growth { TankCount }
import ./model
import ./plumbing { Height, Tank }
import ./puzzle { Number, make }
import ./samples { fed, top }
import ./water { pour_until_overflow }

// Grades the top tank, from 100 to 200, with these tanks below it.
fn grade_below_top(below: List<Tank>) -> Grade {
  tanks: List<Tank> = [top]
  grade(pour_until_overflow(System { tanks: tanks + below }))
}

test "neither guess goes past a plug" {
  below: List<Tank> = [fed(0, 120, 10, 90, is_plugged: true), fed(1, 30, 0, 20), fed(0, 150, 0, 50)]
  expect grade_below_top(below) == Grade { level: :easy, lowest_rim: 3, lowest_pipe: 3 }
  expect grade_below_top(below[..2]) == Grade { level: :easy, lowest_rim: 0, lowest_pipe: 0 }
}

test "one right guess makes a puzzle medium" {
  // The water never reaches the outlet to the lowest rim.
  expect grade_below_top([fed(0, 150, 0, 50), fed(0, 120, 0, 90)])
    == Grade { level: :medium, lowest_rim: 1, lowest_pipe: 2 }

  // The lowest pipe leads to a tank that's taller than the top one.
  expect grade_below_top([fed(0, 120, 80, 210)])
    == Grade { level: :medium, lowest_rim: 0, lowest_pipe: 1 }
}

// Tank 1 backs up, and the water rises to 150 and overflows tank 2, so both guesses are wrong.
fn level_with_plugs_at(outlets: [Height]) -> Level {
  open: List<Tank> = [fed(0, 120, 80, 210), fed(0, 150, 0, 70), fed(0, 180, 0, 50)]
  graded = grade_below_top(open + outlets.map(outlet => fed(0, outlet, 0, 30, is_plugged: true)))
  expect graded.lowest_rim == 3 and graded.lowest_pipe == 1
  graded.level
}

test level_with_plugs_at {
  [130, 140] => :hard
  [130, 150] => :medium
  [130, 160] => :medium
  [160, 130] => :medium
}

fn checked_level(number: Number, count: TankCount) -> Level {
  made = make(number, count)
  tanks = made.tanks()
  graded = grade(made.outcome)
  expect graded.lowest_rim == model.guess_lowest_rim(tanks)
  expect graded.lowest_pipe == model.guess_lowest_pipe(tanks)
  expect graded.level.name == model.level_of(tanks)
  graded.level
}

test "a puzzle's guesses and level are the model's" (number: Number, count: TankCount) {
  _ = checked_level(number, count)
}

// Hard puzzles are too rare for generated numbers to be sure of meeting one.
test "so are those of a run of puzzles that has every level" {
  expect Set.of(List.filled_by(300, number => checked_level(number, 7))).size == 3
}

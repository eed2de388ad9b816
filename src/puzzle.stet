// Turns a number into a puzzle: grows layouts, plugs some pipes, and keeps the first that's worth
// asking about.
import random { Rng }
import ./growth { TankCount, grow }
import ./layout { Placed, tanks_of }
import ./legibility { is_legible }
import ./plumbing { System, Tank }
import ./water { Outcome, pour_until_overflow }

pub type Number = Int where it >= 0, "can't be negative"

pub type Puzzle {
  pub readonly number: Number,
  pub readonly layout: List<Placed>,
  pub readonly outcome: Outcome,
}
  // The outcome is that of the tanks in the layout.
  claim @outcome.water.system.tanks == @tanks()
  claim is_legible(@tanks())
  claim are_heights_apart(@tanks())
  // The key's last step is the answer's overflow.
  claim @outcome.events.last() is some(last)
    and last.stop.change is :overflows
    and last.stop.tank == @outcome.overflowing
  // The answer is the only tank at its rim, and no other is close.
  claim @outcome.overflowing < @layout.size
  claim every index, tank in @tanks() {
    level = @outcome.water.levels[index]
    if index == @outcome.overflowing { level == tank.rim } else { level <= tank.rim - four_mm }
  }

pub fn Puzzle.tanks(self) -> List<Tank> { tanks_of(@layout) }

// This many centimeters print as 4 mm. The claims have their own figure and their own rule, so that
// a slip in `legibility` can't loosen them.
const four_mm = 10

// Whether any two rims or outlets, plugged or not, differ in height by 4 mm on paper.
spec fn are_heights_apart(tanks: [Tank]) -> Bool {
  every a, first in tanks {
    every b, second in tanks {
      (a == b or (first.rim - second.rim).abs() >= four_mm)
        and if first.feed is some(pipe) {
          (pipe.outlet - second.rim).abs() >= four_mm
            and if a != b and second.feed is some(other) {
              (pipe.outlet - other.outlet).abs() >= four_mm
            }
        }
    }
  }
}

spec fn is_worth_asking(puzzle: Puzzle) -> Bool {
  (tanks, levels) = (puzzle.tanks(), puzzle.outcome.water.levels)
  wet_count = range_list(0, tanks.size).count(index => levels[index] > tanks[index].floor)

  // A false trail is an open pipe out of a wet tank, whose water never gets above the outlet, and
  // never reaches the tank below.
  has_false_trail = any index, tank in tanks {
    tank.feed is some(pipe)
      and not pipe.is_plugged
      and tanks[pipe.source].floor < levels[pipe.source] <= pipe.outlet
      and levels[index] == tank.floor
  }

  2 * wet_count >= tanks.size
    and has_false_trail
    and any event in puzzle.outcome.events { event.stop.change is :backs_up }
}

// Growing a layout costs much more than solving it, so each gets several choices of plugs.
const plug_choices_per_layout = 20

pub fn make(number: Number, count: TankCount) -> Puzzle {
  claim result.number == number and result.layout.size == count
  claim is_worth_asking(result)

  var rng = random.stream(number, count)
  loop {
    unplugged = grow(rng.next(), count) else continue
    for _ in 0..plug_choices_per_layout {
      puzzle = Puzzle.of(number, with_plugs(unplugged, edit rng)) else break
      if puzzle.is_interesting(answer_without_plugs: solve(unplugged).overflowing) { return puzzle }
    }
  }
}

// Returns none if the layout has a tie, or heights that are too close to tell apart.
pub fn Puzzle.of(number: Number, take layout: List<Placed>) -> Puzzle? {
  claim (result is not none) == is_legible(tanks_of(old layout))
  claim if result is some(puzzle) { puzzle.number == number and puzzle.layout == old layout }

  if not is_legible(tanks_of(layout)) { return none }
  outcome = solve(layout)
  Puzzle { number, layout, outcome }
}

fn solve(layout: [Placed]) -> Outcome { pour_until_overflow(System { tanks: tanks_of(layout) }) }

fn with_plugs(take layout: List<Placed>, edit rng: Rng) -> List<Placed> {
  claim result.size == (old layout).size

  plug_count = if layout.size < 10 { 2 } else { 3 }
  for index in rng.sample(List.filled_by(layout.size - 1, at => at + 1), plug_count) {
    edit pipe = layout[index].tank.feed else panic("only the top tank has no feed")
    pipe.is_plugged = true
  }

  layout
}

fn Puzzle.is_interesting(self, answer_without_plugs: Size) -> Bool {
  claim if result { is_worth_asking(self) }

  var wet_count = 0
  for index in 0..@layout.size {
    if @is_wet(index) { wet_count += 1 }
  }

  2 * wet_count >= @layout.size
    and @outcome.events.any(event => event.stop.change is :backs_up)
    and @outcome.overflowing != answer_without_plugs
    and @has_false_trail()
}

// Whether an open pipe leaves a wet tank, but never carries any water.
fn Puzzle.has_false_trail(self) -> Bool {
  for index, placed in @layout {
    if placed.tank.open_feed() is some(pipe) and @is_wet(pipe.source) and not @is_wet(index) {
      return true
    }
  }

  false
}

pub fn Puzzle.is_wet(self, index: Size) -> Bool {
  @outcome.water.levels[index] > @layout[index].tank.floor
}

// There's no I, which looks like a tank's side and reads badly in the key.
const letters = "ABCDEFGHJKLM"

// Tanks are lettered from left to right. Going from the top down would give the answer away, since
// it's usually in the lower half.
pub fn Puzzle.letter(self, index: Size) -> Char {
  place = reading_place(@layout[index])
  Char(letters[@layout.count(other => reading_place(other) < place)])
}

pub fn Puzzle.answer(self) -> Char { @letter(@outcome.overflowing) }

fn reading_place(placed: Placed) -> (Int, Int) { (placed.middle(), -placed.tank.rim) }

import ./handouts { listing }
import ./model
import ./reader { letter_in, tanks_as_drawn, vessels }
import ./request { parse }
import ./sheet

test "the last number can be used, but there's none after it" {
  last = Int.max_value()
  level = grade(puzzle.make(last, 9).outcome).level
  expect choose([:only(level)], last, 9)[0].number == last
  expect choose([:only(level), :any_level], last, 9) fails OutOfNumbers {}
  for other in Level.all.filter(other => other != level) {
    expect choose([:only(other)], last, 9) fails OutOfNumbers {}
  }
}

// With 9 tanks, the answers from puzzle 0 up are A, H, B, D, H, B, G, F, A, B, F, E and G.
fn numbers_for(wishes: [Wish], start: Number) -> List<Int> {
  choose(wishes, start, 9).map(lesson => lesson.number)
}

test "a favorite doesn't move the search" {
  expect numbers_for([:favorite(100), :any_level], 1) == [100, 1]
  expect numbers_for([:any_level, :favorite(0), :any_level], 5) == [5, 0, 6]
}

test "the search skips a favorite, wherever it stands" {
  expect numbers_for([:favorite(2), :any_level, :any_level], 1) == [2, 1, 3]
  expect numbers_for([:any_level, :any_level, :favorite(1)], 1) == [2, 3, 1]
}

test "the search skips the answers of the favorites on either side" {
  expect numbers_for([:favorite(4), :any_level], 1) == [4, 2]
  expect numbers_for([:any_level, :favorite(4)], 1) == [2, 4]
  expect numbers_for([:favorite(4), :any_level, :favorite(5)], 1) == [4, 3, 5]
}

test "an answer may come again once a lesson is in between" {
  expect numbers_for([:favorite(4), :any_level, :any_level], 0) == [4, 0, 1]
  expect numbers_for([:any_level, :favorite(2), :favorite(3), :any_level], 1) == [1, 2, 3, 4]
  expect numbers_for([:any_level, :any_level, :favorite(4)], 1) == [1, 2, 4]
  expect numbers_for([:favorite(1), :favorite(2), :favorite(4)], 0) == [1, 2, 4]
}

test "refuses favorites that repeat a puzzle, or an answer twice running" {
  expect numbers_for([:favorite(7), :favorite(7)], 0) fails Clash {
    earlier: 0,
    later: 1,
    likeness: :same_puzzle(7),
  }

  expect numbers_for([:favorite(7), :any_level, :favorite(7)], 0) fails Clash {
    earlier: 0,
    later: 2,
    likeness: :same_puzzle(7),
  }

  expect numbers_for([:any_level, :favorite(1), :favorite(4)], 0) fails Clash {
    earlier: 1,
    later: 2,
    likeness: :same_answer('H'),
  }
}

test "favorites need no numbers after the last, but may take the last from the search" {
  last = Int.max_value()  // Its answer is G.
  expect numbers_for([:any_level, :favorite(0), :favorite(1)], last) == [last, 0, 1]
  expect numbers_for([:favorite(last), :any_level], 0) == [last, 0]
  expect numbers_for([:any_level, :favorite(0), :favorite(last)], last) fails OutOfNumbers {}
  expect numbers_for([:any_level, :favorite(6)], last) fails OutOfNumbers {}
}

// What a pupil would work out about a puzzle, from its question sheet and the model.
type Reading { number: Number, level: Text, answer: Text, guesses: Text }

fn read_by_model(number: Number, count: TankCount) -> Reading {
  svg = sheet.question(puzzle.make(number, count))
  tanks = tanks_as_drawn(svg)
  letters = vessels(svg).map(vessel => letter_in(svg, vessel))
  rim = letters[model.guess_lowest_rim(tanks)]
  pipe = letters[model.guess_lowest_pipe(tanks)]
  Reading {
    number,
    level: model.level_of(tanks),
    answer: letters[model.predict(tanks).overflowing],
    guesses: "lowest rim {rim}, lowest pipe {pipe}",
  }
}

// Whether the lessons that are filled in so far repeat a puzzle, or an answer twice running.
fn has_repeat(places: [Reading?]) -> Bool {
  numbers = places.filter_map(place => place?.number)
  for at in 1..places.size {
    if places[at] is some(lesson) and places[at - 1]?.answer == lesson.answer { return true }
  }

  Set.of(numbers).size < numbers.size
}

// Puts the favorites in their places, and then tries one number after another in the first gap.
// Returns none if the plan can't be made.
fn listing_by_model(words: [Str], start: Number, count: TankCount) -> Text? {
  var places = words.map(word => word.to_int().map(number => read_by_model(number, count)))
  if has_repeat(places) { return none }

  var number = start
  while places.find_where(place => place is none) is some(gap) {
    tried = read_by_model(number, count)
    places[gap] = tried
    if (words[gap] != "any" and words[gap] != tried.level) or has_repeat(places) {
      places[gap] = none
    }

    number += 1
  }

  var lines = ""
  for at, place in places {
    lesson = place else panic("every gap was filled")
    heading = "{"{at + 1}".pad_start(2, '0')}. Puzzle {lesson.number}, {count} tanks"
    lines.add("{heading}, {lesson.level}: answer {lesson.answer}, {lesson.guesses}\n")
  }

  lines
}

fn check_against_model(words: Str, start: Number, count: TankCount) {
  if listing_by_model(words.split(',').list(), start, count) is some(expected) {
    expect listing(choose(parse(words), start, count)) == expected
  } else {
    expect choose(parse(words), start, count) fails Clash { .. }
  }
}

test "a plan's list is the model's" (start: u32, count: TankCount) {
  check_against_model("any,easy,medium", start, count)
}

test "so is a list with hard lessons, and one of the greatest length" {
  check_against_model("hard,hard,any,hard", 0, 8)
  check_against_model("easy,easy,any,medium,medium,".repeat(6).trim_suffix(","), 0, 6)
}

// These favorites are close to where the search starts, so that they often get in its way, and in
// each other's.
type Nearby = Int where 0 <= it <= 7
type Word = easy | medium | anything | number(Nearby)
type Words = List<Word> where 1 <= it.size <= 5

test "so is a list with favorites" (words: Words, start: Nearby) {
  written = words.map(word => match word {
    :easy => "easy"
    :medium => "medium"
    :anything => "any"
    :number(number) => "{number}"
  })

  check_against_model(written.join(","), start, 6)
}

test "so is a list whose hard favorite is the first that the search would find" {
  check_against_model(each("hard,100", "100,hard", "hard,4,100"), 90, 9)
}

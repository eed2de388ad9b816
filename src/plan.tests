import ./model
import ./reader { letter_in, tanks_as_drawn, vessels }

test "reads 1 to 30 words" {
  expect parse("hard") == [:only(:hard)]
  expect parse("easy,any,medium") == [:only(:easy), :any_level, :only(:medium)]
  expect parse("any,".repeat(29) + "any").size == 30
  expect parse("any,".repeat(30) + "any") fails BadPlan.too_many_words
}

test "refuses an empty word" {
  expect parse(each("", ",", "easy,", ",easy", "easy,,hard")) fails BadPlan.empty_word
}

test "refuses an unknown word" {
  word = each("tough", "Easy", "ANY", " hard", "hard ", "any_level")
  expect parse("easy,{word}") fails BadPlan.unknown_word(unknown) and unknown == word
}

test "the last number can be used, but there's none after it" {
  last = Int.max_value()
  level = grade(puzzle.make(last, 9).outcome).level
  expect choose([:only(level)], last, 9)[0].number == last
  expect choose([:only(level), :any_level], last, 9) fails OutOfNumbers {}
  for other in Level.all.filter(other => other != level) {
    expect choose([:only(other)], last, 9) fails OutOfNumbers {}
  }
}

// Works out a plan's list as a pupil would, from the question sheets and the model.
fn listing_by_model(words: [Str], start: Number, count: TankCount) -> Text {
  var lines = List<Text>(), last_answer = "", number = start
  while words.get(lines.size) is some(word) {
    svg = sheet.question(puzzle.make(number, count))
    tanks = tanks_as_drawn(svg)
    letters = vessels(svg).map(vessel => letter_in(svg, vessel))
    (level, answer) = (model.level_of(tanks), letters[model.predict(tanks).overflowing])
    if (word == "any" or word == level) and answer != last_answer {
      place = "{lines.size + 1}".pad_start(2, '0')
      rim = letters[model.guess_lowest_rim(tanks)]
      pipe = letters[model.guess_lowest_pipe(tanks)]
      guesses = "lowest rim {rim}, lowest pipe {pipe}"
      lines.push("{place}. Puzzle {number}, {count} tanks, {level}: answer {answer}, {guesses}\n")
      last_answer = answer
    }

    number += 1
  }

  lines.join("")
}

fn check_against_model(words: Str, start: Number, count: TankCount) {
  expect listing(choose(parse(words), start, count))
    == listing_by_model(words.split(',').list(), start, count)
}

test "a plan's list is the model's" (start: u32, count: TankCount) {
  check_against_model("any,easy,medium", start, count)
}

test "so is a list with hard lessons, and one of the greatest length" {
  check_against_model("hard,hard,any,hard", 0, 8)
  check_against_model("easy,easy,any,medium,medium,".repeat(6).trim_suffix(","), 0, 6)
}

// Chooses a puzzle for each of a run of lessons, at the level or by the number that the teacher
// asks for.
import ./batch { NewFile }
import ./grading { Grade, Level, grade }
import ./growth { TankCount }
import ./puzzle { Number, Puzzle }
import ./sheet

const max_lessons = 30

pub type Wish = any_level | only(Level) | favorite(Number)

pub type BadPlan = empty_word | unknown_word(Text) | too_many_words

BadPlan is Shown {
  fn text(self) -> LogLine {
    match self {
      :empty_word => "--plan has an empty word"
      :unknown_word(word) =>
        "--plan takes easy, medium, hard, any or a puzzle number, and not {word}"
      :too_many_words => "--plan takes at most {max_lessons} words"
    }
  }
}

// Reads words that are joined by commas, one for each lesson.
pub fn parse(words: Str) -> List<Wish> {
  wishes = words.split(',').map(word => parse_word(word))
  if wishes.size > max_lessons { fail BadPlan.too_many_words }
  wishes
}

fn parse_word(word: Str) -> Wish {
  if word == "" { fail BadPlan.empty_word }
  if word == "any" { return :any_level }
  if word.parse_digits(10) is some(number) { return :favorite(number) }
  :only(Level.from_name(word) else fail BadPlan.unknown_word(word))
}

pub type OutOfNumbers {}

OutOfNumbers is Shown {
  fn text(self) -> LogLine { "the puzzle numbers ran out before every lesson had one" }
}

// Two favorites that can't both stand where they are, by their lessons' indexes.
pub data Clash { earlier: Size, later: Size, likeness: Likeness }
pub type Likeness = same_puzzle(Number) | same_answer(Char)

Clash is Shown {
  fn text(self) -> LogLine {
    both: LogLine = "lessons {label(@earlier)} and {label(@later)}"
    match @likeness {
      :same_puzzle(number) => "{both} are both puzzle {number}, but a plan never repeats a puzzle"
      :same_answer(letter) => "{both} both have answer {letter}, which can't come twice running"
    }
  }
}

spec fn is_as_asked(lessons: [Puzzle], wishes: [Wish], start: Int, count: Int) -> Bool {
  lessons.size <= wishes.size and every at, lesson in lessons {
    lesson.layout.size == count and match wishes[at] {
      :any_level => lesson.number >= start
      :only(level) => lesson.number >= start and grade(lesson.outcome).level == level
      :favorite(number) => lesson.number == number
    }
  }
}

// Returns each lesson's puzzle.
pub fn choose(wishes: [Wish], start: Number, count: TankCount) -> List<Puzzle> {
  claim if succeeds {
    result.size == wishes.size and is_as_asked(result, wishes, start, count)
  }

  // The search only goes up.
  claim if succeeds {
    every later, lesson in result {
      every earlier in 0..later {
        wishes[earlier] is :favorite(_)
          or wishes[later] is :favorite(_)
          or result[earlier].number < lesson.number
      }
    }
  }

  // No puzzle is repeated, and no answer comes twice running.
  claim if succeeds {
    every later, lesson in result {
      every earlier in 0..later { result[earlier].number != lesson.number }
    }
  }

  claim if succeeds {
    every at in 1..result.size { result[at - 1].answer() != result[at].answer() }
  }

  check_favorites(wishes, count)

  var lessons = List<Puzzle>(), last_found: Number? = none
  for index, wish in wishes {
    if wish is :favorite(number) {
      lessons.push(puzzle.make(number, count))
      continue
    }

    from = if last_found is some(number) { number_after(number) } else { start }
    unlike = (lessons.last()?.answer(), favorite_answer(wishes, index + 1, count))
    lesson = first_fit(wishes, index, from, count, unlike)
    last_found = lesson.number
    lessons.push(lesson)
  }

  lessons
}

// Fails if the favorites alone would repeat a puzzle, or give one answer twice running.
fn check_favorites(wishes: [Wish], count: TankCount) {
  for index, wish in wishes {
    :favorite(number) = wish else continue
    if wishes[..index].find(wish) is some(earlier) {
      fail Clash { earlier, later: index, likeness: :same_puzzle(number) }
    }

    answer = puzzle.make(number, count).answer()
    if index > 0 and favorite_answer(wishes, index - 1, count) == answer {
      fail Clash { earlier: index - 1, later: index, likeness: :same_answer(answer) }
    }
  }
}

// Returns none unless there's a lesson at this index, and it's a favorite.
fn favorite_answer(wishes: [Wish], index: Int, count: TankCount) -> Char? {
  some(:favorite(number)) = wishes.get(index) else return none
  puzzle.make(number, count).answer()
}

// Returns the first puzzle, from `start` up, that meets the wish at `index`, isn't one of the
// favorites, and has neither of the answers in `unlike`.
fn first_fit(
  wishes: [Wish],
  index: Size,
  start: Number,
  count: TankCount,
  unlike: (Char?, Char?),
) -> Puzzle {
  var number = start
  loop {
    made = puzzle.make(number, count)
    if wishes[index].is_met_by(made)
        and not wishes.has(:favorite(number))
        and made.answer() != unlike.0
        and made.answer() != unlike.1 {
      return made
    }

    number = number_after(number)
  }
}

fn number_after(number: Number) -> Number { number.checked_add(1) else fail OutOfNumbers {} }

fn Wish.is_met_by(self, made: Puzzle) -> Bool {
  match self {
    :any_level => true
    :only(level) => grade(made.outcome).level == level
    :favorite(number) => made.number == number
  }
}

// Returns how the lesson at this index is numbered for the teacher.
fn label(index: Size) -> Text { (index + 1).zero_pad(2) }

pub fn sheets(lessons: [Puzzle]) -> List<NewFile> {
  claim result.size == 2 * lessons.size
  claim every at, lesson in lessons {
    result[2 * at].contents == sheet.question(lesson)
      and result[2 * at + 1].contents == sheet.key(lesson)
  }

  var files = List<NewFile>()
  for index, made in lessons {
    files.push(NewFile { name: "puzzle-{label(index)}.svg", contents: sheet.question(made) })
    files.push(NewFile { name: "key-{label(index)}.svg", contents: sheet.key(made) })
  }

  files
}

pub fn listing(lessons: [Puzzle]) -> Text {
  var lines = ""
  for index, made in lessons { lines.add("{label(index)}. {describe(made)}\n") }
  lines
}

fn describe(made: Puzzle) -> Text {
  Grade { level, lowest_rim, lowest_pipe } = grade(made.outcome)
  heading = "Puzzle {made.number}, {made.layout.size} tanks, {level.name}"
  guesses = "lowest rim {made.letter(lowest_rim)}, lowest pipe {made.letter(lowest_pipe)}"
  "{heading}: answer {made.answer()}, {guesses}"
}

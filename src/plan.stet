// Chooses a puzzle for each of a run of lessons, at the levels that the teacher asks for.
import ./batch { NewFile }
import ./grading { Grade, Level, grade }
import ./growth { TankCount }
import ./puzzle { Number, Puzzle }
import ./sheet

const max_lessons = 30

pub type Wish = any_level | only(Level)

pub type BadPlan = empty_word | unknown_word(Text) | too_many_words

BadPlan is Shown {
  fn text(self) -> LogLine {
    match self {
      :empty_word => "--plan has an empty word"
      :unknown_word(word) => "--plan takes easy, medium, hard or any, and not {word}"
      :too_many_words => "--plan takes at most {max_lessons} words"
    }
  }
}

// Reads words that are joined by commas, one for each lesson.
pub fn parse(words: Str) -> List<Wish> {
  wishes = words.split(',').map(word => parse_word(word))
  if wishes.size > max_lessons { fail BadPlan.too_many_words }
  wishes
}

fn parse_word(word: Str) -> Wish {
  if word == "" { fail BadPlan.empty_word }
  if word == "any" { return :any_level }
  :only(Level.from_name(word) else fail BadPlan.unknown_word(word))
}

pub type OutOfNumbers {}

OutOfNumbers is Shown {
  fn text(self) -> LogLine { "the puzzle numbers ran out before every lesson had one" }
}

spec fn is_as_asked(lessons: [Puzzle], wishes: [Wish], start: Int, count: Int) -> Bool {
  lessons.size <= wishes.size and every at, lesson in lessons {
    lesson.number >= start
      and lesson.layout.size == count
      and if wishes[at] is :only(level) { grade(lesson.outcome).level == level }
  }
}

// Returns each lesson's puzzle.
pub fn choose(wishes: [Wish], start: Number, count: TankCount) -> List<Puzzle> {
  claim if succeeds {
    result.size == wishes.size and is_as_asked(result, wishes, start, count)
  }

  // No puzzle is repeated, and no answer comes twice running.
  claim if succeeds {
    every later, lesson in result {
      every earlier in 0..later { result[earlier].number < lesson.number }
    }
  }

  claim if succeeds {
    every at in 1..result.size { result[at - 1].answer() != result[at].answer() }
  }

  var lessons = List<Puzzle>()
  for wish in wishes {
    lesson = if lessons.last() is some(previous) {
      first_fit(wish, number_after(previous.number), count, unlike: previous.answer())
    } else {
      first_fit(wish, start, count, unlike: none)
    }

    lessons.push(lesson)
  }

  lessons
}

// Returns the first puzzle, from `start` up, that meets the wish and whose answer isn't `unlike`.
fn first_fit(wish: Wish, start: Number, count: TankCount, unlike: Char?) -> Puzzle {
  var number = start
  loop {
    made = puzzle.make(number, count)
    if wish.is_met_by(made) and made.answer() != unlike { return made }
    number = number_after(number)
  }
}

fn number_after(number: Number) -> Number { number.checked_add(1) else fail OutOfNumbers {} }

fn Wish.is_met_by(self, made: Puzzle) -> Bool {
  match self {
    :any_level => true
    :only(level) => grade(made.outcome).level == level
  }
}

// Returns how the lesson at this index is numbered for the teacher.
fn label(index: Size) -> Text { (index + 1).zero_pad(2) }

pub fn sheets(lessons: [Puzzle]) -> List<NewFile> {
  claim result.size == 2 * lessons.size
  claim every at, lesson in lessons {
    result[2 * at].contents == sheet.question(lesson)
      and result[2 * at + 1].contents == sheet.key(lesson)
  }

  var files = List<NewFile>()
  for index, made in lessons {
    files.push(NewFile { name: "puzzle-{label(index)}.svg", contents: sheet.question(made) })
    files.push(NewFile { name: "key-{label(index)}.svg", contents: sheet.key(made) })
  }

  files
}

pub fn listing(lessons: [Puzzle]) -> Text {
  var lines = ""
  for index, made in lessons { lines.add("{label(index)}. {describe(made)}\n") }
  lines
}

fn describe(made: Puzzle) -> Text {
  Grade { level, lowest_rim, lowest_pipe } = grade(made.outcome)
  heading = "Puzzle {made.number}, {made.layout.size} tanks, {level.name}"
  guesses = "lowest rim {made.letter(lowest_rim)}, lowest pipe {made.letter(lowest_pipe)}"
  "{heading}: answer {made.answer()}, {guesses}"
}

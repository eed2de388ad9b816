// Chooses a puzzle for each of a run of lessons, at the level or by the number that the teacher
// asks for.
import ./batch { NewFile }
import ./grading { Grade, Level, grade }
import ./growth { TankCount }
import ./puzzle { Number, Puzzle }
import ./sheet

const max_lessons = 30

pub type Wish = any_level | only(Level) | favorite(Number)

pub type BadPlan = empty_word | unknown_word(Text) | too_many_words

BadPlan is Shown {
  fn text(self) -> LogLine {
    match self {
      :empty_word => "--plan has an empty word"
      :unknown_word(word) =>
        "--plan takes easy, medium, hard, any or a puzzle number, and not {word}"
      :too_many_words => "--plan takes at most {max_lessons} words"
    }
  }
}

// Reads words that are joined by commas, one for each lesson.
pub fn parse(words: Str) -> List<Wish> {
  // Each word that's a number asks for that puzzle in its own place, and no other word does.
  claim if succeeds {
    result.size == words.split(',').list().size and every at, word in words.split(',').list() {
      if result[at] is :favorite(number) {
        word.parse_digits(10) == number
      } else {
        word.parse_digits(10) is none
      }
    }
  }

  wishes = words.split(',').map(word => parse_word(word))
  if wishes.size > max_lessons { fail BadPlan.too_many_words }
  wishes
}

fn parse_word(word: Str) -> Wish {
  if word == "" { fail BadPlan.empty_word }
  if word == "any" { return :any_level }
  if word.parse_digits(10) is some(number) { return :favorite(number) }
  :only(Level.from_name(word) else fail BadPlan.unknown_word(word))
}

pub type OutOfNumbers {}

OutOfNumbers is Shown {
  fn text(self) -> LogLine { "the puzzle numbers ran out before every lesson had one" }
}

// Two favorites that can't both stand where they are, by their lessons' indexes.
pub data Clash { earlier: Size, later: Size, likeness: Likeness }
pub type Likeness = same_puzzle(Number) | same_answer(Char)

Clash is Shown {
  fn text(self) -> LogLine {
    both: LogLine = "lessons {label(@earlier)} and {label(@later)}"
    match @likeness {
      :same_puzzle(number) => "{both} are both puzzle {number}, but a plan never repeats a puzzle"
      :same_answer(letter) => "{both} both have answer {letter}, which can't come twice running"
    }
  }
}

spec fn is_as_asked(lessons: [Puzzle], wishes: [Wish], start: Int, count: Int) -> Bool {
  lessons.size <= wishes.size and every at, lesson in lessons {
    lesson.layout.size == count and match wishes[at] {
      :any_level => lesson.number >= start
      :only(level) => lesson.number >= start and grade(lesson.outcome).level == level
      :favorite(number) => lesson.number == number
    }
  }
}

// Whether two favorites are one puzzle, or are neighbors with one answer.
spec fn do_favorites_clash(wishes: [Wish], count: TankCount) -> Bool {
  any later, wish in wishes {
    any earlier in 0..later {
      wishes[earlier] is :favorite(first)
        and wish is :favorite(second)
        and (first == second
          or (earlier + 1 == later
            and puzzle.make(first, count).answer() == puzzle.make(second, count).answer()))
    }
  }
}

// Returns each lesson's puzzle.
pub fn choose(wishes: [Wish], start: Number, count: TankCount) -> List<Puzzle> {
  claim if succeeds {
    result.size == wishes.size and is_as_asked(result, wishes, start, count)
  }

  // Each lesson, favorite or not, has the puzzle that its number gives by itself.
  claim if succeeds {
    every lesson in result { lesson == puzzle.make(lesson.number, count) }
  }

  // A plan is refused for its favorites just when they can't all have their places.
  claim (fails Clash) == do_favorites_clash(wishes, count)

  // The search only goes up.
  claim if succeeds {
    every later, lesson in result {
      every earlier in 0..later {
        wishes[earlier] is :favorite(_)
          or wishes[later] is :favorite(_)
          or result[earlier].number < lesson.number
      }
    }
  }

  // No puzzle is repeated, and no answer comes twice running.
  claim if succeeds {
    every later, lesson in result {
      every earlier in 0..later { result[earlier].number != lesson.number }
    }
  }

  claim if succeeds {
    every at in 1..result.size { result[at - 1].answer() != result[at].answer() }
  }

  favorites = make_favorites(wishes, count)
  var lessons = List<Puzzle>(), last_found: Number? = none
  for index, wish in wishes {
    invariant lessons.size == index and is_as_asked(lessons, wishes, start, count)
    invariant if last_found is some(found) { found >= start }
    invariant every at, lesson in lessons {
      if wishes[at] is not :favorite(_) {
        last_found is some(found)
          and lesson.number <= found
          and not wishes.has(:favorite(lesson.number))
      }
    }

    invariant every at in 1..lessons.size { lessons[at - 1].answer() != lessons[at].answer() }

    // The next favorite has been allowed for.
    invariant if lessons.last() is some(previous) and favorites.get(index) is some(next) {
      previous.answer() != next.answer()
    }

    if favorites.get(index) is some(favorite) {
      lessons.push(favorite)
      continue
    }

    from = if last_found is some(number) { number_after(number) } else { start }
    unlike = (lessons.last()?.answer(), favorites.get(index + 1)?.answer())
    lesson = first_fit(wish, wishes, from, count, unlike)
    last_found = lesson.number
    lessons.push(lesson)
  }

  lessons
}

spec fn are_favorites_of(favorites: Map<Int, Puzzle>, wishes: [Wish], count: TankCount) -> Bool {
  every at, wish in wishes { favorites.has(at) == (wish is :favorite(_)) }
    and every at, made in favorites {
      0 <= at < wishes.size
        and wishes[at] == :favorite(made.number)
        and made.layout.size == count
        and made == puzzle.make(made.number, count)
        and if favorites.get(at - 1) is some(previous) { previous.answer() != made.answer() }
    }
}

// Returns the favorites by their lessons' indexes. Fails if they alone would repeat a puzzle, or
// give one answer twice running.
fn make_favorites(wishes: [Wish], count: TankCount) -> Map<Int, Puzzle> {
  claim fails == do_favorites_clash(wishes, count)
  claim if succeeds { are_favorites_of(result, wishes, count) }

  var favorites = Map<Int, Puzzle>()
  for index, wish in wishes {
    invariant are_favorites_of(favorites, wishes[..index], count)
    invariant not do_favorites_clash(wishes[..index], count)

    :favorite(number) = wish else continue
    if wishes[..index].find(wish) is some(earlier) {
      fail Clash { earlier, later: index, likeness: :same_puzzle(number) }
    }

    made = puzzle.make(number, count)
    if favorites.get(index - 1)?.answer() == made.answer() {
      fail Clash { earlier: index - 1, later: index, likeness: :same_answer(made.answer()) }
    }

    favorites[index] = made
  }

  favorites
}

// Returns the first puzzle, from `start` up, that meets the wish, isn't a favorite among `wishes`,
// and has neither of the answers in `unlike`.
fn first_fit(
  wish: Wish,
  wishes: [Wish],
  start: Number,
  count: TankCount,
  unlike: (Char?, Char?),
) -> Puzzle {
  var number = start
  loop {
    made = puzzle.make(number, count)
    if wish.is_met_by(made)
        and not wishes.has(:favorite(number))
        and made.answer() != unlike.0
        and made.answer() != unlike.1 {
      return made
    }

    number = number_after(number)
  }
}

fn number_after(number: Number) -> Number { number.checked_add(1) else fail OutOfNumbers {} }

fn Wish.is_met_by(self, made: Puzzle) -> Bool {
  match self {
    :any_level => true
    :only(level) => grade(made.outcome).level == level
    :favorite(number) => made.number == number
  }
}

// Returns how the lesson at this index is numbered for the teacher.
fn label(index: Size) -> Text { (index + 1).zero_pad(2) }

pub fn sheets(lessons: [Puzzle]) -> List<NewFile> {
  claim result.size == 2 * lessons.size
  claim every at, lesson in lessons {
    result[2 * at].contents == sheet.question(lesson)
      and result[2 * at + 1].contents == sheet.key(lesson)
  }

  var files = List<NewFile>()
  for index, made in lessons {
    files.push(NewFile { name: "puzzle-{label(index)}.svg", contents: sheet.question(made) })
    files.push(NewFile { name: "key-{label(index)}.svg", contents: sheet.key(made) })
  }

  files
}

pub fn listing(lessons: [Puzzle]) -> Text {
  var lines = ""
  for index, made in lessons { lines.add("{label(index)}. {describe(made)}\n") }
  lines
}

fn describe(made: Puzzle) -> Text {
  Grade { level, lowest_rim, lowest_pipe } = grade(made.outcome)
  heading = "Puzzle {made.number}, {made.layout.size} tanks, {level.name}"
  guesses = "lowest rim {made.letter(lowest_rim)}, lowest pipe {made.letter(lowest_pipe)}"
  "{heading}: answer {made.answer()}, {guesses}"
}

// Chooses a puzzle for each of a run of lessons, at the level or by the number that the teacher
// asks for.
import ./grading { Level, grade }
import ./growth { TankCount }
import ./handouts { label }
import ./puzzle { Number, Puzzle }
import ./request { Wish }

pub type OutOfNumbers {}

OutOfNumbers is Shown {
  fn text(self) -> LogLine { "the puzzle numbers ran out before every lesson had one" }
}

// Two favorites that can't both stand where they are, by their lessons' indexes.
pub data Clash { earlier: Size, later: Size, likeness: Likeness }
pub type Likeness = same_puzzle(Number) | same_answer(Char)

Clash is Shown {
  fn text(self) -> LogLine {
    both: LogLine = "lessons {label(@earlier)} and {label(@later)}"
    match @likeness {
      :same_puzzle(number) => "{both} are both puzzle {number}, but a plan never repeats a puzzle"
      :same_answer(letter) => "{both} both have answer {letter}, which can't come twice running"
    }
  }
}

spec fn is_as_asked(lessons: [Puzzle], wishes: [Wish], start: Int, count: Int) -> Bool {
  lessons.size <= wishes.size and every at, lesson in lessons {
    lesson.layout.size == count and match wishes[at] {
      :any_level => lesson.number >= start
      :only(level) => lesson.number >= start and grade(lesson.outcome).level == level
      :favorite(number) => lesson.number == number
    }
  }
}

// Whether two favorites are one puzzle, or are neighbors with one answer.
spec fn do_favorites_clash(wishes: [Wish], count: TankCount) -> Bool {
  any later, wish in wishes {
    any earlier in 0..later {
      wishes[earlier] is :favorite(first)
        and wish is :favorite(second)
        and (first == second
          or (earlier + 1 == later
            and puzzle.make(first, count).answer() == puzzle.make(second, count).answer()))
    }
  }
}

// Returns each lesson's puzzle.
pub fn choose(wishes: [Wish], start: Number, count: TankCount) -> List<Puzzle> {
  claim if succeeds {
    result.size == wishes.size and is_as_asked(result, wishes, start, count)
  }

  // Each lesson, favorite or not, has the puzzle that its number gives by itself.
  claim if succeeds {
    every lesson in result { lesson == puzzle.make(lesson.number, count) }
  }

  // A plan is refused for its favorites just when they can't all have their places.
  claim (fails Clash) == do_favorites_clash(wishes, count)

  // The search only goes up.
  claim if succeeds {
    every later, lesson in result {
      every earlier in 0..later {
        wishes[earlier] is :favorite(_)
          or wishes[later] is :favorite(_)
          or result[earlier].number < lesson.number
      }
    }
  }

  // No puzzle is repeated, and no answer comes twice running.
  claim if succeeds {
    every later, lesson in result {
      every earlier in 0..later { result[earlier].number != lesson.number }
    }
  }

  claim if succeeds {
    every at in 1..result.size { result[at - 1].answer() != result[at].answer() }
  }

  favorites = make_favorites(wishes, count)
  reserved = favorite_numbers(wishes)
  var lessons = List<Puzzle>(), last_found: Number? = none
  for index, wish in wishes {
    invariant lessons.size == index and is_as_asked(lessons, wishes, start, count)
    invariant if last_found is some(found) { found >= start }
    invariant every at, lesson in lessons {
      if wishes[at] is not :favorite(_) {
        last_found is some(found)
          and lesson.number <= found
          and not wishes.has(:favorite(lesson.number))
      }
    }

    invariant every at in 1..lessons.size { lessons[at - 1].answer() != lessons[at].answer() }

    // The next favorite has been allowed for.
    invariant if lessons.last() is some(previous) and favorites.get(index) is some(next) {
      previous.answer() != next.answer()
    }

    level: Level? = match wish {
      :any_level => none
      :only(asked) => asked
      :favorite(_) => {
        lessons.push(favorites[index])
        continue
      }
    }

    gap = Gap {
      level,
      answer_before: lessons.last()?.answer(),
      answer_after: favorites.get(index + 1)?.answer(),
      reserved,
    }

    from = if last_found is some(number) { number_after(number) } else { start }
    lesson = first_fit(gap, from, count)
    last_found = lesson.number
    lessons.push(lesson)
  }

  lessons
}

spec fn are_favorites_of(favorites: Map<Int, Puzzle>, wishes: [Wish], count: TankCount) -> Bool {
  every at, wish in wishes { favorites.has(at) == (wish is :favorite(_)) }
    and every at, made in favorites {
      0 <= at < wishes.size
        and wishes[at] == :favorite(made.number)
        and made.layout.size == count
        and made == puzzle.make(made.number, count)
        and if favorites.get(at - 1) is some(previous) { previous.answer() != made.answer() }
    }
}

// Returns the favorites by their lessons' indexes. Fails if they alone would repeat a puzzle, or
// give one answer twice running.
fn make_favorites(wishes: [Wish], count: TankCount) -> Map<Int, Puzzle> {
  claim fails == do_favorites_clash(wishes, count)
  claim if succeeds { are_favorites_of(result, wishes, count) }

  var favorites = Map<Int, Puzzle>()
  for index, wish in wishes {
    invariant are_favorites_of(favorites, wishes[..index], count)
    invariant not do_favorites_clash(wishes[..index], count)

    :favorite(number) = wish else continue
    if wishes[..index].find(wish) is some(earlier) {
      fail Clash { earlier, later: index, likeness: :same_puzzle(number) }
    }

    made = puzzle.make(number, count)
    if favorites.get(index - 1)?.answer() == made.answer() {
      fail Clash { earlier: index - 1, later: index, likeness: :same_answer(made.answer()) }
    }

    favorites[index] = made
  }

  favorites
}

fn favorite_numbers(wishes: [Wish]) -> List<Number> {
  wishes.filter_map(wish => if wish is :favorite(number) { number } else { none })
}

// A lesson that the search has to fill.
data Gap {
  level: Level?,         // none if any will do
  answer_before: Char?,  // the answer of the lesson before
  answer_after: Char?,   // the answer of the lesson after, if that's a favorite
  reserved: [Number],    // the number of every favorite in the plan
}

fn Gap.fits(self, made: Puzzle) -> Bool {
  (@level is none or @level == grade(made.outcome).level)
    and not @reserved.has(made.number)
    and made.answer() != @answer_before
    and made.answer() != @answer_after
}

// Returns the first puzzle, from `start` up, that fits the gap.
fn first_fit(gap: Gap, start: Number, count: TankCount) -> Puzzle {
  var number = start
  loop {
    made = puzzle.make(number, count)
    if gap.fits(made) { return made }
    number = number_after(number)
  }
}

fn number_after(number: Number) -> Number { number.checked_add(1) else fail OutOfNumbers {} }

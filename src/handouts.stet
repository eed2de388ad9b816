// Turns a plan's puzzles into what the teacher gets: the named sheets, and the list of lessons.
import ./batch { NewFile }
import ./grading { Grade, grade }
import ./puzzle { Puzzle }
import ./sheet

// Returns how the lesson at this index is numbered for the teacher.
pub fn label(index: Size) -> Text { (index + 1).zero_pad(2) }

pub fn sheets(lessons: [Puzzle]) -> List<NewFile> {
  claim result.size == 2 * lessons.size
  claim every at, lesson in lessons {
    result[2 * at].contents == sheet.question(lesson)
      and result[2 * at + 1].contents == sheet.key(lesson)
  }

  var files = List<NewFile>()
  for index, made in lessons {
    files.push(NewFile { name: "puzzle-{label(index)}.svg", contents: sheet.question(made) })
    files.push(NewFile { name: "key-{label(index)}.svg", contents: sheet.key(made) })
  }

  files
}

pub fn listing(lessons: [Puzzle]) -> Text {
  var lines = ""
  for index, made in lessons { lines.add("{label(index)}. {describe(made)}\n") }
  lines
}

fn describe(made: Puzzle) -> Text {
  Grade { level, lowest_rim, lowest_pipe } = grade(made.outcome)
  heading = "Puzzle {made.number}, {made.layout.size} tanks, {level.name}"
  guesses = "lowest rim {made.letter(lowest_rim)}, lowest pipe {made.letter(lowest_pipe)}"
  "{heading}: answer {made.answer()}, {guesses}"
}

// Reads the words of --plan, each of which says what the teacher wants for one lesson.
import ./grading { Level }
import ./puzzle { Number }

const max_lessons = 30

pub type Wish = any_level | only(Level) | favorite(Number)

pub type BadPlan = empty_word | unknown_word(Text) | too_many_words

BadPlan is Shown {
  fn text(self) -> LogLine {
    match self {
      :empty_word => "--plan has an empty word"
      :unknown_word(word) =>
        "--plan takes easy, medium, hard, any or a puzzle number, and not {word}"
      :too_many_words => "--plan takes at most {max_lessons} words"
    }
  }
}

// Reads words that are joined by commas, one for each lesson.
pub fn parse(words: Str) -> List<Wish> {
  // Each word that's a number asks for that puzzle in its own place, and no other word does.
  claim if succeeds {
    result.size == words.split(',').list().size and every at, word in words.split(',').list() {
      if result[at] is :favorite(number) {
        word.parse_digits(10) == number
      } else {
        word.parse_digits(10) is none
      }
    }
  }

  wishes = words.split(',').map(word => parse_word(word))
  if wishes.size > max_lessons { fail BadPlan.too_many_words }
  wishes
}

fn parse_word(word: Str) -> Wish {
  if word == "" { fail BadPlan.empty_word }
  if word == "any" { return :any_level }
  if word.parse_digits(10) is some(number) { return :favorite(number) }
  :only(Level.from_name(word) else fail BadPlan.unknown_word(word))
}

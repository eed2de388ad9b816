test "reads 1 to 30 words" {
  expect parse("hard") == [:only(:hard)]
  expect parse("easy,any,medium") == [:only(:easy), :any_level, :only(:medium)]
  expect parse("any,".repeat(29) + "any").size == 30
  expect parse("any,".repeat(30) + "any") fails BadPlan.too_many_words
}

test "refuses an empty word" {
  expect parse(each("", ",", "easy,", ",easy", "easy,,hard")) fails BadPlan.empty_word
}

test "refuses an unknown word" {
  word = each("tough", "Easy", "ANY", " hard", "hard ", "any_level")
  expect parse("easy,{word}") fails BadPlan.unknown_word(unknown) and unknown == word
}

test "reads a favorite's number, whatever zeros lead it" (number: Number, zeros: u8) {
  expect parse("easy,{"0".repeat(zeros)}{number}") == [:only(:easy), :favorite(number)]
}

test "a favorite is from 0 to the last number, and counts toward the 30 words" {
  expect parse("0,000,9223372036854775807")
    == [:favorite(0), :favorite(0), :favorite(Int.max_value())]
  expect parse("any,".repeat(29) + "7").size == 30
  expect parse("any,".repeat(30) + "7") fails BadPlan.too_many_words
}

test "any other way to write a number is an unknown word" {
  too_large = ["9223372036854775808", "18446744073709551621", "9".repeat(40)]
  for word in too_large[..]
      + ["+5", "-5", "-0", "1.5", "1e3", "0x10", "1_000", " 5", "5 ", "٥", "５"] {
    expect parse("100,{word}") fails BadPlan.unknown_word(unknown) and unknown == word
  }
}

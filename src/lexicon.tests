expect words("\"Kindly,\" (Row Twenty-Two) isn't!") == ["kindly", "row", "twenty", "two", "isn't"]

test "a line's stresses come from its words" {
  syllables = stresses("Fold it, the curtain.") else panic("these words are listed")
  expect syllables == [:heavy, :free, :weak, :strong, :weak]
}

test "unknown words, figures and unfilled blanks can't be read" {
  expect stresses(each("the zeugma", "Row 14", "the \{green}")) is none
}

test "lines rhyme by sound, whatever their spelling and punctuation" {
  expect rhymes("obstructing Row Fourteen", "report to the machine.")
  expect rhymes("(Heaven!)", "eleven")
}

test "a repeat, an echo or another sound isn't a rhyme" {
  expect not rhymes("Row Fourteen", each("Fourteen", "the canteen", "Heaven", "zeugma", ""))
}

test "every word of a family has its last stress in the same place" {
  var tails = Map<Int, Int>()
  for word, sound in endings_by_word {
    syllables = stresses(word) else panic("stresses.txt lacks {word}")
    stressed = syllables.find_last_where(stress => stress != :weak) else panic("{word} is weak")
    tail = syllables.size - stressed
    expect (word, tails.get_or_insert(sound.family, tail)) == (word, tail)
  }
}

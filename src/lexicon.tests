expect words("\"Kindly,\" (Row Twenty-Two) isn't!") == ["kindly", "row", "twenty", "two", "isn't"]

test "a line's stresses come from its words" {
  syllables = stresses("Fold it, the curtain.") else panic("these words are listed")
  expect syllables == [:heavy, :free, :weak, :strong, :weak]
}

test "unknown words, figures and unfilled blanks can't be read" {
  expect stresses(each("the zeugma", "Row 14", "the \{green}")) is none
}

test "lines rhyme by sound, whatever their spelling and punctuation" {
  expect rhymes("obstructing Row Fourteen", "report to the machine.")
  expect rhymes("(Heaven!)", "eleven")
}

test "a repeat, an echo or another sound isn't a rhyme" {
  expect not rhymes("Row Fourteen", each("Fourteen", "the canteen", "Heaven", "zeugma", ""))
}

test "every word of a family has its last stress in the same place" {
  var tails = Map<Int, Int>()
  for word, sound in endings_by_word {
    syllables = stresses(word) else panic("stresses.txt lacks {word}")
    stressed = syllables.find_last_where(stress => stress != :weak) else panic("{word} is weak")
    tail = syllables.size - stressed
    expect (word, tails.get_or_insert(sound.family, tail)) == (word, tail)
  }
}

test "two listed words rhyme just if they share a row, and aren't joined by =" {
  var listed = List<(Str, Str, Str)>()
  for row in rhymes_file.lines().filter(row => not row.starts_with("#")) {
    for group in row.words() {
      for word in group.split('=') { listed.push((word, group, row)) }
    }
  }

  for (word, group, row) in listed {
    heard = listed.filter(other => rhymes(word, other.0))
    expect heard == listed.filter(other => other.2 == row and other.1 != group)
    expect (word, heard.is_empty()) == (word, false)
  }
}

test "only a line's last word makes its rhyme" {
  expect not rhymes("green curtain", each("the machine", "machine in Heaven"))
  expect rhymes("Bay Twenty-Two", "you")
  expect rhymes("green-blue", "you") and not rhymes("green-blue", "machine")
}

// The meter would let a word with no stress go almost anywhere.
test "every longer word has one main stress, or else a syllable that can take it" {
  for word, syllables in stresses_by_word {
    strong = syllables.count(stress => stress == :strong)
    is_marked = syllables.size == 1 or strong == 1 or (strong == 0 and syllables.has(:free))
    expect (word, is_marked) == (word, true)
  }
}

import random
import ./helpers { Reply, case_after }
import ./poet { Poet }
import ./reader { Part, read_notice }

test "a line that's too wide is turned over, and loses no word" {
  expect indented("short", "  ") == "  short\n"
  long = "word ".repeat(17).trim()
  expect indented(long, "  ") == "  {"word ".repeat(14).trim()}\n          word word word\n"
}

test "amounts line up at the right margin" {
  row = account_row("Total", each("£5", "-£25", "struck off"))
  expect row.trim().char_count() == width
}

test "a pardon shows on its hour's notice, and in the account" {
  var played = Case(random.new(1))
  played.answer(:appeal(:sign))
  price = played.ledger.citations[2].price
  expect notice(played, []).contains(account_row("Cited: shining in a reckless way", "£{price}"))

  played.answer(:apologize(:bow))
  struck = account_row("Struck off: shining in a reckless way", "-£{price}")
  expect notice(played, []).contains(struck)

  back_page = schedules(played)
  expect back_page.contains("11 p.m.   \"I didn't see the sign.\"\n")
  expect back_page.contains(account_row("11 p.m.   shining in a reckless way", "struck off"))
  expect back_page.contains("Adjourned.")
}

test "a limerick's short lines are set in" {
  var attendant = Poet(random.new(0))
  text = stanza_text(attendant.compose("warning.close"))
  expect text.lines().map(line => line.size - line.trim_start().size) == [2, 2, 5, 5, 2]
}

test "a notice shows every line that he composed, and no other" (seed: Int, replies: [Reply; 8]) {
  var attendant = Poet(random.stream(seed, 1))
  for hour in 0..=8 {
    played = case_after(seed, replies[..hour])
    sections = notices.write(edit attendant, played)
    expect read_notice(notice(played, sections)).parts == sections.map(section => Part {
      title: section.title.upper_ascii(),
      paragraphs: section.paragraphs.map(stanzas => stanzas.flat_map(stanza => stanza.lines)),
    })
  }
}

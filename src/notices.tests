import random

fn text_of(sections: [Section]) -> Text {
  stanzas = sections.flat_map(section => section.paragraphs.flat_map(paragraph => paragraph))
  stanzas.flat_map(stanza => stanza.lines).join("\n")
}

fn mentions(sections: [Section], phrase: Str) -> Bool {
  text_of(sections).lower_ascii().contains(phrase.lower_ascii())
}

test "the announcement opens as the spec does, and cites two offenses" (seed: Int) {
  var poet = Poet(random.new(seed))
  opened = Case(random.new(seed))
  notice = write(edit poet, opened)
  expect text_of(notice).starts_with("""
    Will the owner of the curtain, green, obstructing Row Fourteen
    kindly fold it out of Heaven and report to the machine.
    """)
  expect opened.ledger.citations.count(cited => mentions(notice, cited.offense)) == 2
}

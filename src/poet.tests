fn draft_lines(source: Str, facts: [Fact], seed: Int) -> List<Text>? {
  var poet = Poet(random.new(seed))
  poet.draft(book.parse("== sample : memo\n{source}")[0], facts)?.lines
}

test "he takes the phrasing that scans and the line that rhymes" (seed: Int) {
  source = """
    \{Offense} Row Fourteen:
    report to Row Eleven, Heaven.
    | report it to the green canteen.
    | report it to the green machine.
    """
  fact = Fact { blank: :offense, phrasings: ["obstructing", "the curtain is in", "curtain"] }
  lines = draft_lines(source, [fact], seed) else panic("one choice fits")
  expect lines == ["The curtain is in Row Fourteen:", "report it to the green machine."]
}

test "he writes nothing when a fact is missing" {
  source = "The \{color} machine in Row Fourteen:\nreport it to the green machine."
  expect draft_lines(source, [Fact { blank: :color, phrasings: ["green"] }], 0) is not none
  expect draft_lines(source, [], 0) is none
}

test "one pattern gives different stanzas for different seeds" {
  var stanzas = Set<List<Text>>()
  for seed in 0..60 {
    var poet = Poet(random.new(seed))
    stanzas.add(poet.compose("announcement.close").lines)
  }

  expect stanzas.size >= 12
}

import ./aurora { Apology, Color, Excuse, Move, Place }
import ./case
import ./facts as phrased
import ./helpers { all_offenses }
import ./ledger { Citation }
import ./money
import ./reader { heard_price }
import ./notices
import ./plot { Attempt, Defect, Subplot }

fn draft_lines(source: Str, facts: [Fact], seed: Int) -> List<Text>? {
  var poet = Poet(random.new(seed))
  poet.draft(book.parse("== sample : memo\n{source}")[0], facts)?.lines
}

test "he takes the phrasing that scans and the line that rhymes" (seed: Int) {
  source = """
    \{Offense} Row Fourteen:
    report to Row Eleven, Heaven.
    | report it to the green canteen.
    | report it to the green machine.
    """
  fact = Fact { blank: :offense, phrasings: ["obstructing", "the curtain is in", "curtain"] }
  lines = draft_lines(source, [fact], seed) else panic("one choice fits")
  expect lines == ["The curtain is in Row Fourteen:", "report it to the green machine."]
}

test "he writes nothing when a fact is missing" {
  source = "The \{color} machine in Row Fourteen:\nreport it to the green machine."
  expect draft_lines(source, [Fact { blank: :color, phrasings: ["green"] }], 0) is not none
  expect draft_lines(source, [], 0) is none
}

test "one pattern gives different stanzas for different seeds" {
  var stanzas = Set<List<Text>>()
  for seed in 0..60 {
    var poet = Poet(random.new(seed))
    stanzas.add(poet.compose("announcement.close").lines)
  }

  expect stanzas.size >= 12
}

// Returns everything that a case could put in a blank.
fn possible_facts(blank: Blank) -> List<Fact> {
  match blank {
    :offense => all_offenses().map(name => Fact { blank, phrasings: [name] })
    :price => case.tariff.map(price => Fact { blank, phrasings: money.phrasings(price) })
    :total => List.filled_by(690 - 12, above => phrased.total(13 + above))
    :excuse => Excuse.all.map(given => phrased.excuse(given))
    :then => List.filled_by(9, hour => phrased.time(hour))
    :color | :hue => Color.all.flat_map(worn => phrased.color(worn)).filter(f => f.blank == blank)
    :was => Color.all.map(worn => phrased.former_color(worn))
    :driver => plot.drivers.map(name => phrased.driver(name))
  }
}

// Returns every combination of facts for the blanks that a pattern has.
fn situations(pattern: Pattern) -> List<List<Fact>> {
  source = pattern.lines.map(wordings => wordings.join(" ")).join(" ").lower_ascii()
  var found: List<List<Fact>> = [[]]
  for blank in Blank.all {
    if not source.contains("\{{blank.name}}") { continue }
    possible = possible_facts(blank)
    found = found.flat_map(others => possible.map(fact => copy others + [fact]))
  }

  found
}

test "every pattern rhymes and scans, whatever the facts of the case" {
  set_time_limit(120s)
  var poet = Poet(random.new(0)), failures = List<Text>()
  for pattern in book.patterns {
    if situations(pattern).first_where(facts => poet.draft(pattern, facts) is none) is some(facts) {
      failures.push("{pattern.lines[0][0]} {facts.map(fact => fact.phrasings[0])}")
    }
  }

  expect failures == []
}

test "every pattern that cites, strikes off or itemizes an offense says its price" {
  passage = each(
    "cite.first",
    "cite.plain",
    "cite.stirred",
    "cite.rapt",
    "strike",
    "fine.dry",
    "fine.grand",
  )
  cited = Citation { hour: 0, offense: "being over seven feet", price: each(case.tariff) }
  var poet = Poet(random.new(cited.price))
  for pattern in book.patterns {
    if not pattern.passages.has(passage) { continue }
    couplet = poet.draft(pattern, phrased.citation(cited)) else panic("every pattern scans")
    expect heard_price(couplet.lines.join(" "), cited.offense) == cited.price
  }
}

// The search would quietly pass over an alternative that limps or has no rhyme.
test "every wording in the book can be used" {
  set_time_limit(120s)
  var poet = Poet(random.new(0)), unusable = List<Text>()
  for pattern in book.patterns {
    possible = situations(pattern)
    for at, wordings in pattern.lines {
      for wording in wordings {
        var forced = copy pattern
        forced.lines[at] = [wording]
        if possible.all(facts => poet.draft(forced, facts) is none) { unusable.push(wording) }
      }
    }
  }

  expect unusable == []
}

test "every pattern in the book turns up in some night" {
  set_time_limit(120s)
  var seen = Set<Int>()
  for seed in 0..1500 {
    var rng = random.stream(seed, 2), poet = Poet(random.stream(seed, 1))
    var played = case.Case(random.stream(seed, 0))
    favorite = Move.all[seed % 4]
    _ = notices.write(edit poet, played)
    while not played.is_closed() {
      played.answer(played.offer(if rng.chance(0.7) { favorite } else { Move.all[rng.below(4)] }))
      _ = notices.write(edit poet, played)
    }

    seen.add_all(poet.spent)
  }

  for at, pattern in book.patterns {
    expect (pattern.lines[0][0], seen.has(at)) == (pattern.lines[0][0], true)
  }
}

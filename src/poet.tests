import ./aurora { Answer, Apology, Color, Excuse, Move, Place }
import ./case { Case, Register }
import ./facts as phrased
import ./helpers { Reply, all_offenses, answer_for, case_after, memory_of, night_after, offered }
import ./ledger { Citation }
import ./lexicon
import ./money
import ./night { Night }
import ./reader { heard_colors, heard_price, heard_sum }
import ./notices
import ./plot { Attempt, Defect, Ruling, Subplot }
import ./page

fn draft_lines(source: Str, facts: [Fact], seed: Int) -> List<Text>? {
  var poet = Poet(random.new(seed))
  poet.draft(book.parse("== sample : memo\n{source}")[0], facts)?.lines
}

test "he takes the phrasing that scans and the line that rhymes" (seed: Int) {
  source = """
    \{Offense} Row Fourteen:
    report to Row Eleven, Heaven.
    | report it to the green canteen.
    | report it to the green machine.
    """
  fact = Fact { blank: :offense, phrasings: ["obstructing", "the curtain is in", "curtain"] }
  lines = draft_lines(source, [fact], seed) else panic("one choice fits")
  expect lines == ["The curtain is in Row Fourteen:", "report it to the green machine."]
}

test "he writes nothing when a fact is missing" {
  source = "The \{color} machine in Row Fourteen:\nreport it to the green machine."
  expect draft_lines(source, [Fact { blank: :color, phrasings: ["green"] }], 0) is not none
  expect draft_lines(source, [], 0) is none
}

test "one pattern gives different stanzas for different seeds" {
  var stanzas = Set<List<Text>>()
  for seed in 0..60 {
    var poet = Poet(random.new(seed))
    stanzas.add(poet.compose("announcement.close").lines)
  }

  expect stanzas.size >= 12
}

// Returns everything that a case could put in a blank.
fn possible_facts(blank: Blank) -> List<Fact> {
  match blank {
    :offense => all_offenses().map(name => Fact { blank, phrasings: [name] })
    :price => case.tariff.map(price => Fact { blank, phrasings: money.phrasings(price) })
    :total => List.filled_by(690 - 12, above => phrased.total(13 + above))
    :excuse => Excuse.all.map(given => phrased.excuse(given))
    :then => List.filled_by(9, hour => phrased.time(hour))
    :color | :hue => Color.all.flat_map(worn => phrased.color(worn)).filter(f => f.blank == blank)
    :was => Color.all.map(worn => phrased.former_color(worn))
    :driver => plot.drivers.map(name => phrased.driver(name))
  }
}

// Returns every combination of facts for the blanks that a pattern has.
fn situations(pattern: Pattern) -> List<List<Fact>> {
  source = pattern.lines.map(wordings => wordings.join(" ")).join(" ").lower_ascii()
  var found: List<List<Fact>> = [[]]
  for blank in Blank.all {
    if not source.contains("\{{blank.name}}") { continue }
    possible = possible_facts(blank)
    found = found.flat_map(others => possible.map(fact => copy others + [fact]))
  }

  found
}

test "every pattern rhymes and scans, whatever the facts of the case" {
  set_time_limit(120s)
  var poet = Poet(random.new(0)), failures = List<Text>()
  for pattern in book.patterns {
    if situations(pattern).first_where(facts => poet.draft(pattern, facts) is none) is some(facts) {
      failures.push("{pattern.lines[0][0]} {facts.map(fact => fact.phrasings[0])}")
    }
  }

  expect failures == []
}

test "every pattern that cites, strikes off or itemizes an offense says its price" {
  passage = each(
    "cite.first",
    "cite.plain",
    "cite.stirred",
    "cite.rapt",
    "strike",
    "fine.dry",
    "fine.grand",
  )
  cited = Citation { hour: 0, offense: "being over seven feet", price: each(case.tariff) }
  var poet = Poet(random.new(cited.price))
  for pattern in book.patterns {
    if not pattern.passages.has(passage) { continue }
    couplet = poet.draft(pattern, phrased.citation(cited)) else panic("every pattern scans")
    expect heard_price(couplet.lines.join(" "), cited.offense) == cited.price
  }
}

// Returns the lines of every stanza that he could make of a pattern.
fn all_stanzas(pattern: Pattern, facts: [Fact]) -> List<List<Text>> {
  var stanzas: List<List<Text>> = [[]]
  for at, wordings in pattern.lines {
    lines = scanning_lines(pattern.form, at, wordings, facts)
    stanzas = stanzas.flat_map(start => {
      lines.filter(line => pattern.form.rhymes_after(start, line)).map(line => copy start + [line])
    })
  }

  stanzas
}

test "every total is heard as itself, in whole pounds, however he words it" {
  total = each(13..=690)
  passage = each("fine.total", "recall.fine")
  patterns = book.patterns.filter(pattern => pattern.passages.has(passage))
  expect patterns.all(pattern => pattern.form.line_count() == 2)

  couplets = patterns.flat_map(pattern => all_stanzas(pattern, [phrased.total(total)]))
  expect not couplets.is_empty()
  expect couplets.filter(lines => heard_sum(lines.join(" ")) != total) == []

  // The fine has said all of it by the end of its first line.
  if passage == "fine.total" {
    expect couplets.filter(lines => heard_sum(lines[0]) != total) == []
  }
}

// The search would quietly pass over an alternative that limps or has no rhyme.
test "every wording in the book can be used" {
  set_time_limit(120s)
  var poet = Poet(random.new(0)), unusable = List<Text>()
  for pattern in book.patterns {
    possible = situations(pattern)
    for at, wordings in pattern.lines {
      for wording in wordings {
        var forced = copy pattern
        forced.lines[at] = [wording]
        if possible.all(facts => poet.draft(forced, facts) is none) { unusable.push(wording) }
      }
    }
  }

  expect unusable == []
}

// Returns the last word of each line that he had a choice of.
fn chosen_rhymes(pattern: Pattern, lines: [Text]) -> List<Text> {
  var rhymes = List<Text>()
  for at, line in lines {
    if pattern.lines[at].size > 1 { rhymes.extend(lexicon.words(line).last_items(1)) }
  }

  rhymes
}

// Returns how often the most used of the rhymes has been heard, which is 0 if they're all fresh.
fn staleness(rhymes: [Text], heard: [Text]) -> Int {
  rhymes.map(rhyme => heard.count(other => other == rhyme)).max() else panic("he had a choice")
}

// Has him use the pattern at `at` once a night, with that night's facts.
fn expect_freshest_rhymes(at: Int, nights: [List<Fact>], seed: Int) {
  pattern = book.patterns[at]
  passage = pattern.passages[0]
  rivals = positions_where(other => other.passages.has(passage)).filter(other => other != at)

  var tellings = Map<Joke, Int>(), heard = List<Text>()
  for night, facts in nights {
    var poet = Poet { rng: random.stream(seed, night), spent: Set.of(rivals), tellings }
    rhymes = chosen_rhymes(pattern, poet.compose(passage, facts).lines)
    possible = all_stanzas(pattern, facts).map(lines => chosen_rhymes(pattern, lines))
    expect possible.filter(other => staleness(other, heard) < staleness(rhymes, heard)) == []

    heard.extend(rhymes)
    for joke in poet.told { tellings.increment(joke) }
  }
}

// Neighboring facts, such as £413 and £414, are the likeliest to compete for a rhyme.
test "night after night, no stanza has a staler rhyme than it needs" {
  set_time_limit(120s)
  at = each(positions_where(pattern => pattern.lines.any(wordings => wordings.size > 1)))
  for seed, neighbors in situations(book.patterns[at]).chunks(7).list() {
    expect_freshest_rhymes(at, copy neighbors + neighbors.reversed(), seed)
  }
}

// Returns a night that's mostly spent on one move. The later seeds follow a night of that move
// alone, so that old excuses come up often, and the last twenty repeat one excuse.
fn sample_night(seed: Int) -> Night {
  var rng = random.stream(seed, 2), earlier = List<Night>()
  favorite = Move.all[seed % 4]
  if seed >= 1500 { earlier.push(night_after(seed / 3, offered([favorite; 8]))) }
  moves = List.filled_by(8, _ => if rng.chance(0.7) { favorite } else { Move.all[rng.below(4)] })
  replies = if seed < 2000 { offered(moves) } else { List.filled(8, Reply.repeated) }
  night_after(seed, replies, memory_of(earlier))
}

test "every pattern in the book turns up in some night" {
  set_time_limit(120s)
  var told = Set<Joke>()
  for seed in 0..2020 {
    told.extend(sample_night(seed).remembered()?.jokes else panic("it's dawn"))
  }

  untold = book.patterns.filter(pattern => not told.has(pattern.joke()))
  expect untold.map(pattern => "{pattern.passages[0]}: {pattern.lines[0][0]}") == []
}

fn positions_where(is_wanted: fn(Pattern) -> Bool) -> List<Int> {
  List.filled_by(book.patterns.size, at => at).filter(at => is_wanted(book.patterns[at]))
}

const shared_patterns: List<Int> = positions_where(pattern => pattern.passages.size > 1)

// Writes the hour's notice, and returns the passage of each stanza. The poet is denied the patterns
// that passages share, so each one that he uses shows what he was asked for.
fn passages_asked(played: Case) -> List<Text> {
  var poet = Poet { rng: random.new(0), spent: Set.of(shared_patterns) }
  _ = notices.write(edit poet, played)
  poet.spent.keys()[shared_patterns.size..].map(at => copy book.patterns[at].passages[0])
}

fn register_of(passage: Str) -> Register? { Register.from_name(try passage.cut_last('.').1) }

// `registers` has one for each hour, from ten o'clock.
fn expect_registers(seed: Int, replies: [Reply], registers: [Register]) {
  for hour, register in registers {
    played = case_after(seed, replies[..hour])

    // The first offense has a passage of its own.
    cited = played.ledger.citations[1..].count(citation => citation.hour == hour)
    var kinds: List<Text> = List.filled(cited, "cite")
    if played.paper() is :clamping | :witness { kinds.push(played.paper().name) }
    if hour < 8 { kinds.push("remark") }

    graded = passages_asked(played).filter(passage => register_of(passage) is not none)
    expect graded.sorted() == kinds.map(kind => "{kind}.{register.name}").sorted()

    sky = ["glimmering", "streaming", "blazing"][Int(register)]
    expect page.notice(played, []).contains(", {sky} over ")
  }
}

test "each hour's verse is in that hour's register" (seed: Int, replies: [Reply; 8]) {
  var registers: List<Register> = [:plain], glow = 0
  for reply in replies {
    glow += match reply {
      :appeal | :chosen(_) | :repeated | :apologize => 2
      :color | :named(_) => 3
      :spread => 4
    }

    registers.push(if glow >= 14 { :rapt } else if glow >= 6 { :stirred } else { :plain })
  }

  expect_registers(seed, replies, registers)
}

test "his verse swells soonest for spreading, and latest for meekness" (seed: Int) {
  (reply, initials) = each(
    (Reply.spread, "ppssrrrrr"),
    (Reply.color, "ppsssrrrr"),
    (Reply.appeal, "pppssssrr"),
    (Reply.apologize, "pppssssrr"),
  )
  registers = initials.bytes.filter_map(
    initial => Register.all.first_where(register => register.name[0] == initial)
  )
  expect_registers(seed, [reply; 8], registers)
}

test "a register's patterns are its own, and the meter of his remarks swells with it" {
  expect shared_patterns.all(
    at => book.patterns[at].passages.all(name => register_of(name) is none)
  )

  (passage, form) = each(
    ("remark.plain", Form.memo),
    ("remark.stirred", Form.quatrain),
    ("remark.rapt", Form.gallop),
  )
  expect positions_where(pattern => pattern.passages.has(passage) and pattern.form != form) == []
}

test "the subplot and its coda follow the answer in its last hour" (
  seed: Int,
  replies: [Reply; 8],
) {
  var asked = List<Text>(), outcome = ""
  for at, reply in replies {
    played = case_after(seed, replies[..=at])
    asked.append(passages_asked(played))
    if played.paper() == :resolution {
      is_meek = reply is :appeal | :chosen(_) | :repeated | :apologize
      outcome = "{played.plot.subplot.name}.{if is_meek { "meek" } else { "bold" }}"
    }
  }

  endings = asked.filter(passage => passage.contains(".meek") or passage.contains(".bold"))
  expect endings == [outcome, "{outcome}.coda"]
}

test "the regulation in the verse is the one that the case finds" (seed: Int, replies: [Reply; 8]) {
  played = case_after(seed, replies)
  ruling = played.ruling() else panic("the aurora may always stay")
  found = passages_asked(played).filter(passage => passage.cut('.').0 is "ruling" | "order")
  expect found == ["ruling.{ruling.name}", "order.{ruling.name}"]
}

// The passages in which he goes back over the night, by how their names begin.
const recollections = [
  "color.again", "apology.refused", "evidence", "remark", "review", "summons.excuse",
  "summons.apologize", "summons.color", "summons.spread", "repeat",
]

const counts = [
  "once", "twice", "two", "three", "second", "third", "half", "each", "every", "only me", "alone",
  "nobody",
]

// Returns the phrases with a count in them that these replies bear out, or that aren't about them.
fn fair_counts(replies: [Reply]) -> List<Text> {
  var fair: List<Text> = ["at once", "once more", "a marble once", "half of my life"]
  if replies is [.., :apologize, :apologize] { fair.push("two in quick succession") }
  if replies is [.., :appeal | :chosen(_) | :repeated, _, _] { fair.push("two hours ago") }
  if replies.count(reply => reply == :apologize) >= replies.size / 2 {
    fair.push("sorry half the night")
  }

  fair
}

fn has_unfounded_count(line: Str, replies: [Reply]) -> Bool {
  var spoken = " {lexicon.words(line).join(" ")} "
  for phrase in fair_counts(replies) { spoken = spoken.replace(phrase, "") }
  counts.any(count => spoken.contains(" {count} "))
}

test "whichever pattern he picks, the case bears out his counts" (seed: Int, replies: [Reply; 8]) {
  for hour in 1..=8 {
    asked = passages_asked(case_after(seed, replies[..hour]))
      .filter(name => recollections.any(start => name.starts_with(start)))
    for pattern in book.patterns {
      if not pattern.passages.any(name => asked.has(name)) { continue }
      for wordings in pattern.lines {
        expect wordings.filter(line => has_unfounded_count(line, replies[..hour])) == []
      }
    }
  }
}

// Returns the color that the aurora always is when he writes this passage, if there is one.
fn certain_color(passage: Str) -> Color? {
  if passage == "announcement.call" { return :green }
  Color.from_name(try passage.strip_prefix("color."))
}

test "a pattern's own words give the aurora a color only where it can be no other" {
  var presumptions = List<Text>()
  for pattern in book.patterns {
    for wording in pattern.lines.flat_map(wordings => wordings) {
      named = heard_colors(wording.replace("\{was}", "red"), just_left: :red)
      if named.any(color => pattern.passages.any(passage => certain_color(passage) != color)) {
        presumptions.push(wording)
      }
    }
  }

  expect presumptions == []
}

// A passage has `own` patterns to itself, and `shared` more that its `rivals` may get to first.
data Supply { own: Int = 0, shared: Int = 0, rivals: Set<Text> = Set() }

const supplies: Map<Text, Supply> = count_supplies()

fn count_supplies() -> Map<Text, Supply> {
  var found = Map<Text, Supply>()
  for pattern in book.patterns {
    for passage in pattern.passages {
      edit supply = found.get_or_insert(passage, Supply {})
      if pattern.passages.size == 1 { supply.own += 1 } else { supply.shared += 1 }
      supply.rivals.extend(pattern.passages.filter(other => other != passage))
    }
  }

  found
}

// Says whether a passage has a fresh pattern left, whichever ones he picked for the earlier
// stanzas.
fn is_in_stock(passage: Str, earlier: [Text]) -> Bool {
  supply = supplies.get(passage) else return false
  lost = if supply.shared == 0 {
    0
  } else {
    min(supply.shared, earlier.count(other => supply.rivals.has(other)))
  }

  earlier.count(other => other == passage) + lost < supply.own + supply.shared
}

// Plays on with each of the choices until there are none, and counts the ways that it did so.
fn explore(played: Case, edit asked: List<Text>, choices: fn(Case) -> List<Answer>) -> Int {
  asked_before = asked.size
  for passage in passages_asked(played) {
    if not is_in_stock(passage, asked) {
      panic("{passage} may run out after {played.turns.map(turn => turn.answer)}")
    }

    asked.push(passage)
  }

  var ways = 0
  for answer in choices(played) {
    var next = copy played
    next.answer(answer)
    ways += explore(next, edit asked, choices)
  }

  asked.truncate(asked_before)
  max(ways, 1)
}

fn count_stocked(seed: Int, hours: Int, choices: fn(Case) -> List<Answer>) -> Int {
  var asked = List<Text>()
  explore(Case(random.new(seed)), edit asked, played => if played.hour() < hours {
    choices(played)
  } else {
    []
  })
}

fn offers(played: Case) -> List<Answer> { Move.all.map(move => played.offer(move)) }

// The orders differ only in what comes before the fine. slow/every_night.stet takes each to dawn.
test "no passage can run out by the fine, in any running order" {
  set_time_limit(300s)
  seeds =
    Map.of(List.filled_by(200, seed => seed), seed => (Case(random.new(seed)).plot.papers, seed))
  expect seeds.size == 12
  expect count_stocked(each(seeds.values()), 6, offers) == 4096
}

test "no passage can run out by dawn, whatever the moves" {
  set_time_limit(300s)
  expect count_stocked(0, 8, offers) == 65_536
}

// Of the colors that the aurora hasn't been yet, one stands for all.
test "no passage can run out, however the aurora goes back through its colors" {
  set_time_limit(120s)
  ways = count_stocked(0, 8, played => {
    worn = played.colors() + [Color.green]
    fresh = Color.all.first_where(color => not worn.has(color))
    Color.all
      .filter(color => color != played.color() and (worn.has(color) or fresh == color))
      .map(color => Answer.color(color))
  })

  expect ways == 4111
}

// One excuse that hasn't been given stands for all of those, and the latest for those that have.
test "no passage can run out, however the aurora repeats its excuses" {
  set_time_limit(120s)
  ways = count_stocked(0, 8, played => {
    var answers: List<Answer> = [played.offer(:appeal), played.offer(:spread)]
    answers.push_unique(answer_for(played, :repeated))
    answers
  })

  expect ways == 3281
}

test "no passage can run out when named colors mix with moves" (seed: Int, replies: [Reply; 8]) {
  expect count_stocked(seed, 8, played => [answer_for(played, replies[played.hour()])]) == 1
}

test "all that a seed can draw has its passages" {
  var needed = List<Text>()
  for row in Excuse.all {
    needed.extend([
      "appeal.{row.name}",
      "again.{row.name}",
      "witness.{row.name}",
      "review.{row.name}",
    ])
  }

  for row in Apology.all { needed.push("apology.{row.name}") }
  for row in Color.all { needed.push("color.{row.name}") }
  for row in Place.all { needed.push("spread.{row.name}") }
  for row in Defect.all { needed.push("defect.{row.name}") }
  for row in Attempt.all { needed.push("clamping.{row.name}") }
  for row in Ruling.all {
    needed.extend([
      "ruling.{row.name}",
      "order.{row.name}",
      "stayed.{row.name}",
      "lapse.{row.name}",
    ])
  }

  for row in Subplot.all {
    for scene in "arrival trouble crisis meek bold meek.coda bold.coda".words() {
      needed.push("{row.name}.{scene}")
    }
  }

  expect needed.filter(passage => not is_in_stock(passage, [])) == []
}

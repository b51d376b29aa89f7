// These tests play several nights running, each with the memory of those before it.
import ./aurora { Color, Excuse }
import ./book { Pattern }
import ./helpers { Reply, answer_for, memory_of, night_after, night_typed, whole_night }
import ./lexicon
import ./menu
import ./night { Night }
import ./reader { couplets, heard_colors, heard_sum, read_notice, rows_of, verse_lines }

data Visit { seed: Int, replies: [Reply; 8] }
type Visits = List<Visit> where 2 <= it.size <= 8

fn nights_running(visits: [Visit]) -> List<Night> {
  var nights = List<Night>()
  for visit in visits {
    nights.push(night_after(visit.seed, visit.replies, memory_of(nights)))
  }

  nights
}

// Returns a visit with the same reply at every hour.
fn all_night(seed: Int, reply: Reply) -> Visit { Visit { seed, replies: [reply; 8] } }

// Returns his memory of a first night, which is case no. 14.
fn remembering(lines: Str) -> Memory { memory_of([night_typed(14, lines)]) }

fn between(text: Str, start: Str, end: Str) -> Text {
  (text.cut_text(start).1 else panic("there's no {start}")).cut_text(end).0
}

fn printed_total(shift: Night) -> Int {
  between(shift.case_file(), "\nTotal .", "\n").cut_text("£").1?.to_int() else panic("no total")
}

fn printed_grounds(shift: Night) -> Text {
  between(shift.case_file(), "\nThe aurora may stay, ", ".\n")
}

test "a later night has its number, and the first night's cast" {
  second = night_typed(15, whole_night, remembering(whole_night)).case_file()
  expect second.starts_with("""
    NOTICE TO THE AURORA
    Nether Sludding Depot v. the Northern Lights
    Case no. 15. Night attendant: R. Thrupp.
    Night 2 of the correspondence.

    === 10 p.m.
    """)
  expect second.contains("STATEMENT OF JANICE") and second.contains("Signed, R. Thrupp")

  alone = night_typed(15, whole_night).case_file()
  expect alone.contains("STATEMENT OF MAGDA") and alone.contains("Signed, G. Mistry")
}

test "the back page owes the totals that each night printed" (visits: Visits) {
  nights = nights_running(visits)
  expect not nights[0].case_file().contains("Owing in all")

  var rows = List<(Text, Text)>(), owing = 0
  for at, shift in nights {
    owing += printed_total(shift)
    if at > 0 {
      listed = rows_of(between(shift.case_file(), "=== Arrears", "Signed"))
      expect listed == rows + [("Owing in all", "£{owing}")]
    }

    rows.push(("Night {at + 1}   {printed_grounds(shift)}", "£{printed_total(shift)}"))
  }
}

test "an adjourned night owes its fine so far, and isn't remembered" {
  second = night_typed(14, "1, 4", remembering(whole_night))
  expect printed_total(second) == 177
  expect rows_of(second.case_file()).last() == ("Owing in all", "£534")
  expect second.remembered() is none
}

// Says that each item was, at its turn, one of the `choices` that had been used least.
fn is_rotation<T: Equal + Copy>(used: [T], choices: [T]) -> Bool {
  every at in 0..used.size {
    choices.all(
      other => used[..at].count(item => item == used[at]) <= used[..at].count(item => item == other)
    )
  }
}

test "subplots, second offenses and clamping attempts each take their turn" (seeds: [Int; 13]) {
  plots =
    nights_running(seeds.map(seed => all_night(seed, :spread))).map(shift => copy shift.case.plot)
  expect is_rotation(plots.map(plot => plot.subplot), Subplot.all)
  expect is_rotation(plots.map(plot => plot.defect), Defect.all)
  expect is_rotation(plots.map(plot => plot.attempt), Attempt.all)
}

test "the seed settles a tie, among all that the first night didn't use" {
  past = remembering(whole_night)
  plots = List.filled_by(60, seed => Night(seed, past).case.plot)
  expect Set.of(plots.map(plot => plot.subplot)) == Set.of(Subplot.all.filter(it => it != :machine))
  expect Set.of(plots.map(plot => plot.defect)) == Set.of(Defect.all.filter(it => it != :lines))
  expect Set.of(plots.map(plot => plot.attempt)) == Set.of(Attempt.all.filter(it => it != :foot))
}

test "the seed gives the prices, answers and running order that it would alone" (visits: Visits) {
  for at, shift in nights_running(visits) {
    alone = nights_running(visits[at..=at])[0].case
    expect shift.case.plot.papers == alone.plot.papers
    expect shift.case.turns.map(turn => turn.answer) == alone.turns.map(turn => turn.answer)
    expect shift.case.ledger.citations.map(citation => citation.price)
      == alone.ledger.citations.map(citation => citation.price)
  }
}

test "he alternates a habit's regulations, whatever other nights come between" (seeds: [Int; 4]) {
  nights = nights_running([
    all_night(14, :appeal),
    all_night(seeds[0], :appeal),
    all_night(seeds[1], :appeal),
    all_night(seeds[2], :spread),
    all_night(seeds[3], :appeal),
  ])
  expect [0, 1, 2, 4].map(at => printed_grounds(nights[at]))
    == ["until its appeal is heard", "as evidence", "until its appeal is heard", "as evidence"]
}

test "the regulation for a habit that's new to him is the seed's" (seed: Int) {
  past = remembering("1, 1, 1, 1, 1, 1, 1, 1")
  expect printed_grounds(night_typed(seed, whole_night, past))
    == printed_grounds(night_typed(seed, whole_night))
}

// Says whether a line is this wording, with anything at all in its blanks.
fn is_worded(line: Str, wording: Str) -> Bool {
  (start, some(rest)) = wording.cut('{') else return line == wording
  after = rest.cut('}').1 else panic("the blank isn't closed")
  remainder = line.strip_prefix(start) else return false
  any at in 1..=remainder.size { is_worded(remainder[at..], after) }
}

fn has_pattern(lines: [Text], pattern: Pattern) -> Bool {
  pattern.lines.all(
    wordings => wordings.any(wording => lines.any(line => is_worded(line, wording)))
  )
}

// Finds the passage's patterns by their words on the page, and lists their first lines.
fn patterns_read(shift: Night, passage: Str) -> List<Text> {
  lines = verse_lines(shift.served)
  patterns_of(passage)
    .filter(pattern => has_pattern(lines, pattern))
    .map(pattern => copy pattern.lines[0][0])
}

fn patterns_of(passage: Str) -> List<Pattern> {
  book.patterns.filter(pattern => pattern.passages.has(passage))
}

test "no stanza is used twice more than another that he could have picked" (visits: Visits) {
  nights = nights_running(visits)
  passages = """
    cite.plain cite.stirred cite.rapt strike overlook apology.refused remark.plain remark.stirred
    remark.rapt warning.open warning.precedent warning.close clamping.open witness.open
    witness.sighting fine.open fine.dry fine.grand fine.struck summons.address summons.charge
    summons.excuse summons.close search.open search.dead_end review.open farewell recall.greeting
    recall.color recall.close lapse.enclosure repeat
    """
  for passage in passages.words() {
    var used = List<Text>()
    for shift in nights {
      used.append(patterns_read(shift, passage))
      counts = patterns_of(passage).map(pattern => used.count(line => line == pattern.lines[0][0]))
      expect counts.all(count => counts.all(other => count <= other + 1))
    }

    if passage is "cite.plain" | "farewell" { expect used.size >= nights.size }
  }
}

test "of the patterns that passages share, he takes a new one while there is one" (
  seeds: [Int; 2],
) {
  first = night_typed(seeds[0], "1, 1, 1, 1, 1, 4, 4, 4")
  second = night_typed(seeds[1], "4, 4, 4, 4, 1, 1, 1, 1", memory_of([first]))
  used = patterns_read(first, "evidence.appeal")
  expect used.size >= 3
  expect patterns_read(second, "evidence.appeal").filter(line => used.has(line)) == []
}

test "a pattern's alternative couplets take their turn too" (seeds: [Int; 4]) {
  announcements = nights_running(seeds.map(seed => all_night(seed, :spread))).map(
    shift => copy read_notice(shift.served[0]).parts[0].paragraphs.last() else panic("no verse")
  )
  for from_end in [8, 2] {
    endings = announcements.map(lines => lines[lines.size - from_end].cut_last(' ').1)
    expect Set.of(endings).size == 4
  }
}

test "the fine doesn't end on last night's joke, if it has a fresh couplet" {
  first = night_typed(250, whole_night)
  second = night_typed(251, whole_night, memory_of([first]))
  joke = "It is the finest fine I've ever seen."
  expect [first, second].map(shift => (printed_total(shift), shift.case_file().contains(joke)))
    == [(419, true), (413, false)]
}

test "no night repeats a line, however many have gone before" (visits: Visits) {
  for shift in nights_running(visits) {
    lines = verse_lines(shift.served)
    expect Set.of(lines).size == lines.size
    expect shift.case_file().lines().all(line => line.char_count() <= 80)
  }
}

// Returns the couplets in which he goes back over the night before.
fn recollection(shift: Night) -> List<Text> {
  couplets(read_notice(shift.served[0]).parts[0].paragraphs[1])
}

test "he recalls the fine, the color and the regulation, and why that has lapsed" {
  (answers, fine, color) = each(
    (whole_night, "three hundred pounds, and fifty-seven more", "green"),
    ("red, 1, 2, 4, 1, 2, 4, 4", "two hundred pounds, and seven more", "red"),
  )
  recalled = recollection(Night(each(0..20), remembering(answers)))
  expect recalled[1].contains(fine) and recalled[2].contains(" {color}")
  expect recalled[3].contains("the car park, so i found, was parked in you")
  expect recalled[4].starts_with("but ") and recalled[5].contains("lapsed")
}

test "he says who listed the lost property" {
  recalled = recollection(Night(15, remembering("2, 2, 2, 2, 2, 2, 2, 2")))
  expect recalled[3].contains("unclaimed, and handed in, and i'd listed you with gloves")
}

// How a listener knows which regulation he means.
table telltale(grounds: Str) -> Str {
  "until its appeal is heard"          => "your appeal was heard"
  "as evidence"                        => "as evidence"
  "as a guest of the staff"            => "as a guest of staff"
  "as lost property"                   => "lost property"
  "as site lighting"                   => "site lighting"
  "as a listed window"                 => "as a listed window"
  "since the car park is parked in it" => "was parked in you"
  "until an escort is found"           => "until an escort"
  else                                 => "no such regulation"
}

test "what he recalls is what the previous night printed" (visits: Visits) {
  nights = nights_running(visits)
  for at in 1..nights.size {
    (previous, recalled) = (nights[at - 1], recollection(nights[at]))
    verse = recalled.join(" ")
    expect heard_sum(verse) == printed_total(previous)

    left_in = Color.from_name(between(previous.served[8], "The sky:      ", ","))
    expect heard_colors(verse).map(color => color.name) == [left_in?.name else "no color"]
    expect heard_colors(verse, just_left: left_in) == []

    grounds = printed_grounds(previous)
    named = Ruling.all.filter(ruling => verse.contains(telltale(ruling.grounds)))
    expect named.map(ruling => ruling.grounds) == [grounds]
    expect Ruling.all.filter(ruling => patterns_read(nights[at], "lapse.{ruling.name}").size > 0)
      == named
  }
}

test "each night opens as ever: green, plain, and owing for two offenses" (visits: Visits) {
  for shift in nights_running(visits) {
    expect shift.served[0].contains("""
      The sky:      green, glimmering over the car park

      ANNOUNCEMENT
        Will the owner of the curtain, green, obstructing Row Fourteen
        kindly fold it out of Heaven and report to the machine.
      """)
    expect patterns_read(shift, "remark.plain").size > 0

    amounts = rows_of(shift.served[0]).filter_map(row => row.1.trim_prefix("£").to_int())
    expect amounts is [first, second, to_date] and to_date == first + second
  }
}

// Keeps its own list of the pleas that each night printed, and compares every sign of an old excuse
// with it. Returns how many old excuses each night had.
fn expect_old_excuses(visits: [Visit]) -> List<Int> {
  var nights = List<Night>(), first_given = Map<Text, Int>(), old_counts = List<Int>()
  for visit in visits {
    var shift = Night(visit.seed, memory_of(nights)), evidence = List<Text>(), given = List<Text>()
    for reply in visit.replies {
      question = menu.question(shift.case)
      offered = between(question, "Appeal: \"", "\"")
      marked = question.lines().filter(line => line.ends_with(" (heard before)"))
      expect marked.map(line => between(line, "\"", "\""))
        == listed_if(first_given.has(offered), offered)

      notice = shift.answer(answer_for(shift.case, reply))
      if reply is not :appeal | :chosen(_) | :repeated { continue }

      plea: Text = match reply {
        :chosen(named) => named.plea
        :repeated => given.last() else offered
        else => offered
      }

      (first, is_repeat) = (first_given.get(plea), given.has(plea))
      excuse = Excuse.all.first_where(row => row.plea == plea) else panic("no such plea")
      reaction = read_notice(notice).parts[0].paragraphs[0][..2]
      expect is_from(reaction, "appeal.{excuse.name}") == (first is none and not is_repeat)
      expect is_from(reaction, "again.{excuse.name}") == (first is not none and not is_repeat)
      expect is_from(reaction, "repeat") == is_repeat

      note = if first is some(night) { " (first: night {night})" } else { "" }
      evidence.push("{plea}\"{note}")
      given.push(plea)
    }

    back_page = between(shift.case_file(), "=== Evidence", "=== Account")
    expect back_page.lines().filter_map(line => copy line.cut('"').1) == evidence

    old_counts.push(given.count(plea => first_given.has(plea)))
    nights.push(shift)
    for plea in given { _ = first_given.get_or_insert(plea, nights.size) }
  }

  old_counts
}

fn listed_if(is_listed: Bool, item: Str) -> List<Text> {
  if is_listed { [item] } else { [] }
}

fn is_from(lines: [Text], passage: Str) -> Bool {
  patterns_of(passage).any(pattern => has_pattern(lines, pattern))
}

test "just the excuses of earlier nights are marked, recognized and dated" (visits: Visits) {
  _ = expect_old_excuses(visits)
}

test "in three nights of appeals, he has heard half of them or more" (second: Int, third: Int) {
  visits = [14, second, third].map(seed => all_night(seed, :appeal))
  expect expect_old_excuses(visits) is [0, 4..=8, 4..=8]

  for shift in nights_running(visits) {
    lines = verse_lines(shift.served)
    expect Set.of(lines).size == lines.size

    // Each is still cited, quoted two hours later, and taken up at dawn.
    for at, excuse in shift.case.excuses() {
      expect shift.served[at + 1].contains(excuse.offense)
      if at < 6 {
        expect verse_lines([shift.served[at + 3]]).join(" ").contains(excuse.quote[1..])
      }

      expect patterns_read(shift, "review.{excuse.name}").size == 1
    }
  }
}

test "one excuse will do for every hour of every night" (seeds: [Int; 3], excuse: Excuse) {
  visits = seeds.map(seed => all_night(seed, :chosen(excuse)))
  expect expect_old_excuses(visits) == [0, 8, 8]
}

test "however he answers an old or repeated excuse, he says that he has heard it" {
  patterns = patterns_of(each("repeat", "again.{each(Excuse.all).name}"))
  expect patterns.size > 0
    and patterns.all(pattern => lexicon.words(pattern.lines[0][0]).has("heard"))
}

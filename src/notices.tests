import random
import ./aurora { Move }
import ./helpers { Reply, case_after }
import ./reader { heard_sum }
import ./lexicon

fn text_of(sections: [Section]) -> Text {
  stanzas = sections.flat_map(section => section.paragraphs.flat_map(paragraph => paragraph))
  stanzas.flat_map(stanza => stanza.lines).join("\n")
}

fn mentions(sections: [Section], phrase: Str) -> Bool {
  text_of(sections).lower_ascii().contains(phrase.lower_ascii())
}

test "the announcement opens as the spec does, and cites two offenses" (seed: Int) {
  var poet = Poet(random.new(seed))
  opened = Case(random.new(seed))
  notice = write(edit poet, opened)
  expect text_of(notice).starts_with("""
    Will the owner of the curtain, green, obstructing Row Fourteen
    kindly fold it out of Heaven and report to the machine.
    """)
  expect opened.ledger.citations.count(cited => mentions(notice, cited.offense)) == 2
}

// Returns the case after these replies, and the notice for each hour.
fn play(seed: Int, replies: [Reply]) -> (Case, List<List<Section>>) {
  var poet = Poet(random.stream(seed, 1))
  written =
    List.filled_by(replies.size + 1, hour => write(edit poet, case_after(seed, replies[..hour])))
  (case_after(seed, replies), written)
}

test "an excuse is quoted back two hours later" (seed: Int) {
  (played, written) = play(seed, [Reply.appeal; 8])
  for hour in 1..=6 {
    expect mentions(written[hour + 2], played.excuses()[hour - 1].quote)
  }
}

test "if he says when an excuse was given, he has the time right" {
  hour = each(1..=6)
  clock = [
    "eleven sharp", "of twelve", "dot of one", "exactly two", "precisely three", "of four",
    "dot of five", "exactly six",
  ]
  var heard = Set<Text>()
  for seed in 0..20 {
    reply = play(seed, [Reply.appeal; 8]).1[hour + 2][0]
    for time in clock {
      if mentions([reply], time) { heard.add(time) }
    }
  }

  expect heard.keys() == [clock[hour - 1]]
}

test "his reply quotes just the excuse from two hours before" (seed: Int, replies: [Reply; 8]) {
  (played, written) = play(seed, replies)
  for hour in 1..=8 {
    // The first stanza is his reaction, which may repeat this hour's own excuse.
    rest = Section { title: "", paragraphs: [written[hour][0].paragraphs[0][1..]] }
    for excuse in aurora.Excuse.all {
      is_due = hour >= 3 and played.turns[hour - 3].answer == :appeal(excuse)
      expect mentions([rest], excuse.quote) == is_due
    }
  }
}

test "of several excuses, the driver takes up only the first" (seed: Int) {
  (played, written) = play(seed, [Reply.appeal; 5])
  quoted = aurora.Excuse.all.filter(excuse => mentions(titled(written, "Witness"), excuse.quote))
  expect quoted == [played.plot.excuses[0]]
}

test "the only colors that he names at a change are the new one and the last" (seed: Int) {
  var poet = Poet(random.new(seed)), played = Case(random.new(seed)), was = Color.green
  for color in [Color.red, :blue, :gold, :red, :gold, :blue, :green, :red] {
    played.answer(:color(color))
    spoken = lexicon.words(color_change(edit poet, played, color).lines.join(" "))
    expect Color.all.filter(other => other != was and spoken.has(other.name)) == [color]
    was = color
  }
}

test "his reply to an apology names what it strikes off, or what it costs" (seed: Int) {
  (played, written) = play(seed, [Reply.apologize; 8])
  for at, turn in played.turns {
    match turn.response {
      :cited(citation) | :struck(citation) => expect mentions(written[at + 1], citation.offense)
      :overlooked => expect not mentions(written[at + 1], turn.answer.offense())
    }
  }
}

test "he has a reply for every spread" (seed: Int) {
  (played, written) = play(seed, [Reply.spread; 8])
  for hour in 1..=6 {
    expect mentions(written[hour], played.plot.places[hour - 1].offense)
  }
}

test "he names each new color, even if the aurora flips between two all night" (seed: Int) {
  var poet = Poet(random.new(seed)), played = Case(random.new(seed))
  for hour in 1..=8 {
    color: Color = if hour % 2 == 1 { :mauve } else { :green }
    played.answer(:color(color))
    expect mentions(write(edit poet, played)[..1], color.name)
  }
}

fn titled(written: [List<Section>], title: Str) -> List<Section> {
  written.flat_map(notice => notice.filter(section => section.title.starts_with(title)))
}

test "he warns once, and the clamping order cites its own offense" (
  seed: Int,
  replies: [Reply; 8],
) {
  (played, written) = play(seed, replies)
  expect titled(written, "Warning").size == 1
  expect mentions(titled(written, "Clamping Order"), played.plot.attempt.offense)
}

test "the forklift driver gives a name, and takes up the first excuse" {
  excuse = each(aurora.Excuse.all)
  var poet = Poet(random.new(0)), played = Case(random.new(Int(excuse)))
  played.answer(:appeal(excuse))
  statement = [witness_statement(edit poet, played)]
  expect mentions(statement, played.plot.driver) and mentions(statement, excuse.quote)
}

test "the subplot ends one way for a meek aurora and another for a bold one" (seed: Int) {
  (played, meek) = play(seed, [Reply.apologize; 8])
  (_, bold) = play(seed, [Reply.spread; 8])
  subplot = played.plot.subplot
  expect mentions(titled(meek, subplot.first_title), subplot.offense)
  expect text_of(titled(meek, subplot.second_title)) != text_of(titled(bold, subplot.second_title))
}

test "the fine, read aloud, adds up from what the verse has cited" (
  seed: Int,
  replies: [Reply; 6],
) {
  (played, written) = play(seed, replies)
  fine = titled(written, "Itemized Fine")[0]
  items = fine.paragraphs[1]
  expect items.size == played.ledger.citations.size

  var sum = 0
  for at, citation in played.ledger.citations {
    earlier = written[citation.hour].filter(section => section.title != fine.title)
    expect mentions(earlier, citation.offense)

    couplet = items[at].lines.join(" ")
    expect couplet.contains(citation.offense)
    sum += heard_sum(couplet.replace(citation.offense, "")) else panic("it may be pence: {couplet}")
  }

  expect heard_sum(fine.paragraphs[2][0].lines[0]) == sum
  expect played.ledger.fine == sum
}

test "the Sun is summoned in a sonnet that quotes the latest excuse" (
  seed: Int,
  replies: [Reply; 7],
) {
  (played, written) = play(seed, replies)
  sonnet = titled(written, "Summons to the Sun")
  expect text_of(sonnet).lines().size == 14
  expect mentions(sonnet, "keeper")
  if played.excuses().last() is some(excuse) { expect mentions(sonnet, excuse.quote) }
}

test "at dawn he finds a regulation to suit the aurora's habit" (seed: Int) {
  (habit, often) = each(
    (Move.appeal, Reply.appeal),
    (Move.appeal, Reply.chosen(:wind)),
    (Move.apologize, Reply.apologize),
    (Move.color, Reply.color),
    (Move.spread, Reply.spread),
  )
  (played, written) = play(seed, [often, often, often, often, :appeal, :apologize, :color, :spread])
  expect played.ruling()?.habit == habit
  expect titled(written[8..], "Search of the Regulations").size == 1
  expect titled(written[8..], "Determination").size == 1
}

test "every excuse comes back at dawn, and none is quoted unless given" (
  seed: Int,
  replies: [Reply; 8],
) {
  (played, written) = play(seed, replies)
  for excuse in aurora.Excuse.all {
    given_at = played.turns.find_where(turn => turn.answer == :appeal(excuse))
    expect mentions(titled(written, "Review"), excuse.quote) == (given_at is not none)
    for notice in written[..=(given_at else 8)] { expect not mentions(notice, excuse.quote) }
  }
}

test "an excuse that's given all night is cited and quoted each time, and reviewed once" (
  seed: Int,
) {
  excuse = each(aurora.Excuse.all)
  (_, written) = play(seed, [Reply.chosen(excuse); 8])
  for hour in 1..=6 {
    expect mentions(written[hour][..1], excuse.offense)
    evidence = Section { title: "", paragraphs: [written[hour + 2][0].paragraphs[0][2..]] }
    expect mentions([evidence], excuse.quote)
  }

  expect text_of(titled(written, "Review")).count(excuse.quote) == 1
  lines = written.map(notice => text_of(notice)).join("\n").lines().map(line => "{line}")
  expect Set.of(lines).size == lines.size
}

test "he doesn't take a repeated excuse for a change of story" (seed: Int) {
  (_, written) = play(seed, [Reply.chosen(:diplomat); 8])
  for untruth in ["very well be both", "the new one", "settled on a favorite"] {
    expect not mentions(titled(written, "In Reply"), untruth)
  }
}

test "the summons quotes the latest excuse even if it's a repeat, and dawn keeps their order" {
  (wind, god) = (aurora.Excuse.wind, aurora.Excuse.god)
  (_, written) = play(14, [Reply.chosen(god), :chosen(wind), :chosen(god)] + [Reply.spread; 5])
  expect mentions(titled(written, "Summons"), god.quote)
  [_, first, second] = titled(written, "Review")[0].paragraphs[0] else panic("there are two")
  expect first.lines[0].contains(god.quote) and second.lines[0].contains(wind.quote)
}

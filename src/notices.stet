// What the attendant writes each hour: which passages, in what order, and from which facts.
import ./aurora { Color }
import ./case { Case, Turn }
import ./facts
import ./ledger { Citation }
import ./memory { EarlierNight }
import ./poet { Poet }
import ./stanza { Stanza }

// The stanzas of one paragraph are printed with no gap between them.
pub data Section { title: Text, paragraphs: List<List<Stanza>> }

// An excuse is quoted back this many hours after it's given, if the night lasts that long.
const evidence_delay = 2

fn cite(edit poet: Poet, case: Case, citation: Citation) -> Stanza {
  poet.compose("cite.{case.register().name}", facts.citation(citation))
}

fn recollection(edit poet: Poet, previous: EarlierNight) -> List<Stanza> {
  [
    poet.compose("recall.greeting"),
    poet.compose("recall.fine", [facts.total(previous.fine)]),
    poet.compose("recall.color", [facts.former_color(previous.color)]),
    poet.compose("stayed.{previous.ruling.name}"),
    poet.compose("lapse.{previous.ruling.name}"),
    poet.compose("recall.close"),
  ]
}

// On a later night he breaks off after the first couplet, when he sees who it is.
fn announcement(edit poet: Poet, case: Case) -> Section {
  call: List<Stanza> = [poet.compose("announcement.call")]
  charges: List<Stanza> = [
    poet.compose("cite.first", facts.citation(case.ledger.citations[0])),
    poet.compose("defect.{case.plot.defect.name}"),
    cite(edit poet, case, case.ledger.citations[1]),
    poet.compose("announcement.close"),
  ]
  paragraphs: List<List<Stanza>> = match case.past.nights.last() {
    some(previous) => [call, recollection(edit poet, previous), charges]
    none => [call + charges]
  }

  Section { title: "Announcement", paragraphs }
}

fn color_change(edit poet: Poet, case: Case, color: Color) -> Stanza {
  var earlier = case.colors()
  _ = earlier.pop()
  passage = if earlier.has(color) { "color.again" } else { "color.{color.name}" }
  poet.compose(passage, facts.color(color) + [facts.former_color(earlier.last() else :green)])
}

fn reaction(edit poet: Poet, case: Case, turn: Turn) -> Stanza {
  match turn.answer {
    :appeal(excuse) if case.is_repeating() => poet.compose("repeat", [facts.excuse(excuse)])
    :appeal(excuse) if case.past.has_heard(excuse) =>
      poet.compose("again.{excuse.name}", [facts.excuse(excuse)])
    :appeal(excuse) => poet.compose("appeal.{excuse.name}")
    :apologize(apology) => poet.compose("apology.{apology.name}")
    :color(color) => color_change(edit poet, case, color)
    :spread(place) => poet.compose("spread.{place.name}")
  }
}

fn reply(edit poet: Poet, case: Case, turn: Turn) -> Section {
  var stanzas: List<Stanza> = [reaction(edit poet, case, turn)]
  if turn.answer is :apologize(_) and turn.response is :cited(_) {
    stanzas.push(poet.compose("apology.refused"))
  }

  stanzas.push(match turn.response {
    :cited(citation) => cite(edit poet, case, citation)
    :struck(citation) => poet.compose("strike", facts.citation(citation))
    :overlooked => poet.compose("overlook")
  })

  earlier = case.hour() - evidence_delay
  if case.excuse_at(earlier) is some(excuse) {
    passage = "evidence.{if case.is_repeating() { "repeat" } else { turn.answer.move().name }}"
    stanzas.push(poet.compose(passage, [facts.excuse(excuse), facts.time(earlier)]))
  }

  Section { title: "In Reply", paragraphs: [stanzas] }
}

// Composes a paper that has a paragraph for each passage. If it cites an offense, it ends with
// that.
fn paper(edit poet: Poet, case: Case, title: Str, passages: [Text]) -> Section {
  known = facts.color(case.color()) + [facts.driver(case.plot.driver)]
  var paragraphs = List<List<Stanza>>()
  for passage in passages { paragraphs.push([poet.compose(passage, known)]) }
  if case.turns.last()?.further is some(citation) {
    paragraphs.push([cite(edit poet, case, citation)])
  }

  Section { title, paragraphs }
}

fn warning(edit poet: Poet, case: Case) -> Section {
  paper(edit poet, case, "Warning", ["warning.open", "warning.precedent", "warning.close"])
}

fn clamping_order(edit poet: Poet, case: Case) -> Section {
  paper(edit poet, case, "Clamping Order", [
    "clamping.open",
    "clamping.{case.plot.attempt.name}",
    "clamping.{case.register().name}",
  ])
}

fn witness_statement(edit poet: Poet, case: Case) -> Section {
  excuses = case.excuses()
  paper(edit poet, case, "Witness Statement of {case.plot.driver}, Forklift Driver", [
    "witness.open",
    "witness.sighting",
    "witness.{excuses.first()?.name else "no_excuse"}",
    "witness.{case.register().name}",
  ])
}

fn complication(edit poet: Poet, case: Case) -> Section {
  subplot = case.plot.subplot
  paper(edit poet, case, subplot.first_title, ["{subplot.name}.arrival", "{subplot.name}.trouble"])
}

// The subplot turns on the answer that's given in the hour of its resolution.
fn subplot_outcome(case: Case) -> Text {
  hour = case.plot.papers.find(:resolution) else panic("every plot has a resolution")
  match case.turns[hour - 1].answer.move() {
    :appeal | :apologize => "{case.plot.subplot.name}.meek"
    :color | :spread => "{case.plot.subplot.name}.bold"
  }
}

fn resolution(edit poet: Poet, case: Case) -> Section {
  subplot = case.plot.subplot
  paper(edit poet, case, subplot.second_title, ["{subplot.name}.crisis", subplot_outcome(case)])
}

// Has a couplet for each citation, in order. He keeps his composure for the first half of them.
fn itemized_fine(edit poet: Poet, case: Case) -> Section {
  citations = case.ledger.citations
  var items = List<Stanza>()
  for at, citation in citations {
    tone = if citation.is_struck {
      "struck"
    } else if 2 * at < citations.size {
      "dry"
    } else {
      "grand"
    }

    items.push(poet.compose("fine.{tone}", facts.citation(citation)))
  }

  total = poet.compose("fine.total", [facts.total(case.ledger.fine)])
  Section { title: "Itemized Fine", paragraphs: [[poet.compose("fine.open")], items, [total]] }
}

fn summons_evidence(edit poet: Poet, case: Case) -> Stanza {
  if case.excuses().last() is some(excuse) {
    return poet.compose("summons.excuse", [facts.excuse(excuse)])
  }

  habit = case.habit() else panic("the aurora has answered by now")
  poet.compose("summons.{habit.name}")
}

fn summons(edit poet: Poet, case: Case) -> Section {
  sonnet: List<Stanza> = [
    poet.compose("summons.address"),
    poet.compose("summons.charge", facts.color(case.color())),
    summons_evidence(edit poet, case),
    poet.compose("summons.close"),
  ]
  Section { title: "Summons to the Sun, as Registered Keeper", paragraphs: [sonnet] }
}

// Takes each excuse once, however often it was given.
fn review_of_evidence(edit poet: Poet, case: Case) -> Section {
  excuses = Set.of(case.excuses())
  opening = if excuses.is_empty() { "review.no_excuse" } else { "review.open" }
  var stanzas: List<Stanza> = [poet.compose(opening)]
  for excuse in excuses { stanzas.push(poet.compose("review.{excuse.name}")) }
  Section { title: "Review of the Evidence", paragraphs: [stanzas] }
}

fn dawn(edit poet: Poet, case: Case) -> List<Section> {
  ruling = case.ruling() else panic("every habit has a ruling")
  search: List<Text> = ["search.open", "search.dead_end", "search.dead_end"]
  [
    paper(edit poet, case, "Search of the Regulations", search),
    review_of_evidence(edit poet, case),
    paper(edit poet, case, "Determination", ["ruling.{ruling.name}", "order.{ruling.name}"]),
    paper(edit poet, case, "Any Other Business", ["{subplot_outcome(case)}.coda"]),
    paper(edit poet, case, "End of Shift", ["farewell", "farewell.call"]),
  ]
}

fn papers(edit poet: Poet, case: Case) -> List<Section> {
  match case.paper() {
    :announcement => [announcement(edit poet, case)]
    :warning => [warning(edit poet, case)]
    :clamping => [clamping_order(edit poet, case)]
    :witness => [witness_statement(edit poet, case)]
    :complication => [complication(edit poet, case)]
    :resolution => [resolution(edit poet, case)]
    :fine => [itemized_fine(edit poet, case)]
    :summons => [summons(edit poet, case)]
    :search => dawn(edit poet, case)
  }
}

fn remark(edit poet: Poet, case: Case) -> Section {
  aside = poet.compose("remark.{case.register().name}", facts.color(case.color()))
  Section { title: "For Office Use Only", paragraphs: [[aside]] }
}

// Writes the notice for the case's latest hour.
pub fn write(edit poet: Poet, case: Case) -> List<Section> {
  var sections = List<Section>()
  if case.turns.last() is some(turn) { sections.push(reply(edit poet, case, turn)) }
  sections.append(papers(edit poet, case))

  // By dawn he has stopped keeping his feelings to the box.
  if not case.is_closed() { sections.push(remark(edit poet, case)) }
  sections
}

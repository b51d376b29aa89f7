// Lays out the paperwork as plain text.
import unicode/wrapping
import ./aurora { Answer }
import ./case { Case, Register }
import ./ledger { Citation, Hour }
import ./notices { Section }
import ./stanza { Stanza }

const width = 80

const clock = [
  "10 p.m.", "11 p.m.", "Midnight", "1 a.m.", "2 a.m.", "3 a.m.", "4 a.m.", "5 a.m.", "Dawn",
]

pub fn time(hour: Hour) -> Text { clock[hour] }

fn banner(title: Str) -> Text { "=== {title} ".pad_end(width, '=') + "\n" }

// A line that's too wide is turned over and indented, as in a book of verse.
fn indented(line: Str, indent: Str) -> Text {
  turnover = "{indent}        "
  if indent.size + line.size <= width { return "{indent}{line}\n" }
  rows = wrapping.at_spaces(line, F64(width - turnover.size), word => F64(word.size))
  indent + rows.join("\n{turnover}") + "\n"
}

fn account_row(label: Str, amount: Str) -> Text {
  "{label} ".pad_end(width - amount.char_count() - 1, '.') + " {amount}\n"
}

// The answer as it's offered on the menu, and recorded on the notice.
pub fn describe(answer: Answer) -> Text {
  match answer {
    :appeal(excuse) => "Appeal: \"{excuse.plea}\""
    :apologize(apology) => "Apologize, {apology.manner}."
    :color(color) => "Change color to {color.name}."
    :spread(place) => "Spread over {place.title}."
  }
}

table brightness(register: Register) -> Str {
  :plain   => "glimmering"
  :stirred => "streaming"
  :rapt    => "blazing"
}

fn heading(case: Case) -> Text {
  var text = banner(time(case.hour()))
  if case.turns.last() is some(turn) { text.add("Your answer:  {describe(turn.answer)}\n") }
  place = case.place()?.title else "the car park"
  text + "The sky:      {case.color().name}, {brightness(case.register())} over {place}\n"
}

// Lines with fewer beats than the first are set in, which shows a reader the tune.
fn stanza_text(stanza: Stanza) -> Text {
  var text = ""
  for at, line in stanza.lines {
    is_short = stanza.form.beats[at] < stanza.form.beats[0]
    text.add(indented(line, if is_short { "     " } else { "  " }))
  }

  text
}

fn section_text(section: Section) -> Text {
  var text = "\n{section.title.upper_ascii()}"
  for paragraph in section.paragraphs {
    text.add("\n")
    for stanza in paragraph { text.add(stanza_text(stanza)) }
  }

  text
}

fn cited_row(citation: Citation) -> Text {
  account_row("Cited: {citation.offense}", "£{citation.price}")
}

fn hour_account(case: Case) -> Text {
  var text = ""
  if case.turns.last() is some(turn) {
    match turn.response {
      :struck(struck) => text.add(account_row("Struck off: {struck.offense}", "-£{struck.price}"))
      :overlooked => text.add(account_row("Seen, and not cited: {turn.answer.offense()}", "nil"))
      :cited(_) => {}
    }
  }

  for citation in case.ledger.citations {
    if citation.hour == case.hour() { text.add(cited_row(citation)) }
  }

  text + account_row("Fine to date", "£{case.ledger.fine}")
}

// Lays out the notice for the case's latest hour.
pub fn notice(case: Case, sections: [Section]) -> Text {
  heading(case)
    + sections.map(section => section_text(section)).join("")
    + "\n"
    + hour_account(case)
}

pub fn cover(case: Case, seed: Int) -> Text {
  title = """
    NOTICE TO THE AURORA
    {case.plot.depot} Depot v. the Northern Lights
    Case no. {seed}. Night attendant: {case.plot.attendant}.

    """
  if case.past.nights.is_empty() { return title }
  "{title}Night {case.past.tonight()} of the correspondence.\n"
}

fn arrears(case: Case) -> Text {
  var text = banner("Arrears")
  for at, night in case.past.nights {
    text.add(account_row("Night {at + 1} ".pad_end(10) + night.ruling.grounds, "£{night.fine}"))
  }

  text + account_row("Owing in all", "£{case.owing()}")
}

// The back page of the case file, which lists the evidence and the whole account.
pub fn schedules(case: Case) -> Text {
  var text = banner("Evidence")
  for hour in 1..=case.hour() {
    excuse = case.excuse_at(hour) else continue
    note = if case.past.first_heard(excuse) is some(night) { " (first: night {night})" } else { "" }
    text.add("{time(hour).pad_end(10)}\"{excuse.plea}\"{note}\n")
  }

  if case.excuses().is_empty() { text.add("No excuse was offered.\n") }

  text.add("\n" + banner("Account"))
  for citation in case.ledger.citations {
    amount = if citation.is_struck { "struck off" } else { "£{citation.price}" }
    text.add(account_row(time(citation.hour).pad_end(10) + citation.offense, amount))
  }

  text.add(account_row("Total", "£{case.ledger.fine}"))
  if not case.past.nights.is_empty() { text.add("\n" + arrears(case)) }

  status = match case.ruling() {
    some(ruling) => "The aurora may stay, {ruling.grounds}.\nPayable in person, any clear night."
    none => "Adjourned."
  }

  text + "\n{status}\nSigned, {case.plot.attendant}, Night Attendant.\n"
}

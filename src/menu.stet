// The hourly question, and what a line typed in answer to it means.
import ./aurora { Answer, Color, Excuse, Move }
import ./case { Case }
import ./page

// `retry` holds a hint. It doesn't use up the hour.
pub type Choice = answer(Answer) | quit | retry(Text)

const help = "Type 1 to 4, or appeal, apologize, color, spread, a color's name or quit."
const excuse_help = `To choose an excuse, add its word, as in "appeal wind". "appeal ?" lists them.`

pub fn question(case: Case) -> Text {
  var text = "\nHow does the aurora answer?\n"
  for at, move in Move.all {
    offer = case.offer(move)
    is_old = offer is :appeal(excuse) and case.past.has_heard(excuse)
    text.add("  {at + 1}  {page.describe(offer)}{if is_old { " (heard before)" } else { "" }}\n")
  }

  if case.hour() == 0 { text.add("{help}\n{excuse_help}\n") }
  text
}

fn move_named(phrase: Str) -> Move? {
  match phrase {
    "1" | "appeal" => :appeal
    "2" | "apologize" | "apologise" | "sorry" => :apologize
    "3" | "color" | "change" | "change color" => :color
    "4" | "spread" => :spread
    else => none
  }
}

fn color_named(name: Str) -> Color? {
  match name {
    "purple" | "violet" => :mauve
    "yellow" => :gold
    else => Color.from_name(name)
  }
}

fn choose_excuse(word: Str) -> Choice {
  if Excuse.all.first_where(excuse => excuse.keyword == word) is some(chosen) {
    return :answer(:appeal(chosen))
  }

  words = Excuse.all.map(excuse => excuse.keyword).join(" ")
  :retry("His form has room after \"appeal\" for just one of these:\n{words}")
}

fn choose_color(case: Case, name: Str) -> Choice {
  match color_named(name) {
    some(color) if color == case.color() => :retry("You are {color.name} already.")
    some(color) => :answer(:color(color))
    none => {
      names = Color.all.map(color => color.name).join(", ")
      :retry("His form has boxes only for these: {names}.")
    }
  }
}

fn phrase_of(line: Str) -> Text {
  spaced = line.lower_ascii().words().list().join(" ")
  spaced.trim_suffix(".").trim_end().replace("colour", "color")
}

spec fn is_choice_of(phrase: Str, excuse: Excuse) -> Bool {
  phrase.cut(' ') is ("appeal" | "1", some(rest)) and rest == excuse.keyword
}

pub fn interpret(case: Case, line: Str) -> Choice {
  // The book has patterns for six returns to a color, and staying the same would make a seventh.
  claim result != :answer(:color(case.color()))

  // An appeal with an excuse's word gives that excuse, and one alone gives the excuse on offer.
  claim every excuse: Excuse {
    if is_choice_of(phrase_of(line), excuse) { result == :answer(:appeal(excuse)) }
  }

  claim if phrase_of(line) is "appeal" | "1" { result == :answer(case.offer(:appeal)) }

  // Nothing else puts an excuse in the aurora's mouth.
  claim if result is :answer(:appeal(excuse)) {
    is_choice_of(phrase_of(line), excuse) or phrase_of(line) is "appeal" | "1"
  }

  phrase = phrase_of(line)
  if phrase is "quit" | "q" { return :quit }
  if move_named(phrase) is some(move) { return :answer(case.offer(move)) }

  if phrase.cut(' ') is (first_word, some(rest)) and move_named(first_word) == :appeal {
    return choose_excuse(rest)
  }

  if color_named(phrase) is not none { return choose_color(case, phrase) }

  // What's left may ask for a color, as "3 red" and "change color to red" do.
  if phrase.cut_last(' ') is (request, some(name))
      and move_named(request.trim_suffix(" to")) == :color {
    return choose_color(case, name)
  }

  :retry(help)
}

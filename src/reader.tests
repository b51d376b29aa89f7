// Reads a printed notice back, as a player would, from its text alone.
import ./aurora { Color }
import ./helpers { all_offenses }
import ./lexicon

// A line that was turned over is whole again.
pub data Part { title: Text, paragraphs: List<List<Text>> }

// A row of figures is its label and its amount.
pub data Notice { parts: List<Part>, rows: List<(Text, Text)> }

pub fn rows_of(text: Str) -> List<(Text, Text)> {
  text.lines().filter_map(line => {
    (label, dotted) = line.cut_text(" ...")
    ("{label}", "{(try dotted).trim_chars(ascii_set(". "))}")
  })
}

pub fn read_notice(text: Str) -> Notice {
  blocks = text.split_text("\n\n")
  var parts = List<Part>()
  for block in blocks[1..blocks.size - 1] {
    var lines = List<Text>()
    for row in block.replace("\n          ", " ").lines() {
      if row.starts_with(" ") {
        lines.push(row.trim())
      } else {
        parts.push(Part { title: row, paragraphs: [] })
      }
    }

    parts[parts.size - 1].paragraphs.push(lines)
  }

  Notice { parts, rows: rows_of(text) }
}

pub fn verse_lines(notices: [Text]) -> List<Text> {
  notices
    .flat_map(text => read_notice(text).parts)
    .flat_map(part => part.paragraphs)
    .flat_map(lines => lines)
}

pub fn couplets(paragraph: [Text]) -> List<Text> {
  paragraph.chunks(2).map(pair => pair.join(" ").lower_ascii())
}

// Reads the sum that a line names, as a listener would, or returns none if it could be taken for
// pounds and pence. It shares nothing with src/money.stet.
pub fn heard_sum(line: Str) -> Int? {
  small = """
    one two three four five six seven eight nine ten eleven twelve thirteen fourteen fifteen sixteen
    seventeen eighteen nineteen
    """
  round = "twenty thirty forty fifty sixty seventy eighty ninety"
  var sum = 0, has_heard_pounds = false, may_be_pence = false
  for word in line.lower_ascii().split_in(ascii_set(" -,.:!?()\"")) {
    if word.is_empty() { continue }

    earlier = sum
    if small.words().list().find(word) is some(at) { sum += at + 1 }
    if round.words().list().find(word) is some(at) { sum += 10 * (at + 2) }
    if word == "hundred" { sum *= 100 }

    // Once the pounds have been said, a number is pence unless the next word says otherwise.
    if may_be_pence and sum == earlier and word is not "more" | "pound" | "pounds" { return none }
    may_be_pence = has_heard_pounds and sum != earlier
    if word is "pound" | "pounds" { has_heard_pounds = true }
  }

  if may_be_pence { none } else { sum }
}

test heard_sum {
  "Three hundred and fifty-seven."                  => 357
  "three hundred fifty-seven pounds"                => 357
  "three hundred pounds, and fifty-seven more"      => 357
  "three hundred pounds, and twelve pounds more"    => 312
  "three hundred pounds and fifty-seven"            => none
  "three hundred pounds, twelve"                    => none
  "two hundred pounds and seven flat. I wish more." => none
}

// The only numbers in his citations that aren't money.
const asides = ["from one to ninety-four", "thirty further", "ninety further", "that one for free"]

// Returns what a couplet charges for an offense, which it has to name.
pub fn heard_price(couplet: Str, offense: Str) -> Int? {
  var rest = couplet.lower_ascii()
  expect rest.contains(offense.lower_ascii())
  rest = rest.replace(offense.lower_ascii(), "")
  for aside in asides { rest = rest.replace(aside, "") }
  heard_sum(rest)
}

// The only colors in his verse that belong to something other than the aurora.
const scenery = [
  "the yellow copy",
  "retain the pink and blue",
  "dwindled yellow",
  "the yellow sheet",
  "pallets were gleaming in purple and gold",
  "the lighting must be white",
]

// How he leads up to a color that the aurora has just left.
const looking_back = [
  "used to you as", "down as", "amended it to", "was fond of", "and then it's", "at dawn in",
  "last observed in", "departed wearing", "you left in",
]

// Returns the colors that some verse says the aurora is now, by any of their names. An offense
// only says what it once did.
pub fn heard_colors(verse: Str, just_left: Color? = none) -> List<Color> {
  var spoken = lexicon.words(verse).join(" ")
  for offense in all_offenses() { spoken = spoken.replace(offense, "") }
  for phrase in scenery { spoken = spoken.replace(phrase, "") }
  if just_left is some(was) {
    for phrase in looking_back { spoken = spoken.replace("{phrase} {was.name}", "") }
  }

  names = spoken.replace("purple", "mauve").replace("violet", "mauve").replace("yellow", "gold")
  Color.all.filter(color => names.words().any(word => word == color.name or word == color.hue))
}

expect heard_colors("O river of crimson, in purple!") == [:red, :mauve]
expect heard_colors("You are down as blue. You're manifestly red.", just_left: :blue) == [:red]
expect heard_colors("You are down as red. You're manifestly blue.", just_left: :blue).has(:blue)

// How words sound: which syllables are stressed, and what rhymes with what. Nothing is guessed from
// spelling, so a line with a word that isn't listed in words/ can't be read at all.

pub type Stress =
  | strong  // the stressed syllable of a longer word
  | heavy   // a stressed word of one syllable
  | free    // a syllable that a reader can lean on or pass over
  | weak    // an unstressed syllable

// Two words rhyme if they're of one family, and differ in the consonants that lead into it.
data Ending { family: Int, onset: Int }

const stresses_file: Str = embed "../words/stresses.txt"
const rhymes_file: Str = embed "../words/rhymes.txt"
const stresses_by_word: Map<Text, List<Stress>> = parse_stresses(stresses_file)
const endings_by_word: Map<Text, Ending> = parse_rhymes(rhymes_file)
const silent = ascii_set(" -,.:;!?()\"")

fn rows(file: Str) -> List<Str> { file.lines().filter(row => not row.starts_with("#")) }

fn parse_syllable(syllable: Str, is_whole_word: Bool) -> Stress {
  if syllable.starts_with("~") { return :free }
  if syllable == syllable.lower_ascii() { return :weak }
  if is_whole_word { :heavy } else { :strong }
}

fn parse_stresses(file: Str) -> Map<Text, List<Stress>> {
  var found = Map<Text, List<Stress>>()
  for row in rows(file) {
    for entry in row.words() {
      word = entry.replace(".", "").replace("~", "").lower_ascii()
      if found.has(word) { panic("stresses.txt lists {word} twice") }
      found[word] = entry.split('.').map(syllable => parse_syllable(syllable, not entry.has('.')))
    }
  }

  found
}

fn parse_rhymes(file: Str) -> Map<Text, Ending> {
  var found = Map<Text, Ending>()
  for family, row in rows(file) {
    for onset, echoes in row.words().list() {
      for word in echoes.split('=') {
        if found.has(word) { panic("rhymes.txt lists {word} twice") }
        found[word] = Ending { family, onset }
      }
    }
  }

  found
}

// Returns what's spoken in a line, in lower case and without its punctuation.
pub fn words(line: Str) -> List<Text> {
  line.split_in(silent).filter(word => not word.is_empty()).map(word => word.lower_ascii())
}

// Returns the stress of each syllable, or none if the line has an unknown word.
pub fn stresses(line: Str) -> List<Stress>? {
  var syllables = List<Stress>()
  for word in words(line) { syllables.extend(try stresses_by_word.get(word)) }
  syllables
}

fn ending(line: Str) -> Ending? {
  spoken = words(line)
  endings_by_word.get(try spoken.last())
}

// Says whether two lines end in a full rhyme. A word doesn't rhyme with itself.
pub fn rhymes(line: Str, other: Str) -> Bool {
  first = ending(line) else return false
  second = ending(other) else return false
  first.family == second.family and first.onset != second.onset
}

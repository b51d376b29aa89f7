// How words sound: which syllables are stressed, and what rhymes with what. Nothing is guessed from
// spelling, so a line with a word that isn't listed in words/ can't be read at all.

pub type Stress =
  | strong  // the stressed syllable of a longer word
  | heavy   // a stressed word of one syllable
  | free    // a syllable that a reader can lean on or pass over
  | weak    // an unstressed syllable

// Two words rhyme if they're of one family, and differ in the consonants that lead into it.
data Ending { family: Int, onset: Int }

const stresses_file: Str = embed "../words/stresses.txt"
const rhymes_file: Str = embed "../words/rhymes.txt"
const stresses_by_word: Map<Text, List<Stress>> = parse_stresses(stresses_file)
const endings_by_word: Map<Text, Ending> = parse_rhymes(rhymes_file)
const silent = ascii_set(" -,.:;!?()\"")

fn rows(file: Str) -> List<Str> { file.lines().filter(row => not row.starts_with("#")) }

fn parse_syllable(syllable: Str, is_whole_word: Bool) -> Stress {
  if syllable.starts_with("~") { return :free }
  if syllable == syllable.lower_ascii() { return :weak }
  if is_whole_word { :heavy } else { :strong }
}

fn parse_stresses(file: Str) -> Map<Text, List<Stress>> {
  var found = Map<Text, List<Stress>>()
  for row in rows(file) {
    for entry in row.words() {
      word = entry.replace(".", "").replace("~", "").lower_ascii()
      if found.has(word) { panic("stresses.txt lists {word} twice") }
      found[word] = entry.split('.').map(syllable => parse_syllable(syllable, not entry.has('.')))
    }
  }

  found
}

fn parse_rhymes(file: Str) -> Map<Text, Ending> {
  var found = Map<Text, Ending>()
  for family, row in rows(file) {
    for onset, echoes in row.words().list() {
      for word in echoes.split('=') {
        if found.has(word) { panic("rhymes.txt lists {word} twice") }
        found[word] = Ending { family, onset }
      }
    }
  }

  found
}

// Returns what's spoken in a line, in lower case and without its punctuation.
pub fn words(line: Str) -> List<Text> {
  line.split_in(silent).filter(word => not word.is_empty()).map(word => word.lower_ascii())
}

pub spec fn is_known(spoken: [Text]) -> Bool {
  every word in spoken { stresses_by_word.has(word) }
}

pub spec fn pronounced(spoken: [Text]) -> [Stress] {
  spoken.flat_map(word => stresses_by_word.get(word) else [])
}

// Returns the stress of each syllable, or none if the line has an unknown word.
pub fn stresses(line: Str) -> List<Stress>? {
  // No word is skipped, or guessed at.
  claim (result is not none) == is_known(words(line))
  claim if result is some(heard) { heard == pronounced(words(line)) }

  var syllables = List<Stress>()
  for word in words(line) { syllables.extend(try stresses_by_word.get(word)) }
  syllables
}

fn ending(line: Str) -> Ending? {
  spoken = words(line)
  endings_by_word.get(try spoken.last())
}

// Two runs of words rhyme if their last words sound alike from the stressed vowel on, and differ
// just before it.
pub spec fn is_rhyme(spoken: [Text], other: [Text]) -> Bool {
  word = spoken.last() else return false
  other_word = other.last() else return false
  first = endings_by_word.get(word) else return false
  second = endings_by_word.get(other_word) else return false
  first.family == second.family and first.onset != second.onset
}

// Says whether two lines end in a full rhyme.
pub fn rhymes(line: Str, other: Str) -> Bool {
  claim result == is_rhyme(words(line), words(other))

  // He never gets away with ending on the same word twice, and the lines' order doesn't matter.
  claim if result { words(line).last() != words(other).last() }
  claim result == is_rhyme(words(other), words(line))

  first = ending(line) else return false
  second = ending(other) else return false
  first.family == second.family and first.onset != second.onset
}

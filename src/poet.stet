// Composes stanzas. It fills a pattern's blanks with the facts of the case, keeps the wordings that
// scan, and searches among those for a set that rhymes.
import random
import ./book { Pattern }
import ./stanza { Form, Stanza }

pub type Blank = offense | price | total | excuse | then | color | was | hue | driver

// What goes in a blank. A fact may have several phrasings, of which few will fit any one line.
pub data Fact { blank: Blank, phrasings: List<Text> }

// `spent` holds the positions in the book of the patterns that he has used tonight.
pub type Poet { rng: random.Rng, spent: Set<Int> }

pub fn Poet.new(take rng: random.Rng) -> Poet { Poet { rng, spent: Set() } }

pub fn capitalized(phrase: Str) -> Text {
  initial = phrase.first_chars(1)
  initial.upper_ascii() + phrase.trim_prefix(initial)
}

fn fill(wording: Str, fact: Fact) -> List<Text> {
  small = "\{{fact.blank.name}}"
  capital = "\{{capitalized(fact.blank.name)}}"
  if not wording.contains(small) and not wording.contains(capital) { return [wording] }
  fact.phrasings.map(phrase => wording.replace(small, phrase).replace(capital, capitalized(phrase)))
}

// Returns every way of filling the wordings that scans as the form's line number `at`.
fn scanning_lines(form: Form, at: Size, wordings: [Text], facts: [Fact]) -> List<Text> {
  var lines = copy wordings
  for fact in facts { lines = lines.flat_map(line => fill(line, fact)) }
  lines.filter(line => form.scans(at, line))
}

// Finishes a stanza that begins with `chosen`, preferring each line's earlier candidates.
fn find_rhymes(form: Form, candidates: [List<Text>], chosen: List<Text>) -> Stanza? {
  next = candidates.get(chosen.size) else return stanza.check(form, chosen)
  for line in next {
    if not form.rhymes_after(chosen, line) { continue }
    if find_rhymes(form, candidates, copy chosen + [line]) is some(found) { return found }
  }

  none
}

fn Poet.draft(edit self, pattern: Pattern, facts: [Fact]) -> Stanza? {
  var candidates = List<List<Text>>()
  for at, wordings in pattern.lines {
    var lines = scanning_lines(pattern.form, at, wordings, facts)
    @rng.shuffle(edit lines)
    candidates.push(lines)
  }

  find_rhymes(pattern.form, candidates, [])
}

spec fn is_pattern_for(at: Int, passage: Str) -> Bool {
  0 <= at < book.patterns.size and book.patterns[at].passages.any(name => name == passage)
}

// Composes a stanza on one of the passage's patterns that he hasn't used yet.
pub fn Poet.compose(edit self, passage: Str, facts: [Fact] = []) -> Stanza {
  // It spends one pattern, which is one of the passage's, and none is ever spent twice.
  claim @spent.size == (old @spent).size + 1
  claim every at in old @spent { @spent.has(at) }
  claim every at in @spent { (old @spent).has(at) or is_pattern_for(at, passage) }

  var fresh = List<Int>()
  for at, pattern in book.patterns {
    if pattern.passages.any(name => name == passage) and not @spent.has(at) { fresh.push(at) }
  }

  chosen = @rng.choice(fresh) else panic("the book has too few patterns for {passage}")
  @spent.add(chosen)
  @draft(book.patterns[chosen], facts) else panic("a pattern for {passage} won't rhyme and scan")
}

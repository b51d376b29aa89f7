// Composes stanzas. It fills a pattern's blanks with the facts of the case, keeps the wordings that
// scan, and searches among those for a set that rhymes.
import random
import ./book { Joke, Pattern }
import ./memory
import ./stanza { Form, Stanza }

pub type Blank = offense | price | total | excuse | then | color | was | hue | driver

// What goes in a blank. A fact may have several phrasings, of which few will fit any one line.
pub data Fact { blank: Blank, phrasings: List<Text> }

pub type Poet {
  rng: random.Rng,
  spent: Set<Int>,  // the positions in the book of the patterns that he has used tonight
  tellings: Map<Joke, Int> = Map(),  // how often he told each joke on earlier nights
  pub readonly told: List<Joke> = [],  // tonight
}

pub fn Poet.new(take rng: random.Rng, take tellings: Map<Joke, Int> = Map()) -> Poet {
  Poet { rng, spent: Set(), tellings }
}

fn Poet.tellings_of(self, joke: Joke) -> Int { @tellings.get(joke) else 0 }

pub fn capitalized(phrase: Str) -> Text {
  initial = phrase.first_chars(1)
  initial.upper_ascii() + phrase.trim_prefix(initial)
}

fn fill(wording: Str, fact: Fact) -> List<Text> {
  small = "\{{fact.blank.name}}"
  capital = "\{{capitalized(fact.blank.name)}}"
  if not wording.contains(small) and not wording.contains(capital) { return [wording] }
  fact.phrasings.map(phrase => wording.replace(small, phrase).replace(capital, capitalized(phrase)))
}

// Returns every way of filling the wordings that scans as the form's line number `at`.
fn scanning_lines(form: Form, at: Size, wordings: [Text], facts: [Fact]) -> List<Text> {
  var lines = copy wordings
  for fact in facts { lines = lines.flat_map(line => fill(line, fact)) }
  lines.filter(line => form.scans(at, line))
}

// Finishes a stanza that begins with `chosen`, preferring each line's earlier candidates.
fn find_rhymes(form: Form, candidates: [List<Text>], chosen: List<Text>) -> Stanza? {
  next = candidates.get(chosen.size) else return stanza.check(form, chosen)
  for line in next {
    if not form.rhymes_after(chosen, line) { continue }
    if find_rhymes(form, candidates, copy chosen + [line]) is some(found) { return found }
  }

  none
}

// `tellings` are those of the rhyme that this line would choose, and 0 if it chooses none.
data Candidate { line: Text, tellings: Int }

// Returns the wordings of the pattern's line number `at` that scan, with the least told rhyme
// first.
fn Poet.candidates(edit self, pattern: Pattern, at: Size, facts: [Fact]) -> List<Candidate> {
  var lines = scanning_lines(pattern.form, at, pattern.lines[at], facts)
  @rng.shuffle(edit lines)
  var found = lines.map(line => {
    tellings = pattern.chosen_rhyme(at, line).map(rhyme => @tellings_of(rhyme)) else 0
    Candidate { line, tellings }
  })

  found.sort_by(candidate => candidate.tellings)
  found
}

fn Poet.draft(edit self, pattern: Pattern, facts: [Fact]) -> Stanza? {
  by_line = List.filled_by(pattern.lines.size, at => @candidates(pattern, at, facts))

  // A fresh line may rhyme only with a stale one. So he tries the whole stanza with his freshest
  // rhymes, and lets in staler ones only as he has to.
  limits = Set.of(by_line.flat_map(choices => choices.map(choice => choice.tellings)))
  for limit in limits.keys().sorted() {
    allowed = by_line.map(
      choices => choices.filter(choice => choice.tellings <= limit).map(choice => copy choice.line)
    )
    if find_rhymes(pattern.form, allowed, []) is some(found) { return found }
  }

  none
}

spec fn is_pattern_for(at: Int, passage: Str) -> Bool {
  0 <= at < book.patterns.size and book.patterns[at].passages.any(name => name == passage)
}

// Says that none of the passage's unspent patterns has been told less often than the one at `at`.
spec fn is_least_told(at: Int, passage: Str, spent: Set<Int>, tellings: Map<Joke, Int>) -> Bool {
  is_pattern_for(at, passage) and every other in 0..book.patterns.size {
    if is_pattern_for(other, passage) and not spent.has(other) {
      (tellings.get(book.patterns[at].joke()) else 0)
        <= (tellings.get(book.patterns[other].joke()) else 0)
    }
  }
}

// Returns the positions of the patterns that he may pick from.
fn Poet.freshest(self, passage: Str) -> List<Int> {
  claim every at in result {
    not @spent.has(at) and is_least_told(at, passage, @spent, @tellings)
  }

  var fresh = List<Int>()
  for at, pattern in book.patterns {
    invariant every other in 0..at {
      if is_pattern_for(other, passage) and not @spent.has(other) { fresh.has(other) }
    }

    invariant every other in fresh { is_pattern_for(other, passage) and not @spent.has(other) }

    if pattern.passages.any(name => name == passage) and not @spent.has(at) { fresh.push(at) }
  }

  memory.least_used(fresh, at => @tellings_of(book.patterns[at].joke()))
}

// Composes a stanza on one of the passage's patterns that he hasn't used tonight, and of those, on
// one that earlier nights have used least.
pub fn Poet.compose(edit self, passage: Str, facts: [Fact] = []) -> Stanza {
  // It spends one pattern, which is one of the passage's, and none is ever spent twice.
  claim @spent.size == (old @spent).size + 1
  claim every at in old @spent { @spent.has(at) }
  claim every at in @spent { (old @spent).has(at) or is_pattern_for(at, passage) }

  // None of those that he could have used has been told less often on earlier nights.
  claim every at in @spent {
    (old @spent).has(at) or is_least_told(at, passage, old @spent, old @tellings)
  }

  freshest = @freshest(passage)
  chosen = @rng.choice(freshest) else panic("the book has too few patterns for {passage}")
  @spent.add(chosen)

  pattern = book.patterns[chosen]
  drafted = @draft(pattern, facts) else panic("a pattern for {passage} won't rhyme and scan")
  @told.push(pattern.joke())
  for at, line in drafted.lines {
    if pattern.chosen_rhyme(at, line) is some(rhyme) { @told.push(rhyme) }
  }

  drafted
}

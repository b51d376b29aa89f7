// The verse forms, and the only way to make a Stanza, which is to have its lines checked.
import ./lexicon
import ./meter { Beats, Foot, Meter }

// Each line has a digit, which counts its beats, and a letter, which it shares with the lines that
// it rhymes with.
pub table Form | foot: Foot | beats: Str | scheme: Str {
  tannoy       | :trochee   | "88"       | "aa"
  memo         | :iamb      | "44"       | "aa"
  heroic       | :iamb      | "55"       | "aa"
  ballad       | :iamb      | "4343"     | "abcb"
  long_measure | :iamb      | "4444"     | "abab"
  elegy        | :iamb      | "4444"     | "abba"
  quatrain     | :iamb      | "5555"     | "abab"
  burns        | :iamb      | "444242"   | "aaabab"
  limerick     | :anapest   | "33223"    | "aabba"
  gallop       | :anapest   | "4444"     | "aabb"
}

pub fn Form.line_count(self) -> Size { @scheme.size }

// Says whether a line scans as this form's line number `at`, counting from 0.
pub fn Form.scans(self, at: Size, line: Str) -> Bool {
  digit = @beats.get(at) else return false
  syllables = lexicon.stresses(line) else return false
  meter.scans(syllables, Meter { foot: @foot, beats: Beats(digit - '0') })
}

// Says whether a line rhymes with each of the lines before it that it should.
pub fn Form.rhymes_after(self, earlier: [Text], line: Str) -> Bool {
  letter = @scheme.get(earlier.size) else return false
  every at in 0..earlier.size { @scheme[at] != letter or lexicon.rhymes(earlier[at], line) }
}

fn is_verse(form: Form, lines: [Text]) -> Bool {
  lines.size == form.line_count() and every at in 0..lines.size {
    form.scans(at, lines[at]) and form.rhymes_after(lines[..at], lines[at])
  }
}

pub type Stanza { pub readonly form: Form, pub readonly lines: List<Text> }
  claim is_verse(@form, @lines)

  // Each line keeps its form's meter, and any two lines that share a letter rhyme.
  claim @lines.size == @form.scheme.size
  claim every at, line in @lines { is_metrical(@form, at, lexicon.words(line)) }
  claim every later in 0..@lines.size {
    every at in 0..later {
      if @form.scheme[at] == @form.scheme[later] {
        lexicon.is_rhyme(lexicon.words(@lines[at]), lexicon.words(@lines[later]))
      }
    }
  }

spec fn is_metrical(form: Form, at: Int, spoken: [Text]) -> Bool {
  0 <= at < form.beats.size
    and lexicon.is_known(spoken)
    and meter.is_in_meter(lexicon.pronounced(spoken), form.foot, form.beats[at] - '0')
}

// Returns none unless the lines rhyme and scan.
pub fn check(form: Form, take lines: List<Text>) -> Stanza? {
  if is_verse(form, lines) { Stanza { form, lines } } else { none }
}

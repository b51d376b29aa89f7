// The attendant's pattern book, which is read from verse/ when the program is built.
//
//   == warning.open : limerick    begins a passage, with one or more names and its form
//   a blank line                  ends a pattern, which makes one stanza
//   | another line                offers an alternative to the line above
//   [this|that]                   offers alternatives within a line
//   {color} or {Color}            is a blank, to be filled from the case
//
// Alternatives needn't all go together, since the poet looks for ones that rhyme and scan.
import crc
import ./lexicon
import ./stanza { Form }

// Each of a pattern's lines is a list of the ways to word it. Their blanks are still empty.
pub data Pattern { passages: List<Text>, form: Form, lines: List<List<Text>> }

// What he knows a pattern by from night to night, or one of the rhymes that he can choose in it.
// It's made from the words, so adding verse to the book doesn't upset what he remembers.
pub type Joke = u32

pub fn Pattern.joke(self) -> Joke { crc.crc32(0, @lines[0][0]) }

// Returns the rhyme that he chooses by wording line number `at` as `line`, or none if the pattern
// leaves him no choice there. Wordings that end in the same word have the same rhyme.
pub fn Pattern.chosen_rhyme(self, at: Size, line: Str) -> Joke? {
  if @lines[at].size == 1 { return none }
  crc.crc32(@joke(), lexicon.words(line).last() else panic("a line of verse has words"))
}

const files: [(Str, Str)] = embed "../verse/"
pub const patterns: List<Pattern> = files.flat_map(((_, text)) => parse(text))

fn has_open_bracket(line: Str) -> Bool { (line.cut_last(']').1 else line).has('[') }

fn expand_brackets(line: Str) -> List<Text> {
  require not has_open_bracket(line)

  (before, some(rest)) = line.cut('[') else return [line]
  (choices, some(after)) = rest.cut(']') else panic("every bracket is closed")
  endings = expand_brackets(after)
  choices.split('|').list().flat_map(choice => endings.map(ending => "{before}{choice}{ending}"))
}

// Returns a pattern that has no lines yet.
fn parse_heading(heading: Str) -> Pattern {
  (names, some(form_name)) = heading.cut(':') else panic("no form is given in: {heading}")
  form = Form.from_name(form_name.trim()) else panic("there's no such form as {form_name}")
  Pattern { passages: names.words().map(name => "{name}"), form, lines: [] }
}

pub fn parse(text: Str) -> List<Pattern> {
  var found = List<Pattern>(), heading = "", is_in_pattern = false
  for row in text.lines() {
    if row.is_blank() or row.starts_with("#") {
      is_in_pattern = false
    } else if row.strip_prefix("== ") is some(rest) {
      heading = rest
      is_in_pattern = false
    } else {
      if not is_in_pattern { found.push(parse_heading(heading)) }
      is_in_pattern = true
      edit lines = found[found.size - 1].lines
      if not row.starts_with("| ") { lines.push([]) }
      lines[lines.size - 1].append(expand_brackets(row.trim_prefix("| ")))
    }
  }

  found
}

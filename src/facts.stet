// How the facts of the case are phrased in verse.
import ./aurora { Color, Excuse }
import ./ledger { Citation, Hour }
import ./money { Pounds }
import ./poet { Fact }

// By hour. Each has five syllables, DUM-da-DUM-da-DUM.
const times = [
  "on the stroke of ten",
  "at eleven sharp",
  "on the stroke of twelve",
  "on the dot of one",
  "at exactly two",
  "at precisely three",
  "on the stroke of four",
  "on the dot of five",
  "at exactly six",
]

pub fn citation(cited: Citation) -> List<Fact> {
  [
    Fact { blank: :offense, phrasings: [cited.offense] },
    Fact { blank: :price, phrasings: money.phrasings(cited.price) },
  ]
}

pub fn color(showing: Color) -> List<Fact> {
  [
    Fact { blank: :color, phrasings: [showing.name] },
    Fact { blank: :hue, phrasings: [showing.hue] },
  ]
}

pub fn former_color(was: Color) -> Fact { Fact { blank: :was, phrasings: [was.name] } }
pub fn total(fine: Pounds) -> Fact { Fact { blank: :total, phrasings: money.phrasings(fine) } }
pub fn excuse(given: Excuse) -> Fact { Fact { blank: :excuse, phrasings: [given.quote] } }
pub fn time(hour: Hour) -> Fact { Fact { blank: :then, phrasings: [times[hour]] } }
pub fn driver(name: Str) -> Fact { Fact { blank: :driver, phrasings: [name] } }

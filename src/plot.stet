// What a seed settles before the night begins: the cast, the order of the paperwork, and what the
// aurora will have to offer.
import random
import ./aurora { Apology, Color, Excuse, Move, Place }
import ./memory { EarlierNight, Memory }

// The aurora answers once an hour, from eleven o'clock until six.
pub const answer_count = 8

pub type Paper =
  | announcement
  | warning
  | clamping
  | witness
  | complication  // the subplot begins
  | resolution    // and ends, in a way that depends on that hour's answer
  | fine
  | summons
  | search

pub const first_offense = "parking with no permit shown"

// What else he finds wrong with the aurora at first sight.
pub table Defect | offense: Str {
  height         | "being over seven feet"
  lights         | "leaving all your headlights on"
  entry          | "entering from overhead"
  plates         | "having neither number plate"
  lines          | "billowing across the lines"
}

// How he tries to clamp it.
pub table Attempt | offense: Str {
  ladder          | "being out of ladder range"
  puddle          | "slipping through a lawful clamp"
  foot            | "causing staff to clamp themselves"
  kite            | "making off with one good clamp"
}

pub table Subplot | first_title: Str        | second_title: Str         | offense: Str {
  audit           | "Memo from Head Office" | "Minutes of a Site Visit" | "ruining the monthly graph"
  tow             | "Request for Removal"   | "Contractor's Report"     | "wasting a contractor's time"
  coach           | "Unlawful Assembly"     | "Dispersal Order"         | "drawing an unlicensed crowd"
  geese           | "Further Arrivals"      | "Notice to Quit (Geese)"  | "leading honest geese astray"
  machine         | "Fault Report"          | "Engineer's Findings"     | "flirting with the pay machine"
  kenneth         | "Disputed Jurisdiction" | "Result of Arbitration"   | "seeing other parking staff"
}

// The regulation that lets the aurora stay, if this has been its habit.
pub table Ruling | habit: Move | grounds: Str {
  pending        | :appeal     | "until its appeal is heard"
  exhibit        | :appeal     | "as evidence"
  guest          | :apologize  | "as a guest of the staff"
  lost_property  | :apologize  | "as lost property"
  lighting       | :color      | "as site lighting"
  listed         | :color      | "as a listed window"
  enclosure      | :spread     | "since the car park is parked in it"
  wide_load      | :spread     | "until an escort is found"
}

pub const drivers: List<Text> = [
  "Maureen", "Derek", "Brenda", "Tariq", "Magda", "Winston", "Janice",
]

const attendants: List<Text> = ["N. Tubb", "A. Pargeter", "L. Okoro", "R. Thrupp", "G. Mistry"]
const depots: List<Text> = ["Gasworks Lane", "Cold Harbour", "Nether Sludding", "Viaduct Road"]

pub data Plot {
  depot: Text,
  attendant: Text,
  driver: Text,
  defect: Defect,
  attempt: Attempt,
  subplot: Subplot,
  papers: List<Paper>,       // by hour
  rulings: List<Ruling>,     // in the order in which he'd come across them
  excuses: List<Excuse>,     // by hour
  apologies: List<Apology>,  // by hour
  colors: List<Color>,       // in the order in which they're offered
  places: List<Place>,       // nearest first
}

fn pick<T: Copy>(edit rng: random.Rng, items: [T]) -> T {
  rng.choice(items) else panic("there's always something to pick")
}

// Picks one of the items that earlier nights have used least often.
fn pick_fresh<T: Copy + Equal>(
  edit rng: random.Rng,
  items: [T],
  past: Memory,
  used_in: fn(EarlierNight) -> T,
) -> T {
  pick(
    edit rng,
    memory.least_used(items, item => past.nights.count(night => used_in(night) == item)),
  )
}

// Every paper has an hour of its own, the subplot begins before it ends, and the night ends with
// the fine, the Sun and the rule book.
pub spec fn is_running_order(papers: [Paper]) -> Bool {
  papers is [:announcement, :warning, _, _, _, _, :fine, :summons, :search]
    and (every paper: Paper { papers.has(paper) })
    and every hour in 0..papers.size {
      if papers[hour] == :resolution { papers[..hour].has(:complication) }
    }
}

fn running_order(edit rng: random.Rng) -> List<Paper> {
  claim is_running_order(result)

  var middle: List<Paper> = [:complication, :resolution]
  middle.insert(rng.below(3), :clamping)
  middle.insert(rng.below(4), :witness)
  [:announcement, :warning, middle[0], middle[1], middle[2], middle[3], :fine, :summons, :search]
}

fn shuffled_rulings(edit rng: random.Rng) -> List<Ruling> {
  claim every ruling: Ruling { result.has(ruling) }

  rulings = rng.sample(Ruling.all, Ruling.all.size)
  proof pigeonhole(rulings, ruling => ruling, Ruling.all)
  rulings
}

// The cast never changes, and no subplot, defect or attempt has been used less often than
// tonight's.
pub spec fn follows(drawn: Plot, past: Memory) -> Bool {
  nights = past.nights
  has_first_cast = if nights.first() is some(first) {
    (drawn.depot, drawn.attendant, drawn.driver) == (first.depot, first.attendant, first.driver)
  } else {
    true
  }

  has_first_cast
    and (every other: Subplot {
      nights.count(night => night.subplot == drawn.subplot)
        <= nights.count(night => night.subplot == other)
    })
    and (every other: Defect {
      nights.count(night => night.defect == drawn.defect)
        <= nights.count(night => night.defect == other)
    })
    and every other: Attempt {
      nights.count(night => night.attempt == drawn.attempt)
        <= nights.count(night => night.attempt == other)
    }
}

pub fn draw(edit rng: random.Rng, past: Memory = Memory {}) -> Plot {
  // A running order has nine papers whatever `answer_count` is, so this claim ties the two
  // together.
  claim result.papers.size == answer_count + 1

  claim is_running_order(result.papers)
  claim every ruling: Ruling { result.rulings.has(ruling) }
  claim follows(result, past)

  var places = List<Place>()
  for reach in 1..=answer_count {
    places.push(pick(edit rng, Place.all.filter(place => place.reach == reach)))
  }

  // A cast is drawn even if he has one, so that the seed settles the rest as it always does.
  depot = pick(edit rng, depots)
  attendant = pick(edit rng, attendants)
  driver = pick(edit rng, drivers)
  first = past.nights.first()

  Plot {
    depot: first?.depot else depot,
    attendant: first?.attendant else attendant,
    driver: first?.driver else driver,
    defect: pick_fresh(edit rng, Defect.all, past, night => night.defect),
    attempt: pick_fresh(edit rng, Attempt.all, past, night => night.attempt),
    subplot: pick_fresh(edit rng, Subplot.all, past, night => night.subplot),
    papers: running_order(edit rng),
    rulings: shuffled_rulings(edit rng),
    excuses: rng.sample(Excuse.all, answer_count),
    apologies: rng.sample(Apology.all, answer_count),
    // The aurora starts out green, so that comes round last.
    colors: rng.sample(Color.all, Color.all.size).sorted_by(color => color == :green),
    places,
  }
}

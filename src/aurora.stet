// What the aurora can answer, and the offense that the attendant makes of each answer.
//
// An offense or a quote has seven syllables, DUM-da-DUM-da-DUM-da-DUM, so that any of them fits any
// line that has a blank for one. A row's name picks its passages in verse/.

pub type Move = appeal | apologize | color | spread

// The plea is the excuse in the aurora's own words, and the quote is in his. The keyword is the
// word of its plea that the player chooses it by.
pub table Excuse | keyword: Str | plea: Str                                         | quote: Str                         | offense: Str {
  loading        | "dropping"   | "I am only dropping off."                         | "you were only dropping off"       | "tipping protons after dark"
  wind           | "wind"       | "I was blown here by the solar wind."             | "you were blown here by the wind"  | "drifting with the handbrake off"
  airborne       | "ground"     | "I have never actually touched the ground."       | "you had never touched the ground" | "hovering to dodge a fee"
  ancient        | "lines"      | "I was here before the lines were painted."       | "you were here before the lines"   | "overstaying since the Flood"
  sister         | "sister"     | "It is all the fault of my sister, Australis."    | "it was all your sister's fault"   | "slandering the Southern Lights"
  breakdown      | "broken"     | "I have broken down. These are my hazard lights." | "you had simply broken down"       | "flashing hazards at the Moon"
  friend         | "comet"      | "I am waiting for a friend. He is a comet."       | "you were waiting for a friend"    | "loitering with bright intent"
  sign           | "sign"       | "I didn't see the sign."                          | "you had failed to see the sign"   | "shining in a reckless way"
  change         | "change"     | "I had only gone to get some change."             | "you had gone to get some change"  | "tendering a shooting star"
  god            | "god"        | "I am just an Act of God."                        | "you were just an Act of God"      | "trading on a famous name"
  charged        | "particles"  | "My particles were charged before I came."        | "you were charged before you came" | "using physics on the staff"
  diplomat       | "plates"     | "I have Norwegian diplomatic plates."             | "you had diplomatic plates"        | "posing as a Nordic state"
}

pub table Apology | manner: Str                         | offense: Str {
  bow             | "with a low bow"                    | "curtsying across a lane"
  skywriting      | "in writing, across the sky"        | "putting up unlicensed signs"
  frost           | "with frost flowers on his window"  | "bribing staff with fancy frost"
  hum             | "in a faint, contrite hum"          | "humming in a quiet zone"
  dimming         | "by dimming for a whole minute"     | "causing staff to think you'd gone"
  tea             | "by warming up his tea"             | "tampering with someone's flask"
  halo            | "by putting a halo on his hut"      | "consecrating half a hut"
  one_bay         | "by vacating exactly one bay"       | "leaving an ironic gap"
  portrait        | "with a flattering portrait of him" | "forging an official face"
}

// The hue is what he calls the color once he's been carried away.
pub table Color | hue: Str  | offense: Str {
  green         | "beryl"   | "turning green and staying put"
  red           | "crimson" | "posing as a traffic light"
  blue          | "azure"   | "being blue without a badge"
  pink          | "coral"   | "blushing in a working yard"
  gold          | "amber"   | "gilding other people's vans"
  white         | "silver"  | "showing off on highest beam"
  mauve         | "lilac"   | "aggravated use of mauve"
}

// The aurora's first spread takes it to a place of reach 1, its second to one of reach 2, and so
// on.
pub table Place | reach: Int | title: Str                | offense: Str {
  canteen       | 1          | "the staff canteen"       | "trespassing among the pies"
  dock          | 1          | "the loading dock"        | "blocking Goods Received with light"
  chairman      | 1          | "the Chairman's space"    | "shining in the Chairman's space"
  bypass        | 2          | "the bypass"              | "hogging all the bypass lanes"
  retail        | 2          | "the retail park"         | "showing up the carpet store"
  allotments    | 2          | "the allotments"          | "forcing other people's leeks"
  town          | 3          | "the town"                | "waking up a market town"
  rival         | 3          | "the multi-storey"        | "parking on a rival's roof"
  cathedral     | 3          | "the cathedral"           | "towering above a dean"
  moors         | 4          | "the moors"               | "double-parking on the moors"
  airport       | 4          | "the airport"             | "taxiing without consent"
  sea           | 5          | "the North Sea"           | "mooring in the shipping lanes"
  scotland      | 5          | "Scotland"                | "covering the whole of Fife"
  scandinavia   | 6          | "Scandinavia"             | "overstimulating Finns"
  atlantic      | 6          | "the Atlantic"            | "keeping whales up after ten"
  hemisphere    | 7          | "the Northern Hemisphere" | "taking up a hemisphere"
  canada        | 7          | "Canada"                  | "boxing in Saskatchewan"
  moon          | 8          | "the Moon"                | "clipping someone else's moon"
  everything    | 8          | "everything"              | "being everywhere at once"
}

pub type Answer = appeal(Excuse) | apologize(Apology) | color(Color) | spread(Place)

pub fn Answer.move(self) -> Move {
  match self {
    :appeal(_) => :appeal
    :apologize(_) => :apologize
    :color(_) => :color
    :spread(_) => :spread
  }
}

pub fn Answer.offense(self) -> Text {
  match self {
    :appeal(excuse) => excuse.offense
    :apologize(apology) => apology.offense
    :color(color) => color.offense
    :spread(place) => place.offense
  }
}

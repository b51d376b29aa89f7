// These tests play several nights running, each with the memory of those before it.
import ./helpers { Reply, answer_for }
import ./menu
import ./night { Night }
import ./reader { rows_of }

data Visit { seed: Int, replies: [Reply; 8] }
type Visits = List<Visit> where 2 <= it.size <= 8

// Returns the night that follows the earlier ones.
fn next_night(earlier: [Night], seed: Int) -> Night {
  nights = earlier.map(shift => shift.remembered() else panic("it didn't reach dawn"))
  Night(seed, Memory { nights })
}

fn played(visits: [Visit]) -> List<Night> {
  var nights = List<Night>()
  for visit in visits {
    var shift = next_night(nights, visit.seed)
    for reply in visit.replies { _ = shift.answer(answer_for(shift.case, reply)) }
    nights.push(shift)
  }

  nights
}

// Plays each night from its seed and the words that a player types.
fn typed(visits: [(Int, Str)]) -> List<Night> {
  var nights = List<Night>()
  for (seed, answers) in visits {
    var shift = next_night(nights, seed)
    for word in answers.words() {
      :answer(answer) = menu.interpret(shift.case, word) else panic("he doesn't take {word}")
      _ = shift.answer(answer)
    }

    nights.push(shift)
  }

  nights
}

fn between(text: Str, start: Str, end: Str) -> Text {
  (text.cut_text(start).1 else panic("there's no {start}")).cut_text(end).0
}

fn printed_total(shift: Night) -> Int {
  between(shift.case_file(), "\nTotal .", "\n").cut_text("£").1?.to_int() else panic("no total")
}

fn printed_grounds(shift: Night) -> Text {
  between(shift.case_file(), "\nThe aurora may stay, ", ".\n")
}

const spreading = "4 4 4 4 4 4 1 2"

test "a later night has its number, and the first night's cast" {
  second = typed([(14, spreading), (15, spreading)])[1].case_file()
  expect second.starts_with("""
    NOTICE TO THE AURORA
    Nether Sludding Depot v. the Northern Lights
    Case no. 15. Night attendant: R. Thrupp.
    Night 2 of the correspondence.

    === 10 p.m.
    """)
  expect second.contains("STATEMENT OF JANICE") and second.contains("Signed, R. Thrupp")

  alone = typed([(15, spreading)])[0].case_file()
  expect alone.contains("STATEMENT OF MAGDA") and alone.contains("Signed, G. Mistry")
}

test "the back page owes the totals that each night printed" (visits: Visits) {
  nights = played(visits)
  expect not nights[0].case_file().contains("Owing in all")

  var rows = List<(Text, Text)>(), owing = 0
  for at, shift in nights {
    owing += printed_total(shift)
    if at > 0 {
      listed = rows_of(between(shift.case_file(), "=== Arrears", "Signed"))
      expect listed == rows + [("Owing in all", "£{owing}")]
    }

    rows.push(("Night {at + 1}   {printed_grounds(shift)}", "£{printed_total(shift)}"))
  }
}

test "an adjourned night owes its fine so far, and isn't remembered" {
  second = typed([(14, spreading), (14, "1 4")])[1]
  expect printed_total(second) == 177
  expect rows_of(second.case_file()).last() == ("Owing in all", "£534")
  expect second.remembered() is none
}

// What the tests of several modules share.
import ./aurora { Answer, Apology, Color, Excuse, Place }
import ./case { Case }
import ./plot { Attempt, Defect, Subplot }

// All that a player can answer.
pub type Reply = appeal | apologize | color | spread | named(Color) | chosen(Excuse) | repeated

// If the color that's named is showing already, the player takes the one on offer. The same goes if
// there's no excuse yet to repeat.
pub fn answer_for(case: Case, reply: Reply) -> Answer {
  match reply {
    :appeal => case.offer(:appeal)
    :chosen(excuse) => :appeal(excuse)
    :repeated => case.excuses().last().map(excuse => Answer.appeal(excuse)) else case.offer(:appeal)
    :apologize => case.offer(:apologize)
    :spread => case.offer(:spread)
    :named(color) if color != case.color() => :color(color)
    :named(_) | :color => case.offer(:color)
  }
}

pub fn all_offenses() -> List<Text> {
  var names: List<Text> = [plot.first_offense]
  for row in Excuse.all { names.push(row.offense) }
  for row in Apology.all { names.push(row.offense) }
  for row in Color.all { names.push(row.offense) }
  for row in Place.all { names.push(row.offense) }
  for row in Defect.all { names.push(row.offense) }
  for row in Attempt.all { names.push(row.offense) }
  for row in Subplot.all { names.push(row.offense) }
  names
}

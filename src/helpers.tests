// What the tests of several modules share.
import random
import ./aurora { Answer, Apology, Color, Excuse, Move, Place }
import ./case { Case }
import ./memory { Memory }
import ./menu
import ./night { Night }
import ./plot { Attempt, Defect, Subplot }

// All that a player can answer. `repeated` gives the latest excuse again.
pub type Reply = appeal | apologize | color | spread | named(Color) | chosen(Excuse) | repeated

// If the color that's named is showing already, the player takes the one on offer. The same goes if
// there's no excuse yet to repeat.
pub fn answer_for(case: Case, reply: Reply) -> Answer {
  match reply {
    :appeal => case.offer(:appeal)
    :chosen(excuse) => :appeal(excuse)
    :repeated => case.excuses().last().map(excuse => Answer.appeal(excuse)) else case.offer(:appeal)
    :apologize => case.offer(:apologize)
    :spread => case.offer(:spread)
    :named(color) if color != case.color() => :color(color)
    :named(_) | :color => case.offer(:color)
  }
}

// Returns the replies that take what's on offer for each move.
pub fn offered(moves: [Move]) -> List<Reply> {
  moves.map(move => match move {
    :appeal => Reply.appeal
    :apologize => :apologize
    :color => :color
    :spread => :spread
  })
}

// Plays a case alone, with no verse.
pub fn case_after(seed: Int, replies: [Reply]) -> Case {
  var case = Case(random.new(seed))
  for reply in replies { case.answer(answer_for(case, reply)) }
  case
}

pub fn night_after(seed: Int, replies: [Reply], past: Memory = Memory {}) -> Night {
  var shift = Night(seed, past)
  for reply in replies { _ = shift.answer(answer_for(shift.case, reply)) }
  shift
}

// Plays a night from the lines that a player types, which have commas between them.
pub fn night_typed(seed: Int, lines: Str, past: Memory = Memory {}) -> Night {
  var shift = Night(seed, past)
  for line in lines.split_text(", ") {
    :answer(answer) = menu.interpret(shift.case, line) else panic("he doesn't take {line}")
    _ = shift.answer(answer)
  }

  shift
}

// The stock night. Its habit is spreading, and it ends in green.
pub const whole_night = "1, 4, 4, 4, 4, 4, 4, 2"

pub fn memory_of(nights: [Night]) -> Memory {
  Memory { nights: nights.map(shift => shift.remembered() else panic("it didn't reach dawn")) }
}

pub fn all_offenses() -> List<Text> {
  var names: List<Text> = [plot.first_offense]
  for row in Excuse.all { names.push(row.offense) }
  for row in Apology.all { names.push(row.offense) }
  for row in Color.all { names.push(row.offense) }
  for row in Place.all { names.push(row.offense) }
  for row in Defect.all { names.push(row.offense) }
  for row in Attempt.all { names.push(row.offense) }
  for row in Subplot.all { names.push(row.offense) }
  names
}

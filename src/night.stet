// One night's correspondence: the case, the attendant who writes it up, and all that he has served.
import random
import ./aurora { Answer, Excuse }
import ./case { Case }
import ./memory { EarlierNight, Memory }
import ./notices
import ./page
import ./poet { Poet }

pub type Night {
  pub readonly seed: Int,
  pub readonly case: Case,
  poet: Poet,
  pub readonly served: List<Text>,
}
  claim @served.size == @case.turns.size + 1

// A night uses no port, so it depends on nothing but its seed, its answers and the nights before.
pub fn Night.new(seed: Int, take past: Memory = Memory {}) -> Night uses nothing {
  opened = Case(random.stream(seed, 0), past)
  var attendant = Poet(random.stream(seed, 1), opened.past.tellings())
  announcement = page.notice(opened, notices.write(edit attendant, opened))
  Night { seed, case: opened, poet: attendant, served: [announcement] }
}

// Returns the notice that he serves in reply.
pub fn Night.answer(edit self, answer: Answer) -> Text uses nothing {
  require not @case.is_closed()

  // What's served is what's filed, and no earlier notice changes.
  claim @served == old @served + [result]

  // The answer that he takes down is the one that was given.
  claim @case.turns.last()?.answer == answer

  @case.answer(answer)
  notice = page.notice(@case, notices.write(edit @poet, @case))
  @served.push(notice)
  notice
}

// What a sitting opens with, whether the night is new or was adjourned.
pub fn Night.latest_notice(self) -> Text {
  "{page.cover(@case, @seed)}\n{@served[@served.size - 1]}"
}

pub fn Night.case_file(self) -> Text uses nothing {
  // Between its cover and its back page are all the notices, word for word and in order, and
  // nothing else.
  claim result
    == page.cover(@case, @seed) + "\n" + @served.join("\n") + "\n" + page.schedules(@case)

  "{page.cover(@case, @seed)}\n{@served.join("\n")}\n{page.schedules(@case)}"
}

// Returns what he'll remember of this night, or none before dawn.
pub fn Night.remembered(self) -> EarlierNight? {
  // He remembers just what happened.
  claim (result is not none) == @case.is_closed()
  claim if result is some(night) {
    night.fine == @case.ledger.fine
      and night.color == @case.color()
      and @case.ruling() == night.ruling
      and every excuse: Excuse {
        night.excuses.has(excuse) == @case.turns.any(turn => turn.answer == :appeal(excuse))
      }
  }

  claim if result is some(night) {
    drawn = @case.plot
    (night.depot, night.attendant, night.driver) == (drawn.depot, drawn.attendant, drawn.driver)
      and (night.subplot, night.defect, night.attempt)
        == (drawn.subplot, drawn.defect, drawn.attempt)
  }

  EarlierNight {
    depot: @case.plot.depot,
    attendant: @case.plot.attendant,
    driver: @case.plot.driver,
    defect: @case.plot.defect,
    attempt: @case.plot.attempt,
    subplot: @case.plot.subplot,
    excuses: @case.excuses(),
    fine: @case.ledger.fine,
    color: @case.color(),
    ruling: try @case.ruling(),
    jokes: @poet.told,
  }
}

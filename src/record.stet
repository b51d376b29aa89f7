// His own record of a sitting. It holds what he remembers of the night, so that he needn't play it
// over again, and would remember the same if the verse were changed.
import crc
import json { Json }
import ./aurora { Answer }
import ./memory { EarlierNight }
import ./night { Night }
import ./plot { answer_count }

// The same seed and answers give the same night, so they're all that he needs to take it up.
pub data Adjournment { seed: Int, answers: List<Answer> } where answers.size < answer_count

pub type Record = adjourned(Adjournment) | dawn(EarlierNight)
pub Record is Json { is_saved = true }

// A checksum of a record, of its name, and of the seal on the night before. So it shows if a record
// has been changed or renamed, or follows some other night.
pub type Seal = u32

// Stands in for the seal on the night before the first, as there's no such night. Any number would
// have done, but the records in every cabinet now depend on this one.
pub const starting_seal: Seal = 0

pub fn Record.of(shift: Night) -> Record {
  if shift.remembered() is some(finished) { return :dawn(finished) }
  :adjourned(Adjournment { seed: shift.seed, answers: shift.case.turns.map(turn => turn.answer) })
}

fn seal_for(body: [u8], name: Str, previous: Seal) -> Seal {
  crc.crc32(crc.crc32(previous, name), body)
}

// Returns a line of JSON, and a line with its seal.
pub fn Record.encode(self, name: Str, previous: Seal) -> Text {
  body = json.encode(self)
  "{body}\n{seal_for(body, name, previous)}\n"
}

// Returns the record and its seal, or none if it isn't what he wrote.
pub fn decode(contents: [u8], name: Str, previous: Seal) -> (Record, Seal)? {
  (body, rest) = contents.cut('\n')
  seal = seal_for(body, name, previous)
  if (try rest) != "{seal}\n".bytes { return none }
  (json.decode_saved<Record>(body) catch _ { return none }, seal)
}

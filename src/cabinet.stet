// The folder where he files each sitting, as a record for himself and a case for the player.
import io
import ./memory { Memory }
import ./night { Night }
import ./record { Adjournment, Record, Seal }

// Nights count from 1, and so do the sittings of each.
data Sitting { night: Int, number: Int }

fn Sitting.name(self) -> Text { "night-{@night.zero_pad(3)}-sitting-{@number}" }
fn Sitting.record_name(self) -> Text { "{@name()}.record" }
fn Sitting.case_name(self) -> Text { "{@name()}.txt" }

// Returns the sitting that left a file, or none if the name isn't exactly one that he would give.
fn sitting_of(file_name: Str) -> Sitting? {
  [_, night, _, number] = file_name.cut('.').0.split('-').list() else return none
  sitting = Sitting { night: try night.to_int(), number: try number.to_int() }
  is_his = file_name == sitting.record_name() or file_name == sitting.case_name()
  if is_his and sitting.night >= 1 and sitting.number >= 1 { sitting } else { none }
}

// Whatever has such a name in a cabinet, he takes it for the work of a sitting.
pub fn is_reserved(name: Str) -> Bool { sitting_of(name) is not none }

// What the names in a cabinet show of one night.
data Listing {
  // A case with no record counts here. It shows that a record has been lost, and he has to refuse
  // rather than go on from the sitting before.
  last: Sitting,
  // Only a record can say that a night ended, so a case doesn't count here. The earliest is first.
  recorded: List<Sitting>,
}

fn listings_by_night(file_names: [Text]) -> Map<Int, Listing> {
  var listings = Map<Int, Listing>()
  for file_name in file_names {
    sitting = sitting_of(file_name) else continue
    edit listing = listings.get_or_insert(sitting.night, Listing { last: sitting, recorded: [] })
    if sitting.number > listing.last.number { listing.last = sitting }
    if file_name.ends_with(".record") { listing.recorded.push(sitting) }
  }

  for _, edit listing in listings { listing.recorded.sort_by(sitting => sitting.number) }
  listings
}

pub type Fault =
  | missing
  | cut_short
  | damaged(file_name: Text)
  | unreadable(io.Error)
  | past_dawn(ending: Text, later: Text)

pub data Spoiled { night: Int, fault: Fault }

pub Spoiled is Shown {
  fn text(self) -> LogLine {
    match @fault {
      :missing => "night {@night} is missing from the cabinet"
      :cut_short => "the end of night {@night} is missing from the cabinet"
      :damaged(file_name) => "the record of night {@night} is damaged: {file_name}"
      :unreadable(error) => "the record of night {@night} can't be read: {error}"
      :past_dawn(ending, later) =>
        "night {@night} ended in {ending}, but has a later record too: {later}"
    }
  }
}

// The cabinet as he found it at the start of this sitting.
pub type Cabinet {
  pub readonly folder: Path,
  pub readonly past: Memory,
  pub readonly adjourned: Adjournment?,
  present: Sitting,
  seal: Seal,  // on the latest night that reached dawn, or else the starting seal
}

// Returns the sitting's record and its seal. It has to follow the night that has the seal
// `previous`.
fn read_record(folder: Path, sitting: Sitting, previous: Seal) -> (Record, Seal) {
  name = sitting.record_name()
  contents = io.read("{folder}/{name}") catch e {
    fail Spoiled { night: sitting.night, fault: :unreadable(e) }
  }

  record.decode(contents, name, previous)
    else fail Spoiled { night: sitting.night, fault: :damaged(name) }
}

// A night ends only once, so none of its records but the latest may say that it reached dawn.
fn check_ends_once(folder: Path, recorded: [Sitting], previous: Seal) {
  latest = recorded.last() else return
  for earlier in recorded[..recorded.size - 1] {
    // He doesn't need an earlier record, so one that he can't read doesn't matter.
    (found, _) = read_record(folder, earlier, previous) catch _ { continue }
    if found is :dawn(_) {
      fail Spoiled {
        night: latest.night,
        fault: :past_dawn(earlier.record_name(), latest.record_name()),
      }
    }
  }
}

// Goes by the record of each night's last sitting.
fn survey(take folder: Path) -> Cabinet {
  listings = listings_by_night(io.list_names(folder))
  var past = Memory {}, seal = record.starting_seal

  // If any night is numbered beyond their count, one of these is missing.
  for night in 1..=listings.size {
    listing = listings.get(night) else fail Spoiled { night, fault: :missing }
    check_ends_once(folder, listing.recorded, seal)
    match read_record(folder, listing.last, seal) {
      (:dawn(finished), next_seal) => {
        past.nights.push(finished)
        seal = next_seal
      }
      (:adjourned(adjourned), _) => {
        if night < listings.size { fail Spoiled { night, fault: :cut_short } }
        present = Sitting { night, number: listing.last.number + 1 }
        return Cabinet { folder, past, adjourned, present, seal }
      }
    }
  }

  present = Sitting { night: past.tonight(), number: 1 }
  Cabinet { folder, past, adjourned: none, present, seal }
}

// Makes the folder if it's missing.
pub fn open(take folder: Path) -> Cabinet {
  io.make_folders(folder)
  survey(folder)
}

// The cabinet no longer stands where it did when this sitting began.
pub data Changed {}

// It opened at the start of the sitting, so if it doesn't now, that's a change too.
fn Cabinet.is_unchanged(self) -> Bool {
  now = survey(@folder) catch _ { return false }
  now.past == @past
    and now.adjourned == @adjourned
    and now.present == @present
    and now.seal == @seal
}

// Returns the name of the case's file. The record goes first, and decides whether the sitting
// counts. Two sittings that began from the same point want the same name for it, so only one of
// them can.
pub fn Cabinet.file(self, shift: Night) -> Text {
  claim io.save_new called or (Cabinet.is_unchanged returned false and fails Changed)
  claim if succeeds {
    io.save_new.calls.size == 2 and io.save_new(data: shift.case_file().bytes) returned _
  }

  // He adds nothing unless he has looked again, and found the same nights and latest sitting.
  claim before io.save_new(_, _, _) {
    last survey returned now
      and now.past == @past
      and now.adjourned == @adjourned
      and now.present == @present
      and now.seal == @seal
  }

  claim io.make_folders never called

  if not @is_unchanged() { fail Changed {} }

  record_name = @present.record_name()
  io.save_new(
    "{@folder}/{record_name}",
    Record.of(shift).encode(record_name, @seal),
  ) catch io.Error { reason: :exists, .. } {
    fail Changed {}
  }

  io.save_new("{@folder}/{@present.case_name()}", shift.case_file())
  @present.case_name()
}

import system { FakeDisk }
import tasks
import ./helpers { Reply, night_after }
import ./memory { EarlierNight }

with Fs, Disk, FileInfo, FileControl = FakeDisk.new()

// Files a sitting in which the night has got as far as `hours`.
fn sit(seed: Int, hours: Int, take folder: Path = "c") -> Night {
  opened = open(folder)
  shift = night_after(seed, List.filled(hours, Reply.spread), opened.past)
  _ = opened.file(shift)
  shift
}

test "he remembers the nights that reached dawn, and takes up one that didn't" {
  first = sit(14, 8).remembered() else panic("it's dawn")
  adjourned = sit(15, 2)
  expect open("c").past.nights == [first]
  expect open("c").adjourned
    == Adjournment { seed: 15, answers: adjourned.case.turns.map(turn => turn.answer) }

  second = sit(15, 8).remembered() else panic("it's dawn")
  expect open("c").past.nights == [first, second] and open("c").adjourned is none
  expect io.read_text("c/night-002-sitting-1.txt") == adjourned.case_file()
  expect io.read_text("c/night-002-sitting-2.txt").contains("The aurora may stay")
}

test "a night's tenth sitting comes after its ninth" {
  for _ in 0..9 { _ = sit(14, 1) }
  _ = sit(14, 8)
  expect open("c").past.nights.size == 1 and open("c").adjourned is none
}

test sitting_of {
  "night-001-sitting-2.txt"      => Sitting { night: 1, number: 2 }
  "night-1000-sitting-10.record" => Sitting { night: 1000, number: 10 }
  "night-001-sitting-2.txt.bak"  => none
  "night-001-sitting-2 copy.txt" => none
  "night-1-sitting-2.txt"        => none
  "night-000-sitting-1.txt"      => none
  "night-001-sitting-0.txt"      => none
  "night-99999999999999999999-sitting-1.record" => none
  "eggs-002-flour-1.txt"         => none
  ""                             => none
}

// The first night took two sittings.
fn three_nights() {
  for (seed, hours) in [(14, 3), (14, 8), (15, 8), (16, 8)] { _ = sit(seed, hours) }
}

fn remove(sitting: Str) {
  for kind in ["record", "txt"] { io.remove("c/{sitting}.{kind}") }
}

test "he needs neither the cases nor a night's earlier sittings" {
  three_nights()
  past = open("c").past
  io.remove("c/night-002-sitting-1.txt")
  for name in ["night-001-sitting-1.record", "night-003-sitting-1.txt"] { io.save("c/{name}", "") }
  expect open("c").past == past
}

test "he refuses if a night before the latest is missing" {
  three_nights()
  remove("night-002-sitting-1")
  expect open("c") fails Spoiled { night: 2, fault: :missing }
  remove("night-001-sitting-2")
  expect open("c") fails Spoiled { night: 1, fault: :cut_short }
  remove("night-001-sitting-1")
  expect open("c") fails Spoiled { night: 1, fault: :missing }
}

test "he refuses if a record that he needs is damaged, unreadable or gone" {
  three_nights()
  (night, name) = each((1, "night-001-sitting-2.record"), (3, "night-003-sitting-1.record"))
  io.save("c/{name}", io.read_text("c/{name}").replace(`"color":"green"`, `"color":"red"`))
  expect open("c") fails Spoiled { night, fault: :damaged(name) }

  Fs.denied = ["c/{name}"]
  expect open("c") fails Spoiled { fault: :unreadable(io.Error { reason: :denied, .. }), .. }

  Fs.denied = []
  io.remove("c/{name}")
  expect open("c") fails Spoiled { fault: :unreadable(io.Error { reason: :missing, .. }), .. }
}

test "a night that's copied in isn't counted, whether it's mine or another cabinet's" {
  three_nights()
  for seed in 0..4 { _ = sit(seed, 8, "other") }
  name = "night-004-sitting-1.record"
  source: Path = if each(true, false) { "other/{name}" } else { "c/night-003-sitting-1.record" }
  io.copy_file(source, "c/{name}")
  expect open("c") fails Spoiled { night: 4, fault: :damaged(name) }
}

// What's in the cabinet of one sitting.
type Trace = nothing | case_alone | damaged | denied | adjourned | dawn

// Returns the fines that he remembers, or else why he refuses.
fn verdict() -> Text {
  opened = open("c") catch e { return "{e}" }
  "{opened.past.nights.map(night => night.fine)}, taking up {opened.adjourned?.seed else 0}"
}

const any_night = EarlierNight {
  depot: "Nether Sludding",
  attendant: "R. Thrupp",
  driver: "Janice",
  defect: :lines,
  attempt: :foot,
  subplot: :machine,
  excuses: [],
  fine: 357,
  color: :green,
  ruling: :enclosure,
  jokes: [],
}

// A sitting's fine or seed comes from its number, which shows whose record he went by.
fn leave(trace: Trace, sitting: Sitting, previous: Seal) {
  name = sitting.record_name()
  ending =
    Record.dawn(EarlierNight { ..any_night, fine: 100 + sitting.number }).encode(name, previous)
  adjournment = Record.adjourned(Adjournment { seed: sitting.number, answers: [] })
  match trace {
    :nothing => {}
    :case_alone => io.save("c/{sitting.case_name()}", "")
    :damaged => io.save("c/{name}", ending.replace("dawn", "dusk"))
    :adjourned => io.save("c/{name}", adjournment.encode(name, previous))
    :denied | :dawn => io.save("c/{name}", ending)
  }

  if trace == :denied { Fs.denied.push("c/{name}") }
}

test "whatever its sittings left, a night never goes on past an ending" {
  // The names of these sittings aren't in the order of their numbers.
  var left = List<(Sitting, Trace)>()
  night = each(1, 2)
  for number in 8..=11 { left.push((Sitting { night, number }, each(Trace.all))) }
  left.retain(((_, trace)) => trace != :nothing)
  (last, last_trace) = left.last() else return

  io.make_folders("c")
  if night == 2 {
    leave(:dawn, Sitting { night: 1, number: 2 }, record.starting_seal)
  }

  before = open("c")
  earlier_fines = before.past.nights.map(earlier => Int(earlier.fine))
  for (sitting, trace) in left { leave(trace, sitting, before.seal) }

  records = left.filter(((_, trace)) => trace != :case_alone)
  if records.first_where(((_, trace)) => trace == :dawn) is some((ending, _))
      and records.last() is some((latest, _))
      and latest != ending {
    expect verdict()
      == "night {night} ended in {ending.record_name()}, "
        + "but has a later record too: {latest.record_name()}"
    return
  }

  // Otherwise only the last sitting matters.
  match last_trace {
    :dawn => expect verdict() == "{earlier_fines + [100 + last.number]}, taking up 0"
    :adjourned => expect verdict() == "{earlier_fines}, taking up {last.number}"
    :damaged => expect open("c") fails Spoiled { night, fault: :damaged(last.record_name()) }
    else => expect open("c") fails Spoiled { fault: :unreadable(_), .. }
  }
}

test "a power cut or a failing disk files all of a night or none, and never spoils the cabinet" {
  first = sit(14, 8).remembered() else panic("it's dawn")
  earlier = copy Fs.files
  opened = open("c")
  shift = night_after(15, [Reply.appeal; 8], opened.past)
  second = shift.remembered() else panic("it's dawn")

  changes = each(0..14)
  if each(true, false) { Disk.power_loss_after = changes } else { Fs.failing_changes = [changes] }
  var is_filed = true
  _ = opened.file(shift) catch _ { is_filed = false }
  Disk.restart(each(0..10))
  Fs.failing_changes = []

  nights = open("c").past.nights
  case_file = Fs.files.get("c/night-002-sitting-1.txt")
  expect nights == [first, second] or (nights == [first] and case_file is none)
  expect case_file == shift.case_file().bytes or (case_file is none and not is_filed)
  expect earlier.all((name, contents) => Fs.files.get(name) == contents)
  expect if changes == 0 { not is_filed } else { changes < 13 or is_filed }
}

// What other sittings, or the owner's hands, can do to a cabinet. A u8 picks one of its files.
type Event =
  | whole_night(is_odd: Bool)
  | adjournment(is_odd: Bool)
  | remove_file(u8)
  | remove_sitting(u8)
  | empty_file(u8)
  | add_shopping_list
  | add_strangers_ending
  | remove_cabinet

type Events = List<Event> where it.size <= 5

fn picked_file(pick: u8) -> Text? {
  names = Fs.files.keys().sorted()
  if names.is_empty() { none } else { names[pick % names.size].trim_prefix("c/") }
}

fn apply(event: Event) {
  match event {
    :whole_night(is_odd) | :adjournment(is_odd) => {
      hours = if event is :whole_night(_) { 8 } else { 0 }
      _ = sit(if is_odd { 15 } else { 14 }, hours) catch Spoiled(_) {}
    }
    :remove_file(pick) => io.remove("c/{picked_file(pick) else return}")
    :remove_sitting(pick) => remove((picked_file(pick) else return).cut('.').0)
    :empty_file(pick) => io.save("c/{picked_file(pick) else return}", "")
    :add_shopping_list => Fs.files["c/shopping.txt"] = []
    :add_strangers_ending => {
      io.make_folders("c")
      leave(:dawn, Sitting { night: 1, number: 1 }, record.starting_seal)
    }
    :remove_cabinet => io.remove_tree("c")
  }
}

// Returns the record of each night's last sitting, as it is on the disk.
fn needed_records() -> Map<Text, List<u8>?> {
  sittings = Fs.files.keys().filter_map(path => sitting_of(path.trim_prefix("c/")))
  last = sittings.filter(
    sitting => sittings.all(other => other.night != sitting.night or other.number <= sitting.number)
  )
  Map.of(last, sitting => (sitting.name(), copy Fs.files.get("c/{sitting.record_name()}")))
}

fn is_usable() -> Bool {
  if not io.exists("c") { return false }
  _ = open("c") catch Spoiled(_) { return false }
  true
}

test "whatever happens meanwhile, a sitting is filed and counts, or else adds nothing" (
  meanwhile: Events,
  reaches_dawn: Bool,
) {
  earlier_hours: List<Int> = each([], [0], [8], [0, 0], [0, 8], [0, 8, 0])
  for hours in earlier_hours { _ = sit(14, hours) }
  (opened, needed) = (open("c"), needed_records())
  shift = night_after(7, List.filled(if reaches_dawn { 8 } else { 0 }, Reply.appeal), opened.past)

  for event in meanwhile { apply(event) }
  if not is_usable() or needed_records() != needed {
    before = (copy Fs.files, io.exists("c"))
    expect opened.file(shift) fails Changed {}
    expect (copy Fs.files, io.exists("c")) == before
    return
  }

  _ = opened.file(shift)
  next = open("c")
  if shift.remembered() is some(finished) {
    expect next.past.nights == opened.past.nights + [finished] and next.adjourned is none
  } else {
    expect next.past == opened.past and next.adjourned == Adjournment { seed: 7, answers: [] }
  }
}

test "of sittings that are filed in the same instant, one counts, and the rest find a change" {
  opened = open("c")
  seeds: List<Int> = [1, 2, 3]
  outcomes = simulate(only: [], () => tasks.map(seeds, seed => {
    _ = opened.file(Night(seed)) catch Changed(_) { return false }
    true
  }))

  expect outcomes.count(is_filed => is_filed) == 1
  winner = seeds[outcomes.find(true) else panic("one was filed")]
  expect open("c").adjourned?.seed == winner and Fs.files.size == 2
  expect io.read_text("c/night-001-sitting-1.txt") == Night(winner).case_file()
}

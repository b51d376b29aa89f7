// Plays a night, or the rest of one, on standard input and output, a whole line at a time.
import cli
import io
import ./aurora { Answer }
import ./cabinet { Cabinet }
import ./case { Case }
import ./keeping { Destinations, keep_case }
import ./memory { Memory }
import ./menu
import ./night { Night }

// Notice to the Aurora: answer for the northern lights, which are parked without a permit.
data Options {
  seed: Int?,          // the case number: the same seed and answers give the same night
  keep: cli.File?,     // save the whole case in this new file, instead of printing it
  cabinet: cli.File?,  // file each sitting in this folder, and have him remember the nights there
}

Options is cli.Cli {
  seed as "-s --seed N", keep as "-k --keep FILE", cabinet as "--cabinet DIR"
}

// It has no way to replace or remove a file.
claim never uses files except [
  io.exists,
  io.make_folders,
  io.list_names,
  io.read,
  io.save_new,
  io.Reader.read_line,
]

// Returns none if the player quits, or the input ends.
fn ask(edit input: io.Reader, case: Case) -> Answer? {
  claim if succeeds and result is some(given) { last menu.interpret returned :answer(given) }

  io.write_stdout(menu.question(case))
  loop {
    line = try input.read_line()
    match menu.interpret(case, line.utf8_lossy()) {
      :answer(answer) => return answer
      :quit => return none
      :retry(hint) => io.write_stdout("{hint}\n")
    }
  }
}

// Serves notices and takes answers, until dawn or until the player stops.
fn correspond(edit shift: Night, pauses_at_dawn: Bool) {
  claim has_every_reply(shift)
  claim before Night.answer(_, given) { last ask returned some(given) }

  var input = io.stdin()
  io.write_stdout(shift.latest_notice())
  while not shift.case.is_closed() {
    answer = ask(edit input, shift.case) else return
    io.write_stdout("\n" + shift.answer(answer))
  }

  // Without a pause, the case file would scroll the ending away before it had been read.
  if pauses_at_dawn {
    io.write_stdout("\nPress Enter, and the machine will print the whole case.\n")
    _ = input.read_line()
  }
}

spec fn has_every_reply(kept: Night) -> Bool {
  every Night.answer(_, _) returned notice { kept.served.has(notice) }
}

// `--seed` asked for another night, while this one is adjourned.
data StillOpen { seed: Int }

// Takes up the night that was adjourned, if there is one, or else begins the next.
fn begin(seed: Int?, cabinet: Cabinet?) -> Night {
  claim if succeeds { has_every_reply(result) }

  // An adjourned night goes on with its own seed and answers, and with the same past.
  claim if succeeds { result.case.past == (cabinet?.past else Memory {}) }
  claim if cabinet?.adjourned is some(adjourned) {
    fails == (seed is some(asked) and asked != adjourned.seed)
      and if succeeds {
        result.seed == adjourned.seed
          and result.case.turns.map(turn => turn.answer) == adjourned.answers
      }
  }

  past = cabinet?.past else Memory {}
  adjourned = cabinet?.adjourned else return Night(seed else Random.below(1_000_000), past)
  if seed is some(asked) and asked != adjourned.seed { fail StillOpen { seed: adjourned.seed } }

  var shift = Night(adjourned.seed, past)
  for hour, answer in adjourned.answers {
    invariant shift.case.turns.map(turn => turn.answer) == adjourned.answers[..hour]

    _ = shift.answer(answer)
  }

  shift
}

// An option would give something a name that he keeps for his own files.
data Reserved { option: LogLine, name: Text }

// Any folder may be a cabinet, so it doesn't matter where the name would go.
fn check_names(options: Options) {
  if options.keep?.path().name()?.bytes.utf8() is some(name) and cabinet.is_reserved(name) {
    fail Reserved { option: "--keep", name }
  }

  // A new cabinet is made along with the folders above it.
  if options.cabinet is some(folder)
      and folder.setting().path_text().split('/').first_where(cabinet.is_reserved) is some(name)
      and not io.exists(folder.path()) {
    fail Reserved { option: "--cabinet", name }
  }
}

fn play(options: Options) {
  // However the night ends, he tries to keep the case, and it has every reply that he has served.
  claim after Night.new returned _ {
    keeping.has_tried(options.cabinet is not none, options.keep is not none)
  }

  claim if succeeds {
    keeping.is_kept(options.cabinet is not none, options.keep is not none)
  }

  claim before Cabinet.file(_, kept) { has_every_reply(kept) }
  claim before keeping.save_case(kept, _) { has_every_reply(kept) }
  claim before keeping.print_case(kept) { has_every_reply(kept) }

  // A sitting is filed only once, and one that's refused saves nothing.
  claim Cabinet.file.calls.size <= 1
  claim before io.save_new(_, _, _) { begin returned _ }

  check_names(options)

  // It's kinder to say this at dusk than at dawn.
  if options.keep is some(target) and io.exists(target.path()) {
    fail io.error(target.path(), :exists)
  }

  destinations = Destinations {
    cabinet: options.cabinet.map(folder => cabinet.open(folder.path())),
    keep: options.keep,
  }

  var shift = begin(options.seed, destinations.cabinet)
  correspond(edit shift, pauses_at_dawn: destinations.is_screen()) catch e {
    keep_case(shift, destinations)
    fail e
  }

  keep_case(shift, destinations)
}

fn main() -> u8 {
  options = cli.read<Options>("aurora") catch e { return cli.report(e) }
  play(options) catch e {
    return match e {
      Reserved(taken) => io.report(
        2,
        "aurora: {taken.option}: the name {taken.name} is reserved for his own cases and records",
      )
      StillOpen(open) => io.report(
        2,
        "aurora: case no. {open.seed} is adjourned, so finish that first, with no other --seed",
      )
      cabinet.Spoiled(spoiled) => io.report(1, "aurora: {spoiled}")
      keeping.Mishap(mishap) => io.report(1, "aurora: {mishap}")
      io.Error(error) => io.report(1, "aurora: {error}")
    }
  }

  0
}

// Plays a night, or the rest of one, on standard input and output, a whole line at a time.
import cli
import io
import ./aurora { Answer }
import ./cabinet { Cabinet }
import ./case { Case }
import ./memory { Memory }
import ./menu
import ./night { Night }

// Notice to the Aurora: answer for the northern lights, which are parked without a permit.
data Options {
  seed: Int?,          // the case number: the same seed and answers give the same night
  keep: cli.File?,     // save the whole case in this new file, instead of printing it
  cabinet: cli.File?,  // file each sitting in this folder, and have him remember the nights there
}

Options is cli.Cli {
  seed as "-s --seed N", keep as "-k --keep FILE", cabinet as "--cabinet DIR"
}

// It has no way to replace or remove a file.
claim never uses files except [
  io.exists,
  io.make_folders,
  io.list_names,
  io.read,
  io.save_new,
  io.Reader.read_line,
]

// Returns none if the player quits, or the input ends.
fn ask(edit input: io.Reader, case: Case) -> Answer? {
  claim if succeeds and result is some(given) { last menu.interpret returned :answer(given) }

  io.write_stdout(menu.question(case))
  loop {
    line = try input.read_line()
    match menu.interpret(case, line.utf8_lossy()) {
      :answer(answer) => return answer
      :quit => return none
      :retry(hint) => io.write_stdout("{hint}\n")
    }
  }
}

fn print_case(shift: Night) {
  claim if succeeds {
    io.printed() is some(out) and out.ends_with(shift.case_file())
  }

  io.write_stdout("\n{"- ".repeat(17)}tear here{" -".repeat(17)}\n\n{shift.case_file()}")
}

// If the case can't be saved it's printed, so that the night isn't lost.
fn save_case(shift: Night, file: cli.File) {
  claim before io.save_new(_, contents, _) { contents == shift.case_file().bytes }
  claim io.save_new called
  claim if succeeds { io.save_new returned _ }
  claim io.save_new returned _ or print_case called

  io.save_new(file.path(), shift.case_file()) catch e {
    print_case(shift) catch _ {}  // If the output is lost too, it's the file that he reports.
    fail e
  }

  io.write_stdout("\nThe whole case is filed in {file.text()}.\n")
}

// As with saving, a case that can't be filed is printed.
fn file_case(shift: Night, opened: Cabinet) {
  claim Cabinet.file called
  claim io.save_new called or Cabinet.file failed cabinet.Changed
  claim if succeeds { Cabinet.file returned _ }
  claim Cabinet.file returned _ or print_case called

  name = opened.file(shift) catch e {
    print_case(shift) catch _ {}
    fail e
  }

  io.write_stdout(
    "\nThe whole case is filed in {opened.folder.display().trim_suffix("/")}/{name}.\n"
  )
}

fn keep_case(shift: Night, destination: cli.File?, opened: Cabinet? = none) {
  claim if destination is none and opened is none { print_case called }
  claim if destination is not none { io.save_new called }
  claim if opened is not none {
    io.save_new called or (Cabinet.file failed cabinet.Changed and print_case called)
  }

  claim if succeeds {
    save_case returned _ or print_case returned _ or file_case returned _
  }

  claim Cabinet.file.calls.size <= 1

  if opened is some(drawer) {
    file_case(shift, drawer) catch e {
      // The case has been printed, or else the output is lost, so this only has to save it.
      if destination is some(file) {
        io.save_new(file.path(), shift.case_file()) catch other { Log.line("aurora: {other}") }
      }

      fail e
    }
  }

  if destination is some(file) {
    save_case(shift, file)
  } else if opened is none {
    print_case(shift)
  }
}

// Serves notices and takes answers, until dawn or until the player stops.
fn correspond(edit shift: Night, pauses_at_dawn: Bool) {
  claim has_every_reply(shift)
  claim before Night.answer(_, given) { last ask returned some(given) }

  var input = io.stdin()
  io.write_stdout(shift.latest_notice())
  while not shift.case.is_closed() {
    answer = ask(edit input, shift.case) else return
    io.write_stdout("\n" + shift.answer(answer))
  }

  // Without a pause, the case file would scroll the ending away before it had been read.
  if pauses_at_dawn {
    io.write_stdout("\nPress Enter, and the machine will print the whole case.\n")
    _ = input.read_line()
  }
}

spec fn has_every_reply(kept: Night) -> Bool {
  every Night.answer(_, _) returned notice { kept.served.has(notice) }
}

// `--seed` asked for another night, while this one is adjourned.
data StillOpen { seed: Int }

// Takes up the night that was adjourned, if there is one, or else begins the next.
fn begin(seed: Int?, opened: Cabinet?) -> Night {
  claim if succeeds { has_every_reply(result) }

  // An adjourned night goes on with its own seed and answers, and with the same past.
  claim if succeeds { result.case.past == (opened?.past else Memory {}) }
  claim if opened?.adjourned is some(adjourned) {
    fails == (seed is some(asked) and asked != adjourned.seed)
      and if succeeds {
        result.seed == adjourned.seed
          and result.case.turns.map(turn => turn.answer) == adjourned.answers
      }
  }

  past = opened?.past else Memory {}
  adjourned = opened?.adjourned else return Night(seed else Random.below(1_000_000), past)
  if seed is some(asked) and asked != adjourned.seed { fail StillOpen { seed: adjourned.seed } }

  var shift = Night(adjourned.seed, past)
  for hour, answer in adjourned.answers {
    invariant shift.case.turns.map(turn => turn.answer) == adjourned.answers[..hour]

    _ = shift.answer(answer)
  }

  shift
}

// An option would give something a name that he keeps for his own files.
data Reserved { option: LogLine, name: Text }

// Any folder may be a cabinet, so it doesn't matter where the name would go.
fn check_names(options: Options) {
  if options.keep?.path().name()?.bytes.utf8() is some(name) and cabinet.is_reserved(name) {
    fail Reserved { option: "--keep", name }
  }

  // A new cabinet is made along with the folders above it.
  if options.cabinet is some(folder)
      and folder.setting().path_text().split('/').first_where(cabinet.is_reserved) is some(name)
      and not io.exists(folder.path()) {
    fail Reserved { option: "--cabinet", name }
  }
}

fn play(options: Options) {
  // However the night ends, the case is kept, and it has every reply that he has served.
  claim after Night.new returned _ {
    if options.keep is none and options.cabinet is none {
      print_case called
    } else if options.keep is none {
      io.save_new called or (Cabinet.file failed cabinet.Changed and print_case called)
    } else {
      io.save_new called
    }
  }

  claim if succeeds {
    save_case returned _ or print_case returned _ or file_case returned _
  }

  claim if succeeds and options.keep is not none { save_case returned _ }
  claim if succeeds and options.cabinet is not none { file_case returned _ }
  claim before Cabinet.file(_, kept) { has_every_reply(kept) }
  claim before save_case(kept, _) { has_every_reply(kept) }
  claim before print_case(kept) { has_every_reply(kept) }

  // A sitting is filed only once, and one that's refused saves nothing.
  claim Cabinet.file.calls.size <= 1
  claim before io.save_new(_, _, _) { begin returned _ }

  check_names(options)

  // It's kinder to say this at dusk than at dawn.
  if options.keep is some(file) and io.exists(file.path()) { fail io.error(file.path(), :exists) }

  opened = options.cabinet.map(folder => cabinet.open(folder.path()))
  var shift = begin(options.seed, opened)
  correspond(edit shift, pauses_at_dawn: options.keep is none and opened is none) catch e {
    keep_case(shift, options.keep, opened)
    fail e
  }

  keep_case(shift, options.keep, opened)
}

fn main() -> u8 {
  options = cli.read<Options>("aurora") catch e { return cli.report(e) }
  play(options) catch e {
    return match e {
      Reserved(taken) => io.report(
        2,
        "aurora: {taken.option}: the name {taken.name} is reserved for his own cases and records",
      )
      StillOpen(open) => io.report(
        2,
        "aurora: case no. {open.seed} is adjourned, so finish that first, with no other --seed",
      )
      cabinet.Spoiled(spoiled) => io.report(1, "aurora: {spoiled}")
      cabinet.Changed(_) => io.report(
        1,
        "aurora: the cabinet has changed since this sitting began, so the sitting doesn't count",
      )
      io.Error(error) => io.report(1, "aurora: {error}")
    }
  }

  0
}

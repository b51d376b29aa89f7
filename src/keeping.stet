// What becomes of the case at the end of a sitting: where it's filed, saved or printed, and what
// happens when one of those fails.
import cli
import io
import ./cabinet { Cabinet, Changed }
import ./night { Night }

// Where the player has asked for the case to go, with `--cabinet` and with `--keep`.
pub data Destinations { cabinet: Cabinet?, keep: cli.File? }

pub fn Destinations.is_screen(self) -> Bool { @cabinet is none and @keep is none }

pub type Mishap = cabinet_changed | io(io.Error)

pub Mishap is Shown {
  fn text(self) -> LogLine {
    match self {
      :cabinet_changed =>
        "the cabinet has changed since this sitting began, so the sitting doesn't count"
      :io(error) => "{error}"
    }
  }
}

// How it went at one destination.
type Outcome = kept(path: Text) | failed(Mishap)

fn file_case(shift: Night, cabinet: Cabinet) -> Outcome {
  claim Cabinet.file called
  claim (result is :kept(_)) == (Cabinet.file returned _)

  name = cabinet.file(shift) catch e {
    return match e {
      Changed(_) => :failed(:cabinet_changed)
      io.Error(error) => :failed(:io(error))
    }
  }

  :kept("{cabinet.folder.display().trim_suffix("/")}/{name}")
}

fn save_case(shift: Night, target: cli.File) -> Outcome {
  claim io.save_new called
  claim before io.save_new(_, contents, _) { contents == shift.case_file().bytes }
  claim (result is :kept(_)) == (io.save_new returned _)

  io.save_new(target.path(), shift.case_file()) catch e { return :failed(:io(e)) }
  :kept(target.text())
}

fn print_case(shift: Night) {
  claim if succeeds {
    io.printed() is some(out) and out.ends_with(shift.case_file())
  }

  io.write_stdout("\n{"- ".repeat(17)}tear here{" -".repeat(17)}\n\n{shift.case_file()}")
}

// Says where the case is, or else prints it so that the night isn't lost. After the first mishap he
// prints nothing more, since either he has printed the case or the output is lost.
fn report(shift: Night, outcome: Outcome, edit first_mishap: Mishap?) {
  match (outcome, first_mishap) {
    (:kept(path), none) => io.write_stdout("\nThe whole case is filed in {path}.\n") catch e {
      first_mishap = :io(e)
    }
    (:failed(mishap), none) => {
      print_case(shift) catch _ {}  // If the output is lost too, it's this mishap that matters.
      first_mishap = mishap
    }
    (:kept(_), some(_)) => {}
    (:failed(mishap), some(_)) => Log.line("aurora: {mishap}")
  }
}

// Tries each destination, whatever happened at the one before, and fails with the first mishap.
pub fn keep_case(shift: Night, destinations: Destinations) {
  claim has_tried(destinations.cabinet is not none, destinations.keep is not none)
  claim if succeeds {
    is_kept(destinations.cabinet is not none, destinations.keep is not none)
  }

  claim Cabinet.file.calls.size <= 1

  if destinations.is_screen() { return print_case(shift) }

  var first_mishap: Mishap? = none
  if destinations.cabinet is some(cabinet) {
    report(shift, file_case(shift, cabinet), edit first_mishap)
  }

  if destinations.keep is some(target) {
    report(shift, save_case(shift, target), edit first_mishap)
  }

  if first_mishap is some(mishap) { fail mishap }
}

// Says that he has tried each destination that was asked for, and has tried to print the case if
// there was none or one of them failed. The exception is a copy that fails after he has filed the
// case and lost the output.
pub spec fn has_tried(has_cabinet: Bool, has_keep: Bool) -> Bool {
  is_excused = Cabinet.file returned _ and io.write_stdout failed _
  has_failed = file_case returned :failed(_) or (save_case returned :failed(_) and not is_excused)
  (not has_cabinet or Cabinet.file called)
    and (not has_keep or save_case called)
    and (print_case called or ((has_cabinet or has_keep) and not has_failed))
}

// Says that the case is in each destination that was asked for, or printed if there was none.
pub spec fn is_kept(has_cabinet: Bool, has_keep: Bool) -> Bool {
  (not has_cabinet or Cabinet.file returned _)
    and (not has_keep or save_case returned :kept(_))
    and (has_cabinet or has_keep or print_case returned _)
}

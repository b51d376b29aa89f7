// Tests the options, the lines that are typed, and the loss of the input or the output, by running
// the real main. The other tests that run it are in keeping.tests, excuses.tests, sittings.tests
// and refusals.tests, and the helpers that they share are in player.tests.
import system { FakeStdin, FakeStdout }
import server/scenarios { read_file, run_command, start_command }
import ./helpers { Reply, night_after, whole_night }
import ./player { filed_case, printed_case, sit, sit_after, tear }
import ./reader { rows_of }

pub fn with_tool(scene: fn()) { scenarios.run(main, autostart: false, scene) }

// Options.

test "--help lists the options, and begins no night" with scenarios {
  with_tool(() => {
    run = sit("--help", whole_night)
    expect run.exit_code == 0 and not run.stdout.contains("Will the owner")
    expect ["--seed", "--keep", "--cabinet"].all(option => run.stdout.contains(option))
  })
}

test "a bad option is refused" with scenarios {
  with_tool(() => { expect sit("--seed north").exit_code == 2 })
}

test "a night with no seed can be played again by its case number" with scenarios {
  with_tool(() => {
    first = sit("", "1, 3").stdout
    number = (first.cut_text("Case no. ").1 else panic("there's no case number")).cut('.').0
    expect sit("--seed {number}", "1, 3").stdout == first
  })
}

// Typing an answer.

test "a line that isn't understood doesn't use up the hour" with scenarios {
  with_tool(() => {
    (played, kept) = tear(sit("--seed 7", "what, , green, 4").stdout)
    expect played.contains("You are green already.")
    expect kept == printed_case(7, "4")
  })
}

test "a near miss gets a hint, and doesn't use up the hour" with scenarios {
  with_tool(() => {
    (played, kept) = tear(sit("--seed 14", each("4..", "4 . .", "to red")).stdout)

    // The first is the help at ten o'clock.
    expect played.count("\nType 1 to 4") == 2 and kept == printed_case(14, "quit")
  })
}

test "a space before the final full stop doesn't matter, and a stop alone gets a hint"
    with scenarios {
  with_tool(() => {
    stopped = sit("--seed 14", "appeal ., 1 ., 4 ., red ., quit .")
    expect stopped == sit("--seed 14", "appeal, 1, 4, red, quit")

    // The first is the help at ten o'clock.
    (played, kept) = tear(sit("--seed 14", "., 4, quit").stdout)
    expect played.count("\nType 1 to 4") == 2 and kept == printed_case(14, "4, quit")
  })
}

test "a color can be asked for in a phrase" with scenarios {
  with_tool(() => {
    kept = printed_case(14, "change colour to blue, 3 to violet")
    expect kept.lines().filter_map(line => line.strip_prefix("Your answer:  "))
      == ["Change color to blue.", "Change color to mauve."]
  })
}

test "q is short for quit, and sorry for an apology" with scenarios {
  with_tool(() => {
    (short, long, total) = each(("1, q, 4", "1, quit", "£107"), ("sorry", "2", "£65"))
    run = sit("--seed 14", short)
    expect run == sit("--seed 14", long)
    kept = tear(run.stdout).1
    expect kept.contains("Adjourned.") and rows_of(kept).last() == ("Total", total)
  })
}

test "quitting, or the end of the input, adjourns the case and prints it" with scenarios {
  with_tool(() => {
    // The second ends in the middle of a line.
    for run in [sit("--seed 7", "1, quit, 4"), run_command("--seed 7", input: "1")] {
      kept = tear(run.stdout).1
      expect kept.contains("=== 11 p.m.") and not kept.contains("=== Midnight")
      expect kept.contains("Adjourned.")
    }
  })
}

// Losing the input or the output.

// Gives one answer to each read, and then ends or fails.
shared type Keyboard { answers: List<Text>, is_lost: Bool }

Keyboard is Stdin {
  fn read(edit self, _max_bytes: Int) -> Stdin.read { panic("a Reader uses read_into") }
  fn open_file(edit self) -> Stdin.open_file { :stream }
  fn stat_file(self) -> Stdin.stat_file { :stream }

  fn read_into(edit self, edit into: [u8]) -> Stdin.read_into {
    if @answers.is_empty() {
      return if @is_lost { :failed(:other) } else { :closed }
    }

    line = "{@answers.remove(0)}\n"
    for at, byte in line.bytes { into[at] = byte }
    :ok(line.size)
  }
}

// Takes this many writes, and fails the rest.
shared type Screen { writes_left: Int }

Screen is Stdout {
  fn write(edit self, _data: [u8]) { panic("write_stdout doesn't buffer") }
  fn flush(edit self) -> Stdout.flush { :done }

  fn write_unbuffered(edit self, _data: [u8], _more_ms: Int) -> Stdout.write_unbuffered {
    if @writes_left == 0 { return :failed(:other) }
    @writes_left -= 1
    :done
  }
}

fn main_on(take keyboard: Keyboard, take screen: Screen) -> u8 {
  with Stdin = take keyboard, Stdout = take screen { main() }
}

test "whichever read or write fails, the case is saved as far as it got" with scenarios {
  typed = each(0..=8)
  writes = each(0..18)

  // After the announcement, he writes a question and a notice for each answer.
  expected = night_after(7, List.filled(min(typed, writes / 2), Reply.appeal))

  scenarios.run(
    () => main_on(
      Keyboard { answers: List.filled(typed, "1"), is_lost: true },
      Screen { writes_left: writes },
    ),
    autostart: false,
    () => {
      expect sit("--seed 7 --keep case.txt").exit_code == 1
      expect read_file("case.txt") == expected.case_file()
    },
  )
}

test "the case is printed even if the input is lost"
    with Stdin = FakeStdin.new(""), Stdout = FakeStdout.new() {
  Stdin.read_into.answer_next(:failed(:other))
  expect play(Options { seed: 7, keep: none, cabinet: none }) fails io.Error { reason: :other, .. }
  expect Stdout.out.ends_with(Night(7).case_file())
}

test "the case is saved even if the output is lost" with scenarios {
  with_tool(() => {
    run = sit_after("--seed 7 --keep case.txt", "1", waiting => waiting.close_output())
    expect run.exit_code == 1 and read_file("case.txt") == printed_case(7, "1")
  })
}

// The output is lost from the start, so there's no question to wait for.
test "a failed save is reported even if the output is lost too" with scenarios {
  with_tool(() => {
    run = start_command("--seed 7 --keep nowhere/case.txt", has_piped_output: true)
    run.close_output()
    run.type_text("1\n")
    expect run.wait_for_exit(1s) == 1 and run.stderr().contains("nowhere/case.txt")
  })
}

test "a sitting is filed, and its copy kept, even if the output is lost" with scenarios {
  with_tool(() => {
    run = sit_after("--cabinet c --seed 7 --keep copy.txt", "1", waiting => waiting.close_output())
    expect run.exit_code == 1

    kept = printed_case(7, "1")
    expect read_file("copy.txt") == kept and filed_case(sit("--cabinet c")) == kept
  })
}

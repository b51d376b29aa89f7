// These tests run the real main on a simulated machine.
import server/scenarios { read_file, run_command, write_file }

fn with_tool(scene: fn()) { scenarios.run(main, autostart: false, scene) }

// Returns what was printed during play, and the case file that was printed after it.
fn tear(output: Str) -> (Text, Text) {
  (played, some(rest)) = output.cut_text("tear here") else panic("no case file was printed")
  (played, rest.cut_text("\n\n").1 else panic("the case file is empty"))
}

test "the case file repeats every notice, word for word" with scenarios {
  with_tool(() => {
    run = run_command("--seed 7", input: "1\n2\n3\n4\n1\nred\n2\n4\n")
    expect run.exit_code == 0
    (played, kept) = tear(run.stdout)
    notices = played.split_text("\n=== ")[1..].map(text => {
      copy text.cut_text("\nHow does").0.cut_text("\nPress Enter").0
    })

    expect notices.size == 9
    expect kept.contains(notices.join("\n=== "))
    expect kept.contains("Payable in person")
  })
}

test "a line that isn't understood doesn't use up the hour" with scenarios {
  with_tool(() => {
    (played, kept) = tear(run_command("--seed 7", input: "what\n\ngreen\n4\n").stdout)
    expect played.contains("You are green already.")
    expect kept == tear(run_command("--seed 7", input: "4\n").stdout).1
  })
}

test "quitting, or the end of the input, adjourns the case and prints it" with scenarios {
  with_tool(() => {
    for input in ["1\nquit\n4\n", "1"] {
      kept = tear(run_command("--seed 7", input: input).stdout).1
      expect kept.contains("=== 11 p.m.") and not kept.contains("=== Midnight")
      expect kept.contains("Adjourned.")
    }
  })
}

test "a night with no seed can be played again by its case number" with scenarios {
  with_tool(() => {
    first = run_command("", input: "1\n3\n").stdout
    number = (first.cut_text("Case no. ").1 else panic("there's no case number")).cut('.').0
    expect run_command("--seed {number}", input: "1\n3\n").stdout == first
  })
}

test "a bad option is refused" with scenarios {
  with_tool(() => { expect run_command("--seed north").exit_code == 2 })
}

test "--keep saves the case that would have been printed" with scenarios {
  with_tool(() => {
    run = run_command("--seed 7 --keep case.txt", input: "1\n4\n")
    expect run.exit_code == 0 and run.stdout.ends_with("The whole case is filed in case.txt.\n")
    expect read_file("case.txt") == tear(run_command("--seed 7", input: "1\n4\n").stdout).1
  })
}

test "--keep refuses a file that exists, before the night begins" with scenarios {
  with_tool(() => {
    write_file("case.txt", "last night")
    run = run_command("--keep case.txt", input: "1\n")
    expect run.exit_code == 1 and run.stdout == "" and run.stderr.contains("case.txt")
    expect read_file("case.txt") == "last night"
  })
}

test "a case that can't be saved is printed" with scenarios {
  with_tool(() => {
    run = run_command("--seed 7 --keep nowhere/case.txt", input: "1\n")
    expect run.exit_code == 1 and run.stderr.contains("nowhere/case.txt")
    expect run.stdout == run_command("--seed 7", input: "1\n").stdout
  })
}

// Tests that the case is printed, saved or filed, and what happens when that fails.
import server/scenarios { main_host, read_file, write_file }
import ./helpers { night_after, whole_night }
import ./main { with_tool }
import ./player {
  Ending, Session, expect_refused, filed_case, names_in, printed_case, sit, sit_after, tear,
  unfiled_case, without_prompts, words_for,
}
import ./reader { rows_of }

// What the case holds.

test "the case file repeats every notice, word for word" with scenarios {
  with_tool(() => {
    run = sit("--seed 7", "1, 2, 3, 4, 1, red, 2, 4")
    expect run.exit_code == 0
    (played, kept) = tear(run.stdout)
    notices = played.split_text("\n=== ")[1..].map(text => {
      copy text.cut_text("\nHow does").0.cut_text("\nPress Enter").0
    })

    expect notices.size == 9
    expect kept.contains(notices.join("\n=== "))
    expect kept.contains("Payable in person")
  })
}

test "a red curtain is called back as red, on the screen and in the kept case" with scenarios {
  with_tool(() => {
    run = sit("--seed 14 --keep case.txt", "red, 1, 2, 4, 1, 2, 4, 4")
    for text in [run.stdout, read_file("case.txt") else panic("the case wasn't kept")] {
      ending = text.cut_text("END OF SHIFT").1 else panic("the shift didn't end")
      expect ending.contains(" red ") and not ending.contains("green")
    }
  })
}

test "however a night goes, the case that's kept is just what was shown" (
  seed: Int,
  session: Session,
  ending: Ending,
) with scenarios {
  with_tool(() => {
    lines = ending.after(words_for(seed, session))
    printing = sit("--seed {seed}", lines)
    saving = sit("--seed {seed} --keep case.txt", lines)
    expect printing.exit_code == 0 and saving.exit_code == 0

    (played, kept) = tear(printing.stdout)
    (notices, some(back_page)) = kept.cut_text("\n\n=== Evidence") else panic("no back page")
    expect notices == without_prompts(played)
    expect notices == without_prompts(saving.stdout)
    expect read_file("case.txt") == kept

    is_dawn = notices.count("\n=== ") == 9
    expect is_dawn or ending != :dawn
    expect back_page.contains(if is_dawn { "The aurora may stay" } else { "Adjourned." })

    pleas = notices.lines().filter_map(line => line.strip_prefix("Your answer:  Appeal: \""))
    expect back_page.lines().filter_map(line => line.cut('"').1) == pleas
  })
}

// Saving it with `--keep`.

test "--keep saves the case that would have been printed" with scenarios {
  with_tool(() => {
    run = sit("--seed 7 --keep case.txt", "1, 4")
    expect run.exit_code == 0 and run.stdout.ends_with("The whole case is filed in case.txt.\n")
    expect read_file("case.txt") == printed_case(7, "1, 4")
  })
}

test "--keep refuses a file that exists, before the night begins" with scenarios {
  with_tool(() => {
    write_file("case.txt", "last night")
    run = sit("--keep case.txt", "1")
    expect run.exit_code == 1 and run.stdout == "" and run.stderr.contains("case.txt")
    expect read_file("case.txt") == "last night"
  })
}

test "a case that can't be saved is printed" with scenarios {
  with_tool(() => {
    run = sit("--seed 7 --keep nowhere/case.txt", "1")
    expect run.exit_code == 1 and run.stderr.contains("nowhere/case.txt")
    expect run.stdout == sit("--seed 7", "1").stdout
  })
}

test "of two nights that are kept in one file, the later is printed instead" with scenarios {
  with_tool(() => {
    late = sit_after("--seed 7 --keep case.txt", "1, quit", _ => {
      expect sit("--seed 8 --keep case.txt").exit_code == 0
    })

    expect late.exit_code == 1 and late.stdout == sit("--seed 7", "1").stdout
    expect read_file("case.txt") == printed_case(8)
  })
}

// Filing it with `--cabinet`, alone or beside `--keep`.

test "a cabinet's first night is filed, and is the same as without one" (
  seed: Int,
  session: Session,
  ending: Ending,
) with scenarios {
  with_tool(() => {
    lines = ending.after(words_for(seed, session))
    (played, kept) = tear(sit("--seed {seed}", lines).stdout)
    filing = sit("--seed {seed} --cabinet my/nights", lines)
    expect filed_case(filing) == kept
    expect without_prompts(filing.stdout) == without_prompts(played)
    expect not filing.stdout.contains("Press Enter")
  })
}

test "a case that's filed and saved is the same in both places, and he names each" with scenarios {
  with_tool(() => {
    run = sit("-s 14 --cabinet c/ -k mine.txt", "1")
    expect run.exit_code == 0 and run.stdout.ends_with("""

      The whole case is filed in c/night-001-sitting-1.txt.

      The whole case is filed in mine.txt.

      """)
    kept = filed_case(run)
    expect read_file("mine.txt") == kept and rows_of(kept).last() == ("Total", "£107")
  })
}

test "a case that can't be filed is printed once, and counts if its record was saved"
    with scenarios {
  with_tool(() => {
    (denied, next_night) = each(("record", 1), ("txt", 2))
    main_host().edit_disk(disk => disk.denied = ["c/night-001-sitting-1.{denied}"])
    run = sit("--cabinet c --seed 14 --keep nowhere/copy.txt", whole_night)
    expect run.exit_code == 1 and run.stderr.contains("sitting-1.{denied}")
    expect run.stderr.contains("nowhere/copy.txt")
    expect tear(run.stdout).1 == printed_case(14, whole_night)

    main_host().edit_disk(disk => disk.denied = [])
    expect sit("--cabinet c").stdout.contains("filed in c/night-00{next_night}-sitting-1.txt")
  })
}

test "a sitting is filed even if its copy can't be kept" with scenarios {
  with_tool(() => {
    run = sit("--cabinet c --seed 14 --keep nowhere/copy.txt", whole_night)
    expect run.exit_code == 1 and read_file("c/night-001-sitting-1.txt") == tear(run.stdout).1
  })
}

test "a case that can be neither filed nor saved is printed once, and he reports both"
    with scenarios {
  with_tool(() => {
    late = sit_after("--seed 14 --cabinet c --keep nodir/case.txt", whole_night, _ => {
      _ = filed_case(sit("--seed 99 --cabinet c", "quit"))
    })

    expect rows_of(unfiled_case(late)).last() == ("Total", "£357")
    expect late.stdout.count("=== Account") == 1
    [first, second] = late.stderr.lines() else panic("he reports two things")
    expect first.contains("nodir/case.txt") and second.contains("the cabinet has changed")

    expect names_in("c") == ["night-001-sitting-1.record", "night-001-sitting-1.txt"]
    expect read_file("c/night-001-sitting-1.txt") == printed_case(99, "quit")
    expect_refused("--seed 14 --cabinet c", 2, "case no. 99 is adjourned")
  })
}

// Crashing while it's saved.

data KeepOption { keep: cli.File }
KeepOption is cli.Cli { keep as "--keep FILE" }

// Stands in for main, with a night that's already two hours old.
fn keep_two_hours() -> u8 {
  option = cli.read<KeepOption>("aurora") catch e { return cli.report(e) }
  shift = night_after(7, [:appeal, :spread])
  keep_case(shift, Destinations { cabinet: none, keep: option.keep }) catch _ { return 1 }
  0
}

// The check also fails the standard streams, which rightly adjourns a night early. So these nights
// have no answers left to lose.
test "a crash or a failing disk never leaves part of a case" with scenarios {
  with_tool(() => scenarios.check_all_or_nothing("--seed 7 --keep case.txt"))
}

test "a crash or a failing disk never leaves part of a longer case" with scenarios {
  scenarios.run(
    keep_two_hours,
    autostart: false,
    () => scenarios.check_all_or_nothing("--keep case.txt"),
  )
}

// These tests run the real main on a simulated machine.
import crc
import system { FakeStdin, FakeStdout }
import server/scenarios {
  CommandResult, becomes_true, main_host, read_file, run_command, start_command, write_file,
}
import ./aurora { Move }
import ./helpers { Reply }
import ./player {
  Ending, Line, Session, all_files, evidence_in, expect_refused, filed_case, has_all_of,
  move_folder, names_in, next_arrears, printed_case, remove_file, remove_sitting, sit, sit_after,
  tear, unfiled_case, verse_under, whole_night, without_prompts, words_for,
}
import ./reader { rows_of }

fn with_tool(scene: fn()) { scenarios.run(main, autostart: false, scene) }

test "the case file repeats every notice, word for word" with scenarios {
  with_tool(() => {
    run = sit("--seed 7", "1, 2, 3, 4, 1, red, 2, 4")
    expect run.exit_code == 0
    (played, kept) = tear(run.stdout)
    notices = played.split_text("\n=== ")[1..].map(text => {
      copy text.cut_text("\nHow does").0.cut_text("\nPress Enter").0
    })

    expect notices.size == 9
    expect kept.contains(notices.join("\n=== "))
    expect kept.contains("Payable in person")
  })
}

test "a red curtain is called back as red, on the screen and in the kept case" with scenarios {
  with_tool(() => {
    run = sit("--seed 14 --keep case.txt", "red, 1, 2, 4, 1, 2, 4, 4")
    for text in [run.stdout, read_file("case.txt") else panic("the case wasn't kept")] {
      ending = text.cut_text("END OF SHIFT").1 else panic("the shift didn't end")
      expect ending.contains(" red ") and not ending.contains("green")
    }
  })
}

test "however a night goes, the case that's kept is just what was shown" (
  seed: Int,
  session: Session,
  ending: Ending,
) with scenarios {
  with_tool(() => {
    lines = ending.after(words_for(seed, session))
    printing = sit("--seed {seed}", lines)
    saving = sit("--seed {seed} --keep case.txt", lines)
    expect printing.exit_code == 0 and saving.exit_code == 0

    (played, kept) = tear(printing.stdout)
    (notices, some(back_page)) = kept.cut_text("\n\n=== Evidence") else panic("no back page")
    expect notices == without_prompts(played)
    expect notices == without_prompts(saving.stdout)
    expect read_file("case.txt") == kept

    is_dawn = notices.count("\n=== ") == 9
    expect is_dawn or ending != :dawn
    expect back_page.contains(if is_dawn { "The aurora may stay" } else { "Adjourned." })

    pleas = notices.lines().filter_map(line => line.strip_prefix("Your answer:  Appeal: \""))
    expect back_page.lines().filter_map(line => line.cut('"').1) == pleas
  })
}

test "a line that isn't understood doesn't use up the hour" with scenarios {
  with_tool(() => {
    (played, kept) = tear(sit("--seed 7", "what, , green, 4").stdout)
    expect played.contains("You are green already.")
    expect kept == printed_case(7, "4")
  })
}

test "quitting, or the end of the input, adjourns the case and prints it" with scenarios {
  with_tool(() => {
    // The second ends in the middle of a line.
    for run in [sit("--seed 7", "1, quit, 4"), run_command("--seed 7", input: "1")] {
      kept = tear(run.stdout).1
      expect kept.contains("=== 11 p.m.") and not kept.contains("=== Midnight")
      expect kept.contains("Adjourned.")
    }
  })
}

test "a night with no seed can be played again by its case number" with scenarios {
  with_tool(() => {
    first = sit("", "1, 3").stdout
    number = (first.cut_text("Case no. ").1 else panic("there's no case number")).cut('.').0
    expect sit("--seed {number}", "1, 3").stdout == first
  })
}

test "a bad option is refused" with scenarios {
  with_tool(() => { expect sit("--seed north").exit_code == 2 })
}

test "--keep saves the case that would have been printed" with scenarios {
  with_tool(() => {
    run = sit("--seed 7 --keep case.txt", "1, 4")
    expect run.exit_code == 0 and run.stdout.ends_with("The whole case is filed in case.txt.\n")
    expect read_file("case.txt") == printed_case(7, "1, 4")
  })
}

test "--keep refuses a file that exists, before the night begins" with scenarios {
  with_tool(() => {
    write_file("case.txt", "last night")
    run = sit("--keep case.txt", "1")
    expect run.exit_code == 1 and run.stdout == "" and run.stderr.contains("case.txt")
    expect read_file("case.txt") == "last night"
  })
}

test "a case that can't be saved is printed" with scenarios {
  with_tool(() => {
    run = sit("--seed 7 --keep nowhere/case.txt", "1")
    expect run.exit_code == 1 and run.stderr.contains("nowhere/case.txt")
    expect run.stdout == sit("--seed 7", "1").stdout
  })
}

test "of two nights that are kept in one file, the later is printed instead" with scenarios {
  with_tool(() => {
    late = sit_after("--seed 7 --keep case.txt", "1, quit", _ => {
      expect sit("--seed 8 --keep case.txt").exit_code == 0
    })

    expect late.exit_code == 1 and late.stdout == sit("--seed 7", "1").stdout
    expect read_file("case.txt") == printed_case(8)
  })
}

fn keep_two_hours() -> u8 {
  options = cli.read<Options>("aurora") catch e { return cli.report(e) }
  var shift = Night(7)
  for move in [Move.appeal, :spread] { _ = shift.answer(shift.case.offer(move)) }
  keep_case(shift, Destinations { cabinet: none, keep: options.keep }) catch _ { return 1 }
  0
}

// The check also fails the standard streams, which rightly adjourns a night early. So these nights
// have no answers left to lose.
test "a crash or a failing disk never leaves part of a case" with scenarios {
  with_tool(() => scenarios.check_all_or_nothing("--seed 7 --keep case.txt"))
}

test "a crash or a failing disk never leaves part of a longer case" with scenarios {
  scenarios.run(
    keep_two_hours,
    autostart: false,
    () => scenarios.check_all_or_nothing("--keep case.txt"),
  )
}

// Gives one answer to each read, and then ends or fails.
shared type Keyboard { answers: List<Text>, is_lost: Bool }

Keyboard is Stdin {
  fn read(edit self, _max_bytes: Int) -> Stdin.read { panic("a Reader uses read_into") }
  fn open_file(edit self) -> Stdin.open_file { :stream }
  fn stat_file(self) -> Stdin.stat_file { :stream }

  fn read_into(edit self, edit into: [u8]) -> Stdin.read_into {
    if @answers.is_empty() {
      return if @is_lost { :failed(:other) } else { :closed }
    }

    line = "{@answers.remove(0)}\n"
    for at, byte in line.bytes { into[at] = byte }
    :ok(line.size)
  }
}

// Takes this many writes, and fails the rest.
shared type Screen { writes_left: Int }

Screen is Stdout {
  fn write(edit self, _data: [u8]) { panic("write_stdout doesn't buffer") }
  fn flush(edit self) -> Stdout.flush { :done }

  fn write_unbuffered(edit self, _data: [u8], _more_ms: Int) -> Stdout.write_unbuffered {
    if @writes_left == 0 { return :failed(:other) }
    @writes_left -= 1
    :done
  }
}

fn main_on(take keyboard: Keyboard, take screen: Screen) -> u8 {
  with Stdin = take keyboard, Stdout = take screen { main() }
}

test "whichever read or write fails, the case is saved as far as it got" with scenarios {
  typed = each(0..=8)
  writes = each(0..18)

  // After the announcement, he writes a question and a notice for each answer.
  var expected = Night(7)
  for _ in 0..min(typed, writes / 2) { _ = expected.answer(expected.case.offer(:appeal)) }

  scenarios.run(
    () => main_on(
      Keyboard { answers: List.filled(typed, "1"), is_lost: true },
      Screen { writes_left: writes },
    ),
    autostart: false,
    () => {
      expect sit("--seed 7 --keep case.txt").exit_code == 1
      expect read_file("case.txt") == expected.case_file()
    },
  )
}

test "the case is saved even if the output is lost" with scenarios {
  with_tool(() => {
    run = sit_after("--seed 7 --keep case.txt", "1", waiting => waiting.close_output())
    expect run.exit_code == 1 and read_file("case.txt") == printed_case(7, "1")
  })
}

// The output is lost from the start, so there's no question to wait for.
test "a failed save is reported even if the output is lost too" with scenarios {
  with_tool(() => {
    run = start_command("--seed 7 --keep nowhere/case.txt", has_piped_output: true)
    run.close_output()
    run.type_text("1\n")
    expect run.wait_for_exit(1s) == 1 and run.stderr().contains("nowhere/case.txt")
  })
}

test "the case is printed even if the input is lost"
    with Stdin = FakeStdin.new(""), Stdout = FakeStdout.new() {
  Stdin.read_into.answer_next(:failed(:other))
  expect play(Options { seed: 7, keep: none, cabinet: none }) fails io.Error { reason: :other, .. }
  expect Stdout.out.ends_with(Night(7).case_file())
}

test "a cabinet's first night is filed, and is the same as without one" (
  seed: Int,
  session: Session,
  ending: Ending,
) with scenarios {
  with_tool(() => {
    lines = ending.after(words_for(seed, session))
    (played, kept) = tear(sit("--seed {seed}", lines).stdout)
    filing = sit("--seed {seed} --cabinet my/nights", lines)
    expect filed_case(filing) == kept
    expect without_prompts(filing.stdout) == without_prompts(played)
    expect not filing.stdout.contains("Press Enter")
  })
}

test "on the second night he remembers the first, and leaves its files alone" with scenarios {
  with_tool(() => {
    first = filed_case(sit("--cabinet c --seed 14", whole_night))
    expect rows_of(first).last() == ("Total", "£357")
    expect first.contains("may stay, since the car park is parked in it.")

    before = all_files()
    second = filed_case(sit("--cabinet c --seed 15 --keep copy.txt", whole_night))
    expect has_all_of(before) and read_file("copy.txt") == second

    for said in [
      "Night 2 of",
      "Nether Sludding",
      "R. Thrupp",
      "JANICE",
      "pounds, and fifty-seven more",
      "was parked in you",
      "may stay, until an escort is found.",
    ] {
      expect (said, second.contains(said)) == (said, true)
    }

    for stale in ["billowing across the lines", "clamp themselves", "with the pay machine"] {
      expect first.contains(stale) and not second.contains(stale)
    }

    [.., ("Total", total), earlier, owing] = rows_of(second) else panic("there are no arrears")
    expect earlier == ("Night 1   since the car park is parked in it", "£357")
    expect owing
      == ("Owing in all", "£{357 + (total.trim_prefix("£").to_int() else panic("no sum"))}")
  })
}

test "the next sitting takes up an adjourned night, and no other" with scenarios {
  with_tool(() => {
    adjourned = sit("--cabinet c --seed 14", "1, 4, quit")
    expect rows_of(filed_case(adjourned)).last() == ("Total", "£177")
    expect_refused("--cabinet c --seed 15", 2, "case no. 14")

    resumed = sit(each("--cabinet c", "--cabinet c --seed 14"), "4, 4, 4, 4, 1, 2")
    latest = adjourned.stdout.cut_text("=== Midnight").1 else panic("it's midnight")
    expect resumed.stdout.contains("=== Midnight{latest.cut_text("\nThe whole case").0}")
    expect not resumed.stdout.contains("=== 11 p.m.")
    expect filed_case(resumed) == printed_case(14, "1, 4, 4, 4, 4, 4, 1, 2")

    next = filed_case(sit("--cabinet c", whole_night))
    expect next.contains("\nNight 2 of")
      and rows_of(next).count(row => row.0.starts_with("Night")) == 1
  })
}

test "a night is the same however often it's adjourned, and so is the next" (
  seeds: [Int; 3],
  replies: [Reply; 8],
  breaks: [Bool; 8],
  quits: Bool,
) with scenarios {
  with_tool(() => {
    // The second night is the one that's broken up. A color that's showing gets only a hint.
    for folder in ["whole", "broken"] {
      _ = sit("--cabinet {folder} --seed {seeds[0]}", "1, 3, 1, 2, 1, 4, 1, 3")
    }

    lines = words_for(seeds[1], replies.map(reply => Line.reply(reply)))
    var taken = 0
    for at, is_break in breaks {
      if not is_break { continue }
      stop = if quits { Ending.quit } else { :end_of_input }
      _ = filed_case(sit("--cabinet broken --seed {seeds[1]}", stop.after(lines[taken..at])))
      taken = at
    }

    expect filed_case(sit("--cabinet broken --seed {seeds[1]}", Ending.dawn.after(lines[taken..])))
      == filed_case(sit("--cabinet whole --seed {seeds[1]}", Ending.dawn.after(lines)))
    expect filed_case(sit("--cabinet broken --seed {seeds[2]}", whole_night))
      == filed_case(sit("--cabinet whole --seed {seeds[2]}", whole_night))
  })
}

test "Ctrl-C loses only the present sitting" with scenarios {
  with_tool(() => {
    adjourned = filed_case(sit("--cabinet c --seed 14", "1, 4"))
    before = all_files()
    _ = sit_after("--cabinet c", "", waiting => {
      waiting.type_text("3\n")
      expect becomes_true(1s, () => waiting.stdout().contains("=== 1 a.m."))
      waiting.signal(:int)
    })

    expect all_files() == before and filed_case(sit("--cabinet c")) == adjourned
  })
}

test "he ignores a shopping list, and refuses a night that's been emptied" with scenarios {
  with_tool(() => {
    for folder in ["c", "tidy"] {
      for seed in [14, 15] { _ = sit("--cabinet {folder} --seed {seed}", whole_night) }
    }

    write_file("c/shopping.txt", "eggs\nclamp oil\n")
    expect filed_case(sit("--cabinet c --seed 16", whole_night))
      == filed_case(sit("--cabinet tidy --seed 16", whole_night))

    for name in all_files().keys().filter(name => name.contains("c/night-001")) {
      write_file(name, "")
    }

    expect_refused(
      "--cabinet c --keep copy.txt",
      1,
      "night 1 is damaged: night-001-sitting-1.record",
    )
  })
}

test "a cabinet that's an ordinary file is refused" with scenarios {
  with_tool(() => {
    write_file("plain", "eggs")
    expect_refused(each("--cabinet plain", "--cabinet plain/below"), 1, "plain")
  })
}

test "of two sittings at once, the later is printed, and the night counts once" with scenarios {
  with_tool(() => {
    var before = all_files()
    late = sit_after("--cabinet c --seed 7 --keep copy.txt", whole_night, _ => {
      _ = filed_case(sit("--cabinet c --seed 14", whole_night))
      before = all_files()
    })

    expect has_all_of(before)
    kept = printed_case(7, whole_night)
    expect unfiled_case(late) == kept and read_file("copy.txt") == kept

    next = filed_case(sit("--cabinet c --seed 14", "1, 4"))
    expect next.contains("\nNight 2 of") and rows_of(next).last() == ("Owing in all", "£534")
  })
}

test "a case that can't be filed is printed once, and counts if its record was saved"
    with scenarios {
  with_tool(() => {
    (denied, next_night) = each(("record", 1), ("txt", 2))
    main_host().edit_disk(disk => disk.denied = ["c/night-001-sitting-1.{denied}"])
    run = sit("--cabinet c --seed 14 --keep nowhere/copy.txt", whole_night)
    expect run.exit_code == 1 and run.stderr.contains("sitting-1.{denied}")
    expect run.stderr.contains("nowhere/copy.txt")
    expect tear(run.stdout).1 == printed_case(14, whole_night)

    main_host().edit_disk(disk => disk.denied = [])
    expect sit("--cabinet c").stdout.contains("filed in c/night-00{next_night}-sitting-1.txt")
  })
}

test "a sitting is filed even if its copy can't be kept" with scenarios {
  with_tool(() => {
    run = sit("--cabinet c --seed 14 --keep nowhere/copy.txt", whole_night)
    expect run.exit_code == 1 and read_file("c/night-001-sitting-1.txt") == tear(run.stdout).1
  })
}

test "a sitting is filed, and its copy kept, even if the output is lost" with scenarios {
  with_tool(() => {
    run = sit_after("--cabinet c --seed 7 --keep copy.txt", "1", waiting => waiting.close_output())
    expect run.exit_code == 1

    kept = printed_case(7, "1")
    expect read_file("copy.txt") == kept and filed_case(sit("--cabinet c")) == kept
  })
}

// The program wrote these before an excuse could be chosen: a night, and two hours of the next.
const old_cabinet: [(Str, Str)] = embed "../test/old_cabinet/"

// The checksum is of the case that it went on to file, with the lost property couplet mended. It
// has to be taken afresh whenever that night's verse is meant to change.
test "an old cabinet opens, and goes on word for word as it would have" with scenarios {
  with_tool(() => {
    for (name, contents) in old_cabinet { write_file("c/{name}", contents) }
    expect crc.crc32(0, filed_case(sit("--cabinet c", "1, 1, 1, 1, 1, 1"))) == 1_189_429_022
  })
}

// Returns the whole night, with another line in place of its first.
fn opening_with(line: Str) -> Text { line + whole_night.trim_prefix("1") }

test "the excuse that I choose is taken down, and the one that I pass over isn't" with scenarios {
  with_tool(() => {
    kept = printed_case(14, opening_with("appeal plates"))
    eleven = kept.split_text("\n=== ")[2]
    expect eleven.contains(`Your answer:  Appeal: "I have Norwegian diplomatic plates."`)
    expect rows_of(eleven)[0] == ("Cited: posing as a Nordic state", "£20")

    expect verse_under(kept, "IN REPLY")[2].contains("diplomatic plates")
    for title in ["WITNESS STATEMENT OF JANICE", "SUMMONS", "REVIEW"] {
      expect verse_under(kept, title)[0].contains("diplomatic plates")
    }

    expect evidence_in(kept) == [`11 p.m.   "I have Norwegian diplomatic plates."`]
    expect not kept.contains("God") and rows_of(kept).last() == ("Total", "£357")

    for line in ["1 plates", "  APPEAL   Plates."] {
      expect printed_case(14, opening_with(line)) == kept
    }
  })
}

test "naming the excuse that's on offer is the same as taking it" with scenarios {
  with_tool(() => {
    expect printed_case(14, opening_with("appeal god")) == printed_case(14, whole_night)
  })
}

test "chosen excuses mix with offered ones" with scenarios {
  with_tool(() => {
    kept = printed_case(14, "appeal wind, 1, appeal particles, 4, 4, 4, 4, 2")
    expect evidence_in(kept) == [
      `11 p.m.   "I was blown here by the solar wind."`,
      `Midnight  "I am waiting for a friend. He is a comet."`,
      `1 a.m.    "My particles were charged before I came."`,
    ]
    expect verse_under(kept, "WITNESS STATEMENT OF JANICE")[0].contains("blown here by the wind")
    expect verse_under(kept, "SUMMONS")[0].contains("charged before you came")
    expect rows_of(kept).last() == ("Total", "£357")
  })
}

test "the menu may come round to an excuse that I've named, and I can give it again"
    with scenarios {
  with_tool(() => {
    kept = printed_case(14, "appeal comet, 1, 4, 4, 4, 4, 4, 2")
    expect evidence_in(kept) == [
      `11 p.m.   "I am waiting for a friend. He is a comet."`,
      `Midnight  "I am waiting for a friend. He is a comet."`,
    ]
    expect rows_of(kept).last() == ("Total", "£357")
  })
}

test "an excuse that he doesn't know gets a hint, and doesn't use up the hour" with scenarios {
  with_tool(() => {
    run = sit("--seed 14", "appeal tartan, appeal red, appeal wind plates, quit")
    (played, kept) = tear(run.stdout)
    words = "dropping wind ground lines sister broken comet sign change god particles plates"
    expect played.count("\n{words}\n") == 3
    expect kept == printed_case(14, "quit") and evidence_in(kept) == ["No excuse was offered."]
  })
}

test "change is a color by itself, and an excuse after appeal" with scenarios {
  with_tool(() => {
    kept = printed_case(14, "change, appeal change, quit")
    [_, _, eleven, midnight, ..] = kept.split_text("\n=== ") else panic("it's midnight")
    expect eleven.contains("Your answer:  Change color to")
    expect midnight.contains(`Your answer:  Appeal: "I had only gone to get some change."`)
    expect rows_of(midnight)[0].0 == "Cited: tendering a shooting star"
    expect rows_of(kept).last() == ("Total", "£177")
  })
}

test "the cabinet keeps the excuse that I chose, and not the one on offer" with scenarios {
  with_tool(() => {
    _ = filed_case(sit("--cabinet c --seed 14", "appeal plates, quit"))
    expect filed_case(sit("--cabinet c --seed 14", whole_night.trim_prefix("1, ")))
      == printed_case(14, opening_with("appeal plates"))

    second = filed_case(sit("--cabinet c --seed 15", "appeal plates, appeal god, quit"))
    [plates, god] = verse_under(second, "IN REPLY") else panic("he replies twice")
    expect plates.contains("heard") and plates.contains("plates") and not god.contains("heard")
    expect evidence_in(second) == [
      `11 p.m.   "I have Norwegian diplomatic plates." (first: night 1)`,
      `Midnight  "I am just an Act of God."`,
    ]
  })
}

// Leaves a first night of two sittings in cabinet d.
fn sit_as_stranger() {
  _ = filed_case(sit("--seed 15 --cabinet d", "quit"))
  _ = filed_case(sit("--cabinet d", "red, 4, 4, 4, 4, 4, 4, 2"))
}

test "a night with a second ending is refused, until the copy is taken out" with scenarios {
  with_tool(() => {
    nights = each(1, 2)
    for _ in 0..nights { _ = filed_case(sit("--seed 14 --cabinet c", whole_night)) }
    sit_as_stranger()
    name = "night-001-sitting-2.record"
    write_file("c/{name}", read_file("d/{name}") else panic("it was filed"))
    expect_refused(
      "--seed 16 --cabinet c",
      1,
      "night 1 ended in night-001-sitting-1.record, but has a later record too: {name}\n",
    )

    remove_file("c/{name}")
    next = filed_case(sit("--seed 16 --cabinet c", "quit"))
    recalled = verse_under(next, "ANNOUNCEMENT")[0]
    expect next.contains("R. Thrupp") and next.contains("\nNight {nights + 1} of")
    expect recalled.contains("three hundred pounds, and fifty-seven more")
    expect Set.of(reader.heard_colors(recalled)).keys() == [:green]
  })
}

test "an adjournment is no ending, so its record may be emptied or removed" with scenarios {
  with_tool(() => {
    sit_as_stranger()
    match each("kept", "emptied", "removed") {
      "emptied" => write_file("d/night-001-sitting-1.record", "")
      "removed" => remove_file("d/night-001-sitting-1.record")
      else => {}
    }

    expect next_arrears("d") == ["£347"]
  })
}

test "a sitting isn't filed in a night that others have finished" with scenarios {
  with_tool(() => {
    late = sit_after("--seed 1 --cabinet c", whole_night, _ => {
      _ = filed_case(sit("--seed 2 --cabinet c", "quit"))
      _ = filed_case(sit("--cabinet c", whole_night))
      remove_sitting("c/night-001-sitting-1")
    })

    expect rows_of(unfiled_case(late)).last() == ("Total", "£432")
    expect names_in("c") == ["night-001-sitting-2.record", "night-001-sitting-2.txt"]
    expect next_arrears("c") == ["£264"]
  })
}

test "a sitting isn't filed in a cabinet that has replaced its own" with scenarios {
  with_tool(() => {
    _ = filed_case(sit("--seed 14 --cabinet c", whole_night))
    late = sit_after("--seed 15 --cabinet c --keep mine.txt", "quit", _ => {
      move_folder("c", "c.old")
      _ = filed_case(sit("--seed 16 --cabinet c", whole_night))
    })

    expect read_file("mine.txt") == unfiled_case(late)
    for folder in ["c", "c.old"] {
      expect names_in(folder) == ["night-001-sitting-1.record", "night-001-sitting-1.txt"]
    }

    expect next_arrears("c") == ["£421"]
  })
}

test "a sitting is filed in a cabinet that has only been tidied" with scenarios {
  with_tool(() => {
    _ = filed_case(sit("--seed 14 --cabinet c", whole_night))
    second = filed_case(sit_after("--seed 15 --cabinet c", whole_night, _ => {
      remove_file("c/night-001-sitting-1.txt")
      write_file("c/shopping.txt", "eggs\n")
    }))

    expect read_file("c/night-002-sitting-1.txt") == second
    [.., ("Total", total), _, _] = rows_of(second) else panic("there are no arrears")
    expect next_arrears("c") == ["£357", total]
  })
}

test "--keep refuses a reserved name, in any folder, and takes another" with scenarios {
  with_tool(() => {
    for seed in [14, 15] {
      _ = filed_case(sit("--seed {seed} --cabinet x", whole_night))
    }

    for path in [
      "x/night-009-sitting-1.txt", "night-001-sitting-2.record", "x/night-001-sitting-1.txt",
    ] {
      for option in ["", "--cabinet x"] { expect_refused("--keep {path} {option}", 2, "reserved") }
    }

    third = filed_case(sit("--cabinet x --keep x/night-3.txt", whole_night))
    expect read_file("x/night-003-sitting-1.txt") == third and read_file("x/night-3.txt") == third
    expect next_arrears("x").size == 3
  })
}

test "a new cabinet can't take a reserved name, but one that has it already opens" with scenarios {
  with_tool(() => {
    _ = filed_case(sit("--seed 14 --cabinet x", whole_night))
    expect_refused("--cabinet x/night-009-sitting-1.txt{each("", "/", "/below")}", 2, "reserved")
    expect next_arrears("x") == ["£357"]

    move_folder("x", "night-009-sitting-1.txt")
    expect next_arrears("night-009-sitting-1.txt") == ["£357"]
  })
}

test "whatever an option names, just his own names are refused, and my cabinet still opens"
    with scenarios {
  with_tool(() => {
    (name, is_his) = each(
      ("night-001-sitting-2.record", true),
      ("night-002-sitting-1.txt", true),
      ("night-1000-sitting-10.txt", true),
      ("night-2-sitting-1.txt", false),
      ("night-002-sitting-01.txt", false),
      ("night-000-sitting-1.txt", false),
      ("night-002-sitting-0.record", false),
      ("night-002-sitting-1", false),
      ("night-002-sitting-1.txt.bak", false),
      ("my-night-002-sitting-1.txt", false),
    )
    option = each("--keep", "--cabinet other --keep", "--cabinet")
    options = "--seed 7 {option} {each("", "c/", "./c/../c/")}{name}"

    _ = filed_case(sit("--seed 14 --cabinet c", whole_night))
    if is_his {
      expect_refused(options, 2, "reserved")
    } else {
      _ = filed_case(sit(options, "quit"))
    }

    expect next_arrears("c") == ["£357"]
  })
}

test "a space before the final full stop doesn't matter, and a stop alone gets a hint"
    with scenarios {
  with_tool(() => {
    stopped = sit("--seed 14", "appeal ., 1 ., 4 ., red ., quit .")
    expect stopped == sit("--seed 14", "appeal, 1, 4, red, quit")

    // The first is the help at ten o'clock.
    (played, kept) = tear(sit("--seed 14", "., 4, quit").stdout)
    expect played.count("\nType 1 to 4") == 2 and kept == printed_case(14, "4, quit")
  })
}

test "q is short for quit, and sorry for an apology" with scenarios {
  with_tool(() => {
    (short, long, total) = each(("1, q, 4", "1, quit", "£107"), ("sorry", "2", "£65"))
    run = sit("--seed 14", short)
    expect run == sit("--seed 14", long)
    kept = tear(run.stdout).1
    expect kept.contains("Adjourned.") and rows_of(kept).last() == ("Total", total)
  })
}

test "a near miss gets a hint, and doesn't use up the hour" with scenarios {
  with_tool(() => {
    (played, kept) = tear(sit("--seed 14", each("4..", "4 . .", "to red")).stdout)

    // The first is the help at ten o'clock.
    expect played.count("\nType 1 to 4") == 2 and kept == printed_case(14, "quit")
  })
}

test "a color can be asked for in a phrase" with scenarios {
  with_tool(() => {
    kept = printed_case(14, "change colour to blue, 3 to violet")
    expect kept.lines().filter_map(line => line.strip_prefix("Your answer:  "))
      == ["Change color to blue.", "Change color to mauve."]
  })
}

test "--help lists the options, and begins no night" with scenarios {
  with_tool(() => {
    run = sit("--help", whole_night)
    expect run.exit_code == 0 and not run.stdout.contains("Will the owner")
    expect ["--seed", "--keep", "--cabinet"].all(option => run.stdout.contains(option))
  })
}

test "a case that's filed and saved is the same in both places, and he names each" with scenarios {
  with_tool(() => {
    run = sit("-s 14 --cabinet c/ -k mine.txt", "1")
    expect run.exit_code == 0 and run.stdout.ends_with("""

      The whole case is filed in c/night-001-sitting-1.txt.

      The whole case is filed in mine.txt.

      """)
    kept = filed_case(run)
    expect read_file("mine.txt") == kept and rows_of(kept).last() == ("Total", "£107")
  })
}

test "he refuses a cabinet that has lost a night" with scenarios {
  with_tool(() => {
    for seed in [14, 15, 16] {
      _ = filed_case(sit("--seed {seed} --cabinet c", whole_night))
    }

    remove_sitting("c/night-002-sitting-1")
    expect sit("--cabinet c")
      == CommandResult { exit_code: 1, stderr: "aurora: night 2 is missing from the cabinet\n" }
  })
}

test "he refuses a cabinet that has lost the end of a night" with scenarios {
  with_tool(() => {
    _ = filed_case(sit("--seed 14 --cabinet c", "quit"))
    _ = filed_case(sit("--cabinet c", whole_night))
    _ = filed_case(sit("--seed 15 --cabinet c", whole_night))
    remove_sitting("c/night-001-sitting-2")
    expect sit("--cabinet c") == CommandResult {
      exit_code: 1,
      stderr: "aurora: the end of night 1 is missing from the cabinet\n",
    }
  })
}

test "if the latest sitting's files are both gone, he goes on from the one before" with scenarios {
  with_tool(() => {
    for seed in [14, 15] {
      _ = filed_case(sit("--seed {seed} --cabinet c", whole_night))
    }

    remove_sitting("c/night-002-sitting-1")
    next = filed_case(sit("--seed 16 --cabinet c", "quit"))
    expect read_file("c/night-002-sitting-1.txt") == next
    expect rows_of(next).last_items(3) == [
      ("Total", "£96"),
      ("Night 1   since the car park is parked in it", "£357"),
      ("Owing in all", "£453"),
    ]
  })
}

test "a case that can be neither filed nor saved is printed once, and he reports both"
    with scenarios {
  with_tool(() => {
    late = sit_after("--seed 14 --cabinet c --keep nodir/case.txt", whole_night, _ => {
      _ = filed_case(sit("--seed 99 --cabinet c", "quit"))
    })

    expect rows_of(unfiled_case(late)).last() == ("Total", "£357")
    expect late.stdout.count("=== Account") == 1
    [first, second] = late.stderr.lines() else panic("he reports two things")
    expect first.contains("nodir/case.txt") and second.contains("the cabinet has changed")

    expect names_in("c") == ["night-001-sitting-1.record", "night-001-sitting-1.txt"]
    expect read_file("c/night-001-sitting-1.txt") == printed_case(99, "quit")
    expect_refused("--seed 14 --cabinet c", 2, "case no. 99 is adjourned")
  })
}

// Tests how one sitting follows another in a cabinet.
import crc
import server/scenarios { becomes_true, read_file, write_file }
import ./helpers { Reply, whole_night }
import ./main { with_tool }
import ./player {
  Ending, Line, all_files, expect_refused, filed_case, has_all_of, move_folder, names_in,
  next_arrears, printed_case, remove_file, remove_sitting, sit, sit_after, unfiled_case, words_for,
}
import ./reader { rows_of }

// Remembering earlier nights.

test "on the second night he remembers the first, and leaves its files alone" with scenarios {
  with_tool(() => {
    first = filed_case(sit("--cabinet c --seed 14", whole_night))
    expect rows_of(first).last() == ("Total", "£357")
    expect first.contains("may stay, since the car park is parked in it.")

    before = all_files()
    second = filed_case(sit("--cabinet c --seed 15 --keep copy.txt", whole_night))
    expect has_all_of(before) and read_file("copy.txt") == second

    for said in [
      "Night 2 of",
      "Nether Sludding",
      "R. Thrupp",
      "JANICE",
      "pounds, and fifty-seven more",
      "was parked in you",
      "may stay, until an escort is found.",
    ] {
      expect (said, second.contains(said)) == (said, true)
    }

    for stale in ["billowing across the lines", "clamp themselves", "with the pay machine"] {
      expect first.contains(stale) and not second.contains(stale)
    }

    [.., ("Total", total), earlier, owing] = rows_of(second) else panic("there are no arrears")
    expect earlier == ("Night 1   since the car park is parked in it", "£357")
    expect owing
      == ("Owing in all", "£{357 + (total.trim_prefix("£").to_int() else panic("no sum"))}")
  })
}

test "if the latest sitting's files are both gone, he goes on from the one before" with scenarios {
  with_tool(() => {
    for seed in [14, 15] {
      _ = filed_case(sit("--seed {seed} --cabinet c", whole_night))
    }

    remove_sitting("c/night-002-sitting-1")
    next = filed_case(sit("--seed 16 --cabinet c", "quit"))
    expect read_file("c/night-002-sitting-1.txt") == next
    expect rows_of(next).last_items(3) == [
      ("Total", "£96"),
      ("Night 1   since the car park is parked in it", "£357"),
      ("Owing in all", "£453"),
    ]
  })
}

// The program wrote these before an excuse could be chosen: a night, and two hours of the next.
const old_cabinet: [(Str, Str)] = embed "../test/old_cabinet/"

// The checksum is of the case that it went on to file, with the lost property couplet mended. It
// has to be taken afresh whenever that night's verse is meant to change.
test "an old cabinet opens, and goes on word for word as it would have" with scenarios {
  with_tool(() => {
    for (name, contents) in old_cabinet { write_file("c/{name}", contents) }
    expect crc.crc32(0, filed_case(sit("--cabinet c", "1, 1, 1, 1, 1, 1"))) == 1_189_429_022
  })
}

// Adjourning.

test "the next sitting takes up an adjourned night, and no other" with scenarios {
  with_tool(() => {
    adjourned = sit("--cabinet c --seed 14", "1, 4, quit")
    expect rows_of(filed_case(adjourned)).last() == ("Total", "£177")
    expect_refused("--cabinet c --seed 15", 2, "case no. 14")

    resumed = sit(each("--cabinet c", "--cabinet c --seed 14"), "4, 4, 4, 4, 1, 2")
    latest = adjourned.stdout.cut_text("=== Midnight").1 else panic("it's midnight")
    expect resumed.stdout.contains("=== Midnight{latest.cut_text("\nThe whole case").0}")
    expect not resumed.stdout.contains("=== 11 p.m.")
    expect filed_case(resumed) == printed_case(14, "1, 4, 4, 4, 4, 4, 1, 2")

    next = filed_case(sit("--cabinet c", whole_night))
    expect next.contains("\nNight 2 of")
      and rows_of(next).count(row => row.0.starts_with("Night")) == 1
  })
}

test "a night is the same however often it's adjourned, and so is the next" (
  seeds: [Int; 3],
  replies: [Reply; 8],
  breaks: [Bool; 8],
  quits: Bool,
) with scenarios {
  with_tool(() => {
    // The second night is the one that's broken up. A color that's showing gets only a hint.
    for folder in ["whole", "broken"] {
      _ = sit("--cabinet {folder} --seed {seeds[0]}", "1, 3, 1, 2, 1, 4, 1, 3")
    }

    lines = words_for(seeds[1], replies.map(reply => Line.reply(reply)))
    var taken = 0
    for at, is_break in breaks {
      if not is_break { continue }
      stop = if quits { Ending.quit } else { :end_of_input }
      _ = filed_case(sit("--cabinet broken --seed {seeds[1]}", stop.after(lines[taken..at])))
      taken = at
    }

    expect filed_case(sit("--cabinet broken --seed {seeds[1]}", Ending.dawn.after(lines[taken..])))
      == filed_case(sit("--cabinet whole --seed {seeds[1]}", Ending.dawn.after(lines)))
    expect filed_case(sit("--cabinet broken --seed {seeds[2]}", whole_night))
      == filed_case(sit("--cabinet whole --seed {seeds[2]}", whole_night))
  })
}

test "Ctrl-C loses only the present sitting" with scenarios {
  with_tool(() => {
    adjourned = filed_case(sit("--cabinet c --seed 14", "1, 4"))
    before = all_files()
    _ = sit_after("--cabinet c", "", waiting => {
      waiting.type_text("3\n")
      expect becomes_true(1s, () => waiting.stdout().contains("=== 1 a.m."))
      waiting.signal(:int)
    })

    expect all_files() == before and filed_case(sit("--cabinet c")) == adjourned
  })
}

// A cabinet that changes while a sitting waits.

test "of two sittings at once, the later is printed, and the night counts once" with scenarios {
  with_tool(() => {
    var before = all_files()
    late = sit_after("--cabinet c --seed 7 --keep copy.txt", whole_night, _ => {
      _ = filed_case(sit("--cabinet c --seed 14", whole_night))
      before = all_files()
    })

    expect has_all_of(before)
    kept = printed_case(7, whole_night)
    expect unfiled_case(late) == kept and read_file("copy.txt") == kept

    next = filed_case(sit("--cabinet c --seed 14", "1, 4"))
    expect next.contains("\nNight 2 of") and rows_of(next).last() == ("Owing in all", "£534")
  })
}

test "a sitting isn't filed in a night that others have finished" with scenarios {
  with_tool(() => {
    late = sit_after("--seed 1 --cabinet c", whole_night, _ => {
      _ = filed_case(sit("--seed 2 --cabinet c", "quit"))
      _ = filed_case(sit("--cabinet c", whole_night))
      remove_sitting("c/night-001-sitting-1")
    })

    expect rows_of(unfiled_case(late)).last() == ("Total", "£432")
    expect names_in("c") == ["night-001-sitting-2.record", "night-001-sitting-2.txt"]
    expect next_arrears("c") == ["£264"]
  })
}

test "a sitting isn't filed in a cabinet that has replaced its own" with scenarios {
  with_tool(() => {
    _ = filed_case(sit("--seed 14 --cabinet c", whole_night))
    late = sit_after("--seed 15 --cabinet c --keep mine.txt", "quit", _ => {
      move_folder("c", "c.old")
      _ = filed_case(sit("--seed 16 --cabinet c", whole_night))
    })

    expect read_file("mine.txt") == unfiled_case(late)
    for folder in ["c", "c.old"] {
      expect names_in(folder) == ["night-001-sitting-1.record", "night-001-sitting-1.txt"]
    }

    expect next_arrears("c") == ["£421"]
  })
}

test "a sitting is filed in a cabinet that has only been tidied" with scenarios {
  with_tool(() => {
    _ = filed_case(sit("--seed 14 --cabinet c", whole_night))
    second = filed_case(sit_after("--seed 15 --cabinet c", whole_night, _ => {
      remove_file("c/night-001-sitting-1.txt")
      write_file("c/shopping.txt", "eggs\n")
    }))

    expect read_file("c/night-002-sitting-1.txt") == second
    [.., ("Total", total), _, _] = rows_of(second) else panic("there are no arrears")
    expect next_arrears("c") == ["£357", total]
  })
}

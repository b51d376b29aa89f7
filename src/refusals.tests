// Tests the cabinets and the names that he refuses before a night begins.
import server/scenarios { CommandResult, read_file, write_file }
import ./helpers { whole_night }
import ./main { with_tool }
import ./player {
  all_files, expect_refused, filed_case, move_folder, next_arrears, remove_file, remove_sitting,
  sit, verse_under,
}
import ./reader

// A cabinet that is damaged, or has lost something.

test "a cabinet that's an ordinary file is refused" with scenarios {
  with_tool(() => {
    write_file("plain", "eggs")
    expect_refused(each("--cabinet plain", "--cabinet plain/below"), 1, "plain")
  })
}

test "he ignores a shopping list, and refuses a night that's been emptied" with scenarios {
  with_tool(() => {
    for folder in ["c", "tidy"] {
      for seed in [14, 15] { _ = sit("--cabinet {folder} --seed {seed}", whole_night) }
    }

    write_file("c/shopping.txt", "eggs\nclamp oil\n")
    expect filed_case(sit("--cabinet c --seed 16", whole_night))
      == filed_case(sit("--cabinet tidy --seed 16", whole_night))

    for name in all_files().keys().filter(name => name.contains("c/night-001")) {
      write_file(name, "")
    }

    expect_refused(
      "--cabinet c --keep copy.txt",
      1,
      "night 1 is damaged: night-001-sitting-1.record",
    )
  })
}

test "he refuses a cabinet that has lost a night" with scenarios {
  with_tool(() => {
    for seed in [14, 15, 16] {
      _ = filed_case(sit("--seed {seed} --cabinet c", whole_night))
    }

    remove_sitting("c/night-002-sitting-1")
    expect sit("--cabinet c")
      == CommandResult { exit_code: 1, stderr: "aurora: night 2 is missing from the cabinet\n" }
  })
}

test "he refuses a cabinet that has lost the end of a night" with scenarios {
  with_tool(() => {
    _ = filed_case(sit("--seed 14 --cabinet c", "quit"))
    _ = filed_case(sit("--cabinet c", whole_night))
    _ = filed_case(sit("--seed 15 --cabinet c", whole_night))
    remove_sitting("c/night-001-sitting-2")
    expect sit("--cabinet c") == CommandResult {
      exit_code: 1,
      stderr: "aurora: the end of night 1 is missing from the cabinet\n",
    }
  })
}

// A stranger's record.

// Leaves a first night of two sittings in cabinet d.
fn sit_as_stranger() {
  _ = filed_case(sit("--seed 15 --cabinet d", "quit"))
  _ = filed_case(sit("--cabinet d", "red, 4, 4, 4, 4, 4, 4, 2"))
}

test "a night with a second ending is refused, until the copy is taken out" with scenarios {
  with_tool(() => {
    nights = each(1, 2)
    for _ in 0..nights { _ = filed_case(sit("--seed 14 --cabinet c", whole_night)) }
    sit_as_stranger()
    name = "night-001-sitting-2.record"
    write_file("c/{name}", read_file("d/{name}") else panic("it was filed"))
    expect_refused(
      "--seed 16 --cabinet c",
      1,
      "night 1 ended in night-001-sitting-1.record, but has a later record too: {name}\n",
    )

    remove_file("c/{name}")
    next = filed_case(sit("--seed 16 --cabinet c", "quit"))
    recalled = verse_under(next, "ANNOUNCEMENT")[0]
    expect next.contains("R. Thrupp") and next.contains("\nNight {nights + 1} of")
    expect recalled.contains("three hundred pounds, and fifty-seven more")
    expect Set.of(reader.heard_colors(recalled)).keys() == [:green]
  })
}

test "an adjournment is no ending, so its record may be emptied or removed" with scenarios {
  with_tool(() => {
    sit_as_stranger()
    match each("kept", "emptied", "removed") {
      "emptied" => write_file("d/night-001-sitting-1.record", "")
      "removed" => remove_file("d/night-001-sitting-1.record")
      else => {}
    }

    expect next_arrears("d") == ["£347"]
  })
}

// Reserved names.

test "--keep refuses a reserved name, in any folder, and takes another" with scenarios {
  with_tool(() => {
    for seed in [14, 15] {
      _ = filed_case(sit("--seed {seed} --cabinet x", whole_night))
    }

    for path in [
      "x/night-009-sitting-1.txt", "night-001-sitting-2.record", "x/night-001-sitting-1.txt",
    ] {
      for option in ["", "--cabinet x"] { expect_refused("--keep {path} {option}", 2, "reserved") }
    }

    third = filed_case(sit("--cabinet x --keep x/night-3.txt", whole_night))
    expect read_file("x/night-003-sitting-1.txt") == third and read_file("x/night-3.txt") == third
    expect next_arrears("x").size == 3
  })
}

test "a new cabinet can't take a reserved name, but one that has it already opens" with scenarios {
  with_tool(() => {
    _ = filed_case(sit("--seed 14 --cabinet x", whole_night))
    expect_refused("--cabinet x/night-009-sitting-1.txt{each("", "/", "/below")}", 2, "reserved")
    expect next_arrears("x") == ["£357"]

    move_folder("x", "night-009-sitting-1.txt")
    expect next_arrears("night-009-sitting-1.txt") == ["£357"]
  })
}

test "whatever an option names, just his own names are refused, and my cabinet still opens"
    with scenarios {
  with_tool(() => {
    (name, is_his) = each(
      ("night-001-sitting-2.record", true),
      ("night-002-sitting-1.txt", true),
      ("night-1000-sitting-10.txt", true),
      ("night-2-sitting-1.txt", false),
      ("night-002-sitting-01.txt", false),
      ("night-000-sitting-1.txt", false),
      ("night-002-sitting-0.record", false),
      ("night-002-sitting-1", false),
      ("night-002-sitting-1.txt.bak", false),
      ("my-night-002-sitting-1.txt", false),
    )
    option = each("--keep", "--cabinet other --keep", "--cabinet")
    options = "--seed 7 {option} {each("", "c/", "./c/../c/")}{name}"

    _ = filed_case(sit("--seed 14 --cabinet c", whole_night))
    if is_his {
      expect_refused(options, 2, "reserved")
    } else {
      _ = filed_case(sit(options, "quit"))
    }

    expect next_arrears("c") == ["£357"]
  })
}

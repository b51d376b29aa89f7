// Tests that an excuse can be chosen by its word.
import server/scenarios
import ./helpers { whole_night }
import ./main { with_tool }
import ./player { evidence_in, filed_case, printed_case, sit, tear, verse_under }
import ./reader { rows_of }

// Returns the whole night, with another line in place of its first.
fn opening_with(line: Str) -> Text { line + whole_night.trim_prefix("1") }

test "the excuse that I choose is taken down, and the one that I pass over isn't" with scenarios {
  with_tool(() => {
    kept = printed_case(14, opening_with("appeal plates"))
    eleven = kept.split_text("\n=== ")[2]
    expect eleven.contains(`Your answer:  Appeal: "I have Norwegian diplomatic plates."`)
    expect rows_of(eleven)[0] == ("Cited: posing as a Nordic state", "£20")

    expect verse_under(kept, "IN REPLY")[2].contains("diplomatic plates")
    for title in ["WITNESS STATEMENT OF JANICE", "SUMMONS", "REVIEW"] {
      expect verse_under(kept, title)[0].contains("diplomatic plates")
    }

    expect evidence_in(kept) == [`11 p.m.   "I have Norwegian diplomatic plates."`]
    expect not kept.contains("God") and rows_of(kept).last() == ("Total", "£357")

    for line in ["1 plates", "  APPEAL   Plates."] {
      expect printed_case(14, opening_with(line)) == kept
    }
  })
}

test "naming the excuse that's on offer is the same as taking it" with scenarios {
  with_tool(() => {
    expect printed_case(14, opening_with("appeal god")) == printed_case(14, whole_night)
  })
}

test "chosen excuses mix with offered ones" with scenarios {
  with_tool(() => {
    kept = printed_case(14, "appeal wind, 1, appeal particles, 4, 4, 4, 4, 2")
    expect evidence_in(kept) == [
      `11 p.m.   "I was blown here by the solar wind."`,
      `Midnight  "I am waiting for a friend. He is a comet."`,
      `1 a.m.    "My particles were charged before I came."`,
    ]
    expect verse_under(kept, "WITNESS STATEMENT OF JANICE")[0].contains("blown here by the wind")
    expect verse_under(kept, "SUMMONS")[0].contains("charged before you came")
    expect rows_of(kept).last() == ("Total", "£357")
  })
}

test "the menu may come round to an excuse that I've named, and I can give it again"
    with scenarios {
  with_tool(() => {
    kept = printed_case(14, "appeal comet, 1, 4, 4, 4, 4, 4, 2")
    expect evidence_in(kept) == [
      `11 p.m.   "I am waiting for a friend. He is a comet."`,
      `Midnight  "I am waiting for a friend. He is a comet."`,
    ]
    expect rows_of(kept).last() == ("Total", "£357")
  })
}

test "an excuse that he doesn't know gets a hint, and doesn't use up the hour" with scenarios {
  with_tool(() => {
    run = sit("--seed 14", "appeal tartan, appeal red, appeal wind plates, quit")
    (played, kept) = tear(run.stdout)
    words = "dropping wind ground lines sister broken comet sign change god particles plates"
    expect played.count("\n{words}\n") == 3
    expect kept == printed_case(14, "quit") and evidence_in(kept) == ["No excuse was offered."]
  })
}

test "change is a color by itself, and an excuse after appeal" with scenarios {
  with_tool(() => {
    kept = printed_case(14, "change, appeal change, quit")
    [_, _, eleven, midnight, ..] = kept.split_text("\n=== ") else panic("it's midnight")
    expect eleven.contains("Your answer:  Change color to")
    expect midnight.contains(`Your answer:  Appeal: "I had only gone to get some change."`)
    expect rows_of(midnight)[0].0 == "Cited: tendering a shooting star"
    expect rows_of(kept).last() == ("Total", "£177")
  })
}

test "the cabinet keeps the excuse that I chose, and not the one on offer" with scenarios {
  with_tool(() => {
    _ = filed_case(sit("--cabinet c --seed 14", "appeal plates, quit"))
    expect filed_case(sit("--cabinet c --seed 14", whole_night.trim_prefix("1, ")))
      == printed_case(14, opening_with("appeal plates"))

    second = filed_case(sit("--cabinet c --seed 15", "appeal plates, appeal god, quit"))
    [plates, god] = verse_under(second, "IN REPLY") else panic("he replies twice")
    expect plates.contains("heard") and plates.contains("plates") and not god.contains("heard")
    expect evidence_in(second) == [
      `11 p.m.   "I have Norwegian diplomatic plates." (first: night 1)`,
      `Midnight  "I am just an Act of God."`,
    ]
  })
}

expect expand_brackets("[a|b] c [d|e]") == ["a c d", "a c e", "b c d", "b c e"]
expect has_open_bracket("[a|b") and has_open_bracket("[][][")

test "a passage holds patterns, whose lines hold alternatives" {
  found = parse("# note\n== one two : memo\na\n| [b|c]\nd\n\ne\nf\n== three : heroic\ng\n")
  expect found == [
    Pattern { passages: ["one", "two"], form: :memo, lines: [["a", "b", "c"], ["d"]] },
    Pattern { passages: ["one", "two"], form: :memo, lines: [["e"], ["f"]] },
    Pattern { passages: ["three"], form: :heroic, lines: [["g"]] },
  ]
}

test "every pattern has as many lines as its form" {
  expect patterns.filter(pattern => pattern.lines.size != pattern.form.line_count()) == []
}

test "he can tell every pattern from every other" {
  expect Set.of(patterns.map(pattern => pattern.joke())).size == patterns.size
}

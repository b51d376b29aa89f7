import ./aurora { Move }

fn played(seed: Int, moves: [Move]) -> Night {
  var shift = Night(seed)
  for move in moves { _ = shift.answer(shift.case.offer(move)) }
  shift
}

// Returns the lines of verse that were served, leaving out the ends that were turned over.
fn verse_lines(shift: Night) -> List<Text> {
  text = shift.correspondence()
  text.lines().filter(line => line.size - line.trim_start().size is 2 | 5).map(line => "{line}")
}

test "every night has all its papers, and no line twice" (seed: Int, moves: [Move; 8]) {
  shift = played(seed, moves)
  file = shift.case_file()
  for title in ["WARNING", "CLAMPING", "WITNESS", "ITEMIZED", "SUMMONS", "DETERMINATION"] {
    expect file.count("\n{title}") == 1
  }

  lines = verse_lines(shift)
  expect lines.filter(line => lines.count(other => other == line) > 1) == []
  expect file.lines().all(line => line.char_count() <= 80)
}

test "a seed repeats its night" (seed: Int, moves: [Move; 8]) {
  expect played(seed, moves).case_file() == played(seed, moves).case_file()
}

test "with the same answers, two seeds share under two fifths of their lines on average" {
  moves: List<Move> = [:appeal, :spread, :color, :apologize, :appeal, :spread, :color, :apologize]
  var shared = 0, total = 0
  for seed in 0..50 {
    ours = verse_lines(played(seed, moves))
    theirs = verse_lines(played(seed + 1, moves))
    shared += ours.count(line => theirs.has(line))
    total += ours.size
  }

  expect 5 * shared < 2 * total
}

fn count_dawns(shift: Night) -> Int {
  if shift.case.is_closed() { return 1 }

  var dawns = 0
  for move in Move.all {
    var next = copy shift
    _ = next.answer(shift.case.offer(move))
    dawns += count_dawns(next)
  }

  dawns
}

// The poet panics if a passage is missing, or has run out of fresh patterns.
test "every sequence of moves reaches dawn" {
  set_time_limit(300s)
  expect count_dawns(Night(14)) == 65_536
}

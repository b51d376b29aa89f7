import random

fn opened() -> Case { Case(random.new(1)) }

test "a move is chosen by its number or its name" {
  (line, move) = each(
    ("1", Move.appeal),
    ("  APPEAL ", Move.appeal),
    ("2", Move.apologize),
    ("Apologise.", Move.apologize),
    ("3", Move.color),
    ("change  colour", Move.color),
    ("4", Move.spread),
    ("spread", Move.spread),
  )
  expect interpret(opened(), line) == :answer(opened().offer(move))
}

test "each number gives the answer that's printed beside it" (seed: Int, moves: [Move; 8]) {
  var played = Case(random.new(seed))
  for move in moves {
    for number in 1..=4 {
      :answer(answer) = interpret(played, "{number}") else panic("{number} is on the menu")
      expect question(played).contains("\n  {number}  {page.describe(answer)}\n")
    }

    played.answer(played.offer(move))
  }
}

expect interpret(opened(), "violet") == :answer(:color(:mauve))
expect interpret(opened(), "yellow") == :answer(:color(:gold))

test "a color can be named" {
  line = each("mauve", "3 mauve", "colour purple", "Change color to mauve.")
  expect interpret(opened(), line) == :answer(:color(:mauve))
}

test "anything else gets a hint" {
  expect interpret(opened(), each("", "5", "0", "1 2", "not red", "é")) == :retry(help)
  expect interpret(opened(), "green") == :retry("You are green already.")
  expect interpret(opened(), "color tartan") is :retry(hint) and hint.contains("red, blue")
}

test "no line changes the aurora to the color that it is" (line: Text) {
  expect interpret(opened(), line) != :answer(:color(:green))
}

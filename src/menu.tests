import random

fn opened() -> Case { Case(random.new(1)) }

test "a move is chosen by its number or its name" {
  (line, move) = each(
    ("1", Move.appeal),
    ("  APPEAL ", Move.appeal),
    ("2", Move.apologize),
    ("Apologise.", Move.apologize),
    ("3", Move.color),
    ("change", Move.color),
    ("change  colour", Move.color),
    ("4", Move.spread),
    ("spread", Move.spread),
  )
  expect interpret(opened(), line) == :answer(opened().offer(move))
}

test "each number gives the answer that's printed beside it" (seed: Int, moves: [Move; 8]) {
  var played = Case(random.new(seed))
  for move in moves {
    for number in 1..=4 {
      :answer(answer) = interpret(played, "{number}") else panic("{number} is on the menu")
      expect question(played).contains("\n  {number}  {page.describe(answer)}\n")
    }

    played.answer(played.offer(move))
  }
}

expect interpret(opened(), "violet") == :answer(:color(:mauve))
expect interpret(opened(), "yellow") == :answer(:color(:gold))

test "a color can be named" {
  line = each("mauve", "3 mauve", "colour purple", "Change color to mauve.")
  expect interpret(opened(), line) == :answer(:color(:mauve))
}

test "an excuse is chosen by its word, whichever is on offer" (seed: Int) {
  (word, plea) = each(
    ("dropping", "I am only dropping off."),
    ("wind", "I was blown here by the solar wind."),
    ("ground", "I have never actually touched the ground."),
    ("lines", "I was here before the lines were painted."),
    ("sister", "It is all the fault of my sister, Australis."),
    ("broken", "I have broken down. These are my hazard lights."),
    ("comet", "I am waiting for a friend. He is a comet."),
    ("sign", "I didn't see the sign."),
    ("change", "I had only gone to get some change."),
    ("god", "I am just an Act of God."),
    ("particles", "My particles were charged before I came."),
    ("plates", "I have Norwegian diplomatic plates."),
  )
  played = Case(random.new(seed))
  for line in ["appeal {word}", "1 {word}", "  APPEAL \t {word.upper_ascii()}. ", "1 {word} ."] {
    :answer(answer) = interpret(played, line) else panic("he doesn't take {line}")
    expect page.describe(answer) == "Appeal: \"{plea}\""
  }
}

test "anything else after an appeal gets a hint with all twelve words" {
  rest = each("tartan", "red", "to red", "wind plates", "plate", "diplomat", "2", "quit", "?", "é")
  :retry(hint) = interpret(opened(), "{each("appeal", "1")} {rest}") else panic("he took {rest}")
  expect hint.lines().all(line => line.char_count() <= 80)
  expect hint.contains(
    "dropping wind ground lines sister broken comet sign change god particles plates"
  )
}

test "the help shows how to choose, at ten o'clock only" {
  var played = opened()
  expect question(played).lines().all(line => line.char_count() <= 80)
  expect question(played).contains(`"appeal wind"`)
  played.answer(played.offer(:spread))
  expect not question(played).contains(`"appeal wind"`)
}

test "anything else gets a hint" {
  expect interpret(opened(), each("", "5", "0", "2 1", "plates", "2 plates", "not red", "é"))
    == :retry(help)
  expect interpret(opened(), "green") == :retry("You are green already.")
  expect interpret(opened(), "color tartan") is :retry(hint) and hint.contains("red, blue")
}

// One word of each kind that he knows, one that he doesn't, and no word at all.
const vocabulary = [
  "", "appeal", "1", "sorry", "4", "quit", "wind", "change", "colour", "to", "red", "green",
  "tartan",
]

test "extra spaces and a final full stop never change what a line means" {
  played = opened()
  words = [each(vocabulary), each(vocabulary), each(vocabulary)].filter(word => word != "")
  meaning = interpret(played, words.join(" "))
  for extra in ["", " ", " \t "] {
    for ending in ["", ".", ".{extra}"] {
      line = "{extra}{words.join(" {extra}")}{extra}{ending}"
      expect (line, interpret(played, line)) == (line, meaning)
    }
  }
}

test "no line changes the aurora to the color that it is" (line: Text) {
  expect interpret(opened(), line) != :answer(:color(:green))
}

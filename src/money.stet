// Sums of money as they're said aloud.

pub type Pounds = Int where 2 <= it <= 999

const units = [
  "", "one", "two", "three", "four", "five", "six", "seven", "eight", "nine", "ten", "eleven",
  "twelve", "thirteen", "fourteen", "fifteen", "sixteen", "seventeen", "eighteen", "nineteen",
]

const tens = ["", "", "twenty", "thirty", "forty", "fifty", "sixty", "seventy", "eighty", "ninety"]

fn below_hundred(number: Int) -> Text {
  require 1 <= number <= 99

  if number < 20 { return units[number] }
  if number % 10 == 0 { tens[number / 10] } else { "{tens[number / 10]}-{units[number % 10]}" }
}

// Returns the ways to say a sum. They differ in rhythm, so that one of them will fit the line.
pub fn phrasings(sum: Pounds) -> List<Text> {
  if sum < 100 { return [below_hundred(sum), "{below_hundred(sum)} pounds"] }

  hundreds = "{units[sum / 100]} hundred"
  if sum % 100 == 0 { return ["{hundreds} pounds"] }

  // A bare number after "pounds" would be heard as pence.
  rest = below_hundred(sum % 100)
  unit = if sum % 100 == 1 { "pound" } else { "pounds" }
  [
    "{hundreds} and {rest}",
    "{hundreds} pounds, and {rest} more",
    "{hundreds} pounds, and {rest} {unit} more",
  ]
}

expect phrasings(13) == ["thirteen", "thirteen pounds"]
expect phrasings(45) == ["forty-five", "forty-five pounds"]
expect phrasings(200) == ["two hundred pounds"]
expect phrasings(301).has("three hundred pounds, and one pound more")

expect phrasings(370) == [
  "three hundred and seventy",
  "three hundred pounds, and seventy more",
  "three hundred pounds, and seventy pounds more",
]

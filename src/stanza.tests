const call = "Will the owner of the curtain, green, obstructing Row Fourteen"
const request = "kindly fold it out of Heaven and report to the machine."

expect check(:tannoy, [call, request]) is not none

test "a couplet is refused if it doesn't rhyme, doesn't scan or can't be read" {
  second = each(
    "kindly fold it out of Heaven and report to Row Eleven.",
    "kindly fold it out of Heaven and report to the canteen.",
    "kindly fold it and report to the machine.",
    "kindly fold it out of Hades and report to the machine.",
  )
  expect check(:tannoy, [call, second]) is none
}

test "a stanza has just its form's lines" {
  expect check(:tannoy, [call]) is none
  expect check(:tannoy, [call, request, call]) is none
}

test "every form gives each line its beats, and rhymes its last line" {
  form = each(Form.all)
  expect form.beats.size == form.line_count()
  expect form.scheme.count(form.scheme.last_bytes(1)) >= 2
}

test "no form leaves a line unrhymed, but for the ballad's first and third" {
  form = each(Form.all)
  at = each(0..form.line_count())
  is_rhymed = form.scheme.bytes.count(letter => letter == form.scheme[at]) >= 2
  expect is_rhymed == not (form == :ballad and at is 0 | 2)
}

# Notice to the Aurora

> Will the owner of the curtain, green, obstructing Row Fourteen\
> kindly fold it out of Heaven and report to the machine.

This is a comic game for the terminal, and is best read aloud. You are the northern lights, parked
in every bay of a depot without a permit. You answer the night attendant once an hour, and he
replies in ever grander verse. After eight answers it's dawn, he finds a regulation that lets you
stay, and the whole case prints out.

## Playing a night

Build the program with `stet build`, and run `tmp/main`. Answer with `1` to `4`, or with `appeal`,
`apologize`, `color` or `spread`. You can also name a color, as in `mauve`, or adjourn the case with
`quit`. This example gives one answer, and shows the lines around it:

    $ echo 'appeal wind' | tmp/main --seed 14 | sed -n '28,44p'
    How does the aurora answer?
      1  Appeal: "I am just an Act of God."
      2  Apologize, by vacating exactly one bay.
      3  Change color to red.
      4  Spread over the Chairman's space.
    Type 1 to 4, or appeal, apologize, color, spread, a color's name or quit.
    To choose an excuse, add its word, as in "appeal wind". "appeal ?" lists them.

    === 11 p.m. ====================================================================
    Your answer:  Appeal: "I was blown here by the solar wind."
    The sky:      green, glimmering over the car park

    IN REPLY
      So the solar wind is culpable. It blew you through the gate.
      Then you weren't in full control of an enormous moving weight.
      Drifting with the handbrake off: that's twenty pounds. I charged the same
      to a bishop in a Volvo, who has had to live with shame.

A word after `appeal` or `1` chooses your excuse. The words are `dropping`, `wind`, `ground`,
`lines`, `sister`, `broken`, `comet`, `sign`, `change`, `god`, `particles` and `plates`.

`--seed` gives the case number, which picks the cast, the jokes, the order of the paperwork and the
subplot. Without it, the number is random. `--keep case.txt` saves the case in a new file, instead
of printing it.

## Keeping a cabinet

Run `tmp/main --cabinet nights` each time, and your nights become one correspondence in that folder.
He remembers your fines, your excuses, the color that you left in and the regulation that let you
stay, and tells the jokes that you've heard least. If you quit, the next sitting takes up that
night.

Each sitting adds two files, instead of printing the case. The case, such as
night-002-sitting-1.txt, is yours to read, edit or take away. The .record file is his, and he
refuses to begin if one that he needs is damaged or missing.

## Limits

- Ctrl-C, a closed terminal or another signal abandons the sitting, even with `--keep` or
  `--cabinet`. Type `quit` to keep it.
- `--keep` into a missing folder fails only at the end of the sitting. He prints the case instead.
- Names like those of his own files are reserved, so `--keep` and a new cabinet can't use one.
- If a cabinet changes during your sitting, he prints your case and doesn't count it. So of two
  sittings at once, only the first to end counts, even if it took no answers. A change in the very
  instant of filing can slip by, though he still overwrites nothing.
- He saves the record before the case, so a crash between the two keeps the night but loses its
  case.
- If both of the latest sitting's files are gone, he can't tell, and goes on from the one before.
- His checksums catch accidents, but not a forger. He also takes a stranger's record for yours if it
  leaves no trace, as when it replaces your latest or follows your adjournment, and the two cabinets
  agree on all the nights before it.
- On later nights, some jokes still speak as if you hadn't met.

## How sure it is

These rules are **proved**:
- The fine is the sum of the citations that stand, is from £13 to £690, and is final after the sixth
  answer. Until then each answer is cited at a price from the tariff, except for an apology that he
  accepts, which strikes off the latest offense.
- He takes down the answer that he read from your latest line, and forgets none. An appeal with an
  excuse's word gives that excuse, and leaves the same fine as any other.
- Every night's schedule has each kind of paper once, and at dawn there's a regulation for a move
  that you made most often. His register never drops.
- For each stanza he crosses off a pattern that he hasn't used tonight. Of those that would do, it's
  one that he has counted least often on earlier nights.
- A night that reaches dawn is remembered with its own fine, regulation and excuses, and you owe the
  sum of the remembered fines and tonight's. He takes up an adjourned night with the seed and
  answers that he read from its record.
- A sitting that ends without an error has printed, saved or filed the case, with every notice word
  for word. If the input or the output fails he still tries to keep it, and if saving or filing
  fails he tries to print it, unless the output is already lost.
- A sitting is filed at most once, and only after he has read the cabinet again and found the same
  nights and latest sitting.

Rhyme and meter are **checked as each stanza is made**, and it's proved that no stanza gets round
that check. The program would stop if no wording passed, or if he ran out of patterns. The check
trusts the pronunciations in words/, which were written by hand. The compiler checks that a night
depends only on its seed, your answers and his memory, and that no file is replaced or removed.

Everything else is **only tested**, including these jobs that the proved rules rely on:
- He reads and tidies your line, and matches each word to its excuse or move.
- He splits verse into words, reads words/, and always finds a fresh pattern and wording.
- The verse and the printed figures tell the truth about the prices, the total, your excuses, your
  color and the earlier nights. The papers follow the schedule, and the verse follows his register.
- The screen shows the same notices as the case, and an adjourned night comes out the same.
- He saves each file under the right name and reads each night back once, as it was, even after a
  crash or a failing disk. He counts the jokes in those nights, and refuses a damaged cabinet.

## Working on it

The checks are `stet prove --thorough` and `stet test --thorough --scripts`. NOTES.md has the finer
rules, and the top of src/main.tests says where the tests of the whole program are. If you change
which passages he writes when, also run `stet run slow/every_night.stet`, which plays 8.3 million
nights in about fifteen minutes.

The patterns are in verse/, and the top of src/book.stet explains them. Add any new word to
words/stresses.txt, and to words/rhymes.txt if it ends a line. Write the aurora's color as
`{color}`, and list any other thing's under `scenery` in src/reader.tests.

A cabinet outlives new verse. A pattern whose first line changes counts as new, and an adjourned
night is taken up in the new words. If you change the verse on purpose, renew the checksums in
src/night.tests and src/sittings.tests.

# Notice to the Aurora

> Will the owner of the curtain, green, obstructing Row Fourteen\
> kindly fold it out of Heaven and report to the machine.

You are the northern lights, and you're parked in every bay of a depot without a permit. Each hour
you appeal, apologize, change color or spread, and the night attendant replies in verse: a warning
in limericks, a clamping order after Burns, the forklift driver's ballad, an itemized fine in heroic
couplets, and a sonnet that summons the Sun. At dawn he looks for a regulation that would let you
stay, and the whole case prints out. A night takes eight answers, and is best read aloud.

## Running it

    stet build
    tmp/main                              # a new night
    tmp/main --seed 14                    # case no. 14
    tmp/main --seed 14 --keep case.txt    # saves the case in a new file, instead of printing it

Answer with `1` to `4`, or `appeal`, `apologize`, `color` or `spread`. You can also name a color, as
in `mauve`, or `quit`. The seed picks the cast, the jokes, the order of the paperwork and one of six
subplots. Your answers decide how the subplot ends, and which kind of regulation he finds.

## How sure it is

**Proved**
- The ledger's fine is the sum of the citations that haven't been struck off, is never negative, and
  doesn't change after the sixth answer, when it's itemized. Putting it into words is only tested.
- He forgets no answer, and his list of excuses has just those that you gave. Quoting them is only
  tested.
- A line that passes the meter check has the right number of syllables, and no longer word's main
  stress falls off the beat.
- Every night's schedule has each kind of paper, and ends with the fine, the summons and the search.
- His register (plain, stirred, rapt) never drops, and is rapt by the summons.
- Each reply is added unchanged to the notices on file. Printing the file is only tested.

**Checked at run time**
- Each stanza is checked for rhyme and meter as it's made.

**Tested**
- Every pattern rhymes and scans with every offense, price, total, excuse, color, time and name that
  could go into it, and every pattern turns up in some night.
- The prices spoken in the itemized fine add up to the spoken total, and each item was cited in
  verse.
- All 65,536 sequences of moves reach dawn, for one seed. In generated nights no line is repeated,
  every excuse comes back, and a seed repeats its night.

All of the rhyme and meter checks trust the pronunciations in words/, which were written by hand.

## Adding verse

The patterns are in verse/, and the top of src/book.stet explains how they're written. Add any new
word to words/stresses.txt, and to words/rhymes.txt if it ends a line. The tests name each line that
limps or has no rhyme.

# Notice to the Aurora

> Will the owner of the curtain, green, obstructing Row Fourteen\
> kindly fold it out of Heaven and report to the machine.

You are the northern lights, and you're parked in every bay of a depot without a permit. Each hour
you appeal, apologize, change color or spread, and the night attendant replies in verse: a warning
in limericks, a clamping order after Burns, the forklift driver's ballad, an itemized fine in heroic
couplets, and a sonnet that summons the Sun. At dawn he looks for a regulation that would let you
stay, and the whole case prints out. A night takes eight answers, and is best read aloud.

## Running it

    stet build
    tmp/main                              # a new night
    tmp/main --seed 14                    # case no. 14
    tmp/main --seed 14 --keep case.txt    # saves the case in a new file, instead of printing it
    tmp/main --cabinet nights             # one long correspondence, filed in the folder nights/

Answer with `1` to `4`, or `appeal`, `apologize`, `color` or `spread`. You can also name a color, as
in `mauve`, or `quit`. The seed picks the cast, the jokes, the order of the paperwork and one of six
subplots. Your answers decide how the subplot ends, and which kind of regulation he finds.

To choose your excuse, follow `appeal` or `1` with its word, as in `appeal plates`. The words are
`dropping`, `wind`, `ground`, `lines`, `sister`, `broken`, `comet`, `sign`, `change`, `god`,
`particles` and `plates`. It costs what the one on offer would have. You may give an excuse more
than once in a night, though he'll notice.

With `--cabinet`, type the same command each time. He remembers your fines, your excuses, the color
that you left in and the regulation that let you stay, and tells the jokes that you've heard least.
If you quit, the next sitting takes up that night. Each sitting adds its case, such as
night-002-sitting-1.txt, which is yours to read, edit or take away, and a .record file, which is
his. The record is saved first, so a crash between the two saves keeps the night but loses its case.
Names of that form are reserved for him in every folder: `--keep` refuses one with exit 2, and so
does `--cabinet` in the path of a new cabinet.

He refuses to begin if a record that he needs is damaged or missing. He also refuses if a night has
a later record than the one in which it reached dawn, and names both, so that you can take out the
stranger. But he can't tell a stranger's record that leaves no such trace, as when it replaces your
only night's or follows your adjournment, if the two cabinets agree on all the nights before it. He
takes that one for yours.

He looks again just before he files. If the cabinet no longer opens on the same nights and the same
latest sitting, he adds nothing, says that it has changed, and prints the case, with exit 1. A
change in the very instant of filing, between that look and his saves, can slip by. Even then he
overwrites nothing.

The old jokes stay as they are on later nights, even where they speak as if you hadn't met.

## How sure it is

**Proved**
- *What an answer costs.* The case opens with two offenses. Each of the first six answers is cited
  at a price from the tariff, unless it's an apology and he didn't accept one the hour before. That
  strikes off the latest standing offense, and leaves the other citations as they were. The clamping
  order and the subplot add one offense each, and nothing else changes the ledger. Which of the
  tariff's prices he picks is only tested.
- *Choosing an excuse.* `appeal` or `1` with an excuse's word means that excuse, either of them
  alone means the one on offer, and no other line is an appeal. Any answer that he takes down is the
  one that your latest line meant. An appeal leaves the same fine whichever excuse it gives. Which
  word goes with which excuse, and that the menu prints the right offer, are only tested.
- *The fine* is the sum of the citations that stand, is from £13 to £690, and doesn't change after
  the sixth answer. Putting it into words and printed figures is only tested.
- *Meter.* A line passes the check just if it has the right number of syllables, each longer word
  has its main stress on a beat, and no weak syllable takes a beat that it can't carry. It can't
  carry the last beat, one beside a stress, one in anapests, or a third weak beat in a row. A
  stressed word of one syllable may fall off the beat.
- *Rhyme.* Two lines pass the check just if their last words are of one rhyming family, with
  different consonants leading into it. So no word rhymes with itself. Splitting a line into words,
  and reading the lists in words/, are only tested.
- *His memory.* He forgets no answer, and his list of excuses has just those that you gave. Quoting
  them is only tested.
- *Earlier nights.* A night is remembered just if it reached dawn, with its own fine, color,
  regulation and excuses. What you owe is the sum of the remembered fines and tonight's. An excuse
  is old just if a remembered night has it, and is dated to the first that does. The cast is the
  first night's, and the regulation is never the one that he last used for that kind of move. That
  the color is the one you left in, and putting these memories into words, are only tested.
- *Adjourning.* Once he has read an adjourned night's seed and answers, he takes it up with just
  those, or refuses if `--seed` names another. That it then comes out word for word the same is only
  tested.
- *The schedule* has each kind of paper once, begins the subplot before it ends it, and closes with
  the fine, the summons and the search. At dawn there's always a regulation, for a move that you
  made at least as often as any other. Writing those papers, and settling a tie, are only tested.
- *His register* (plain, stirred, rapt) starts plain, never drops or skips, and is rapt by the
  summons. That the verse follows it is only tested.
- *Fresh jokes.* For each stanza he crosses off a pattern that he hasn't used tonight, and of those
  that would do, one that he has counted least often on earlier nights. He also takes a subplot,
  second offense and clamping attempt that earlier nights have used least. Counting the patterns,
  choosing lines within one, that no line repeats, and that he never runs out, are only tested.
- *The kept case.* A sitting that ends without an error has printed, saved or filed the case. That
  has his notices word for word and in order, including every reply. If the input or the output
  fails, he still tries to keep the case, and if saving or filing fails, he tries to print it. A
  sitting is filed at most once, and one that he refuses to begin saves nothing. That the screen
  showed the same words during play is only tested. None of this covers Ctrl-C, which keeps nothing.
- *A changed cabinet.* He files nothing unless he has read the cabinet again, and got the same
  nights, adjournment and sitting's number as at the start. That he does file in one that hasn't
  changed, and that the next sitting then counts it, are only tested.

Several of those rules rely on two jobs that are only tested:
- *Taking your answer:* reading the line, tidying its capitals, spaces and full stop, understanding
  anything but an appeal, and never ignoring a good answer.
- *Keeping the files:* saving the case under the right name, writing his records, and reading each
  night back once, as it was.

**Checked by the compiler**
- A night depends on nothing but its seed, your answers and his memory of earlier nights.
- The only call that writes a file is one that refuses to replace another, and none removes one.

**Checked at run time**
- Each stanza is checked for rhyme and meter as it's made. It's proved that no stanza gets round
  that check, and that it covers every line and every pair that the form rhymes. If no wording
  passed, or a passage ran out of patterns, the program would stop.
- Each record that he needs is checked against a checksum of its contents, its name and the night
  before. That catches accidents, but not a forger. Nor can he tell if both of the latest sitting's
  files are gone: he goes on from the sitting before.

**Tested**
- Every pattern rhymes and scans with every offense, price, total, excuse, color, time and name that
  could go into it, and every pattern turns up in some night. Every pair of words in
  words/rhymes.txt rhymes or not as that file says.
- Every pattern that gives a price says the right one, for the whole tariff. In generated nights, an
  account that's kept from the verse alone agrees with each printed figure, each "Fine to date", the
  itemized fine and the back page.
- Every total from £13 to £690, in every couplet that he can make of it that night or the next, is
  heard as that sum, and not as pounds and pence. Over 600 seeds, each of a night's ten citations
  takes every price in the tariff.
- In generated nights he never gives the aurora a color that it isn't, and his last stanza names the
  one that it is. No pattern has a fixed color for it where it could be another. These tests know
  the colors by the names that he and the player use, and are told which phrases are about scenery.
- In generated nights, each citation and remark, and the close of the clamping order and of the
  witness statement, comes from the patterns for its hour's register. Whether those sound grander is
  left to the ear, and the other passages have one voice.
- No passage can run out, whichever patterns he picks, in: all 65,536 sequences of moves in one
  running order, every sequence as far as the fine in all twelve, every way of going back through
  the colors, every mix of new excuses, repeated ones and spreading, and generated nights that mix
  those.
- `stet run slow/every_night.stet` plays every sequence of answers to dawn, named colors and
  repeated excuses included, with one seed for each running order. That's 8.3 million nights and
  about fifteen minutes on four cores, so the gate leaves it out. Here and above, one color or
  excuse that hasn't been used yet stands for the others, and the latest excuse for any that's
  repeated.
- Extra spaces and a final full stop change the meaning of no phrase of up to three words, from a
  sample of each kind that he knows.
- In generated nights, choosing excuses changes no figure in the case. An excuse that's given all
  night is cited and quoted as any other would be, and reviewed once.
- In generated nights no line is repeated, every excuse comes back, the endings fit the answers, the
  page shows every line that he composed, and a seed repeats its night.
- Where he looks back on the night with a word such as "once", "two" or "each", the answers bear him
  out. Whether the rest of his story hangs together is left to the reader.
- In generated sessions, with nonsense and quitting, the case that's printed or saved is just what
  was shown. A crash or a failing disk never leaves part of a case under its name. Whichever read
  or write fails during play, the case is saved as far as it got.
- Without a cabinet, 200 nights are word for word what they were before there was one. A cabinet's
  first night is the same as without one, in generated sessions. The cabinet in test/old_cabinet/,
  from before an excuse could be chosen, opens and goes on as it would have.
- In generated runs of nights, what he recalls at ten, the arrears, and every sign of an old excuse
  agree with what the earlier nights printed. Stanzas take their turn, no night repeats a line, and
  the seed gives the prices, answers and running order that it would alone. The searches above for a
  passage that runs out are of first nights. A later night asks for each new passage at most once.
- Each pattern with a choice of lines is used for nights on end, through all the facts that it can
  take, and compared with every other wording. If any has only fresh rhymes, so does his.
- A generated night, and the one after it, are the same wherever it's adjourned. A record is refused
  if it's cut short or any one bit changes. A power cut or a failing disk, at any point in filing,
  leaves the night counted once or not at all, and the earlier files as they were. Of two sittings
  at once, only one counts. test/cabinet.sh plays a hundred nights with the built program.
- In every mix of sound, damaged, unreadable and missing records from four sittings of a night, he
  refuses a night that goes on past its dawn, and otherwise goes by the last sitting alone.
- After generated changes to a cabinet while a sitting waits, that sitting is filed and counted if
  the cabinet still opens on the same records, and otherwise adds nothing.
- `--keep` and a new `--cabinet` refuse his own names and take near misses, in a cabinet or outside
  it, and that cabinet still opens.

All of the rhyme and meter checks trust the pronunciations in words/, which were written by hand.

## Adding verse

The patterns are in verse/, and the top of src/book.stet explains how they're written. Add any new
word to words/stresses.txt, and to words/rhymes.txt if it ends a line. The tests name each line that
limps or has no rhyme. Write the aurora's color as `{color}`, and list any other thing's under
`scenery` in src/reader.tests. If you change which passages he writes when, run
slow/every_night.stet too.

A cabinet outlives new verse. He knows a pattern by its first line, so one whose first line changes
counts as new, and a night that's adjourned at the time is taken up in the new words. If you change
a first night's verse on purpose, renew the checksum at the end of src/night.tests. The old
cabinet's, in src/main.tests, covers a second night's too.

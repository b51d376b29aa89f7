# Notes

## Open questions
None.

## Rules that must always hold
1. Every verse rhymes and scans when I read it aloud, whatever my total and my color.
2. My fine is the sum of the offenses that he cited and hasn't struck off, in the verse as well as
   in the figures. The total that I hear is the one that's printed, and can't be taken for pounds
   and pence.
3. Every excuse that I give comes back as evidence, and he never quotes one that I didn't give.
4. Whatever I answer, I get a warning, a clamping order, a witness statement and a fine, and by dawn
   he has summoned the Sun and looked for a way to let me stay.
5. His register only ever grows grander, hour by hour, and he never tells the same joke twice in a
   night.
6. The same seed and answers give me the same night, and another seed gives me another.
7. The case that I keep has every notice, word for word.
8. He never says that I'm now a color that I'm not.

## Other rules
- His accent is British, and decides what rhymes and scans: "been" rhymes with "Fourteen", and
  "seventy" has two syllables. The spelling follows SPEC.md.
- Two offenses are cited at ten o'clock. Until 4 a.m. each answer costs one more, unless it's an
  apology that he accepts. The clamping order and the subplot each add their own. A price is from
  £13 to £69, by the seed.
- An offense that's repeated is cited under the same name, in a new couplet. That isn't the same
  joke twice.
- An apology strikes off the latest offense that stands, unless he accepted one the hour before.
- The itemized fine, at 4 a.m., is final. Later answers are "seen, and not cited".
- The itemized fine retells the night, so it starts dry and swells, whatever his register.
- The total is in whole pounds, and no bare number follows "pounds and". Where "three hundred and
  fifty-seven" won't scan, he says "three hundred pounds, and fifty-seven more".
- An excuse is quoted two hours later if the night lasts, and always at dawn. The forklift driver
  takes up the first excuse, and the summons quotes the latest.
- The excuse and the apology on offer change every hour. Each spread reaches farther than the last.
- The colors are green, red, blue, pink, gold, white and mauve. Purple and violet count as mauve,
  and yellow as gold. The aurora can't change to the color that it is.
- The ten o'clock announcement says green. The last stanza echoes it, with its owner, its curtain
  and Row Fourteen, and gives the plain name of the aurora's color after the last answer.
- Spreading raises his register fastest, then changing color, then appealing or apologizing.
- The subplot ends one way if the answer in its last hour is an appeal or an apology, and another
  way otherwise.
- The aurora is always allowed to stay. The regulation suits its most frequent move, and a tie goes
  to the later one.
- A line that he doesn't understand gets a hint, and doesn't use up the hour.
- The case prints on the screen, unless `--keep` names a file.
- Quitting, or the end of the input, adjourns the case, which is still printed or saved. So does a
  failure of the input or the output. Ctrl-C, or another signal, abandons the night, even with
  `--keep`. `quit` is the way to keep it.
- `--keep` never overwrites: a file that exists is refused before the night begins. If saving fails
  at the end, the case is printed. Both exit with 1, as lost input or output does. A bad option
  exits with 2.

# Notes

## Open questions
- May a cabinet's own folder have one of his reserved names? The ticket speaks only of `--keep`, but
  `--cabinet x/night-009-sitting-1.txt` would lock me out of x in the same way. So he refuses a new
  cabinet with such a name anywhere in its path, with exit 2. One that exists already still opens.
- Should a total's last word count as a used rhyme? It does, as the ticket speaks of wording a
  stanza "wholly" with fresh ones. Most totals end in "more", so once he has used that, he may
  repeat a joke, though others that rhyme with "more" are still unused.

## Rules that must always hold
1. Every verse rhymes and scans when I read it aloud, whatever my total and my color.
2. My fine is the sum of the offenses that he cited and hasn't struck off, in the verse as well as
   in the figures. The total that I hear is the one that's printed, and can't be taken for pounds
   and pence.
3. Every excuse that I give comes back as evidence that night, and he never quotes one that I didn't
   give.
4. Whatever I answer, I get a warning, a clamping order, a witness statement and a fine, and by dawn
   he has summoned the Sun and looked for a way to let me stay.
5. Within a night, his register only ever grows grander, and he never tells the same joke twice.
6. The same seed, answers and cabinet give me the same night, and another seed gives me another.
7. The case that I keep has every notice, word for word.
8. He never says that I'm now a color that I'm not.
9. He remembers just what happened. I owe the sum of my nights' fines, each counted once, and he
   recalls no fine, color, excuse or regulation that wasn't mine, unless I put in a stranger's
   record that leaves no trace (see below).
10. A night comes out word for word the same, however often I adjourn it.
11. Nothing in the cabinet is ever overwritten or removed.
12. The excuse that he takes down is the one that I chose.
13. Choosing an excuse never changes what an appeal costs.
14. He never chooses silently between two endings of one night.
15. When he says that a sitting is filed in the cabinet, the next sitting opens that cabinet and
    counts it.
16. Extra spaces and a final full stop never change what my answer means.

## Other rules
- His accent is British, and decides what rhymes and scans: "been" rhymes with "Fourteen", and
  "seventy" has two syllables. The spelling follows SPEC.md.
- Two offenses are cited at ten o'clock. Until 4 a.m. each answer costs one more, unless it's an
  apology that he accepts. The clamping order and the subplot each add their own. A price is from
  £13 to £69, by the seed.
- An offense that's repeated is cited under the same name, in a new couplet. That isn't the same
  joke twice.
- An apology strikes off the latest offense that stands, unless he accepted one the hour before.
- The itemized fine, at 4 a.m., is final. Later answers are "seen, and not cited".
- The itemized fine retells the night, so it starts dry and swells, whatever his register.
- The total is in whole pounds, and no bare number follows "pounds and". Where "three hundred and
  fifty-seven" won't scan, he says "three hundred pounds, and fifty-seven more".
- An excuse is quoted two hours later if the night lasts, and always at dawn. The forklift driver
  takes up the first excuse, and the summons quotes the latest.
- The excuse and the apology on offer change every hour. Each spread reaches farther than the last.
- One of twelve words after `appeal` or `1` chooses an excuse, as that hour's appeal. The one on
  offer hasn't then been given, and later hours offer what they would have.
- Anything else after `appeal` or `1` gets a hint that lists the words. The help at ten o'clock
  shows how to choose. Both fit in 80 columns.
- I may give an excuse again in a night. He says that he has heard it tonight, instead of rebutting
  it. Each giving is cited, quoted two hours later and listed on the back page, but he reviews the
  excuse only once at dawn. The menu and the back page mark only those from earlier nights.
- The colors are green, red, blue, pink, gold, white and mauve. Purple and violet count as mauve,
  and yellow as gold. The aurora can't change to the color that it is.
- The ten o'clock announcement says green. The last stanza echoes it, with its owner, its curtain
  and Row Fourteen, and gives the plain name of the aurora's color after the last answer.
- Spreading raises his register fastest, then changing color, then appealing or apologizing.
- The subplot ends one way if the answer in its last hour is an appeal or an apology, and another
  way otherwise.
- The aurora is always allowed to stay. The regulation suits its most frequent move, and a tie goes
  to the later one. Of that move's two regulations he takes the one that he didn't use last, however
  many nights ago that was. If he has used neither, the seed picks.
- A line that he doesn't understand gets a hint, and doesn't use up the hour. That includes a full
  stop alone, and an answer that ends in two.
- The case prints on the screen, unless `--keep` names a file or `--cabinet` a folder.
- Quitting, or the end of the input, adjourns the case, which is still printed, saved or filed. So
  does a failure of the input or the output. Ctrl-C, or another signal, abandons the sitting, even
  with `--keep` or `--cabinet`. `quit` is the way to keep it.
- `--keep` never overwrites: a file that exists is refused before the night begins. If saving fails
  at the end, the case is printed. Both exit with 1, as lost input or output does. A bad option
  exits with 2.
- The names that he would give his own cases and records are reserved, exactly as he spells them.
  `--keep` refuses one as a bad option, in any folder, whether or not the file exists.

### With a cabinet
- The first night has the notices that it would have without one. Later nights give their number
  under the case number, and keep the first night's depot, attendant and forklift driver.
- On a later night the aurora starts green, and he starts plain. After the opening couplet he's
  embarrassed, and recalls the previous night's fine, parting color and regulation, and why that
  has lapsed. He calls it "last night", whatever the date.
- From the second night the back page lists each earlier night's fine and regulation, and then
  "Owing in all". That includes tonight's fine, or as much as there is of an adjourned one.
- An excuse from an earlier night is marked "(heard before)" on the menu. He says that he has heard
  it instead of rebutting it, and the back page gives the night that it was first given on.
- He takes a subplot, second offense, clamping attempt or stanza that earlier nights have used
  least. The seed settles ties, and gives the prices, menus and running order that it would without
  a cabinet.
- Where a stanza has a choice of lines, he words it wholly with rhymes that he hasn't used there, if
  he can. Otherwise its most used rhyme is as little used as it can be, and within that, each line
  in turn takes its least used. A rhyme is a line's last word, even a total's.
- A night is an earlier one only once it has reached dawn. Until then each sitting takes it up, with
  its heading and latest notice. A `--seed` other than its own is refused, with exit 2.
- Each sitting leaves two files, even if it took no answer: his record, and then the case. If either
  can't be saved, the case is printed, with exit 1, and `--keep` still gets its copy. The sitting
  counts if its record was saved.
- A sitting is filed only if the cabinet still opens, with the nights and the latest sitting that it
  had when that sitting began. Otherwise he adds nothing to it, says that it has changed, and prints
  the case, with exit 1, and `--keep` still gets its copy. So of two sittings that begin from the
  same point, only the first to end counts. A cabinet that has gone isn't made again at filing.
- He needs the record of each night's last sitting, and nothing else, so the cases may be edited or
  taken away. If such a record is missing, unreadable, changed or renamed, or follows a night other
  than the one before it here, he refuses before any verse, with exit 1. If all of the latest
  sitting's files are taken away, he can't tell, and goes on from the one before.
- If a sound record says that a night reached dawn, and that night has a later sitting's record too,
  sound or not, he refuses in the same way. He names the first such ending and the latest record. An
  earlier sitting's record that's missing, damaged or unreadable doesn't matter.
- A stranger's record that leaves none of those traces is taken for mine.

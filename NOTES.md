# Notes

## Rules that must always hold
1. Every verse rhymes and scans when I read it aloud, whatever my total and my color.
2. My fine is the sum of the offenses that he cited and hasn't struck off, in the verse as well as
   in the figures. The total that I hear is the one that's printed, and can't be taken for pounds
   and pence.
3. The excuse that he takes down is the one that I chose, and costs what any other would. Every
   excuse that I give comes back as evidence that night, and he never quotes one that I didn't give.
4. Whatever I answer, I get a warning, a clamping order, a witness statement and a fine, and by dawn
   he has summoned the Sun and found a way to let me stay.
5. Within a night, his register only ever grows grander, and he never tells the same joke twice. An
   offense that's repeated keeps its name, but gets a new couplet.
6. The same seed, answers and cabinet give me the same night, word for word, however often I adjourn
   it. Another seed gives me another.
7. The case that I keep has every notice, word for word.
8. He never says that I'm now a color that I'm not.
9. Extra spaces and a final full stop never change what my answer means.
10. He never overwrites or removes a file.
11. He remembers just what happened. I owe the sum of my nights' fines, each counted once, and he
    recalls no fine, color, excuse or regulation that wasn't mine, within README.md's limits.
12. He never chooses silently between two endings of one night. If a sound record says that a night
    reached dawn, and the night has a later record too, sound or not, he refuses to begin. He names
    the first such ending and the latest record, so that I can take out the stranger's.
13. When he says that a sitting is filed, the next sitting opens that cabinet and counts it. So he
    files one only if the cabinet still opens, with the nights and the latest sitting that it had
    when that one began. Otherwise he adds nothing, not even a folder that has gone, and says that
    it has changed.

## Other rules

### The night
- His accent is British, and decides what rhymes and scans: "been" rhymes with "Fourteen", and
  "seventy" has two syllables. The spelling follows SPEC.md.
- Two offenses are cited at ten o'clock, and the clamping order and the subplot each add their own.
  Each answer costs one more, except that an apology strikes off the latest offense that stands,
  unless he accepted one the hour before. A price is from £13 to £69, by the seed.
- The itemized fine, at 4 a.m., is final, and later answers are "seen, and not cited". It retells
  the night, so it starts dry and swells, whatever his register.
- The total is in whole pounds, and no bare number follows "pounds and". Where "three hundred and
  fifty-seven" won't scan, he says "three hundred pounds, and fifty-seven more".
- An excuse is quoted two hours later if the night lasts, and always at dawn. The forklift driver
  takes up the first excuse, and the summons quotes the latest.
- If I repeat an excuse, he says that he has heard it tonight, instead of rebutting it. Each giving
  is cited, quoted and listed on the back page, but he reviews the excuse only once at dawn.
- The excuse and the apology on offer change every hour, whichever I give, and one that I pass over
  hasn't been given. Each spread reaches farther than the last.
- The colors are green, red, blue, pink, gold, white and mauve. Purple and violet count as mauve,
  and yellow as gold. The aurora can't change to the color that it is.
- Every night starts green, as the ten o'clock announcement says. The last stanza echoes that, with
  its owner, its curtain and Row Fourteen, and gives the plain name of the color that I end in.
- His register starts plain each night. Spreading raises it fastest, then changing color, then
  appealing or apologizing.
- The subplot ends one way if the answer in its last hour is an appeal or an apology, and another
  way otherwise.
- The regulation suits my most frequent move, and a tie goes to the later one. Of that move's two
  regulations he takes the one that he didn't use last, however many nights ago that was. If he has
  used neither, the seed picks.
- A line that he doesn't understand gets a hint, and doesn't use up the hour. That includes a full
  stop alone, and an answer that ends in two. After `appeal` or `1`, the hint lists the excuses'
  words. The help at ten o'clock shows how to choose one, and both fit in 80 columns.

### Keeping the case
- The end of the input adjourns the case as `quit` does, and so does a failure of the input or the
  output. Lost input or output exits with 1, and a bad option with 2.
- A `--keep` file that exists is refused before the night begins, with exit 1.
- Each sitting in a cabinet leaves its two files, even if it took no answer. It counts if its record
  was saved.
- If the case can't be filed or saved, for whatever reason, it's printed once, with exit 1. `--keep`
  gets its copy even if filing has failed.
- The names that he would give his own cases and records are reserved, exactly as he spells them, in
  every folder. `--keep` refuses one as a bad option, whether or not the file exists. So does
  `--cabinet`, anywhere in the path of a new cabinet, though one that exists already still opens.

### Later nights
- A night is an earlier one only once it has reached dawn. Until then each sitting takes it up, with
  its heading and latest notice. A `--seed` other than its own is refused, with exit 2.
- He needs the record of each night's last sitting, and no other file. If such a record is missing,
  unreadable, changed or renamed, or follows a night other than the one before it here, he refuses
  to begin. A cabinet is always refused before any verse, with exit 1.
- Later nights give their number under the case number, and keep the first night's depot, attendant
  and forklift driver.
- After the opening couplet he's embarrassed, and recalls the previous night's fine, parting color
  and regulation, and why that has lapsed. He calls it "last night", whatever the date.
- The back page lists each earlier night's fine and regulation, and then "Owing in all". That
  includes tonight's fine, or as much as there is of an adjourned one.
- Only an excuse from an earlier night is marked "(heard before)" on the menu, and dated on the back
  page to the night that it was first given on. He says that he has heard it, instead of rebutting
  it.
- He takes a subplot, second offense, clamping attempt or stanza that earlier nights have used
  least. The seed settles ties. It alone sets the prices, menus and running order, and all of a
  cabinet's first night.
- Where a stanza has a choice of lines, he words it wholly with rhymes that he hasn't used there, if
  he can. Otherwise its most used rhyme is as little used as it can be, and within that, each line
  in turn takes its least used. A rhyme is a line's last word, even a total's, which is mostly
  "more".

# Reviews

## 2027-01-06, of a699c44

I found three small bugs, and none in the verse or in a night's fine. The first two need the cabinet
to be changed by hand while a sitting is open.

### Bugs, worst first
"A whole night" here is the lines `1, 4, 4, 4, 4, 4, 4, 2`. Each cabinet starts out new.

1. **A finished night is reported as filed, but never counts.**
   - Input: start `--seed 1 --cabinet c`, and leave it waiting. In another terminal, run
     `--seed 2 --cabinet c` and quit, and then run `--cabinet c` with a whole night. Remove
     `c/night-001-sitting-1.*`, which NOTES.md says he no longer needs. Give the first terminal a
     whole night.
   - Right: its case is printed, with exit 1. NOTES.md says so of the later of two sittings that
     began from the same point.
   - Seen: "The whole case is filed in c/night-001-sitting-1.txt", with exit 0 and a fine of £432.
     The cabinet has two finished first nights, and night 2's arrears list only the other, at £264.
2. **A sitting spoils a cabinet that has replaced its own.**
   - Input: play a whole night with `--seed 14 --cabinet c`. Start `--seed 15 --cabinet c`, and
     leave it waiting. Start afresh in another terminal, by `mv c c.old` and a whole night with
     `--seed 16 --cabinet c`. Type `quit` in the first terminal.
   - Right: the sitting is filed in its own cabinet, or else printed with exit 1, and the new
     cabinet still opens. Nobody damaged a record, and he shouldn't file one that he'll refuse.
   - Seen: "The whole case is filed in c/night-002-sitting-1.txt". From then on the new cabinet is
     refused, with "the record of night 2 is damaged", until that sitting's files are taken out.
3. **A space before the final full stop matters.**
   - Input: with seed 14, `appeal .`, `1 .`, `4 .`, `red .` or `quit .`.
   - Right: each is taken as it would be without the stop, as `appeal wind .` is. TICKET.md says
     that extra spaces and a final full stop don't matter.
   - Seen: the first two get the list of excuses, and the others the general hint. No hour is lost.

### Known gaps, for the owner to decide
NOTES.md or README.md names each of these. I tried them, and they could cost a player something.
- Ctrl-C, or the hang-up from a closed terminal, loses the sitting without a word, even after seven
  answers with both `--keep` and `--cabinet`. Neither the menu nor `--help` warns of it.
- If the cases have been taken away, as they may be, and the latest record is then lost, he silently
  forgets that sitting. That can be a whole night and its fine.
- If the record is saved and the case isn't, the night counts, and no command writes its case again.
  When I made that write fail, the case was printed. A crash there would leave no copy.

### Tried, and found right
- The ticket's eight cases, by their totals, evidence and hints, and which of them match word for
  word. I read verse/ and words/ for false rhymes and stresses, though not aloud.
- 10,000 random nights, many with repeated excuses and colors, against a separate checker of the
  figures, the spoken total, quoted excuses, the last color, repeated lines and the page's width.
- 40 cabinets of 25 nights and one of 1,005, which opens in 0.02 s. Arrears, recollections and the
  dates of excuses were right, and each night was the same when adjourned at a random hour.
- The largest and smallest seeds through an adjournment, odd text, a 100 MB line, the program piped
  into itself, closed input and full output.
- A cabinet reached by a link, inside another, or oddly named; a record cut short, missing or linked
  from elsewhere (each refused); and twelve sittings at once (one filed, eleven printed).

## 2027-01-06, a second look, of dffd423

The code is as it was for the review above, so its bugs and gaps stand. I looked where it didn't,
and found two more small bugs. "A whole night" means the same, and each cabinet starts out new.

### Bugs, worst first
1. **He accepts another cabinet's first night, and recalls a fine and a color that weren't mine.**
   - Input: play a whole night with `--seed 14 --cabinet c`, which is £357, in green, with
     R. Thrupp. Run `--seed 15 --cabinet d` and quit, and then `--cabinet d` with
     `red, 4, 4, 4, 4, 4, 4, 2`. Copy `d/night-001-sitting-2.record` into c, as merging the folders
     would. That overwrites nothing. Run `--seed 16 --cabinet c`, and quit.
   - Right: he refuses before any verse, with exit 1. NOTES.md says so of a record "from another
     cabinet", and its rule 9 says that he recalls no fine or color that wasn't mine.
   - Seen: exit 0, with no warning. The attendant is now G. Mistry, who recalls £347 and red. The
     arrears give £347 for night 1, and my own night no longer counts, though its files are there.
   - Also seen: a record that's copied over `night-001-sitting-1.record` is accepted too. So is a
     second night's, from a cabinet with the same first night, as a copy of mine would have. If c
     already has a night 2, he refuses the input above, but calls night 2's sound record damaged.
2. **The fine can end on last night's joke, while others are unused.**
   - Input: play a whole night with `--seed 250 --cabinet c`, and then one with `--seed 251`.
   - Right: the second total has a fresh rhyme. NOTES.md says that where a stanza has a choice of
     lines, he takes the rhymes that he has used least. He has one for this sum, and uses it if
     seed 251 is played again: "Which makes four hundred pounds, and thirteen more. / The Chairman,
     when I rang the total, swore."
   - Seen: both totals, £419 and £413, are followed by "It is the finest fine I've ever seen." It's
     rare: this was the only such repeat in 600 pairs of nights.

### Known gaps, for the owner to decide
Both follow from NOTES.md, and both print the case, with exit 1.
- A sitting with no answers can displace a whole night. Start `--seed 14 --cabinet c`, look in from
  another terminal with `--seed 99 --cabinet c`, and quit at once. The first terminal's night then
  can't be filed, which it learns only at dawn, and he insists on finishing case no. 99.
- `--keep nodir/case.txt`, with no such folder, fails only after the night is over, though a file
  that exists is refused at dusk. The case then scrolls the ending away, with no pause for Enter.

### Tried, and found right
- 100 cabinets of 20 nights, against a build of ed867fb, from before excuses could be chosen. Apart
  from the mended couplet, every case was word for word the same, even where the old program
  adjourned a night and this one took it up.
- In those 2,000 nights, by a separate checker: each stanza's pattern is a least used one, the
  regulation suits the habit (ties included) and alternates, the subplot's ending and coda fit the
  answer, and the prices and menus are those of the seed without a cabinet.
- Where the beat falls, in those nights, on words that can be stressed two ways, such as "record",
  "permit", "present" and "outside". I read all the verse for contradictions, though not aloud.
- A pseudo-terminal: the pause at dawn, Ctrl-D there and in mid-line, a pasted night, arrow keys,
  stopping and resuming, and input that doesn't block.
- Tabs, CRLF, a byte order mark, and the longer ways to name a color. Malformed options, and 357
  seeds, some only one bit apart, which gave 357 different nights.
- `--keep` inside the cabinet, naming the cabinet or the sitting's own case, or with a 255-byte
  name. Paths with dots, accents or bytes that aren't text, dangling links, and a full disk at each
  of the cabinet's two saves, where `--keep` still got its copy.

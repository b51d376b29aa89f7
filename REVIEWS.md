# Reviews

## 2027-01-06, of a699c44

I found three small bugs, and none in the verse or in a night's fine. The first two need the cabinet
to be changed by hand while a sitting is open.

### Bugs, worst first
"A whole night" here is the lines `1, 4, 4, 4, 4, 4, 4, 2`. Each cabinet starts out new.

1. **A finished night is reported as filed, but never counts.**
   - Input: start `--seed 1 --cabinet c`, and leave it waiting. In another terminal, run
     `--seed 2 --cabinet c` and quit, and then run `--cabinet c` with a whole night. Remove
     `c/night-001-sitting-1.*`, which NOTES.md says he no longer needs. Give the first terminal a
     whole night.
   - Right: its case is printed, with exit 1. NOTES.md says so of the later of two sittings that
     began from the same point.
   - Seen: "The whole case is filed in c/night-001-sitting-1.txt", with exit 0 and a fine of £432.
     The cabinet has two finished first nights, and night 2's arrears list only the other, at £264.
2. **A sitting spoils a cabinet that has replaced its own.**
   - Input: play a whole night with `--seed 14 --cabinet c`. Start `--seed 15 --cabinet c`, and
     leave it waiting. Start afresh in another terminal, by `mv c c.old` and a whole night with
     `--seed 16 --cabinet c`. Type `quit` in the first terminal.
   - Right: the sitting is filed in its own cabinet, or else printed with exit 1, and the new
     cabinet still opens. Nobody damaged a record, and he shouldn't file one that he'll refuse.
   - Seen: "The whole case is filed in c/night-002-sitting-1.txt". From then on the new cabinet is
     refused, with "the record of night 2 is damaged", until that sitting's files are taken out.
3. **A space before the final full stop matters.**
   - Input: with seed 14, `appeal .`, `1 .`, `4 .`, `red .` or `quit .`.
   - Right: each is taken as it would be without the stop, as `appeal wind .` is. TICKET.md says
     that extra spaces and a final full stop don't matter.
   - Seen: the first two get the list of excuses, and the others the general hint. No hour is lost.

### Known gaps, for the owner to decide
NOTES.md or README.md names each of these. I tried them, and they could cost a player something.
- Ctrl-C, or the hang-up from a closed terminal, loses the sitting without a word, even after seven
  answers with both `--keep` and `--cabinet`. Neither the menu nor `--help` warns of it.
- If the cases have been taken away, as they may be, and the latest record is then lost, he silently
  forgets that sitting. That can be a whole night and its fine.
- If the record is saved and the case isn't, the night counts, and no command writes its case again.
  When I made that write fail, the case was printed. A crash there would leave no copy.

### Tried, and found right
- The ticket's eight cases, by their totals, evidence and hints, and which of them match word for
  word. I read verse/ and words/ for false rhymes and stresses, though not aloud.
- 10,000 random nights, many with repeated excuses and colors, against a separate checker of the
  figures, the spoken total, quoted excuses, the last color, repeated lines and the page's width.
- 40 cabinets of 25 nights and one of 1,005, which opens in 0.02 s. Arrears, recollections and the
  dates of excuses were right, and each night was the same when adjourned at a random hour.
- The largest and smallest seeds through an adjournment, odd text, a 100 MB line, the program piped
  into itself, closed input and full output.
- A cabinet reached by a link, inside another, or oddly named; a record cut short, missing or linked
  from elsewhere (each refused); and twelve sittings at once (one filed, eleven printed).

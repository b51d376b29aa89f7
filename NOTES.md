# Notes

## Open questions
- Whose accent decides what rhymes and scans? The depot is British, so the attendant's does: "been"
  rhymes with "Fourteen", and "seventy" has two syllables. The spelling follows SPEC.md.
- Does "prints out for keeping" mean the screen or a file? It's the screen, unless `--keep` names a
  file.

## Rules that must always hold
1. Every verse rhymes and scans when I read it aloud.
2. My fine is the sum of the offenses that he cited and hasn't struck off, in the verse as well as
   in the figures.
3. Every excuse that I give comes back as evidence, and he never quotes one that I didn't give.
4. Whatever I answer, I get a warning, a clamping order, a witness statement and a fine, and by dawn
   he has summoned the Sun and looked for a way to let me stay.
5. His language only ever grows grander, and he never tells the same joke twice in a night.
6. The same seed and answers give me the same night, and another seed gives me another.
7. The case that I keep has every notice, word for word.

## Other rules

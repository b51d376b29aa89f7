# Ten o'clock: the announcement that opens the case.

== announcement.call : tannoy
Will the owner of the curtain, green, obstructing Row Fourteen
kindly fold it out of Heaven and report to the machine.

== announcement.close : tannoy
I am here till six o'clock. I have a [flask|torch|pie]. I have a pen.
| I have seen off two [evangelists|ventriloquists] and [fourteen|seven] Morris men.
| I have clamped a mobile library. I've ticketed a hearse.
| I'm the figure in the tabard, by the bollard, near the hut.
I do not expect to have to use the microphone again.
| You have sixty minutes, starting from a little after ten.
| Correspondence is in writing and, by local custom, verse.
| You will find it fairly simple if you put it in reverse.
| You may take it up with Customer Relations, who are shut.
| I am told I have a lenient and pleasant nature. But.

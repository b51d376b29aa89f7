# Ten o'clock: the announcement that opens the case.

== announcement.call : tannoy
Will the owner of the curtain, green, obstructing Row Fourteen
kindly fold it out of Heaven and report to the machine.

== defect.height : tannoy
There's a bar across the entrance, with the headroom on a sign.
You exceed it by a hundred miles. I have to draw the line.

We have headroom for a Transit, or a horsebox, at a squeeze.
We do not admit a load with constellations round its knees.

== defect.lights : tannoy
You have also left your lights on, and they're showing in Dundee.
When your battery is flat at six, do not come round to me.

You have gone and left your lights on. I can read by them. I have.
I have done the crossword, largely by the skylight in the lav.

== defect.entry : tannoy
There are arrows on the tarmac, which I painted, and with love.
They go in, around and out again. There's none for "from above".

I have not put up the barrier for anyone since eight,
so you didn't, I can only think, arrive here by the gate.

== defect.plates : tannoy
I have tried to take your number, and have walked around you twice,
which involved the Faroe Islands and a quantity of ice.

Where your number plate should be, there is a portion of the Bear.
I have run it through the system, and the system doesn't care.

== defect.lines : tannoy
You are not within the markings, and you will not hold your shape.
I have been out with the measure, and have used up all the tape.

You are not exactly parallel. You're not exactly still.
I have witnessed neater parking from a trolley on a hill.

== announcement.close : tannoy
I am here till six o'clock. I have a [flask|torch|pie]. I have a pen.
| I have seen off two [evangelists|ventriloquists] and [fourteen|seven] Morris men.
| I have clamped a mobile library. I've ticketed a hearse.
| I'm the figure in the tabard, by the bollard, near the hut.
I do not expect to have to use the microphone again.
| You have sixty minutes, starting from a little after ten.
| Correspondence is in writing and, by local custom, verse.
| You will find it fairly simple if you put it in reverse.
| You may take it up with Customer Relations, who are shut.
| I am told I have a lenient and pleasant nature. But.

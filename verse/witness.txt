# The forklift driver's statement, as a ballad.

== witness.open : ballad
My name is {driver}. I do nights.
I drive the forklift truck.
I've never been a witness, bar
that business with the duck.

I, {driver}, being sound of mind,
and trained to lift a ton,
will say what I have seen, and then
I'm going for a bun.

It's {driver}, off the forklift. Right.
Is this thing on? I swear
to tell the truth, and all of it.
Yes, that's the one. Up there.

I'm {driver}, and I work the forks.
He's said I have to rhyme.
I've said I will, but only if
it counts as overtime.

== witness.sighting : ballad
I had a load of [custard|gravel|trifle] on,
and I was in reverse,
when all my mirrors filled with {color}.
I said "Good grief", or worse.

I'd forty crates of toilet roll
ten feet up in the air,
and then I saw it, big and {color},
and, well, they're still up there.

It's like when you get diesel on
a puddle, only clean,
and upside down, and singing. No,
you don't know what I mean.

I ran the forks up underneath
to see if it would shift,
and, first time in my working life,
it's me that got the lift.

I'd put it at a thousand miles,
of slim to wavy build,
in {color}, and hanging round the bins.
That's when the yogurt spilled.

# The driver takes up the aurora's first excuse.

== witness.loading : ballad
So you were only dropping off?
Well, I do Goods Received,
and nothing's on a pallet, pet.
You're not to be believed.

== witness.wind : ballad
So you were blown here by the wind?
I licked my thumb to see.
There's not enough to lift the steam
from off a cup of tea.

== witness.airborne : ballad
So you had never touched the ground?
Then what, I'd like to know,
is that in all the puddles, pet,
and trodden in the snow?

== witness.ancient : ballad
So you were here before the lines?
Well, that part may be right.
My nan was courting here, and says
you wouldn't dim the light.

== witness.sister : ballad
So it was all your sister's fault?
I've got a sister too.
I've tried that one since I was six.
It's never once gone through.

== witness.breakdown : ballad
So you had simply broken down?
I offered you a tow.
You did a sort of figure eight
from here to Scapa Flow.

== witness.friend : ballad
So you were waiting for a friend?
I've been stood up. I know.
You get your best things on, and then
you can't just turn and go.

== witness.sign : ballad
So you had failed to see the sign?
Now, that one might be fair.
I backed the forklift into it.
It's facing over there.

== witness.change : ballad
So you had gone to get some change?
You never asked round here.
I've had a jam jar full of it
behind my seat all year.

== witness.god : ballad
So you were just an Act of God?
I asked the vicar. He
had nothing on the rota till
the Mothers' Union tea.

== witness.charged : ballad
So you were charged before you came?
Then tell me, if you can,
who's had the forklift's plug all night?
It wasn't Alan's van.

== witness.diplomat : ballad
So you had diplomatic plates?
I've seen the consul's Jag.
It's mostly car, with flag on top.
You're nothing else but flag.

== witness.no_excuse : ballad
It's never offered one excuse.
I'll give it that for free.
The last one that we had in here
blamed everything on me.

It hasn't tried a tale on us.
It hasn't said it's ill.
It only hangs about all night,
just like my eldest, Phil.

== witness.plain : ballad
He's told me I'm to say I was
"alarmed and put in fear",
so put that I was that, then, pet.
And do I sign it here?

I don't know what he's cross about.
There's no one wants to park.
But then, he's only had the cones
to talk to after dark.

== witness.stirred : ballad
And as for him, he says he's been
"observing the accused".
He had his cap off. Put that down.
(The officer refused.)

He's let his tea go cold, you know.
He's not done that in years.
(The witness is mistaken there.
The wind accounts for tears.)

== witness.rapt : ballad
I found him flat out on his back
across Bay Twenty-Two.
He said that he was checking drains.
He said "O thou." To you.

And lo, the firmament did burn,
and lo, my soul took wing.
(The witness wants it noted that
I've added that last thing.)

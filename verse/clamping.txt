# The clamping order, in the stanza that Burns used for addressing a mouse.

== clamping.open : burns
Whereas the thing above the yard,
though duly warned by printed card,
has shown a shining disregard
for sign and stamp,
I now, however high or hard,
apply the clamp.

Take notice, {color} and lawless sheet,
at some three hundred thousand feet:
the paperwork is now complete,
and bears the seal.
Descend, and show me, in the street,
your nearest wheel.

By powers vested in my coat,
and under rules I partly wrote,
all objects, grounded or afloat,
that will not go
shall be prevented (and I quote)
from doing so.

== clamping.ladder : burns
I fetched the ladder from the store,
ascended, trembling, from the floor,
and, short by sixty miles or more,
I made a swipe,
and have immobilized (I swore)
a length of pipe.

== clamping.puddle : burns
I found you lying, bold as brass,
inside a puddle, smooth as glass,
and crept up on you through the grass,
and snapped it shut.
You broke in rings, and let it pass,
and lit the hut.

== clamping.foot : burns
I knelt, and, glancing at the sky
(for aim, and not for pleasure), I
then heard the locking bolt apply,
secure and neat,
and caught, I hereby certify,
one of my feet.

== clamping.kite : burns
I lashed the clamp beneath a kite
and paid it out into the night.
It dwindled, yellow, out of sight.
The string went slack.
If you have got it, be polite
and send it back.

== clamping.plain : burns
You are, in law, now held in place.
Do not attempt to leave for space.
The rippling all across your face
is void, and banned.
Release is granted case by case,
for cash in hand.

The clamp is therefore deemed applied.
You may not shimmer, swoop or slide.
The key is on a hook inside,
behind the tea.
That you are moving is denied.
Yours truly, Me.

== clamping.stirred : burns
You're deemed to be immobile now.
I see you dancing, anyhow,
between Polaris and the Plough,
in breach of it.
The order does, I find, allow
a little bit.

The purpose of a clamp, they say,
is so you cannot go away.
I'd never, till this very day,
thought that part through.
There is no hurry, then, to pay.
Next year will do.

== clamping.rapt : burns
O, who would bolt the morning down,
or nail the hem of Heaven's gown,
or put a padlock on the crown
of all the north?
A man employed just out of town,
from this day forth.

Go, bind the tide! Go, chain the breeze!
Go, clamp the wheeling Pleiades!
I drop, a man with forty keys,
beneath your blaze,
and beg you, on official knees:
take all the bays.

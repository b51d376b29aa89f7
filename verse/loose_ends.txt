# At dawn he goes back through every excuse, and finds that he now believes it.

== review.open : heroic
I've taken out the evidence to read,
in case there's something in it we could plead.

I've tipped the file of evidence out flat.
It doesn't read the same now, come to that.

I've gone back through the things I heard you say.
They look quite different by the edge of day.

== review.no_excuse : heroic
You never gave me one excuse all night.
I could have used one now. But you were right.

I've looked for your excuses. There are none.
You simply shone. I'll have to find you one.

== review.loading : heroic
So you were only dropping off. It's true:
I've checked the goods, and signed for all of you.

== review.wind : heroic
If you were blown here by the wind, why then,
I'll prop the gate in case it blows again.

== review.airborne : heroic
You swore that you had never touched the ground.
You touched the staff, however, I have found.

== review.ancient : heroic
So you were here before the lines. I see
that what was badly parked was, maybe, me.

== review.sister : heroic
If it was all your sister's fault, then, please,
convey my thanks to the Antipodes.

== review.breakdown : heroic
So you had simply broken down. Me too,
at ten past five, on looking up at you.

== review.friend : heroic
You told me you were waiting for a friend.
I hope that someone turned up, in the end.

== review.sign : heroic
You pleaded you had failed to see the sign.
I've wanted one for years, and you were mine.

== review.change : heroic
You said that you had gone to get some change.
It came. I have it here. I do feel strange.

== review.god : heroic
You told me you were just an Act of God.
It's just the "just" that now seems rather odd.

== review.charged : heroic
So you were charged before you came. My hair
has stood on end all night. We'll call it square.

== review.diplomat : heroic
You claimed that you had diplomatic plates.
Relations have been warm between our states.

# What became of the subplot.

== audit.meek.coda : heroic
And Pym drove home, and never saw a thing.
I pity him. I might give him a ring.

== audit.bold.coda : heroic
And Pym has left the firm, and bought a sleigh,
and asked me which is north, and gone that way.

== tow.meek.coda : heroic
Denise has kept the yard of you she wound.
It's lighting up the hatchbacks in the pound.

== tow.bold.coda : heroic
And there's Denise, in orbit, heading east.
She's towed away two satellites at least.

== coach.meek.coda : heroic
The ladies left a note on your report:
"A joy to teach. Attendance rather short."

== coach.bold.coda : heroic
The ladies, who have not yet been to bed,
have sold the coach, and worship you instead.

== geese.meek.coda : heroic
The egg is doing well. If it's a she,
I'm naming it Aurora. After thee.

== geese.bold.coda : heroic
The geese, I hear, are halfway to Seville.
They dropped one feather. I have got it still.

== machine.meek.coda : heroic
The pay machine is bearing up. It's said
it's glad it loved, and now takes cards instead.

== machine.bold.coda : heroic
The pay machine has nothing left to give.
Its screen says OUT OF ORDER (BUT I LIVE).

== kenneth.meek.coda : heroic
And Kenneth's sent a card, to be polite.
It nearly rhymes. He must have tried all night.

== kenneth.bold.coda : heroic
And Kenneth has been towed. It's for the best.
He's in the pound, and says he needs the rest.

# One of these happens each night. It begins in one hour (arrival, trouble) and is settled in a
# later one (crisis): one way if the aurora meekly appeals or apologizes, and another if it's bold.

== audit.arrival : long_measure
Head Office rang. Their screen has shown
the car park full since ten last night,
with takings nil. I told the phone
that it was mostly full of light.

== audit.trouble : long_measure
They're sending Mister Pym, from Yield,
who has no hobbies and no chin,
and who, on being shown a field,
asks how much it is bringing in.

== audit.crisis : long_measure
Attending: me, and Mister Pym,
who parked, and kept his eyes down low,
and had the figures brought to him,
and said that one of us must go.

== audit.meek : long_measure
You spoke so nicely, and so small,
he never once looked overhead.
He found no vehicle at all,
and cut my biscuit fund instead.

== audit.bold : long_measure
And then you did the thing you did.
It caught his glasses. Up he gazed.
He slowly shut his laptop lid
and asked to have my wages raised.

== tow.arrival : long_measure
I've had to send for Big Denise,
of Big Denise's Tug and Tow,
who's moved a crane for the police,
and half a house from Pimlico.

== tow.trouble : long_measure
She's walked below you, sucked her teeth,
and said it's not a job for chains,
and is there somewhere underneath
to hook? And are you on the mains?

== tow.crisis : long_measure
Denise has cast her longest line
and caught you somewhere near the hem.
Her winches gave a dreadful whine.
She spoke some loving words to them.

== tow.meek : long_measure
You were so civil, and so still,
she reeled you in about a yard,
then cut the rope, tore up the bill,
and blew her nose, and left her card.

== tow.bold : long_measure
At which you flared. The rope went tight.
The truck rose gently past the wall.
She waved. She's now a satellite,
and still, she radios, on call.

== coach.arrival : long_measure
A coach has come, with fifty-three
retired headmistresses from Kent,
who paid to cruise the Arctic Sea
and had it rain each place they went.

== coach.trouble : long_measure
They spent nine thousand pounds a head
and never got a glimpse of you,
and here you are, above a shed.
They only stopped to use the loo.

== coach.crisis : long_measure
I told the ladies to disperse.
They told me not to mumble, child,
wrote "See me" underneath my verse,
and kept me in. And that was mild.

== coach.meek : long_measure
But, hearing you so nicely speak,
they gave you nine marks out of ten,
and said you'll stay behind all week
and do the wavy bit again.

== coach.bold : long_measure
And then you rose. They gave a roar,
and flung their cardigans aside,
and now they're dancing in Row Four.
Their driver's found a place to hide.

== geese.arrival : long_measure
You've done a thing to north. It's bent.
My compass points at the machine.
Two hundred geese, who all had meant
to be in Spain, are in Fourteen.

== geese.trouble : long_measure
They've parked in one enormous V,
all facing front, and dead in line.
It's all I've ever asked to see.
It breaks my heart that there's a fine.

== geese.crisis : long_measure
I served the leading goose a writ.
He read it with a sideways eye,
and ate the greater part of it,
and looked for counsel to the sky.

== geese.meek : long_measure
You murmured, and he took it that
you'd vouched for him, and he could stay.
His wife is nesting in my hat.
I'm told to keep it warm till May.

== geese.bold : long_measure
You blazed, and north swung back around,
and up they went, with every wing
lit underneath, and such a sound,
I quite forgot to say a thing.

== machine.arrival : long_measure
Since you began, the pay machine,
which hasn't worked since it was new,
has had a look about its screen,
and keeps on printing WHO ARE YOU.

== machine.trouble : long_measure
It's turned itself to face the Pole.
It's giving change. It's giving thanks.
It says it thinks it has a soul,
and wants no more to do with banks.

== machine.crisis : long_measure
The pay machine's still got that look.
The engineer's been round again.
He says it isn't in the book,
but it's a thing he's seen in men.

== machine.meek : long_measure
You let it down with so much tact,
it only whirred a little while,
then showed the words AMOUNT EXACT
and something like a broken smile.

== machine.bold : long_measure
And then you flashed it such a glance,
it shot its whole roll in the air:
nine hundred tickets, in a dance,
all VALID ALWAYS, EVERYWHERE.

== kenneth.arrival : long_measure
Now Kenneth's here, from up the road,
the multi-storey's little czar,
to say that, by the Highway Code,
you're his, whatever thing you are.

== kenneth.trouble : long_measure
He says his top floor's nearer you
by fifty feet, and has a lift.
He's written you a ticket, too.
It doesn't rhyme. He has no gift.

== kenneth.crisis : long_measure
I've challenged Kenneth, in the way
our fathers did, with pad in hand:
the first to fill in time and day,
at twenty paces, takes the land.

== kenneth.meek : long_measure
He drew the faster. But you sent
your answer down addressed to me.
He read the envelope, and went.
I've had two sugars in my tea.

== kenneth.bold : long_measure
He drew. You blazed. He lost his place,
and, dazzled, in a pirouette,
he slapped the ticket on his face.
He hasn't been collected yet.

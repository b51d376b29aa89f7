# Dawn: he hunts for a regulation that would let the aurora stay, and finds one.

== search.open : elegy
The Sun has answered. There's a line
of gray behind the pallet store.
I've got the bylaws on the floor,
all volumes, One to Twenty-Nine.

The keeper's coming up the road.
You're getting thin. I see the hill
straight through you. Wait. Keep very still.
There must be something in the Code.

A blackbird's started. I have been
and cautioned it, to gain some time.
I've got the rule book, thick with grime.
Hold on. Hold on to Row Fourteen.

== search.dead_end : elegy
Rule Nine exempts a hearse. But no:
I never saw a thing less dead.
Rule Ten, a van that's bringing bread.
You couldn't rise a bit, like dough?

A doctor on a call may park.
You've done me good. But they would check.
You'd need a thing around your neck,
and hours that weren't just "after dark".

There's Parent With a Child. I could
be yours, at fifty-eight years old.
I've felt it, standing in the cold.
They'd want a form, though. It's no good.

Electric vehicles may stay
while charging. That is you! That's it!
But no: the plug would have to fit,
and it's been vandalized since May.

A circus may remain a week.
You'd pass, in some lights, for a tent,
and I'm the clown. But what is meant,
it says, is one that doesn't leak.

If bats are roosting in a thing,
it can't be moved. I've been to look.
I've waved a moth. I've banged the book.
The bats are all asleep till spring.

# Each ruling is a regulation, and then what he does with it.

== ruling.pending : elegy
But here! Rule Ninety, Section C:
"No vehicle shall be removed
while its appeal is not disproved."
And who conducts the hearing? Me.

== order.pending : elegy
I've dropped your papers down behind
the radiator in the hut.
The case can therefore not be shut.
You'll have to stay, if you don't mind.

== ruling.exhibit : elegy
But wait! "All evidence must be
retained on site, and kept from light
by day, and taken out at night
for the attending clerk to see."

== order.exhibit : elegy
You've argued so, you're now, I find,
the chief exhibit. Here's your tag.
I'm meant to keep you in a bag.
The sky will do. There. Sealed and signed.

== ruling.guest : elegy
But here! My terms of service! "Staff
may bring one guest, if well behaved."
For thirty years I've had it saved,
the pass. It needs no photograph.

== order.guest : elegy
And no one ever, in this yard,
said sorry to me, till you came.
I've put "Aurora" under Name,
and left the date blank. Here's your card.

== ruling.lost_property : elegy
But wait! Lost Property! "Where found
on site, and harmless, and polite,
and not collected overnight,
an item may be kept around."

== order.lost_property : elegy
It passes to the finder. Well,
the keeper's late. I've checked the clock.
I shall not put you under lock.
Be mine from where you are. Don't tell.

== ruling.lighting : elegy
But here! Appendix F: "The site
shall be kept lit." It doesn't say
by what, or from how far away,
or that the lighting must be white.

== order.lighting : elegy
I've put you on the books as Lamp,
Assorted Colors, Number Two.
A fixture can't be parked, so you
are staff. Hold still. I'll get the stamp.

== ruling.listed : elegy
But wait! "No person shall deface
a colored window, great in age."
It's here, the bottom of the page!
And what are you but that, in space?

== order.listed : elegy
I've had you listed. You're Grade One.
It's now a crime to take you down,
or fade you. I have told the town,
and I shall shortly book the Sun.

== ruling.enclosure : elegy
But here! "Where one thing stands inside
another, then the lesser one
is parked." And, after what you've done,
you're umpteen thousand times as wide.

== order.enclosure : elegy
So you're not in the car park. No:
the car park has been left in you,
with me, since nineteen ninety-two.
Please tell me, gently, what I owe.

== ruling.wide_load : elegy
But wait! "A load of such a size
may not be moved without a van
in front, with flags, and one trained man
to follow it with both his eyes."

== order.wide_load : elegy
I've rung about the van. They say
there's nothing for a thousand years.
The man is ready, it appears.
Till then, I fear, you'll have to stay.

== farewell : elegy
It's day. They tell me you're still there,
just hidden by the greater light.
I'm on again at ten tonight.
I think that I might bring a chair.

The day man's here. He wants to know
if there was anything. I've said,
"Not much," and I'll go home to bed.
I've left the cones around your row.

The vans are coming in. The sky
is empty, orderly and clear.
We've never had such spaces here.
I used to like that. Can't think why.

== farewell.call : elegy
And will the owner of the clean
and folded {color} silk curtain, please,
at any time, exempt from fees,
return it here, to Row Fourteen.

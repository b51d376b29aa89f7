# The first warning, in limericks.

== warning.open : limerick
To the party above, in the {color}:
| Dear Sir, or Dear Madam, in {color}:
you have not yet approached the machine.
| I refer you to what I have said.
| your removal is now overdue.
| I have almost been brought to the brink.
| I believe you've already been told.
| I have so far been very polite.
| I don't care if you flew or you drove.
This is not a parade
| These are bays for the vans,
| This is private terrain,
or a place to cascade,
| as laid down in the plans,
| with a gate and a chain,
and I won't have you making a scene.
| and that also applies overhead.
| and it isn't insured for a view.
| and it's no use your trying to wink.
| and is not a fit thing to behold.
| and there's really no call to be bright.
| and it isn't a mystical grove.

It has come to my notice that you
are still there, and obstructing the view.
It is useless to claim
that the two are the same,
though I grant that it's technically true.

This is Warning the First. It is buff.
As a rule, I have found it's enough.
There's a second, in puce,
which I rarely produce,
as the language is thought to be rough.

You were asked, and quite nicely, at ten.
I have sharpened my pencil since then,
and I've straightened my tie,
and I've glared at the sky,
and I'm ready to do so again.

== warning.precedent : limerick
A rainbow pulled in here in May,
with an end in a visitor's bay.
I went out with my pad,
and the colors it had
were, by lunchtime, a uniform gray.

We had fog here in March for a week.
It declined to pay up, or to speak.
I pursued it through court,
and the latest report
is it's living alone up a creek.

You may care to consider the Moon,
who was here with no ticket in June.
It was round when it stayed,
but the fine's to be paid
by the slice. There'll be none of it soon.

An eclipse once attempted to park,
on the grounds I'd not see in the dark.
It was cautioned, and barred,
and was out of the yard
by the end of my second remark.

A blizzard once parked on the ramp,
with no ticket, no disc and no stamp.
I applied, with a writ,
half a bucket of grit,
and it's now a suggestion of damp.

A sunset, all scarlet and swank,
once reclined by the paraffin tank.
I just gave it a look,
and I reached for my book,
and it blushed to the roots, and it sank.

== warning.close : limerick
You are therefore requested to shift.
If you can't, you may billow or drift.
But be gone from the sky
by the time I come by,
or the firm will be formally miffed.

So withdraw, if you please, from the sky,
or supply me, in writing, with why,
on the one side alone
of the Temperate Zone,
and delete where it doesn't apply.

If you're there when I've finished my tea,
I shall move to Procedure Two B,
which I've only rehearsed,
so you'd be, as the first,
as alarmed by the outcome as me.

All phenomena left overnight
are so left at the risk of the light.
Please do not leave your stars
on display near the cars,
and go out by the gate on the right.

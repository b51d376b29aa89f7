# Ten o'clock on a later night: he knows the aurora, and goes back over the night before. These
# have to be true of any night, and they name no number but its fine.

== recall.greeting : tannoy
Oh. It's you. About last night: I had been on my feet since noon,
and I gather there's a sonnet. It will be recycled soon.

Ah. You're back. If I said anything, last night, that ran to "O",
it was merely the beginning of "Obstruction", as you know.

Yes, I know you. I have slept since then, and had a bath, and shaved,
and would rather not go into how the officer behaved.

You again. I've been through last night's carbons, and they're rather warm.
I can only think that somebody has tampered with the form.

So. We meet again. Last night I wrote a letter to the Sun.
I have had to spend the day indoors, avoiding everyone.

Oh, it's you! How nice! How most irregular. I'll start again.
I was not myself at daybreak. I had swallowed half a pen.

# The length of the fine picks the first line.
== recall.fine : tannoy
You were fined {total}, last night.
| You were duly fined {total}, last night.
| You were fined {total}, all in all, last night.
| I remember that I fined you {total}, last night.
| You were, as you may remember, fined {total}, last night.
| I remember very well I fined you {total}, last night.
I have emptied the machine. It held a button and some light.
| It is payable in person. You are here. Is money tight?
| I have not been sent a penny, though the postman's very bright.
| I have had a word with bailiffs, but they haven't got the height.
| I have drafted a reminder, and have tied it to a kite.
| I regret the use of couplets. The arithmetic was right.
| There's a jar that I have labeled "Sky". The bottom's still in sight.

== recall.color : tannoy
You went off at dawn in {was}. I had no feelings either way.
It is chance that I have bought a scarf in just that shade today.

You were last observed in {was}, and heading upward, looking thin.
I have put that on a poster. Several people have rung in.

You departed wearing {was}. I haven't thought of it at all.
Those are merely tester patches that I've painted on my wall.

You checked out at dawn in {was}. It stayed behind my eyes in bed,
so I've had you parked there too, and haven't charged you for my head.

I recall you left in {was}. I happened to inform my mum,
who would like to know your prospects, and, on Sunday, can you come.

When you left, you left in {was}. I didn't stand and watch you go.
It is someone else's bootprints that have melted through the snow.

# Each regulation, and then why it has lapsed. He may be glad of it again another night.

== stayed.pending : tannoy
You were free to stay until the day that your appeal was heard,
and I'd lost the papers carefully, and hadn't breathed a word.

== lapse.pending : tannoy
But I muttered it at breakfast, and was heard by next door's cat,
which in law is a tribunal. You have lost, and that is that.

But a man who bled the radiator found your file instead,
and he read it to his mate. So it's been heard. "Dismissed," he said.

== stayed.exhibit : tannoy
You were kept on site as evidence, with label, seal and tag,
on the strictest understanding that the sky would be the bag.

== lapse.exhibit : tannoy
But a jet went through the bag at lunchtime, on its way to Spain,
so you've now been tampered with, and I have written to the plane.

But exhibits may not leave the store, and you, the day man states,
spent the morning over Winnipeg, which lies outside the gates.

== stayed.guest : tannoy
I had signed you in, at daybreak, as a guest of staff (of me),
which entitled you to parking, and a biscuit, and a tea.

== lapse.guest : tannoy
But a guest must wear a lanyard, and must wear it round the neck,
and Security, with telescopes, has had a thorough check.

But a guest must leave when I do. So I left, and caught the bus,
and I saved a seat, and paid your fare, and there was none of "us".

== stayed.lost_property : tannoy
I had let you be lost property, unclaimed, and handed in,
and I'd listed you with gloves, some teeth and someone's violin.

== lapse.lost_property : tannoy
But a thing is only lost if we can't tell where it has gone,
and you're visible from Belgium, and you've left yourself switched on.

But a man from Goole has claimed you. He described you as "a scarf",
and is coming with a shopping bag. I'm trying not to laugh.

== stayed.lighting : tannoy
You were here to be site lighting, and were on the books as Lamp,
with a place upon the payroll, and a proper rubber stamp.

== lapse.lighting : tannoy
But all lighting must be tested, and the man could find no switch.
He has failed you, as a hazard or a god. He's not sure which.

But Head Office has been checking the electric, and has found
that you cost us nothing, which, it says, is fiscally unsound.

== stayed.listed : tannoy
You were staying as a listed window, not to be defaced,
on the grounds of your antiquity and somewhat florid taste.

== lapse.listed : tannoy
But the Heritage inspector came, and asked to see the wall,
and a window with no wall is just a draft, and that is all.

But a listed thing may not be changed without consent, in ink,
and you've built a new extension in the time it took to blink.

== stayed.enclosure : tannoy
You could stay because the car park, so I found, was parked in you,
which had seemed, on very little sleep, the only point of view.

== lapse.enclosure : tannoy
But the car park had no permit to be parked in you, and they
have been round and towed it out of you. It took them half the day.

But the longest you may stay in an aurora is an hour,
so the car park's had to leave you, and is feeling rather sour.

== stayed.wide_load : tannoy
You could stay until an escort could be found for such a load,
with a van and flags in front of you, to warn them up the road.

== lapse.wide_load : tannoy
But an Escort has been found. It is a Ford. It's in a hedge.
And the rule says only "found", or so the lawyers now allege.

But they've found a lad called Darren, with a moped and a flag.
He is ready when you are, and has his supper in a bag.

== recall.close : tannoy
So that regulation's lapsed, and we are back where we began,
as a large unlawful vehicle and unaffected man.

Your permission's therefore lapsed. I took the news extremely well,
and have only been here early for the air, as you can tell.

It has lapsed, then, and I'm bound to take the matter from the top.
If you think that I am smiling, it's the chin strap. It will stop.

So the leave I gave has lapsed, and I shall treat you as before.
It's for someone else, the folding chair you see beside the door.

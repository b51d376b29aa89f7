# What he makes of each change of color.

== color.green : tannoy
You are green again. In traffic, as I'm sure you are aware,
that means Go. I have been waving you along, and you're still there.

You are back to green. I knew you in the old days, in that frock,
when we both were young and foolish, at around, oh, ten o'clock.

== color.red : tannoy
You have changed to red, and every lorry north of Crewe has stopped.
There's a tailback on the bypass, and a load of eggs was dropped.

Red at night is, I'm aware, a thing that shepherds find delightful.
I have forty at the barrier. The mess is something frightful.

== color.blue : tannoy
You are blue and you are flashing, so the drivers on the hill
have pulled over and confessed to things, and some are at it still.

Turning blue is not a permit. You would need the badge and clock,
and a letter from your doctor, who might not survive the shock.

== color.pink : tannoy
You are pink. This is a depot. We do gravel and cement.
There's a skip out there that looks as though it ought to smell of scent.

You have turned the tankers pink, and they are due in Hull at eight,
and the drivers say they like it, which I cannot tolerate.

== color.gold : tannoy
You are gold, and so is everything: the puddles and the skips.
I have had to get a valuation done upon my chips.

Going gold does not entitle you to use the Members' Zone,
though it's made a kind of scepter of an ordinary cone.

== color.white : tannoy
You are white. If that's surrender, there's a form you have to sign,
and I can't make out, at present, which is you and which is line.

You have gone completely white, but I'm afraid that, if you plan
to be parking where you fancy, you must also be a van.

== color.mauve : tannoy
You are mauve. I've checked the listing, and we haven't got a mauve.
It is not a shade for haulage. You might try it on in Hove.

You are mauve. My aunt was mauve. She had a bathroom suite to match,
but she never laid it end to end and left it on my patch.

== color.red color.blue color.pink color.gold color.white color.mauve color.green : tannoy
I had only just got used to you as {was}, and now you're {color}.
| On the ticket you are down as {was}. You're manifestly {color}.
It's as impudent a respray as the trade has ever seen.
| I shall have to cross it out and put the other thing instead.
| That's a respray, and the licensing authority will sue.
| Have you any notion what you cost this company in ink?
| There's an office down in Swansea that is meant to have been told.
| I have only got the one correcting pen to last the night.
| There's a color for a vehicle that no one ever drove.

# For a color that the aurora has changed to before.
== color.again : tannoy
You've been {color} before, this very night. I have it in the book.
Did you think that I'd forgotten? Did you think I didn't look?

So it's {color} again. I'd only just amended it to {was}.
I am running out of margin, and of spaces in between.
| I shall keep it, for the future, as a rumor in my head.
| I have rubbed it out so often that the desk is coming through.
| I shall put you down as "Various" and try hard not to blink.
| There's a limit to the crossings-out a single box can hold.
| If I leave it long enough, I find, it's bound to come out right.
| I have fed the first eleven drafts of this one to the stove.

Back to {color}. And I was fond of {was}, though no one thought to ask.
I shall need a quiet moment with the bottom of my flask.

First it's {color}, and then it's {was}, and then it's {color}, as like as not.
I have only got the one description box, and that's the lot.

If you think that going {color} again will put me off the track,
I was here when you went out of it. I saw you coming back.

You are {color} once more. I'm starting to suspect there's only one
of you up there, doing all the parts, and that is how it's done.

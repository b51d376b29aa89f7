# What he says, instead of his rebuttal, to an excuse from an earlier night. It may have been any
# number of nights ago, and he may have heard it any number of times.

== again.loading : tannoy
You were "only dropping off" before. I've heard it, and I've checked:
it's the longest drop in haulage, and there's nothing to collect.

== again.wind : tannoy
I have heard about the wind before. It blew you here? Again?
It's a wind that knows our postcode, and it always drops at ten.

== again.airborne : tannoy
I have heard before that you have "never touched the ground". And yet,
for a thing that's never landed, you are very deep in debt.

== again.ancient : tannoy
I have heard before that you were here before the lines were laid.
So was that excuse. They found it in a barrow, with a spade.

== again.sister : tannoy
It's your sister's fault again? I've heard all that. She's heard it too.
She has written, care of Hobart, and she'd like a word with you.

== again.breakdown : tannoy
Broken down again? I've heard it. You were well enough by day
to complete a lap of Earth, and then collapse in every bay.

== again.friend : tannoy
I have heard about this friend before. Still waiting? Still no call?
It is time that someone told you: he's a snowball, and that's all.

== again.sign : tannoy
I have heard you missed the sign before. I've raised it, since, a foot,
and, unless they fund a rocket, that is where it's staying put.

== again.change : tannoy
You had gone to get some change? I've heard that one before. It's strange
that, in all this time, the story is the thing that doesn't change.

== again.god : tannoy
I have heard your Act of God before. It went down well, in fact,
but you can't keep touring depots if you never change the act.

== again.charged : tannoy
I have heard before that you were charged before. And that is true.
I'm the man who did the charging, and the lot is overdue.

== again.diplomat : tannoy
I have heard about those plates before, and Oslo has replied.
They do not recall you. I, however, do. Appeal denied.

== again.loading again.wind again.airborne again.ancient again.sister again.breakdown again.friend again.sign again.change again.god again.charged again.diplomat : tannoy
Yes, yes, {excuse}. I've heard it all before.
I recite it in my sleep, I've been informed by them next door.

"{Excuse}." I've heard it, and I know the song.
It was better when it opened, and you've got the actions wrong.

I have heard your "{excuse}" before, you know.
I have had it made a rubber stamp. Hold still. And there you go.

{Excuse}? I've heard that on another night.
The recycling's round the back, beside the bottles, on the right.

{Excuse}? I've heard it, and it's in my file,
where it's overstayed so badly I shall clamp it in a while.

{Excuse}? I've heard that story in this yard.
Now the dog just wags his tail at it, and he is meant to guard.

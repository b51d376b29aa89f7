# His rebuttal of each excuse.

== appeal.loading : tannoy
You were "only dropping off", you say. And dropping what, and where?
Who has signed for seven billion tons of agitated air?

If you're "only dropping off", I'll need a docket for the load,
and deliveries of radiance are up the other road.

== appeal.wind : tannoy
So the solar wind is culpable. It blew you through the gate.
Then you weren't in full control of an enormous moving weight.

I have had "the wind" from trampolines. I've had it from a shed.
All were brought to see the error of the lives that they had led.

== appeal.airborne : tannoy
You are "not in contact with the ground". I've heard that one before.
We had hovercraft in eighty-nine. We do not any more.

You are sixty miles above it, so you say it doesn't count.
Every bay continues upward an unlimited amount.

== appeal.ancient : tannoy
You were here before the markings, and the Romans, and the deer?
Then I thank you for confessing, and will backdate by the year.

You've been coming here for ages, since the continents were one?
There is No Return Within the Hour. Just think what you have done.

== appeal.sister : tannoy
I have muddled you, you tell me, with your sister in the south.
I have rung her. She was home all night. Now go and wash your mouth.

So it's all your sister's doing, and Australis is her name.
I have spoken to a penguin who will not support the claim.

== appeal.breakdown : tannoy
You have broken down, you tell me, and your hazard lights are on.
I have seen a lot of breakdowns. None was moving like a swan.

If you've broken down, then where's your little triangle displayed?
And I note that, for a write-off, you do quite a good cascade.

== appeal.friend : tannoy
You are waiting for a comet, who is "just around the bend".
He is due in twenty sixty-one. I'd find another friend.

You are waiting for a friend. The sign says No, and then says Waiting.
I had hoped that, as a sentence, it would not need much translating.

== appeal.sign : tannoy
You were not aware of any sign. It's four foot six by three,
and the thing it's being lit by is the author of the plea.

So the signage is inadequate when viewed from outer space?
I composed that sign myself, and you can say that to my face.

== appeal.change : tannoy
You had gone to get some change. I found your payment in the slot.
We do not accept a meteor, and not while it is hot.

You were "getting change". You've done but little else since you arrived,
and you fed the meter meteors. It hasn't quite survived.

== appeal.god : tannoy
You're an Act of God. I'm sorry, but the only Act I know
is the Traffic Regulation Act, and that one says you go.

If you are an Act of God, then He can come and tell me so,
with a gas bill, in His name, from not above three months ago.

== appeal.charged : tannoy
So your particles are charged already. Show me the receipt.
Being positive about it doesn't make the claim complete.

You were charged, you say, on leaving, at the surface of the Sun.
That's a different operator, and our scheme's a separate one.

== appeal.diplomat : tannoy
You're attached to the Norwegians, and you claim to be immune.
I have had the same from Sweden, and I've had it from the Moon.

I have telephoned the embassy. A man called Lars was there.
He has seen you, he is fond of you, but says that you are air.

# What he says instead, to an excuse that he has already had tonight. It may have been at any hour,
# and any number of times. A night can need seven of these.

== repeat : tannoy
{Excuse}. I've heard that one tonight. From you.
I have put a ditto under it, and clamped the ditto too.

I have heard that one tonight. You may recall me: torch, and cap.
If it's meant to be an echo, there's no canyon on my map.

{Excuse}? I heard. I haven't left the yard.
Do you think you get a coffee when you've filled a little card?

I have heard that one already, and the ink is barely dry.
I had thought repeats were only on the other kind of Sky.

{Excuse}, I heard, this very shift, and so
I refer you to the answer that I gave some time ago.

I have heard that plea tonight. It's only driven round the block,
then come back in, wearing glasses, to reset the parking clock.

I have heard it, and the carbon from before is still in place,
so I'll simply press much harder, with a disappointed face.

{Excuse}. I heard. The bollards heard. The cones
have been saying it along with you, in low, embarrassed tones.

I have heard that one tonight, and I shall not be worn away,
as a cliff I knew at Whitby, with a tea shop, used to say.

{Excuse}. I've heard that since I came on shift.
It's begun to grow upon me, like the music in a lift.

# An excuse comes back two hours later, to be set against whatever the aurora is doing then.

== evidence.appeal evidence.repeat evidence.apologize evidence.color evidence.spread : tannoy
{Then}, according to the notebook in my hat,
{excuse}. I haven't yet forgotten that.

Also, {excuse}, or so you said before.
I have sealed that in a sandwich bag and locked it in a drawer.

I refer you to your statement, which I've had the time to frame:
{excuse}. I trust the story's still the same.

{Then} (I have it here, in triplicate, in ink)
{excuse}. I keep more records than you think.

== evidence.appeal : tannoy
{Then}, however, you assured me, under oath,
{excuse}. It cannot very well be both.

And I thought that {excuse}? It's in the file.
I shall put the new one with it, on what's now become a pile.

It is odd, since {excuse} two hours ago.
When you've settled on a favorite, be sure to let me know.

# The aurora is repeating an excuse, which may or may not be the one that he quotes.
== evidence.repeat : tannoy
On the record, {excuse}. And there it sits,
on a record that is shaping up to be your Greatest Hits.

You have sworn that {excuse}. I'll say this much:
when you've parted with a story, you do like to keep in touch.

I have checked, and "{excuse}" is on a page
that's been thumbed so much since ten o'clock it's going soft with age.

== evidence.apologize : tannoy
But if {excuse}, as earlier you swore,
I am bound to put it to you: what have you been sorry for?

{Then}, though, {excuse}, you said.
I shall enter this as changing to a guilty plea instead.

== evidence.color : tannoy
It is no use changing outfits. I should know you anywhere:
{excuse}. I wrote it down, and I was there.

And if {excuse}, and that was not all lies,
then the court may wish to wonder why you needed a disguise.

== evidence.spread : tannoy
Now, if {excuse}, as entered in the log,
why exactly did you need to startle everybody's dog?

You maintained that {excuse}. I took that down.
It does not explain the acreage you've added to your gown.

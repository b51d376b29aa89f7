# How he takes each apology. These come before he says whether he accepts it.

== apology.bow : tannoy
You have bowed. It took a quarter of an hour to reach the floor.
I have not been bowed to, that I can recall, by sky before.

I acknowledge one low curtsy, from the zenith to the bins.
I attempted to return it, and have injured both my shins.

== apology.skywriting : tannoy
You have written SORRY, ninety miles from S across to Y.
Well, the form does say "in capitals". It doesn't say "on sky".

Your apology is noted. It was legible in Spain,
and the second R has had to be avoided by a plane.

== apology.frost : tannoy
You have left a bunch of ferns, in frost, across my window pane.
I must enter them as Gifts, and I must hope it doesn't rain.

I have found the frosted roses you have left upon the glass.
No one's ever sent me roses. They do not replace a pass.

== apology.hum : tannoy
You are humming. I am told it is contrition, in B flat.
It has loosened all my fillings and is coming through my hat.

I have heard your little murmur, and I take it as remorse.
It has set off seven car alarms and comforted a horse.

== apology.dimming : tannoy
You went dark for one whole minute, out of penitence, I'm told.
Kindly warn me, if you do that. It was very large and cold.

You have dipped your lights in sorrow, and the yard went back to gray.
That is what I had requested. Never do it, by the way.

== apology.tea : tannoy
You have warmed my tea by magnets, as a token of regret.
It is glowing, and the spoon points north. I haven't drunk it yet.

As a gesture of repentance, you have boiled my flask from space.
I have had a sip, and now there's light escaping from my face.

== apology.halo : tannoy
You have put a sort of halo on the hut, to make amends.
I have had to turn away three kings, a shepherd and his friends.

I accept you meant the halo as a peaceable advance,
but the hut is now a shrine, and there are nuns en route from France.

== apology.one_bay : tannoy
You have moved, by way of sorry, out of Bay Eleven. Just.
It's the only dark thing left, and I regard it with disgust.

You have cleared a single bay for me, to show that you have tried.
I have been and stood inside it. I preferred it occupied.

== apology.portrait : tannoy
You have done my portrait, cap and all, from here to Aberdeen.
It is kind about the chin. It's not a man I've ever been.

As a peace proposal, you have drawn my likeness on the air.
I am not allowed to keep it, but I thank you for the hair.

== apology.refused : tannoy
But that's two in quick succession, and the guidance here is plain:
one apology is manners, and a second's a campaign.

But I let you off an hour ago. I can't be seen to bend.
If it gets around the hatchbacks, I don't know where it will end.

But you told me you were sorry, and you stayed exactly put,
and my sympathy is waning, like the feeling in my foot.

But I've used up my discretion. I am issued it in rations,
and it isn't meant to stretch to cover atmospheric passions.

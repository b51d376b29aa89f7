# Each place that the aurora can spread to, from the nearest to the farthest.

== spread.canteen : tannoy
You have spread across the staff canteen, which shuts at half past three.
There is glory on the [gravy|custard], and there isn't meant to be.

== spread.dock : tannoy
You are now across the loading dock, in spite of all the cones,
and the pallets look like altars, and the stacking chairs like thrones.

== spread.chairman : tannoy
You have crept into the Chairman's space. It has his name in paint.
He has not been here since [April|Easter], but I feel a little faint.
| He is many things, the Chairman, but he's not, till now, a saint.

== spread.bypass : tannoy
You have spread across the bypass, and you didn't indicate.
You are going round the roundabout both ways, and also straight.

== spread.retail : tannoy
You have taken in the retail park, from Carpets down to Pets,
where the [goldfish|hamsters] think it's Judgment Day and have a few regrets.

== spread.allotments : tannoy
You are over the allotments, and the beans believe it's June.
There's a rooster in hysterics, having gone off much too soon.

== spread.town : tannoy
You have covered all the town, and they are standing in the street
in their dressing gowns, not speaking, with no slippers on their feet.
| and, though neighbors for a decade, have at last been forced to meet.

== spread.rival : tannoy
You have reached the multi-storey. That is Kenneth's, and not mine.
I had thought that we had something. But go on, then. Go and shine.

== spread.cathedral : tannoy
You are over the cathedral, and the Dean is on the phone.
They've been promising this sort of thing, but hoped to use their own.

== spread.moors : tannoy
You have spread across the moorland, where the lanes are dark and steep,
and I've had to serve a copy on eleven thousand sheep.

== spread.airport : tannoy
You have spread across the airport, and the tower wants a word.
They requested your intentions, and they cried at what they heard.
| They can't class you as an aircraft, so you're down as one large bird.

== spread.sea : tannoy
You are out across the water. I have heard the forecast, too:
"Viking, Forties, Dogger, Fisher: come outside and see the view."

== spread.scotland : tannoy
You have parked on all of Scotland, where the law is not the same,
and a man in Fife has risen and is calling out your name.

== spread.scandinavia : tannoy
You are over Scandinavia. A Finn has raised his head
and remarked that it is "not so bad", the most he's ever said.

== spread.atlantic : tannoy
You have covered the Atlantic, and the whales have all come up.
I am told you're in the Gulf Stream. You are also in my cup.

== spread.hemisphere : tannoy
You are parked across a hemisphere. I've done the sum in chalk,
and to put a cone at either end is quite a longish walk.

== spread.canada : tannoy
You have boxed in all of Canada, from Halifax out west.
They have rung to say they're sorry, and they wish you all the best.

== spread.moon : tannoy
You have backed into the Moon. I saw it happen. There's a dent.
I shall say that it was like that, and I don't know where you went.

== spread.everything : tannoy
There is nowhere now that isn't you. I've checked behind the shed.
There is nowhere I could move you to. I'm being moved instead.

# The summons to the Sun. Three quatrains and a couplet make a sonnet.

== summons.address : quatrain
To Helios, or Sol, or Ra, the Sun,
of no fixed postcode, trading in the east:
you are the keeper, on our books, of one
aurora, whether owned outright or leased.

O Sun! O Furnace! Emperor of Noon!
Sole Trader of the Day, and Lord of Heat,
who lends, at no small interest, to the Moon:
you're named as keeper on the yellow sheet.

Arise, O Sun, and state your name in full,
your occupation (star) and place of birth,
as keeper, and the party with the pull
who's been observed to hang around the Earth.

Shall I compel you, on a winter's day?
You are the keeper, Sun, and are in debt.
Rough winds of yours have parked in every bay
the loveliest obstruction I have met.

== summons.charge : quatrain
You let it out, unlicensed and alone,
across some ninety million miles of black,
in {hue} silk, without a coat or phone,
and made no plan at all to get it back.

It left your premises on Tuesday night,
at speeds that I can only call unwise,
and stands here now, in folds of {hue} light,
obstructing both my exits and my eyes.

I have it here. It's {color}. It's very tall.
It's been no trouble, if the truth be told.
It's made a minster of the depot wall,
and kept a man from noticing the cold.

While you were off in Sydney, lying low,
or ripening some stranger's nectarines,
it poured its {hue} out upon the snow,
and taught a row of skips what glory means.

# The third quatrain produces the latest excuse, or else what the aurora has done instead.

== summons.excuse : quatrain
"So {excuse}?" I said.
It shimmered that it was, or did, or had.
Who put that sort of story in its head?
In my experience, it's from the dad.

"So {excuse}," I wrote,
and read it back. It nodded, fold on fold.
I keep that statement here, inside my coat:
the finest lie that I was ever told.

"So {excuse}?" I cried,
and it maintained it, blushing to the Pole.
I've had that from a Vauxhall, and it lied,
but this time I believe it, on the whole.

== summons.apologize : quatrain
It's made me no excuses, not a word.
It's only said it's sorry, half the night:
the best brought up offender I have heard,
especially when one considers height.

== summons.color : quatrain
It's offered no defense, but changed its dress,
and changed again, as if to ask my view.
I'm not allowed a view. I answered, "Yes."
I take it that it gets all this from you.

== summons.spread : quatrain
It's offered no defense, except to grow.
And when I asked it, civilly, to stop,
it found another county down below,
and laid itself, with tenderness, on top.

== summons.close : heroic
You're summoned, then, for dawn. But someone's said
what daylight does to it. So stay in bed.

Appear at dawn, and take the thing away.
(What have I done? I've gone and summoned day.)

Herein fail not. Attend the eastern gate
at dawn. It would be fine if you were late.

I've posted this. And now it dawns on me
that, when you dawn, there's nothing left to see.

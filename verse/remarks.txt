# The box marked "For office use only", where his awe leaks out. Its meter swells with the lights.

== remark.plain : memo
Condition of the paintwork: fair.
(It moves a bit like someone's hair.)

Make: not established. Model: none.
Quite nice, the way the edge is done.

Time spent observing: minutes, ten.
(Went in. Came out and looked again.)

Was any member of the staff
affected? No. (One photograph.)

The weather: cold. The surface: dry.
I hadn't known we had much sky.

Description: {color}, and rather tall.
It does not interest me at all.

No further comments. Even so,
it does do something to the snow.

Equipment used: one torch, one pad.
Did not, in fact, need torch. Not bad.

== remark.stirred : quatrain
Describe the vehicle (one line will do).
A curtain. No, a river. No, a flame
that someone's pouring, very slowly, through
the stars. (Attach more sheets, and sign your name.)

Was damage caused? There's something in my chest
that wasn't there at ten, or wasn't loose.
I've had a mint, and buttoned up my vest,
and read the rota. It has been no use.

Location of the officer: outside.
His reason: to observe. For how long: still.
Position of his mouth: a little wide.
Has he returned to duty? No. He will.

Has next of kin been told? He cannot be.
My father would have liked it. He did gates.
He always said there wasn't much to see
above the height of people's number plates.

The estimated value of the goods:
I had a marble once, when I was eight,
with that inside. I lost it in the woods.
So put down that, and bring it up to date.

Corrections to the form: for "eyesore", read
"display". For "I insist", read "if you would".
For "leave at once", read "leave at any speed".
For "contrary to bylaws", just put "good".

Are all the floodlights working? Yes. They're off.
I turned them off. They seemed a little rude,
like sitting through a concert with a cough.
The evidence is now much better viewed.

The color, for the record (please be brief):
I've written "{color}". It isn't only that.
I've had another effort, overleaf,
and find that I have taken off my hat.

== remark.rapt : gallop
O banner! O harp! O unspeakable veil!
O ship of the night, with the north for a sail!
O river of {hue}, unbridged and unbound!
(This box is for noting where litter was found.)

The aurora came down like a wolf on the fold,
and the pallets were gleaming in purple and gold,
and the sheen on the skips was like stars on the sea,
and the person on duty, thank Heaven, was me.

I have measured my life by the width of a bay.
I have walked in the valley of Pay and Display,
and behold, it was roofed, all the time, with a flame!
(Please initial the box, and then print your full name.)

Let the barrier rise! Let it never come down!
Let the cones be as trumpets, and waken the town!
Let the ramps be exalted, the humps be laid low!
(Will a follow-up visit be made? Yes or No.)

I have stood in this yard for one half of my life,
and I've just been and telephoned Jean, my ex-wife,
and I said, "Go outside," and she went, and said, "Oh,"
and we stayed on the line. (Was it business? Well, no.)

O thou that art {hue}, and wider than Wales,
before whom the bulb in the ticket hut pales,
what is man, that thou parkest so near to his shed?
(Please confirm that the guard dog is watered and fed.)

There are psalms in the puddles! The tarmac's a sea!
There's a burning bush out where the bins used to be!
And the stars in their courses are signaling left!
(Are there any reports of a breakage or theft?)

When I die, do not trouble with marble or yew,
but just paint me a bay with a northerly view,
and there leave me, face upward, in sight of that blaze.
(The above will be dealt with in twenty-one days.)

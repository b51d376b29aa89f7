# Citing an offense, in each of his three registers, and the ways of letting one go.

== cite.first : tannoy
You are parked in every bay we have, from one to ninety-four.
| You have taken all the spaces, and the overflow as well.
| Every bay is full of something, and the something hasn't paid.
| You're in all the bays together, and I cannot find your front.
{Offense} is {price}. And there is more.
| {Offense} is {price}. Please ring the bell.
| {Offense} is {price}, I am afraid.
| {Offense} is {price}, if I am blunt.

== cite.plain : tannoy
{Offense} is {price}. It's on the sign.
I don't make the regulations. (Well, the bulk of them are mine.)

That is {offense}, and {price} is due.
You may keep the yellow copy. I retain the pink and blue.
| If you wish to make a comment, there's a window and a queue.

{Offense}: that's {price} to pay, in cash.
Kindly peel the sticky backing and display it on your dash.

I have booked you under {offense}, and so
there's a further {price} to find before I let you go.

{Offense} will cost you {price}. No change.
The machine does not accept the bent, the foreign or the strange.

{Offense} is {price}. I've made a note.
I have [thirty|ninety] further tickets in the lining of my coat.

Now, for {offense}, it's {price} a time.
It is not, as such, illegal, but I like to say "a crime".

{Offense}: that's {price}. I charged the same
to a [bishop|colonel|midwife] in a Volvo, who has had to live with shame.

== cite.stirred : tannoy
{Offense} is {price}. I ought to add
that, of all the contraventions, it's the best I've ever had.

It is {offense}. It's {price}. It's wrong.
I have watched it to be certain, and I may have watched too long.

{Offense}: that's {price}. Forgive the scrawl.
I was looking up while writing, and a part is on the wall.

I must ask for {price}, because the tariff is precise:
{offense}. (You couldn't, maybe, do it twice?)

{Offense} is {price}, the schedule states,
with no discount for the way it falls in ribbons on the gates.

{Offense} is {price}, and rightly so:
it is flagrant, it is willful, and it's lovely on the snow.

So it's {offense}, at {price}. And then
would you hold it for a moment? I have somehow dropped my pen.

{Offense} is {price}. I've ticked "Severe",
since they haven't put a box for what is happening out here.

== cite.rapt : tannoy
For your {offense}, O flame, O flag unfurled,
I must ask for {price}, who would have let you off the world.

{Offense}! Let all the thrones of Heaven hear:
it is {price}, made payable to [Dennis|Doris], the cashier.

Let the seraphs write in lightning, on a scroll from pole to pole,
"{Offense}: that's {price}. Signed, Night Patrol."

{Offense}! O bright, O unrepentant crime!
It is {price}, within a fortnight or the end of time.

By the Pleiades, I book you! By Orion's burning belt!
{Offense} is {price}! (I tripped, not knelt.)

{Offense}! The very bollards cry aloud!
That is {price}, and I have never, ever been so proud.

When the seas have all been emptied and the final star has set,
{offense} will still be {price} of debt.

Sing, O Muse, of {offense}, and sing the fee,
which is {price}, and, if you have a moment, sing of me.

== strike : tannoy
{Offense} is canceled. {Price} comes off.
If my voice is sounding funny, it's the onset of a cough.

As for {offense}, I've spilled a little tea,
and the {price} has run, and so you have that one for free.

{Offense} is struck, and {price} is waived.
Do not tell the other vehicles. They'll say that I have caved.

I have taken {offense} from off the sheet.
That is {price} of paperwork I'll shortly have to eat.

Very well, then: {offense} did not occur.
You are {price} the better. I shall say it was a blur.

== overlook : tannoy
There is probably a charge for that. There's probably a code.
But I've put the pad down somewhere, and I'm standing in the road.

That would once have been a matter for the ticket and the stamp.
I regret the book is closed, and the attendant's face is damp.

I have totted up already, and I've ruled the double line,
so I'll simply say, and never in this sense before: it's fine.

Let the papers show that nothing has been added to the bill,
and the officer was present, and was standing very still.

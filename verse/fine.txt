# The itemized fine, in heroic couplets. An item names no number but its price.

== fine.open : heroic
Of sky's first disobedience, and the cost,
I sing, with both my ballpoints stiff with frost.

Descend, O Muse of Sums, and bless my pen,
and help me when I have to carry ten.

Attend, bright debtor, while the stars stand still,
and Man presents the Infinite its bill.

Let others sing of Troy, and ships, and kings.
I sing of what you owe for sundry things.

== fine.dry : heroic
For {offense}, you owe
just {price}, which I consider low.

For {offense}, the rate
is {price}. It says so on the gate.

It's {price} (it went up in July)
for {offense}. Nice try.

To {offense}, append
a charge of {price}. (That's as a friend.)

For {offense}, a flat
and final {price}, and that is that.

Your {offense} atones
with {price}, which goes toward new cones.

For {offense}, remit
the sum of {price}. Yes, all of it.

For {offense}, the fee
is {price}, and none of it for me.

On {offense}, the law
says {price}, and I know what I saw.

For {offense}, please find
a bill for {price}, twice underlined.

For {offense}, it's still
just {price}. It's double that in Rhyl.

== fine.grand : heroic
For {offense}, which shook
the stars, it's {price}. (I've checked the book.)

For {offense} (O sight!)
a paltry {price}. It can't be right.

Let {price} be blazoned on the deep
for {offense}. (That's cheap.)

For {offense}, I get
your {price}, and still am in your debt.

For {offense}, a deed
that kings would kneel to: {price}. Agreed?

It's {price} for what I'll see till death:
your {offense}. (Deep breath.)

For {offense}, sublime,
it's {price}. Do come another time.

For {offense}, the spheres
sing "{Price}!" and echo down the years.

For {offense}, I'm made
to ask for {price}. I would have paid.

Your {offense}! What scale
could weigh it? {Price}. It's in the sale.

== fine.struck : heroic
Your {offense} is not
pursued. You said you're sorry. See the blot.

For {offense}: no charge.
The officer was soft, and you were large.

For {offense}, put nil.
You asked my pardon, and you have it still.

Your {offense} I waive,
and often think how nicely I forgave.

# The length of the total picks the first line, and its last word picks the second. Most totals end
# in "more" and may fill their line, so each rhyme for "more" says that this was the total.
== fine.total : heroic
{Total}.
| In sum, {total}.
| Which makes {total}.
| The damage is {total}[| flat].
| In all, that makes {total}[| flat].
| The total, then, is {total}[| flat].
| I've checked it twice. It makes {total}[| flat].
| I've added up, and make it {total}[| flat].
| I've added up the lot. It makes {total}.
I'll take it up, at daybreak, with the Sun.
| I've never been so sad to see it due.
| The looking at you, I have put as free.
| It's more than they have ever paid for me.
| I only wish that you had done some more.
| It's quite a night to be, as such, alive.
| I've proved it with my fingers and some sticks.
| Please quote your reference. (I've put down "Heaven".)
| Take all the time you need. I'd like to wait.
| I never saw a night so very fine.
| It is the finest fine I've ever seen.
| I rule it off, and I remove my hat.
| And who'd have thought the sky would come to that?
| You may appeal. I hope you have the grounds.
| I've never had to total light before.
| The total's on a roll that's reached the floor.
| I'll keep that total by me, in a drawer.
| The Chairman, when I rang the total, swore.
| Behold the total! Let the forklift roar!
| And that's the total. What is money for?
